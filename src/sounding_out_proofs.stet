// What counting sounding out as an error can't change. Each proof scores one reading twice, by
// rules that differ in nothing else.
import ./figures
import ./patterns
import ./phonics
import ./reading { Event }
import ./rules { Rules }
import ./scoring { Finding }

spec fn differ_in_sounding_out(lenient: Rules, strict: Rules) -> Bool {
  lenient.sounding_out is :no_error and strict == Rules { ..lenient, sounding_out: :error }
}

// Only a word that cost nothing may change, and never a name or a self-correction.
spec fn is_kept_or_sounded_out(before: Finding, after: Finding) -> Bool {
  after == before
    or (before.event is :word(word)
      and word.name is none
      and before.errors == 0
      and before.verdict is not :self_corrected
      and after == Finding { ..before, verdict: :sounded_out, errors: 1 })
}

spec fn are_kept_or_sounded_out(before: [Finding], after: [Finding]) -> Bool {
  before.size == after.size
    and every at in 0..before.size { is_kept_or_sounded_out(before[at], after[at]) }
}

pub proof fn only_free_words_change(events: [Event], lenient: Rules, strict: Rules) {
  require differ_in_sounding_out(lenient, strict)
  claim if scoring.score(events, lenient) returns before
      and scoring.score(events, strict) returns after {
    are_kept_or_sounded_out(before.findings, after.findings)
  }
}

proof fn only_errors_grow(before: [Finding], after: [Finding]) {
  require are_kept_or_sounded_out(before, after)
  claim after.sum(finding => finding.words) == before.sum(finding => finding.words)
  claim after.sum(finding => finding.errors) >= before.sum(finding => finding.errors)

  if before.size > 0 {
    only_errors_grow(before[..before.size - 1], after[..after.size - 1])
  }
}

// Rule 14 in NOTES.md, of the accuracy.
pub proof fn accuracy_never_rises(events: [Event], lenient: Rules, strict: Rules) {
  require differ_in_sounding_out(lenient, strict)
  claim if scoring.score(events, lenient) returns before
      and scoring.score(events, strict) returns after {
    after.words == before.words
      and (figures.accuracy(after.words, after.errors) else 0)
        <= (figures.accuracy(before.words, before.errors) else 0)
  }

  only_free_words_change(events, lenient, strict)
  if scoring.score(events, lenient) returns before and scoring.score(events, strict) returns after {
    only_errors_grow(before.findings, after.findings)
  }
}

// Rule 14 in NOTES.md, of all that letter patterns and skills' figures are added up from.
pub proof fn no_sighting_or_chance_changes(events: [Event], lenient: Rules, strict: Rules) {
  require differ_in_sounding_out(lenient, strict)
  claim if scoring.score(events, lenient) returns before
      and scoring.score(events, strict) returns after
      and patterns.sightings(before.findings, lenient) returns first
      and patterns.sightings(after.findings, strict) returns second {
    first == second
  }

  claim if scoring.score(events, lenient) returns before
      and scoring.score(events, strict) returns after
      and phonics.chances(before.findings) returns first
      and phonics.chances(after.findings) returns second {
    first == second
  }

  if scoring.score(events, lenient) returns before and scoring.score(events, strict) returns after {
    patterns.sightings_go_by_the_events(before.findings, after.findings, lenient, strict)
    phonics.chances_go_by_the_events(before.findings, after.findings)
  }
}
