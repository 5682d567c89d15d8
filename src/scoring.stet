// Applies the school's rules to the events of a reading.
part fairness

import ./attempts { Step, Verdict }
import ./reading { Event, Word }
import ./rules { Cost, Rules }

// What one event adds to the score.
pub data Finding {
  event: Event,
  verdict: Verdict,
  words: Size,
  errors: Size,
  is_repeated_name: Bool = false,  // It would be an error, but this name has already cost one.
}

pub data Score { findings: List<Finding>, words: Size, errors: Size, self_corrections: Size }

fn errors_for(cost: Cost, count: Size) -> Size {
  if cost == :error { count } else { 0 }
}

fn errors_at_word(verdict: Verdict, rules: Rules) -> Size {
  match verdict {
    :right | :self_corrected => 0
    :repeated => errors_for(rules.repeats, 1)
    :prompted => errors_for(rules.prompts, 1)
    :told | :misread | :omitted | :sounded_out | :inserted | :skipped => 1
  }
}

// A prompt or a repeat that costs nothing mustn't hide something that does. But a self-correction
// is never also an error, even if it was sounded out.
fn verdict_to_score(word: Word, rules: Rules) -> Verdict {
  verdict = attempts.verdict(word.steps)
  if verdict == :self_corrected or errors_at_word(verdict, rules) > 0 { return verdict }
  if rules.repeats == :error and word.steps.has(:repeated) { return :repeated }
  if rules.sounding_out == :error and word.name is none and attempts.was_sounded_out(word.steps) {
    return :sounded_out
  }

  verdict
}

// Scores an event by itself, with no regard to what came before it.
fn judge(event: Event, rules: Rules) -> Finding {
  require event is not :stop

  match event {
    :word(word) => {
      verdict = verdict_to_score(word, rules)
      Finding { event, verdict, words: 1, errors: errors_at_word(verdict, rules) }
    }
    :insertion(insertion) => if insertion.is_corrected {
      Finding { event, verdict: :self_corrected, words: 0, errors: 0 }
    } else {
      errors = errors_for(rules.insertions, insertion.word_count)
      Finding { event, verdict: :inserted, words: 0, errors }
    }
    :skipped_line(line) => {
      (words, errors) = match rules.skipped_lines {
        :each_word => (line.word_count, line.word_count)
        :one_error => (line.word_count, 1)
        :not_scored => (0, 0)
      }

      Finding { event, verdict: :skipped, words, errors }
    }
    // Being sent back to a line never costs more than leaving it out.
    :late_line(line) => if line.was_prompted {
      errors = if rules.skipped_lines == :not_scored { 0 } else { errors_for(rules.prompts, 1) }
      Finding { event, verdict: :prompted, words: 0, errors }
    } else {
      Finding { event, verdict: :self_corrected, words: 0, errors: 0 }
    }
    :stop => never
  }
}

// Returns the name, if the finding is an error because the child couldn't read one.
pub fn missed_name(finding: Finding) -> Text? {
  :word(word) = finding.event else return none
  if finding.errors > 0 and finding.verdict != :repeated { word.name } else { none }
}

fn judge_all(events: [Event], rules: Rules) -> List<Finding> {
  proved require every event in events { event is not :stop }
  claim result.size == events.size
  claim every at, finding in result { is_fair(finding, events, at, rules) }

  var findings = List<Finding>(), missed_names = Set<Text>()
  for at, event in events {
    invariant if rules.repeated_names == :first_time {
      every name: Text {
        missed_names.has(name) == any before in 0..at { misses_name(events[before], name, rules) }
      }
    }

    var finding = judge(event, rules)
    if rules.repeated_names == :first_time and missed_name(finding) is some(name) {
      if not missed_names.add(name) {
        finding.errors = 0
        finding.is_repeated_name = true
      }
    }

    findings.push(finding)
  }

  findings
}

pub fn score(events: [Event], rules: Rules) -> Score {
  // Everything up to the first stopping mark is scored by the rules, and nothing else is.
  claim result.findings.size == events.size or events[result.findings.size] is :stop
  claim every finding in result.findings { finding.event is not :stop }
  claim every at, finding in result.findings { is_fair(finding, events, at, rules) }
  claim result.words == result.findings.sum(finding => finding.words)
  claim result.errors == result.findings.sum(finding => finding.errors)
  claim result.self_corrections
    == result.findings.count(finding => finding.verdict is :self_corrected)

  // Whatever the rules, a child never pays for a self-correction, for a word with no marks, or
  // twice for one word.
  claim every finding in result.findings {
    if is_corrected_unaided(finding.event) { finding.errors == 0 }
  }

  claim every finding in result.findings {
    if finding.event is :word(word) { finding.errors <= min(word.steps.size, 1) }
  }

  // Nor is a child credited with a word that the teacher had to give, unless it's an excused name
  // or the school lets prompts go.
  claim every finding in result.findings {
    is_charged_help = is_helped_first(finding.event, :told)
      or (is_helped_first(finding.event, :prompted) and rules.prompts is :error)
    if is_charged_help { finding.errors == 1 or finding.is_repeated_name }
  }

  // Where repeats are errors, only a self-correction or an excused name lets one off.
  claim every finding in result.findings {
    if rules.repeats is :error and finding.event is :word(word) and word.steps.has(:repeated) {
      finding.errors == 1 or finding.is_repeated_name or is_corrected_unaided(finding.event)
    }
  }

  // Where sounding out is an error, only a self-correction or a name lets it off.
  claim every finding in result.findings {
    if rules.sounding_out is :error
        and finding.event is :word(word)
        and is_sounded_first(word.steps) {
      finding.errors == 1 or word.name is not none or is_corrected_unaided(finding.event)
    }
  }

  stop = events.find_where(event => event is :stop) else events.size
  findings = judge_all(events[..stop], rules)
  Score {
    words: findings.sum(finding => finding.words),
    errors: findings.sum(finding => finding.errors),
    self_corrections: findings.count(finding => finding.verdict == :self_corrected),
    findings,
  }
}
