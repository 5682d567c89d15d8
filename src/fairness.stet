// What a score promises. These are written from the rules in README.md, and not from the code.
part of scoring

pub spec fn is_corrected_unaided(event: Event) -> Bool {
  match event {
    :word(word) => attempts.is_corrected_unaided(word.steps)
    :insertion(insertion) => insertion.is_corrected
    :late_line(line) => not line.was_prompted
    :skipped_line(_) | :stop => false
  }
}

// A word that wasn't read, or that needed help which the school charges for.
pub spec fn is_missed(word: reading.Word, rules: Rules) -> Bool {
  verdict = attempts.verdict(word.steps)
  verdict is :misread | :omitted | :told or (verdict is :prompted and rules.prompts is :error)
}

// A word that costs an error only because it was repeated.
pub spec fn is_charged_repeat(word: reading.Word, rules: Rules) -> Bool {
  rules.repeats is :error
    and word.steps.has(:repeated)
    and not is_missed(word, rules)
    and not attempts.is_corrected_unaided(word.steps)
}

// The child sounded the word out at a time when they hadn't yet said it, and said it later.
pub spec fn is_sounded_first(steps: [Step]) -> Bool {
  steps.has(:right) and any at in 0..steps.size {
    (steps[at] is :started or (steps[at] is :wrong(attempt) and attempt.is_part))
      and not steps[..at].has(:right)
  }
}

// A word that costs an error only because it was sounded out.
pub spec fn is_charged_sounding(word: reading.Word, rules: Rules) -> Bool {
  rules.sounding_out is :error
    and is_sounded_first(word.steps)
    and word.name is none
    and not is_missed(word, rules)
    and not is_charged_repeat(word, rules)
    and not attempts.is_corrected_unaided(word.steps)
}

pub spec fn misses_name(event: Event, name: Text, rules: Rules) -> Bool {
  event is :word(word) and word.name == name and is_missed(word, rules)
}

pub spec fn is_excused(events: [Event], at: Int, rules: Rules) -> Bool {
  rules.repeated_names is :first_time
    and events.get(at) is some(:word(word))
    and word.name is some(name)
    and is_missed(word, rules)
    and any before in 0..at { misses_name(events[before], name, rules) }
}

pub spec fn errors_due(event: Event, rules: Rules) -> Int {
  match event {
    :word(word) => {
      is_charged =
        is_missed(word, rules) or is_charged_repeat(word, rules) or is_charged_sounding(word, rules)
      if is_charged { 1 } else { 0 }
    }
    :insertion(insertion) => {
      if rules.insertions is :error and not insertion.is_corrected {
        insertion.word_count
      } else {
        0
      }
    }
    :skipped_line(line) => match rules.skipped_lines {
      :each_word => line.word_count
      :one_error => 1
      :not_scored => 0
    }
    :late_line(line) => {
      is_charged = rules.prompts is :error and rules.skipped_lines is not :not_scored
      if line.was_prompted and is_charged { 1 } else { 0 }
    }
    :stop => 0
  }
}

pub spec fn words_due(event: Event, rules: Rules) -> Int {
  match event {
    :word(_) => 1
    :skipped_line(line) => if rules.skipped_lines is :not_scored { 0 } else { line.word_count }
    :insertion(_) | :late_line(_) | :stop => 0
  }
}

pub spec fn verdict_due(event: Event, rules: Rules) -> Verdict? {
  match event {
    :word(word) => if is_charged_repeat(word, rules) {
      :repeated
    } else if is_charged_sounding(word, rules) {
      :sounded_out
    } else {
      attempts.verdict(word.steps)
    }
    :insertion(insertion) => if insertion.is_corrected { :self_corrected } else { :inserted }
    :skipped_line(_) => :skipped
    :late_line(line) => if line.was_prompted { :prompted } else { :self_corrected }
    :stop => none
  }
}

// The teacher gave this kind of help at a word that the child hadn't yet said.
pub spec fn is_helped_first(event: Event, help: Step) -> Bool {
  event is :word(word)
    and any at in 0..word.steps.size { word.steps[at] == help and not word.steps[..at].has(:right) }
}

pub spec fn is_fair(finding: Finding, events: [Event], at: Int, rules: Rules) -> Bool {
  event = events.get(at) else return false
  finding.event == event
    and finding.verdict == verdict_due(event, rules)
    and (finding.verdict is :self_corrected) == is_corrected_unaided(event)
    and finding.words == words_due(event, rules)
    and finding.is_repeated_name == is_excused(events, at, rules)
    and finding.errors == if finding.is_repeated_name { 0 } else { errors_due(event, rules) }
}

// Two readings that are the same as far as a stopping mark have the same score and findings.
pub proof fn nothing_after_the_stop_counts(a: [Event], b: [Event], stop: Size, rules: Rules) {
  require stop < a.size, stop < b.size, a[stop] is :stop, b[stop] is :stop, a[..stop] == b[..stop]
  claim if score(a, rules) returns first {
    if score(b, rules) returns second { first == second }
  }
}
