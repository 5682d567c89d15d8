// Finds the confusions that keep coming back.
import ./confusions { Confusion }
import ./reading { Word }
import ./rules { Rules }
import ./scoring { Finding }
import ./words

// Once may be chance.
const min_times = 2

pub data Example { printed: Text, said: Text }

// `times` counts places in the passage, and not attempts. No two examples are the same.
pub data Pattern { confusion: Confusion, times: Size, examples: List<Example> }

// A confusion at one place in a passage.
pub type Sighting { confusion: Confusion, example: Example }

// Self-corrected attempts count, since they show the same trouble.
fn examples_in(word: Word) -> Map<Confusion, Example> {
  // No wrong attempt is passed over, however many there are and whatever comes between them.
  claim every step in word.steps {
    if step is :wrong(attempt) {
      every confusion in confusions.in_attempt(word.printed, attempt) { result.has(confusion) }
    }
  }

  var found = Map<Confusion, Example>()
  for step in word.steps {
    :wrong(attempt) = step else continue
    for confusion in confusions.in_attempt(word.printed, attempt) {
      if not found.has(confusion) {
        found[confusion] = Example { printed: word.printed, said: attempt.said }
      }
    }
  }

  found
}

// The findings are those of one reading. A name that's already been counted, as an error or toward
// a pattern, is passed over, or one hard name would look like a pattern.
pub fn sightings(findings: [Finding], rules: Rules) -> List<Sighting> {
  var found = List<Sighting>(), counted_names = Set<Text>()
  for finding in findings {
    :word(word) = finding.event else continue
    if word.name is some(name) and counted_names.has(name) { continue }
    examples = examples_in(word)
    for confusion, example in examples { found.push(Sighting { confusion, example }) }

    is_counted = not examples.is_empty() or scoring.missed_name(finding) is not none
    if is_counted and rules.repeated_names == :first_time and word.name is some(name) {
      counted_names.add(name)
    }
  }

  found
}

// A team is only worth its own row if no single mistake accounts for all of its trouble.
fn is_explained(
  confusion: Confusion,
  examples: [Example],
  seen: Map<Confusion, List<Example>>,
) -> Bool {
  :team(team) = confusion else return false
  seen.any((other, others) => {
    involves_team = match other {
      :mixed_up(first, second) => team == first or team == second
      :left_out(unit) => team == unit
      :added(_) | :team(_) | :ending(_) | :order => false
    }

    involves_team and Set.of(others).has_all(Set.of(examples))
  })
}

pub fn distinct_examples(examples: [Example]) -> List<Example> {
  var seen = Set<(Text, Text)>(), kept = List<Example>()
  for example in examples {
    if seen.add((words.spelling(example.printed), words.spelling(example.said))) {
      kept.push(example)
    }
  }

  kept
}

// The commonest come first, and ties are in the order that they were met.
pub fn find(sighted: [Sighting]) -> List<Pattern> {
  var seen = Map<Confusion, List<Example>>()
  for sighting in sighted {
    seen.get_or_insert(sighting.confusion, []).push(sighting.example)
  }

  var patterns = List<Pattern>()
  for confusion, examples in seen {
    if examples.size >= min_times and not is_explained(confusion, examples, seen) {
      patterns.push(Pattern {
        confusion,
        times: examples.size,
        examples: distinct_examples(examples),
      })
    }
  }

  patterns.sort_by(pattern => -pattern.times)
  patterns
}

pub fn describe(confusion: Confusion) -> Text {
  match confusion {
    :mixed_up(first, second) => "mixing up \"{first}\" and \"{second}\""
    :left_out(unit) => "leaving out \"{unit}\""
    :added(unit) => "adding \"{unit}\""
    :team(team) => "the letters \"{team}\" together"
    :ending(ending) => "the ending \"{ending}\""
    :order => "reading letters in the wrong order"
  }
}

// Sightings go by what happened and by which names were missed, and by no other cost.
pub proof fn sightings_go_by_the_events(a: [Finding], b: [Finding], first: Rules, second: Rules) {
  require a.size == b.size, first.repeated_names == second.repeated_names
  require every at in 0..a.size {
    a[at].event == b[at].event and scoring.missed_name(a[at]) == scoring.missed_name(b[at])
  }

  claim if sightings(a, first) returns x and sightings(b, second) returns y { x == y }

  if sightings(a, first) returns _ and sightings(b, second) returns _ {
    // After each finding, the two loops have the same sightings and have counted the same names.
    prove every n in 0..a.size + 1 {
      identical(sightings.given(a, first).after(n).found, sightings.given(b, second).after(n).found)
        and identical(
          sightings.given(a, first).after(n).counted_names,
          sightings.given(b, second).after(n).counted_names,
        )
    }
  }
}
