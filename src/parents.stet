// The account for parents, in sentences and with no teachers' terms.
import unicode
import unicode/wrapping
import ./attempts { Verdict }
import ./figures { Level }
import ./patterns { Example }
import ./phonics { Standing }
import ./reading { Reading }
import ./rules { Rules }
import ./scoring { Finding, Score }
import ./skills { Skill }

const page_columns = 72
const practice_points = 3
const skills_shown = 2
const examples_shown = 2

fn wrap(text: Str, columns: Int) -> List<Text> {
  wrapping.at_spaces(text, F64(columns), word => F64(unicode.display_width(word)))
}

fn paragraph(text: Str) -> Text { wrap(text, page_columns).join("\n") + "\n" }

fn section(heading: Str, points: [Text]) -> Text {
  if points.is_empty() { return "" }
  "\n{heading}\n"
    + points.map(point => "- " + wrap(point, page_columns - 2).join("\n  ") + "\n").join("")
}

table times(count: Int) -> Text {
  1    => "once"
  2    => "twice"
  else => "{count} times"
}

table advice(level: Level) -> Str {
  :easy          => "This passage is easy enough to enjoy alone."
  :instructional => "This passage is a good one to learn from, with an adult there to help."
  :hard          => "This passage is too hard to read alone for now, so it's one to share."
}

fn opening(reading: Reading, child: Str) -> Text {
  book = if reading.details.get(:book) is some(title) { " from \"{title}\"" } else { "" }
  date = if reading.details.get(:date) is some(day) { " on {day}" } else { "" }
  "{child} read aloud{book}{date}."
}

fn outcome(score: Score, rules: Rules) -> Text {
  accuracy = figures.accuracy(score.words, score.errors)
    else return "No words were scored, so there's no accuracy figure this time."
  mistakes = if score.errors == 0 { "no mistakes" } else { score.errors.with_noun("mistake") }
  share = if 0 < accuracy / 10 < 100 {
    ", or about {accuracy / 10} words right in every 100"
  } else {
    ""
  }

  "We scored {score.words.with_noun("word")} and counted {mistakes}. "
    + "That's an accuracy of {figures.percent(accuracy)}{share}. "
    + advice(figures.level(accuracy, rules))
}

// Quotes the first of the findings that has something to quote.
fn example(findings: [Finding]) -> Text {
  for finding in findings {
    if finding.event is :insertion(insertion) { return " (an extra \"{insertion.said}\")" }
    :word(word) = finding.event else continue
    if finding.verdict is :misread | :self_corrected
        and word.steps.last_where(step => step is :wrong(_)) is some(:wrong(attempt)) {
      return " (\"{attempt.said}\" for \"{word.printed}\")"
    }

    return " (\"{word.printed}\")"
  }

  ""
}

fn deed(verdict: Verdict, findings: [Finding]) -> Text {
  count = findings.size
  what = match verdict {
    :right => "read {count.with_noun("word")} correctly"
    :repeated => "repeated {count.with_noun("word")}"
    :self_corrected => "noticed and fixed {count.with_noun("slip")} without any help"
    :prompted => "needed a hint {times(count)}"
    :told => "was told {count.with_noun("word")}"
    :misread => "misread {count.with_noun("word")}"
    :omitted => "left out {count.with_noun("word")}"
    :sounded_out => "sounded out {count.with_noun("word")}"
    :inserted => "added to the text {times(count)}"
    :skipped => "skipped {count.with_noun("line")}"
  }

  quoted = example(findings)
  what + if count > 1 { quoted.replace_first("(", "(such as ") } else { quoted }
}

const troubles: [Verdict] = [
  :misread,
  :told,
  :prompted,
  :omitted,
  :inserted,
  :skipped,
  :repeated,
  :sounded_out,
]

// The findings of one kind that cost something, and what they cost together.
data Tally { verdict: Verdict, findings: List<Finding>, errors: Int }

fn tally(findings: [Finding], verdict: Verdict) -> Tally {
  claim result.errors == errors_with(findings, verdict)
  claim if result.findings.is_empty() { result.errors == 0 }

  matching = findings.filter(finding => finding.verdict == verdict and finding.errors > 0)
  Tally { verdict, errors: matching.sum(finding => finding.errors), findings: matching }
}

spec fn errors_with(findings: [Finding], verdict: Verdict) -> Int {
  findings.sum(finding => if finding.verdict == verdict { finding.errors } else { 0 })
}

spec fn only_troubles_cost(findings: [Finding]) -> Bool {
  every finding in findings { finding.errors == 0 or troubles.has(finding.verdict) }
}

proof fn troubles_cover_the_errors(findings: [Finding]) {
  require only_troubles_cost(findings)
  claim troubles.sum(verdict => errors_with(findings, verdict))
    == findings.sum(finding => finding.errors)

  if findings.size > 0 { troubles_cover_the_errors(findings[..findings.size - 1]) }
}

fn tallies(findings: [Finding]) -> List<Tally> {
  proved require only_troubles_cost(findings)

  // No error is left off the list, and none is on it twice.
  claim result.sum(kind => kind.errors) == findings.sum(finding => finding.errors)

  proof troubles_cover_the_errors(findings)
  troubles.map(verdict => tally(findings, verdict)).filter(kind => not kind.findings.is_empty())
}

fn counted(kinds: [Tally], child: Str) -> List<Text> {
  kinds.map(kind => {
    cost = if kind.errors == kind.findings.size and kind.verdict != :skipped {
      ""
    } else {
      ", which counts as {kind.errors.with_noun("mistake")}"
    }

    "{child} {deed(kind.verdict, kind.findings)}{cost}."
  })
}

fn not_counted(findings: [Finding], child: Str) -> List<Text> {
  var points = troubles.filter_map(verdict => {
    matching = findings.filter(
      finding => finding.verdict == verdict and finding.errors == 0 and not finding.is_repeated_name
    )
    if matching.is_empty() { none } else { "{child} {deed(verdict, matching)}." }
  })

  names = findings.count(finding => finding.is_repeated_name)
  if names > 0 {
    slips = names.with_noun("later slip")
    points.push("A name only counts the first time that it's missed, so we didn't count {slips}.")
  }

  points
}

fn praise(findings: [Finding], child: Str) -> List<Text> {
  fixed = findings.filter(finding => finding.verdict == :self_corrected)
  if fixed.is_empty() { return [] }
  [
    "{child} {deed(:self_corrected, fixed)}. "
      + "Good readers check themselves like this, and it never counts as a mistake.",
  ]
}

fn as_in(examples: [Example]) -> Text {
  quoted = examples.first_items(examples_shown)
    .map(example => "\"{example.said}\" for \"{example.printed}\"")
  "as in {quoted.join(" and ")}"
}

fn words_with(skill: Skill) -> Text {
  match skill {
    :silent_e => `words where a silent "e" makes the vowel say its name`
    :starting_blends => "words that start with two or three consonant sounds"
    :final_blends => "words that end with two consonant sounds"
    :team(team) => "words with \"{team}\""
  }
}

fn work_on(standing: Standing, child: Str) -> Text {
  "Work on {words_with(standing.skill)}. "
    + "{child} slipped on {standing.missed} of {standing.chances}, {as_in(standing.examples)}."
}

fn skills_to_teach(findings: [Finding], rules: Rules) -> List<Standing> {
  phonics.standings(phonics.chances(findings), rules)
    .filter(standing => standing.verdict == :teach)
    .first_items(skills_shown)
}

// A word that missed one of the skills shown is left out of the patterns, or parents would hear of
// its slip twice.
fn practice(shown: [Standing], marked: [Finding], child: Str, rules: Rules) -> List<Text> {
  others = marked.filter(finding => not shown.any(row => phonics.misses(finding, row.skill)))
  to_watch = patterns.find(patterns.sightings(others, rules))
    .first_items(practice_points - shown.size)
    .map(pattern => {
      "Watch for {patterns.describe(pattern.confusion)}. "
        + "This came up {times(pattern.times)}, {as_in(pattern.examples)}."
    })

  shown.map(standing => work_on(standing, child)) + to_watch
}

pub fn write(reading: Reading, rules: Rules) -> Text {
  // The mistakes that are listed add up to the total that the parents are given.
  claim before counted(kinds, _) {
    any outcome(scored, _) returned _ { kinds.sum(kind => kind.errors) == scored.errors }
  }

  // Rule 13 in NOTES.md: a skill to work on is a row that `phonics` has for this reading, and it
  // says teach.
  claim before work_on(row, _) {
    row.verdict is :teach
      and phonics.standings(phonics.chances(scoring.score(reading.events, rules).findings), rules)
        .has(row)
  }

  score = scoring.score(reading.events, rules)
  child = reading.details.get(:child) else "Your child"
  marked = score.findings.filter(finding => finding.verdict != :right)
  to_teach = skills_to_teach(score.findings, rules)
  paragraph(opening(reading, child))
    + "\n"
    + paragraph(outcome(score, rules))
    + section("What went well", praise(marked, child))
    + section("The mistakes that we counted", counted(tallies(marked), child))
    + section("What we didn't count as a mistake", not_counted(marked, child))
    + section("When you read together", practice(to_teach, marked, child, rules))
}
