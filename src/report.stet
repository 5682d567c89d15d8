// The teacher's report.
import unicode
import ./attempts { Step, Verdict }
import ./figures
import ./patterns { Example, Sighting }
import ./phonics { Standing }
import ./reading { Detail, Reading }
import ./rules { Rules }
import ./scoring { Finding, Score }

const printed_columns = 30
const examples_shown = 4

table label(verdict: Verdict) -> Str {
  :right          => "right"
  :repeated       => "repeated"
  :self_corrected => "self-corrected"
  :prompted       => "prompted"
  :told           => "told"
  :misread        => "misread"
  :omitted        => "omitted"
  :sounded_out    => "sounded out"
  :inserted       => "inserted"
  :skipped        => "line skipped"
}

fn describe_step(step: Step, printed: Str) -> Text? {
  match step {
    :right => printed
    :wrong(attempt) => attempt.said
    :unclear => "?"
    :unwritten => none
    :omitted => "-"
    :started => "(sounded out)"
    :repeated => "(repeat)"
    :told => "(told)"
    :prompted => "(prompt)"
  }
}

fn finding_row(finding: Finding) -> List<Text> {
  (line, printed, heard): (Int, Text, Text) = match finding.event {
    :word(word) => (
      word.line,
      word.printed,
      word.steps.filter_map(step => describe_step(step, word.printed)).join(", "),
    )
    :insertion(insertion) => (insertion.line, "", insertion.said)
    :skipped_line(skipped) => (skipped.line, skipped.printed, "-")
    :late_line(late) => (late.line, "(whole line)", "(skipped, then read)")
    :stop => panic("the stopping mark has no finding")
  }

  note = if finding.is_repeated_name { " (name again)" } else { "" }

  // Every row is padded to the widest cell, so only the last column may be of any length.
  shortened = unicode.truncate(printed, printed_columns)
  ["{line}", "{finding.errors}", "{label(finding.verdict)}{note}", shortened, heard]
}

fn findings_table(score: Score) -> Text {
  rows = score.findings.filter_map(finding => if finding.verdict == :right {
    none
  } else {
    finding_row(finding)
  })

  if rows.is_empty() { return "" }
  heading: List<Text> = ["Line", "Errors", "Result", "Printed", "Heard"]
  "\n" + unicode.format_table([heading] + rows, [:right, :right])
}

fn with_rate(part: Int, whole: Int) -> Text {
  if figures.one_in(part, whole) is some(n) { "{part} (rate 1:{n})" } else { "{part}" }
}

table detail_label(detail: Detail) -> Str {
  :child => "Child"
  :book  => "Book"
  :date  => "Date"
  :names => "Names"
}

fn summary(reading: Reading, score: Score, rules: Rules) -> Text {
  var rows = List<List<Text>>()
  for detail in Detail.all {
    if reading.details.get(detail) is some(value) { rows.push([detail_label(detail), value]) }
  }

  rows.push(["Words", "{score.words}"])
  rows.push(["Errors", with_rate(score.errors, score.words)])
  rows.push([
    "Self-corrections",
    with_rate(score.self_corrections, score.errors + score.self_corrections),
  ])
  if figures.accuracy(score.words, score.errors) is some(accuracy) {
    rows.push(["Accuracy", figures.percent(accuracy)])
    rows.push(["Level", figures.level(accuracy, rules).name])
  } else {
    rows.push(["Accuracy", "none, as no words were scored"])
  }

  unicode.format_table(rows, [])
}

fn examples_cell(examples: [Example]) -> Text {
  var shown =
    examples.first_items(examples_shown).map(example => "{example.printed} > {example.said}")
  if examples.size > examples_shown { shown.push("...") }
  shown.join(", ")
}

// The sightings may come from several readings.
pub fn patterns_table(sightings: [Sighting]) -> Text {
  found = patterns.find(sightings)
  if found.is_empty() { return "No letter pattern caused trouble more than once.\n" }
  var rows: List<List<Text>> = [["Times", "Letter pattern", "Printed > heard"]]
  for pattern in found {
    examples = examples_cell(pattern.examples)
    rows.push(["{pattern.times}", patterns.describe(pattern.confusion), examples])
  }

  unicode.format_table(rows, [:right])
}

pub fn phonics_table(standings: [Standing]) -> Text {
  if standings.is_empty() { return "No skill can be judged yet.\n" }
  var rows: List<List<Text>> = [["Missed", "Chances", "Verdict", "Skill", "Printed > heard"]]
  for row in standings {
    examples = examples_cell(row.examples)
    rows.push(["{row.missed}", "{row.chances}", row.verdict.name, row.skill.label(), examples])
  }

  unicode.format_table(rows, [:right, :right])
}

pub fn write(reading: Reading, rules: Rules) -> Text {
  score = scoring.score(reading.events, rules)
  sightings = patterns.sightings(score.findings, rules)
  summary(reading, score, rules) + findings_table(score) + "\n" + patterns_table(sightings)
}
