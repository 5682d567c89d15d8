// Makes up readings, and compares the skills that are reported with a plain model of README.md's
// rules. What each word calls for, and what each attempt lacks, is written out by hand.
import ./parents
import ./phonics
import ./reading
import ./report
import ./rules { Rules }
import ./support { score_of }

// Skills go by their first two letters. `close` is wrong but lacks none, and `form` has another
// ending.
table Printed | skills: Str | close: Str | form: Str  | slip: Str | lacks: Str {
  shrink      | "st fi sh"  | "shrank"   | "shrinks"  | "sink"    | "st sh"
  flake       | "si st"     | "flame"    | "flaking"  | "flak"    | "si"
  church      | "ch ur"     | "churchy"  | "churches" | "churt"   | "ch"
  thanked     | "fi th"     | "thunked"  | "thank"    | "tacked"  | "fi th"
  shine       | "si sh"     | "shide"    | "shining"  | "sin"     | "si sh"
  sting       | "st ng"     | "stung"    | "stings"   | "sing"    | "st"
  comes       | ""          | "cones"    | "coming"   | "coms"    | ""
  shant       | ""          | "shunt"    | "shants"   | "sat"     | ""
  jake        | ""          | "jade"     | "jakes"    | "jak"     | ""
}

const labels: [Str] = ["ch", "final blends", "ng", "sh", "silent e", "starting blends", "th", "ur"]

type Step =
  | right
  | corrected
  | close
  | form
  | slip
  | guess
  | false_start
  | sounded_out
  | unclear
  | omitted
  | repeated
  | told
  | prompted

data Place { printed: Printed, steps: List<Step> }
data Session { read: List<Place>, unread: List<Place> }

table shown(word: Printed) -> Text {
  :jake  => "Jake"
  :shant => "shan't"
  else   => word.name
}

fn typed_step(step: Step, word: Printed) -> Text {
  match step {
    :right => shown(word).lower_ascii()
    :corrected => "SC"
    :close => word.close
    :form => word.form
    :slip => word.slip
    :guess => "zoo"
    :false_start => "{word.slip}-"
    :sounded_out => "{word.name[..1]}-"
    :unclear => "?"
    :omitted => "-"
    :repeated => "R"
    :told => "T"
    :prompted => "P, {word.slip}"
  }
}

fn typed(places: [Place]) -> Text {
  marked = places.map(place => {
    mark = place.steps.map(step => typed_step(step, place.printed)).join(", ")
    shown(place.printed) + if mark == "" { " " } else { "[{mark}] " }
  })

  marked.join("")
}

fn file_of(session: Session) -> Text {
  "[names: Jake]\n[SKIP]A thin flake\n"
    + "{typed(session.read)}Jake[+brave][STOP] {typed(session.unread)}"
}

data Figures { label: Text, missed: Int = 0, chances: Int = 0, examples: List<Printed> = [] }

fn figures_for(label: Str, places: [Place]) -> Figures {
  var figures = Figures { label }
  for place in places.filter(place => place.printed.skills.words().has(label[..2])) {
    var has_try = place.steps.all(step => step == :repeated), has_slip = false
    for step in place.steps {
      if step is :told | :prompted { break }
      if step is :right | :corrected | :close | :form | :slip { has_try = true }
      if step == :slip { has_slip = true }
    }

    if has_try { figures.chances += 1 }
    if has_slip and place.printed.lacks.words().has(label[..2]) {
      figures.missed += 1
      figures.examples.push_unique(place.printed)
    }
  }

  figures
}

fn verdict_on(figures: Figures, rules: Rules) -> Str {
  is_short = 100 * figures.missed > (100 - rules.secure_from) * figures.chances
  if figures.chances > 4 and not is_short { return "secure" }
  if figures.missed > 1 and is_short { "teach" } else { "unsure" }
}

fn rows_with(verdict: Str, places: [Place], rules: Rules) -> List<Figures> {
  labels
    .map(label => figures_for(label, places))
    .filter(row => verdict_on(row, rules) == verdict and (verdict == "secure" or row.missed > 0))
    .sorted_by(row => -row.missed)
}

fn squeezed(text: Str) -> Text { text.words().list().join(" ") }

// Each place is read several times over, so that a skill often has enough chances for a verdict.
fn longer(session: Session, times: Int) -> Session {
  Session { ..session, read: List.filled(times, session.read).flat_map(places => places) }
}

test "the table shows the model's rows" (sessions: List<Session>, rules: Rules) {
  chances =
    sessions.flat_map(session => phonics.chances(score_of(file_of(session), rules).findings))
  var expected = List<Text>()
  for verdict in ["teach", "unsure", "secure"] {
    for row in rows_with(verdict, sessions.flat_map(session => session.read), rules) {
      examples = row.examples.map(word => "{word.name} > {word.slip}").join(", ")
      expected.push(squeezed("{row.missed} {row.chances} {verdict} {row.label} {examples}"))
    }
  }

  expect report.phonics_table(phonics.standings(chances, rules)).lines()[1..].map(squeezed)
    == expected
}

table wording(label: Str) -> Text {
  "silent e"        => `where a silent "e" makes the vowel say its name`
  "starting blends" => "that start with two or three consonant sounds"
  "final blends"    => "that end with two consonant sounds"
  else              => "with \"{label}\""
}

test "parents get the model's first two skills to teach" (drawn: Session, rules: Rules) {
  session = longer(drawn, each(1, 3))
  expected = rows_with("teach", session.read, rules).first_items(2).map(row => {
    examples = row.examples.first_items(2).map(word => "\"{word.slip}\" for \"{word.name}\"")
    "Work on words {wording(row.label)}. "
      + "Your child slipped on {row.missed} of {row.chances}, as in {examples.join(" and ")}."
  })

  account = squeezed(parents.write(reading.parse(file_of(session)), rules))
  points = (account.cut_text("When you read together").1 else "").split_text(" - ")[1..]
    .map(point => "{point}")
  expect points.size <= 3
  expect points.first_items(expected.size) == expected
  expect points[expected.size..].all(point => point.starts_with("Watch for"))
}
