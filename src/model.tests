// Makes up readings, types them out as a teacher would, and compares the program with a plain
// model of README.md's rules. The model calls none of the program's code.
import ./markup
import ./parents
import ./reading
import ./report
import ./rules { Rules }

table Printed | text: Str   | whole: Str | start: Str | wrong: Str | name: Str {
  big         | "big"       | "big"      | "b-"       | "dig"      | ""
  dog         | "“Dog,”"    | "dog"      | "do-"      | "bog"      | ""
  bracketed   | "[[don't]]" | "don’t"    | "d-o-n"    | "do not"   | ""
  sam         | "Sam"       | "Sam"      | "S-"       | "Tom"      | "Sam"
  sams        | "Sam’s"     | "sam's"    | "Sam-"     | "same"     | "Sam"
  rose        | "Rose."     | "Rose."    | "R-"       | "Ross"     | "Rose"
  flower      | "rose"      | "rose"     | "r-"       | "rows"     | ""
  hyphenated  | "well-fed"  | "well fed" | "well-"    | "well-led" | ""
  title       | "Mr."       | "Mr."      | "M-"       | "Mrs."     | ""
  digit       | "7"         | "7"        | "7-"       | "1"        | ""
  thousand    | "£1,000"    | "1,000"    | "1-"       | "10,000"   | ""
  time        | "9:30"      | "9:30"     | "9-"       | "9:13"     | ""
}

type Result = clean | repeated | corrected | prompted | missed

// A * stands for a wrong attempt, a < for the word's first sounds, and a = for the whole word. A
// marking `is_sounded` if sounds come before the word is first said.
table Marking | mark: Str       | result: Result | is_sounded: Bool {
  unmarked    | ""              | :clean         | false
  repeat      | "[R]"           | :repeated      | false
  wrong       | "[*]"           | :missed        | false
  many_tries  | "[*, ?, *, R]"  | :missed        | false
  omitted     | "[-]"           | :missed        | false
  told        | "[*, T, SC]"    | :missed        | false
  prompted    | "[*, P, SC]"    | :prompted      | false
  corrected   | "[*, *, SC, R]" | :corrected     | false
  confirmed   | "[-, SC, T]"    | :corrected     | false
  relapsed    | "[*, SC, *]"    | :missed        | false
  just_told   | "[T]"           | :missed        | false
  just_hinted | "[P, =]"        | :prompted      | false
  said_again  | "[*, =]"        | :corrected     | false
  sounded_out | "[<, <, =]"     | :clean         | true
  unfinished  | "[<]"           | :missed        | false
  false_start | "[z-, <, =]"    | :corrected     | true
  stuck       | "[<, T, =]"     | :missed        | true
  lingered    | "[<, =, R]"     | :repeated      | true
  nudged      | "[<, P, =]"     | :prompted      | true
  redirected  | "[z-, P, =]"    | :prompted      | true
  checked     | "[=, <, =]"     | :clean         | false
}

table Extra  | mark: Str        | words: Int | corrections: Int {
  nothing    | ""               | 0          | 0
  one        | "[+so]"          | 1          | 0
  two        | "[+so very]"     | 2          | 0
  taken_back | "[+so very, SC]" | 0          | 1
}

table Fate  | mark: Str {
  read      | ""
  skipped   | "[SKIP]"
  went_back | "[SKIP, SC]"
  sent_back | "[SKIP, P]"
}

data Place { printed: Printed, marking: Marking, extra: Extra }
data Line { fate: Fate, places: List<Place> } where places.size > 0

// The stop goes between the two parts of one line. If both are empty, it has a line of its own.
data Session {
  read: List<Line>,
  before_stop: List<Place>,
  after_stop: List<Place> = [],
  unread: List<Line> = [],
}

fn with_marks(places: [Place]) -> Text {
  marked = places.map(place => {
    word = place.printed
    mark =
      place.marking.mark.replace("*", word.wrong).replace("<", word.start).replace("=", word.whole)
    "{word.text}{mark}{place.extra.mark}"
  })

  marked.join(" ")
}

fn without_marks(places: [Place]) -> Text { places.map(place => place.printed.text).join(" ") }

fn typed(lines: [Line]) -> Text {
  var file = ""
  for line in lines {
    text = if line.fate == :skipped { without_marks(line.places) } else { with_marks(line.places) }
    file += "{line.fate.mark}{text}\n"
  }

  file
}

// Listed names have to be in the passage, so every file ends with them, after its stop.
const last_line = "Sam and Rose"

fn file_of(session: Session) -> Text {
  space = if session.before_stop.is_empty() or session.after_stop.is_empty() { "" } else { " " }
  "[names: Sam, Rose]\n{typed(session.read)}"
    + "{with_marks(session.before_stop)}[STOP]{space}{with_marks(session.after_stop)}\n"
    + "{typed(session.unread)}{last_line}"
}

fn as_lines(places: [Place]) -> List<Line> {
  if places.is_empty() { [] } else { [Line { fate: :read, places }] }
}

fn printed(session: Session) -> Text {
  lines = session.read + as_lines(session.before_stop + session.after_stop) + session.unread
  text = lines.map(line => without_marks(line.places) + "\n").join("")
  text.replace("[[", "[").replace("]]", "]") + last_line
}

data Counts {
  words: Int = 0,
  errors: Int = 0,
  corrections: Int = 0,
  troubles: Int = 0,  // All else that went wrong, whether or not it cost anything.
  let_off: Int = 0,   // The troubles that cost nothing.
}

fn Counts.charge(edit self, errors: Int) {
  @errors += errors
  @troubles += 1
  if errors == 0 { @let_off += 1 }
}

fn Counts.charge_if(edit self, is_charged: Bool, errors: Int = 1) {
  @charge(if is_charged { errors } else { 0 })
}

fn model(session: Session, rules: Rules) -> Counts {
  var counts = Counts {}, names_missed = List<Text>()
  for line in session.read + as_lines(session.before_stop) {
    if line.fate == :skipped {
      if rules.skipped_lines != :not_scored { counts.words += line.places.size }
      if rules.skipped_lines == :each_word {
        counts.charge(line.places.size)
      } else {
        counts.charge_if(rules.skipped_lines == :one_error)
      }

      continue
    }

    if line.fate == :went_back { counts.corrections += 1 }
    if line.fate == :sent_back {
      counts.charge_if(rules.prompts == :error and rules.skipped_lines != :not_scored)
    }

    for place in line.places {
      counts.words += 1
      counts.corrections += place.extra.corrections
      if place.extra.words > 0 {
        counts.charge_if(rules.insertions == :error, place.extra.words)
      }

      outcome = place.marking.result
      is_free = outcome == :clean
        or (outcome == :repeated and rules.repeats == :no_error)
        or (outcome == :prompted and rules.prompts == :no_error)
      if is_free
          and place.marking.is_sounded
          and place.printed.name == ""
          and rules.sounding_out == :error {
        counts.charge(1)
        continue
      }

      if outcome == :corrected { counts.corrections += 1 }
      if outcome == :repeated { counts.charge_if(rules.repeats == :error) }
      if outcome == :prompted and rules.prompts == :no_error { counts.charge(0) }
      if outcome == :missed or (outcome == :prompted and rules.prompts == :error) {
        is_again = place.printed.name != "" and names_missed.has(place.printed.name)
        counts.charge_if(not is_again or rules.repeated_names == :every_time)
        names_missed.push(place.printed.name)
      }
    }
  }

  counts
}

// Returns the first word after a label in the teacher's report.
fn figure(text: Str, label: Str) -> Text {
  row = text.lines().first_where(line => line.starts_with(label)) else panic("no {label}")
  row[label.size..].words().first() else panic("no figure")
}

table Level     | advice: Str {
  easy          | "easy enough to enjoy alone"
  instructional | "a good one to learn from"
  hard          | "too hard to read alone"
}

fn level_of(tenths: Int, rules: Rules) -> Level {
  if tenths < rules.easy_from * 10 {
    if tenths < rules.instructional_from * 10 { :hard } else { :instructional }
  } else {
    :easy
  }
}

// Returns the levels whose advice the parents are given.
fn advised(account: Str) -> List<Level> {
  Level.all.filter(level => account.replace("\n", " ").contains(level.advice))
}

// Of 201 words, one more error takes the accuracy from just over a level to just under it.
test "both reports change level exactly where the school's levels start" {
  (easy_from, instructional_from) = each((95, 90), (98, 93), (80, 60), (90, 90), (100, 1))
  rules = Rules { easy_from, instructional_from }
  words = each(100, 201)
  most_errors = words * (100 - each(easy_from, instructional_from)) / 100
  errors = most_errors + each(0, 1)
  parsed = reading.parse("no[-] ".repeat(errors) + "yes ".repeat(words - errors))

  level = level_of((words - errors) * 1000 / words, rules)
  expect figure(report.write(parsed, rules), "Level") == level.name
  expect advised(parents.write(parsed, rules)) == [level]
}

test "the reports show the model's figures" (session: Session, rules: Rules) {
  parsed = reading.parse(file_of(session))
  expect parsed.passage == printed(session)

  counts = model(session, rules)
  shown = report.write(parsed, rules)
  expect figure(shown, "Words") == "{counts.words}"
  expect figure(shown, "Errors") == "{counts.errors}"
  expect figure(shown, "Self-corrections") == "{counts.corrections}"
  if counts.words == 0 { return }

  tenths = max(counts.words - counts.errors, 0) * 1000 / counts.words
  expect figure(shown, "Accuracy") == "{tenths / 10}.{tenths % 10}%"
  account = parents.write(parsed, rules).replace("\n", " ")
  expect account.contains("We scored {counts.words.with_commas()} word")
  expect account.contains(
    "counted {if counts.errors == 0 { "no" } else { counts.errors.with_commas() }} mistake"
  )
  expect account.contains("accuracy of {tenths / 10}.{tenths % 10}%")
  expect figure(shown, "Level") == level_of(tenths, rules).name
  expect advised(account) == [level_of(tenths, rules)]
}

// Reads a point as a parent would. It's worth what it says it counts as, or else one mistake for
// each time that the thing happened.
fn mistakes_in(point: Str) -> Int {
  claimed = point.cut_text("which counts as ").1 else point.cut('(').0
  for word in claimed.words() {
    bare = word.replace(",", "").trim_suffix(".")
    if bare == "once" { return 1 }
    if bare == "twice" { return 2 }
    if bare.to_int() is some(number) { return number }
  }

  panic("no number in {point}")
}

fn total_under(heading: Str, account: Str) -> Int {
  listed = (account.cut_text(heading).1 else "").cut_text("\n\n").0
  points = listed.replace("\n  ", " ").lines().filter(line => line.starts_with("- "))
  points.sum(point => mistakes_in(point))
}

test "each list for parents adds up to its total" (session: Session, rules: Rules) {
  account = parents.write(reading.parse(file_of(session)), rules)
  counts = model(session, rules)
  expect total_under("The mistakes that we counted", account) == counts.errors
  expect total_under("What we didn't count as a mistake", account) == counts.let_off
  expect total_under("What went well", account) == counts.corrections
}

test "the teacher's table has a row for all that went wrong" (session: Session, rules: Rules) {
  shown = report.write(reading.parse(file_of(session)), rules)
  rows = (shown.cut_text("Heard\n").1 else "").cut_text("\n\n").0.lines()
  errors = rows.map(row => row.words().get(1)?.to_int() else panic("no errors in {row}"))
  counts = model(session, rules)
  expect rows.size == counts.corrections + counts.troubles
  expect rows.count(row => row.contains("self-corrected")) == counts.corrections
  expect errors.sum() == counts.errors
}

test "every kind of word costs the same for the same mark" {
  place = Place { printed: each(Printed.all), marking: each(Marking.all), extra: :nothing }
  session = Session { read: [], before_stop: [place], after_stop: [place] }
  rules = Rules { repeats: :error, sounding_out: each(:no_error, :error) }
  counts = model(session, rules)
  shown = report.write(reading.parse(file_of(session)), rules)
  expect figure(shown, "Errors") == "{counts.errors}"
  expect figure(shown, "Self-corrections") == "{counts.corrections}"
}

test "what follows the stop changes no report" (session: Session, rules: Rules) {
  long = reading.parse(file_of(session))
  short = reading.parse(file_of(Session { ..session, after_stop: [], unread: [] }))
  expect report.write(long, rules) == report.write(short, rules)
  expect parents.write(long, rules) == parents.write(short, rules)
}

// Returns all that's printed about letter patterns, for the teacher and for parents.
fn patterns_shown(parsed: reading.Reading, rules: Rules) -> List<Text> {
  [
    report.write(parsed, rules).split_text("\n\n").last() else panic("no patterns"),
    parents.write(parsed, rules).cut_text("When you read together").1 else "",
  ]
}

test "counting sounding out changes no letter pattern" (session: Session, rules: Rules) {
  parsed = reading.parse(file_of(session))
  expect patterns_shown(parsed, Rules { ..rules, sounding_out: :error })
    == patterns_shown(parsed, Rules { ..rules, sounding_out: :no_error })
}

type Key = Int where 0 <= it < 20

const keys: [Str] = [
  "[",
  "]",
  ",",
  " ",
  "\n",
  "\r",
  "-",
  "+",
  "'",
  "é",
  "\u{301}",
  "a",
  "Sam",
  ":",
  "[STOP]",
  "[SKIP]",
  "SC",
  "[x]",
  "[+x]",
  ".",
]

// Returns all that's understood from a file, or none if it's refused.
fn meaning(file: Str) -> (List<reading.Event>, Map<reading.Detail, Text>)? {
  parsed = reading.parse(file) catch _ { return none }
  (parsed.events, parsed.details)
}

test "any typing is refused at a bracket, or scored with every mark taken in" (
  session: Session,
  slips: List<(u16, Key)>,
) {
  var file = file_of(session)
  for (position, key) in slips.first_items(3) {
    file.insert(file.first_bytes(position % (file.size + 1)).size, keys[key])
  }

  parsed = reading.parse(file) catch mistake {
    expect file[mistake.offset] is '[' | ']'
    return
  }

  _ = report.write(parsed, Rules {})
  _ = parents.write(parsed, Rules {})

  // The file never means the same without one of its marks.
  for mark in markup.separate(file).marks {
    without = file[..mark.offset] + file[mark.offset + mark.text.size + 2..].trim_prefix(
      if mark.has_own_line { "\n" } else { "" }
    )
    expect meaning(without) != (parsed.events, parsed.details)
  }
}
