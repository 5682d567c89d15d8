// The school's scoring rules. The defaults are the usual ones for running records.
import ./lines
import ./markup { Mistake }

pub type RepeatedNames = first_time | every_time
pub type SkippedLines = each_word | one_error | not_scored
pub type Cost = error | no_error
pub type Percent = Int where 0 <= it <= 100

pub data Rules {
  repeated_names: RepeatedNames = :first_time,
  skipped_lines: SkippedLines = :each_word,
  insertions: Cost = :error,
  repeats: Cost = :no_error,
  prompts: Cost = :error,
  sounding_out: Cost = :no_error,
  easy_from: Percent = 95,
  instructional_from: Percent = 90,
  secure_from: Percent = 80,
}

// A rules file spells names with spaces.
fn spaced(name: Str) -> Text { name.replace("_", " ") }

data BadRule { message: Text }

fn expected(choices: Str) -> BadRule { BadRule { message: "expected {choices}" } }

fn parse_cost(value: Str) -> Cost {
  Cost.from_name(value) else fail expected("error or no error")
}

fn parse_percent(value: Str) -> Percent {
  digits = value.trim_suffix("%")
  if digits.parse_digits(10) is some(number) and Percent.of(number) is some(percent) {
    return percent
  }

  fail expected("a whole percentage from 0 to 100")
}

fn Rules.set(edit self, name: Str, value: Str) {
  match name {
    "repeated_names" => {
      @repeated_names =
        RepeatedNames.from_name(value) else fail expected("first time or every time")
    }
    "skipped_lines" => {
      @skipped_lines =
        SkippedLines.from_name(value) else fail expected("each word, one error or not scored")
    }
    "insertions" => @insertions = parse_cost(value)
    "repeats" => @repeats = parse_cost(value)
    "prompts" => @prompts = parse_cost(value)
    "sounding_out" => @sounding_out = parse_cost(value)
    "easy_from" => @easy_from = parse_percent(value)
    "instructional_from" => @instructional_from = parse_percent(value)
    "secure_from" => @secure_from = parse_percent(value)
    else => fail BadRule { message: "there's no rule \"{spaced(name)}\"; `marks rules` lists them" }
  }
}

fn normalized(text: Str) -> Text { text.lower_ascii().words().list().join("_") }

// Reads lines such as "skipped lines = one error". A rule that's left out keeps its default.
pub fn parse(file: Str) -> Rules {
  var rules = Rules {}, given = Set<Text>(), line_start: Size = 0, level_offset: Size = 0
  text = lines.with_line_feeds(file)
  for line in text.split('\n') {
    offset = line_start
    line_start += line.size + 1
    (setting, _) = line.cut('#')
    if setting.is_blank() { continue }

    (left, some(right)) = setting.cut('=')
      else fail Mistake { offset, message: "expected a line such as \"repeats = no error\"" }
    name = normalized(left)
    rules.set(name, normalized(right)) catch bad { fail Mistake { offset, message: bad.message } }
    if not given.add(name) { fail Mistake { offset, message: "this rule is given twice" } }
    if name is "easy_from" | "instructional_from" { level_offset = offset }
  }

  if rules.instructional_from > rules.easy_from {
    message = "instructional from {rules.instructional_from}% is above easy from {rules.easy_from}%"
    fail Mistake { offset: level_offset, message }
  }

  rules
}

// Writes the rules as a file that a school can edit.
pub fn write(rules: Rules) -> Text {
  """
    # When a name that's missed is an error: first time, or every time.
    repeated names = {spaced(rules.repeated_names.name)}

    # What a skipped line costs: each word, one error, or not scored.
    skipped lines = {spaced(rules.skipped_lines.name)}

    # Each of these is error, or no error.
    insertions = {spaced(rules.insertions.name)}
    repeats = {spaced(rules.repeats.name)}
    prompts = {spaced(rules.prompts.name)}
    sounding out = {spaced(rules.sounding_out.name)}

    # The accuracy at which each level starts. Anything lower is hard.
    easy from = {rules.easy_from}%
    instructional from = {rules.instructional_from}%

    # The share of chances not missed at which a phonics skill is secure.
    secure from = {rules.secure_from}%

    """
}
