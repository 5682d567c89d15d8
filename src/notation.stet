// Reads the mark on a word, such as "house, h-, SC", as a list of steps.
import unicode
import ./attempts { Attempt, Step }
import ./codes
import ./markup { Refusal }
import ./sounds { FreshStart, Run }
import ./spoken
import ./words

fn is_unfinished(said: Str) -> Bool {
  said.char_list().last() is some(last) and words.is_hyphen(last)
}

// Whether an attempt ends in a hyphen, or has one where the word doesn't.
fn is_broken_up(said: Str, printed: Str) -> Bool {
  is_unfinished(said) or not words.breaks(printed).has_all(words.breaks(said))
}

fn hyphens_in(text: Str) -> Int { words.with_plain_hyphens(text).count("-") }

// What an attempt's hyphens make it. Only a part is surely sounding out. Another attempt with a
// hyphen is only taken for sounds if it's right with no fresh start inside it, as fl-ip is at
// "flip-flop", and cho-cho isn't at "choo-choo".
table Shape  | is_broken_up: Bool | fresh_start: FreshStart? {
  unbroken   | false              | none
  as_printed | false              | :nowhere
  moved      | true               | :at_first_sound
  part       | true               | :at_any_sound
}

fn shape_of(said: Str, printed: Str) -> Shape {
  if is_unfinished(said) { return :part }
  hyphens = hyphens_in(said)
  if hyphens == 0 { return :unbroken }
  if not is_broken_up(said, printed) { return :as_printed }

  // A wrong letter moves a word's hyphen, as in gown-up, and twenty-four has one of its own.
  if hyphens <= hyphens_in(printed) or spoken.is_number_in_words(said) { :moved } else { :part }
}

// One way to write the marked word.
type Wording { text: Text, spelling: Text }

fn Wording.new(take text: Text) -> Wording { Wording { spelling: words.spelling(text), text } }

// A space will do for the hyphen of 2-1, as for any other.
fn Wording.is_said_whole(self, said: Str) -> Bool {
  is_same = words.spelling(said) == @spelling
    or (@spelling.has('-') and words.spelling(said.replace(" ", "-")) == @spelling)
  is_same and not is_broken_up(said, @text)
}

// Returns the end of an attempt if it spells the word after a break, as in h-h-horse. The point of
// 1.5 is no break.
fn Wording.at_end_of(self, said: Str) -> Str? {
  if is_unfinished(said) or not words.spelling(said).ends_with(@spelling) { return none }
  (start, gap) = try unicode.char_indices(said).list().last_where(((at, c)) => {
    is_break =
      c == ' ' or words.is_hyphen(c) or (c == '.' and not words.is_between_digits(said, at))
    at > 0 and is_break and words.spelling(said[at..]) == @spelling
  })

  said[start + gap.utf8_size()..]
}

// Unlike c-c-a-t, c-cat may be more than sounding out.
fn Wording.is_run_into(self, said: Str) -> Bool {
  @at_end_of(said) is some(end) and @is_said_whole(end)
}

// A mark, as far as it has been read.
type Reader {
  printed: Wording,
  aloud: Wording,  // The same, unless the word is a number or a title.
  steps: List<Step> = [],
  run: Run? = none,  // The right sounds that the steps end with.
  has_sounded: Bool = false,
  has_slipped: Bool = false,
}

// A step, and the run that the next one may carry on. Only right sounds leave one, so any other
// step ends it.
data Heard { step: Step, run: Run? = none }

fn Reader.push(edit self, take heard: Heard) {
  Heard { step, run } = take heard
  if step.is_sound() { @has_sounded = true }
  if step.is_slip() { @has_slipped = true }
  @steps.push(step)
  @run = run
}

// The d-r of "doctor" is two sounds, and not a title to be said in full.
fn Reader.is_right(self, said: Str, shape: Shape) -> Bool {
  @printed.is_said_whole(said)
    or @aloud.is_said_whole(if shape.is_broken_up { "{said}" } else { spoken.aloud(said) })
}

// Returns the run that the attempt makes or carries on, if it's nothing but right sounds.
fn Reader.as_right_sounds(self, said: Str, shape: Shape) -> Run? {
  fresh_start = try shape.fresh_start
  run = try (@run else Run.new(@printed.text)).followed_by(said, fresh_start)
  if @printed.is_run_into(said) or @aloud.is_run_into(said) { none } else { run }
}

// Refuses an attempt that has the right word in it, since that may be a self-correction.
fn Reader.check_lacks_word(self, said: Str) {
  spellings = said.words().map(words.spelling)
  has_word = spellings.has(@printed.spelling) or spellings.has(@aloud.spelling)
  if has_word or @printed.at_end_of(said) is not none or @aloud.at_end_of(said) is not none {
    fail Refusal {
      message: "\"{said}\" includes the word itself; "
        + "put commas between attempts, or use [+word]",
    }
  }

  // On the word 12, the mark 21,12 may be one number or a self-correction.
  if unicode.char_indices(said)
      .any(((at, c)) => c == ',' and words.spelling(said[at + 1..]) == @printed.spelling) {
    fail Refusal {
      message: "\"{said}\" may be one number or two; put a space after the comma, or leave it out",
    }
  }
}

fn Reader.as_wrong(self, said: Str, shape: Shape) -> Attempt {
  if shape != :part { return Attempt { said, is_part: false } }
  spelled_before = @run?.spelled() else ""
  Attempt { said, is_part: true, is_later_sound: @has_sounded, spelled_before }
}

// Once it's known to be speech, an attempt is the first of these that fits: the word, right sounds,
// too unclear to accept, or wrong.
fn Reader.parse_attempt(self, said: Str) -> Heard {
  // Speech is never taken for a code.
  claim if succeeds { result.step is :right | :started | :wrong(_) }

  codes.check_speech(said)
  shape = shape_of(said, @printed.text)
  if @is_right(said, shape) { return Heard { step: :right } }
  if @as_right_sounds(said, shape) is some(run) { return Heard { step: :started, run } }
  @check_lacks_word(said)
  Heard { step: :wrong(@as_wrong(said, shape)) }
}

// On 1999, "nineteen ninety-nine" may be right. That only matters if the child ended on it unaided.
fn check_last_attempt(steps: [Step], printed: Str) {
  if steps.has(:told) { return }
  some(:wrong(attempt)) = steps.last_where(step => step is not :repeated | :started) else return

  // In a part such as 1-2, a hyphen only comes between sounds.
  said = if attempt.is_part {
    words.with_plain_hyphens(attempt.said).replace("-", " ")
  } else {
    attempt.said
  }

  if spoken.may_be_same_number(said, printed) {
    fail Refusal {
      message: "can't tell if \"{attempt.said}\" is \"{printed}\"; "
        + "write numbers the way that the passage does, or ? for a wrong one",
    }
  }
}

// A word processor may curl a quote either way.
fn is_quote(c: Char) -> Bool { c is '"' | '“' | '”' }

// Returns what's between the double quotes of a step that has them at both ends.
fn inside_quotes(typed: Str) -> Str? {
  var inside = typed
  if is_quote(try inside.next_char()) and is_quote(try inside.next_back()) {
    inside.trim()
  } else {
    none
  }
}

// Reads a step that isn't a code. A word that may be meant as one needs quotes, unless it's the
// printed word after another step, as in stop[shop, stop].
fn Reader.parse_speech(self, typed: Str) -> Heard {
  if inside_quotes(typed) is some(said) { return @parse_attempt(said) }
  heard = @parse_attempt(typed) catch refusal {
    codes.check_not_code_word(typed)  // For TOLD, naming the code is the more useful message.
    fail refusal
  }

  if @steps.is_empty() or heard.step is not :right { codes.check_not_code_word(typed) }
  heard
}

table step_for(code: Str) -> Step? {
  "-"  => :omitted
  "?"  => :unclear
  "R"  => :repeated
  "T"  => :told
  "P"  => :prompted
  "SC" => :right
  else => none
}

fn Reader.add(edit self, typed: Str) {
  claim if succeeds { @steps.size > old @steps.size }

  if typed.is_empty() { fail Refusal { message: "this mark has an empty step" } }
  if typed == "SC" and not @has_slipped { @push(Heard { step: :unwritten }) }
  @push(if step_for(typed) is some(step) { Heard { step } } else { @parse_speech(typed) })
}

fn split_at_commas(mark: Str) -> List<Str> {
  claim result.size > 0

  var parts = List<Str>(), rest: Str? = mark
  while rest is some(text) {
    (part, after) = words.cut_outside_numbers(text, ',')
    parts.push(part)
    rest = after
  }

  parts
}

pub fn parse(mark: Str, printed: Str) -> List<Step> {
  claim if succeeds { result.size > 0 }

  var reader = Reader { printed: Wording(printed), aloud: Wording(spoken.aloud(printed)) }
  for part in split_at_commas(mark) { reader.add(part.trim()) }
  steps = take reader.steps
  if steps.last() is some(:prompted) {
    fail Refusal { message: "after P, write what the child said next, or - or T" }
  }

  check_last_attempt(steps, printed)
  steps
}
