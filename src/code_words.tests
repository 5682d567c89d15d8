// A word that may be meant as a code is only scored as speech if the teacher has made that plain.
import ./attempts { Attempt }
import ./markup { Mistake }
import ./notation
import ./reading

table Listed     | text: Str        | code: Str {
  stop           | "stop"           | "[STOP]"
  stopped        | "stopped"        | "[STOP]"
  skip           | "skip"           | "[SKIP]"
  skipped        | "skipped"        | "[SKIP]"
  told           | "told"           | "T"
  prompt         | "prompt"         | "P"
  prompted       | "prompted"       | "P"
  repeat         | "repeat"         | "R"
  repeated       | "repeated"       | "R"
  self_corrected | "self-corrected" | "SC"
}

// Each bit of `capitals` is for one letter.
fn Listed.typed(self, capitals: u16) -> Text {
  var typed = ""
  for at, byte in @text.bytes {
    typed.push_char(Char(if ((capitals >> at) & 1) == 1 { byte.upper_ascii() } else { byte }))
  }

  typed
}

fn mistake_in(file: Str) -> Mistake? {
  _ = reading.parse(file) catch mistake { return mistake }
  none
}

// The * stands for what's typed, in the mark that should be refused.
fn check_refused(file: Str, word: Listed, typed: Str) {
  mistake = mistake_in(file.replace("*", typed)) else panic("{typed} is accepted in {file}")
  expect mistake.offset == file.cut('*').0.find_last('[')
  expect mistake.message.contains("write {word.code} ")
  expect mistake.message.contains("or \"{word.text}\" in quotes")
}

table Other | typed: Str {
  wrong     | "zoo"
  quoted    | `"stop"`
  start     | "h-"
  whole     | "horse"
  unclear   | "?"
  omitted   | "-"
  repeated  | "R"
  told      | "T"
  prompted  | "P"
  corrected | "SC"
}

fn check_among_steps(mark: Str, word: Listed, typed: Str) {
  file = "A horse[{mark}] ran."
  if typed == "STOP" and mark == "*" {
    expect reading.parse(file.replace("*", typed)).events[2] == :stop
  } else if typed == "SKIP" and mark.starts_with("*") {
    expect mistake_in(file.replace("*", typed))
      == Mistake { offset: 7, message: "put one [SKIP] just before the first word of the line" }
  } else {
    check_refused(file, word, typed)
  }
}

test "a listed word is refused in any capitals, among any other steps" (
  word: Listed,
  capitals: u16,
  has_full_stop: Bool,
  before: List<Other>,
  after: List<Other>,
) {
  mark = before.map(step => "{step.typed}, ").join("")
    + "*"
    + after.map(step => ",{step.typed}").join("")
  typed = word.typed(capitals) + if has_full_stop { "." } else { "" }
  check_among_steps(mark, word, typed)
}

test "in capitals and at the start of a mark, stop and skip may be the codes themselves" {
  word = each(Listed.stop, Listed.skip)
  check_among_steps(each("*", "*,zoo", "zoo, *"), word, word.text.upper_ascii())
}

test "the code is named wherever the word was typed for it" {
  word = each(Listed.all)
  file = each(
    "We ran.[*] Then",
    "We ran[ * ]",
    "We ran[run][*] on",
    "We ran.\n[*]\nThen",
    "[*]We ran",
    "[*, SC]We ran",
    "[SKIP]We ran.[*]",
    "We[STOP] ran[*]",
  )
  check_refused(file, word, each(word.text, "{word.typed(1)}.", "{word.text} ."))
}

test "the code is named for a word that's all in capitals" {
  word = each(Listed.all)
  check_refused(each("A horse[house, *]", "A horse[*.]"), word, word.text.upper_ascii())
}

test "a word that's refused for its capitals names the code on the printed word too" {
  word = each(Listed.all.filter(word => word != :self_corrected))
  check_refused("{word.text}[zoo, *]", word, word.text.upper_ascii())
}

test "a word processor's hyphen doesn't hide a listed word" {
  typed = each("self\u{2010}corrected", "self\u{2011}corrected", "self-cor\u{ad}rected")
  check_refused("A horse[house, *]", :self_corrected, typed)
}

test "the printed word needs quotes only as the first step" {
  word = each(Listed.all)
  printed = each(word.text, word.typed(1), word.text.upper_ascii())
  typed = each(word.text, "{word.typed(1)}.")
  check_refused("{printed}[*{each("", ", R", ", SC")}]", word, typed)
  expect notation.parse("\"{typed}\"", printed) == [:right]
  expect notation.parse("{each("?", "zoo", "z-", "-", "R", "T", "P")}, {typed}", printed)[1]
    == :right
}

test "a listed word needs quotes on any other word, however like it" {
  (word, other) = (each(Listed.all), each(Listed.all))
  printed = if other == word { "{word.text}s" } else { "{other.text}" }
  check_refused("{printed}[?, *]", word, word.text)
}

test "a listed word is speech in quotes, but not in capitals" {
  word = each(Listed.all)
  said = each(word.text, "{word.typed(1)}.")
  expect notation.parse(each("\"{said}\"", "“{said}”"), "horse")
    == [:wrong(Attempt { said, is_part: word == :self_corrected })]

  // Speech with a hyphen may be in capitals, as in U-S-A.
  is_refused = mistake_in("horse[\"{word.text.upper_ascii()}\"]") is not none
  expect is_refused == (word != :self_corrected)
}

test "sounding out, insertions and other words need no quotes" {
  word = each(Listed.all).text
  said = each("{word}-", "{word[..1]}-{word[1..]}", "{word}s", "un{word}", "{word} it", "{word}...")
  expect notation.parse(said, "horse") is [:wrong(attempt)] and attempt.said == said
  expect reading.parse("[+{word}]Go").events[0] is :insertion(insertion) and insertion.said == word
}

expect notation.parse(each("stop-", "s-t-o-p"), "stop") == [:started]
