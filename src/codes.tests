// Codes that are typed wrongly. code_words.tests has those that are typed as words.
import ./attempts { Attempt, on_horse }
import ./markup { Refusal }
import ./notation

test "A, I and several words are speech" {
  expect notation.parse("A, I, do not", "The") == [
    :wrong(Attempt { said: "A", is_part: false }),
    :wrong(Attempt { said: "I", is_part: false }),
    :wrong(Attempt { said: "do not", is_part: false }),
  ]
}

test "a slip of the teacher's isn't held against the child" {
  mark = each(
    "",
    "house,",
    "house SC",
    "house, sc",
    "house, Sc",
    "t",
    "TOLD",
    "house horse",
    "P",
    "--",
    "a\u{1b}",
  )
  expect notation.parse(mark, "horse") fails Refusal { .. }
}

test "a code that's run together with something else isn't taken for speech" {
  code = each("SC", "T", "P", "R", "STOP", "SKIP")
  mark = each("*.", ".*", "*2", "house.*", "h-*", "-*", "house, *.").replace("*", code)
  expect notation.parse(mark, "horse") fails Refusal { .. }
}

test "a code in small letters is refused, with or without a full stop" {
  expect notation.parse(each("house, sc.", "house, sC", "r."), "horse") fails Refusal { .. }
}

test "SC isn't taken for speech, whatever its capitals and full stops" {
  code = each("S", "s") + each("", ".", ". ") + each("C", "c") + each("", ".")
  mark = each("*", "house, *", "house.*", "house-*", "house *").replace("*", code)
  expect (on_horse(mark) catch _ { return }) == :self_corrected
}

test "SC with full stops or a hyphen inside it is refused, as is a counted repeat" {
  expect notation.parse("house, S-C", "horse") fails Refusal { .. }
  expect notation.parse(each("house, S.C.", "Rx2"), "horse") fails Refusal { .. }
}

test "a code with a count isn't taken for speech" {
  count = each("*2", "*x2", "* x2", "*X12", "2x*", "*-2", "*.2", "*2.")
  expect notation.parse(
    count.replace("*", each("R", "r", "T", "P", "SC", "sc")),
    "horse",
  ) fails Refusal { .. }
}

test "speech that only looks like a code is accepted" {
  expect on_horse(each("T-", "SC-", "T-shirt", "Tom", "p.m.", "2p", `"stop."`)) == :misread
  expect on_horse(each("s-c-", "s-c", "c-a-r", "Rex", "disc", "x", "2x")) == :misread
}
