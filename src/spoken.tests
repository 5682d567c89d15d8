// A word that's said rightly is never charged for, whichever way the teacher writes it down.
import ./attempts { Verdict }
import ./markup { Refusal }
import ./notation

fn on_word(printed: Str, mark: Str) -> Verdict { attempts.verdict(notation.parse(mark, printed)) }

// Counts aloud from 0 to 99.
fn counting() -> List<Text> {
  digits = "one two three four five six seven eight nine".words().list()
  teens = "ten eleven twelve thirteen fourteen fifteen sixteen seventeen eighteen nineteen"
  var said: List<Text> = ["zero"]
  for word in digits + teens.words().list() { said.push(word) }
  for ten in "twenty thirty forty fifty sixty seventy eighty ninety".words() {
    said.push(ten)
    for digit in digits { said.push("{ten}-{digit}") }
  }

  said
}

test "a number under 100 is the same in figures and in words" {
  number = each(0..100)
  in_words = counting()[number]
  expect on_word("{number}", "?, {in_words}") == :self_corrected
  expect on_word("{number}", "{in_words[..2]}-, {in_words.replace("-", " ")}") == :right
  expect on_word(in_words, "?, {number}") == :self_corrected
}

test "another number is still a mistake" {
  number = each(0..100)
  for other, in_words in counting() {
    if other == number { continue }
    expect on_word("{number}", "{other}") == :misread
    expect on_word(in_words, "{number}") == :misread
  }

  expect on_word("{number}", counting()[(number + 11) % 100]) == :misread
}

test "a title is the same in short and in full" {
  pairs = [("Mr", "mister"), ("Mrs", "missus"), ("Dr", "doctor")]
  (short, _) = each(pairs)
  (meant, full) = each(pairs)
  expected: Verdict = if short == meant { :self_corrected } else { :misread }
  expect on_word(short, "?, {full}") == expected
  expect on_word(full, "?, {short}.") == expected
}

test "any other number in words is refused, if an error would rest on it" {
  (figures, in_words) = each(
    ("100", "a hundred"),
    ("1,000", "Thousand"),
    ("1999", "nineteen ninety-nine"),
    ("1960s", "sixties"),
    ("9:30", "half past nine"),
    ("2.5", "two point five"),
    ("3rd", "third"),
    ("4th", "fourth"),
    ("20th", "twentieth"),
    ("5kg", "five kilos"),
  )
  expect notation.parse(
    each("*", "?, *", "?, *, R").replace("*", in_words),
    figures,
  ) fails Refusal { .. }
  expect on_word(figures, "{in_words}, SC") == :self_corrected
  expect on_word(figures, "{in_words}, T") == :told
  expect on_word(figures, each("tent", "6")) == :misread
}

expect notation.parse("?, 3rd", "third") fails Refusal { .. }
expect notation.parse("seven pounds", "7") fails Refusal { .. }

test "a false start isn't taken for the short form of the word" {
  (printed, short) = each(("doctor", "dr"), ("mister", "mr"), ("missus", "mrs"), ("twelve", "12"))
  expect on_word(printed, each("{short}-", "{short[..1]}-{short[1..]}")) == :misread
}

expect on_word("2-1", "twenty-one, 2-1") == :self_corrected
expect on_word("1-0", "10") == :misread

test "figures with a hyphen between digits are never the number that their digits make" {
  (left, right) = (each(0..=12), each(0..=9))
  score = "{left}{each("-", "\u{2011}")}{right}"
  expect on_word(score, each("{left}-{right}", "{left} {right}", "{left} - {right}")) == :right
  expect on_word(score, "{left}-, {right}-, {score}") == :right
  expect on_word(score, "{left}{right}") == :misread
  expect on_word(score, "{left}{right}{each("", "-")}, {score}") == :self_corrected

  in_words = counting().get(10 * left + right) else "a hundred"
  expect notation.parse(in_words, score) fails Refusal { .. }
  expect notation.parse("{counting()[left]} to {counting()[right]}", score) fails Refusal { .. }

  expect on_word(score, "{in_words}, {score}") == :self_corrected
}

expect on_word("12-3", each("1-23", "1 23", "123")) != :right
expect on_word("1-0", each("5-10", "10 men")) == :misread

// A number may still be sounded out digit by digit, and a hyphen that can't be seen parts nothing.
expect on_word("21", "2-1, 21") == :right
expect on_word("2\u{ad}1", each("21", "twenty-one")) == :right

fn is_whole(printed: Str, said: Str) -> Bool {
  notation.parse("{said}, SC", printed)[0] is :wrong(attempt) and not attempt.is_part
}

test "a wrong number in words is a whole attempt" {
  said = each(counting() + ["twenty-first", "a hundred and sixty-one", "two-and-a-half"])
  for printed in ["42", "12", "twelve", "150", "horse"] {
    if said is not "forty-two" | "twelve" { expect is_whole(printed, said) }
  }
}

expect not is_whole("42", each("twenty-", "twenty-four-", "twen-ty", "a-ten", "twenty-f"))
expect notation.parse("2-1", "twenty-one") fails Refusal { .. }
