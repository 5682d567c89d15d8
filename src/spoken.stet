// Numbers and titles, which aren't printed as they're said.
import ./words

const below_twenty: List<Text> = """
  zero one two three four five six seven eight nine
  ten eleven twelve thirteen fourteen fifteen sixteen seventeen eighteen nineteen
  """.words()
  .map(word => "{word}")

const tens: [Str] = ["twenty", "thirty", "forty", "fifty", "sixty", "seventy", "eighty", "ninety"]

const other_number_words: List<Text> = """
  hundred thousand million billion half quarter first second third fifth eighth ninth twelfth
  """.words()
  .map(word => "{word}")

fn in_words(number: Int) -> Text {
  require 0 <= number < 100

  if number < 20 { return below_twenty[number] }
  ten = tens[number / 10 - 2]
  if number % 10 == 0 { ten } else { "{ten}-{below_twenty[number % 10]}" }
}

// Spells out a whole number under 100, or a title that has only one reading. St. has two.
pub fn aloud(word: Str) -> Text {
  letters = words.spelling(word)
  if letters.parse_digits(10) is some(number) and number < 100 { return in_words(Int(number)) }
  match letters {
    "mr" => "mister"
    "mrs" | "missis" => "missus"
    "dr" => "doctor"
    else => word
  }
}

// This includes sixth, sixtieth and sixties.
fn is_number_word(word: Str) -> Bool {
  stem = word.replace("tieth", "ty").replace("ties", "ty").trim_suffix("th").trim_suffix("s")
  [word, stem[..]].any(form => {
    below_twenty.has(form) or tens.has(form) or other_number_words.has(form)
  })
}

fn spelled_words(text: Str) -> List<Text> {
  spaced = text.char_list().map(c => if words.is_hyphen(c) { " " } else { "{c}" }).join("")
  spaced.words().map(word => words.spelling(word))
}

fn has_number_word(text: Str) -> Bool { spelled_words(text).any(word => is_number_word(word)) }

// This includes twenty-first, "a hundred and sixty-one" and nineteen-oh-five, but not a-ten.
pub fn is_number_in_words(text: Str) -> Bool {
  said = spelled_words(text.trim_prefix("a ").trim_prefix("A "))
  [said.first(), said.last()].all(end => end is some(word) and is_number_word(word))
    and said.all(word => is_number_word(word) or word is "and" | "a" | "point" | "oh")
}

fn has_figures(text: Str) -> Bool { aloud(text).bytes.any(u8.is_digit) }

// Whether one may be the other in words, as with 1999 or 9:30, which `aloud` can't settle.
pub fn may_be_same_number(first: Str, second: Str) -> Bool {
  (has_figures(first) and has_number_word(second))
    or (has_figures(second) and has_number_word(first))
}
