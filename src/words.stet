// What counts as a word, and when two spellings are the same word.
import unicode

// Where a word lies in a text, in bytes.
pub data Span { start: Size, end: Size }

pub fn is_word_char(c: Char) -> Bool {
  unicode.is_letter(c)
    or unicode.is_digit(c)
    or unicode.category(c) is :nonspacing_mark | :spacing_mark
}

pub fn is_apostrophe(c: Char) -> Bool { c is '\'' | '’' | 'ʼ' }

const soft_hyphen: Char = '\u{ad}'

// These include no dash.
pub fn is_hyphen(c: Char) -> Bool { c is '-' | '\u{2010}' | '\u{2011}' or c == soft_hyphen }

// Returns the text as it looks, with every hyphen that a reader can see as -.
pub fn with_plain_hyphens(text: Str) -> Text {
  var plain = ""
  for c in text.chars {
    if c != soft_hyphen {
      plain.push_char(if is_hyphen(c) { '-' } else { c })
    }
  }

  plain
}

pub fn is_between_digits(text: Str, at: Size) -> Bool {
  text.bytes.slice(at - 1, at + 2) is some([before, _, after])
    and before.is_digit()
    and after.is_digit()
}

// Whether the byte at `at` is the comma or the colon of a number, as in 1,000 and 9:30.
pub fn is_in_number(text: Str, at: Size) -> Bool {
  text.get(at) is some(',' | ':') and is_between_digits(text, at)
}

// Cuts a text at the first `separator` that isn't part of a number.
pub fn cut_outside_numbers(text: Str, separator: u8) -> (Str, Str?) {
  for at, byte in text.bytes {
    if byte == separator and not is_in_number(text, at) { return (text[..at], text[at + 1..]) }
  }

  (text, none)
}

// Whether `middle` makes one word of its neighbors, as in don't, well-known and a.m.
fn joins(before: Char, middle: Char, after: Char) -> Bool {
  (is_apostrophe(middle) or is_hyphen(middle) or middle == '.')
    and is_word_char(before)
    and is_word_char(after)
}

pub fn find(text: Str) -> List<Span> {
  claim every span in result { span.start < text.size }

  var spans = List<Span>(), before = ' '
  for (start, c) in unicode.char_indices(text) {
    end = start + c.utf8_size()
    if is_word_char(c)
        or is_in_number(text, start)
        or (text.bytes.decode_char(end) is some((after, _)) and joins(before, c, after)) {
      if spans.last()?.end == start {
        spans[spans.size - 1].end = end
      } else {
        spans.push(Span { start, end })
      }
    }

    before = c
  }

  spans
}

// The comma of 1,000 is silent, but that of 3,5 isn't.
fn is_thousands_comma(text: Str, at: Size) -> Bool {
  text[at] == ',' and text.bytes.slice(at + 1, at + 4) is some(group) and group.all(u8.is_digit)
}

const edge_punctuation = ascii_set(".'")

// Returns the spelling that a listener would go by. Capitals, hyphens, spaces and the way an accent
// or an apostrophe was typed make no difference. Nor does punctuation at either end, which `find`
// leaves out of Mr. and dogs', but a teacher would type. A hyphen between digits stays, since 2-1
// isn't 21.
pub fn spelling(word: Str) -> Text {
  key = unicode.name_key(word)
  var letters = "", is_after_hyphen = false
  for (at, c) in unicode.char_indices(key) {
    if is_hyphen(c) and c != soft_hyphen { is_after_hyphen = true }
    if is_hyphen(c) or c.is_space() or is_thousands_comma(key, at) { continue }
    if is_after_hyphen and c.is_digit() and letters.bytes.last() is some('0'..='9') {
      letters.push('-')
    }

    is_after_hyphen = false
    letters.push_char(if is_apostrophe(c) { '\'' } else { c })
  }

  letters.trim_chars(edge_punctuation)
}

// Returns how many letters come before each hyphen that a reader can see.
pub fn breaks(word: Str) -> Set<Int> {
  var found = Set<Int>(), letters = 0
  for c in unicode.name_key(word).chars {
    if is_word_char(c) and not is_apostrophe(c) { letters += 1 }
    if is_hyphen(c) and c != soft_hyphen { found.add(letters) }
  }

  found
}

// Sounding out goes by this. An apostrophe can't be heard, but the point of 1.5 can.
pub fn without_apostrophes(spelling: Str) -> Text { spelling.replace("'", "") }

// Letter patterns and skills go by this, which keeps only letters and digits.
pub fn without_punctuation(spelling: Str) -> Text {
  spelling.char_list().filter(is_word_char).map(letter => "{letter}").join("")
}
