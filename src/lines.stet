// Where lines end, in a file from any editor.

// Besides LF and CR LF, a line may end in CR alone, or in a word processor's line break. This turns
// each of those into an LF, with spaces before it so that every position stays the same.
pub fn with_line_feeds(text: Str) -> Text {
  var plain = ""
  for c in text.chars {
    is_lone_return = c == '\r' and text.get(plain.size + 1) != '\n'
    if is_lone_return or c is '\u{b}' | '\u{85}' | '\u{2028}' | '\u{2029}' {
      plain += "\n".pad_start(c.utf8_size())
    } else {
      plain.push_char(c)
    }
  }

  plain
}

expect with_line_feeds("a\r\r\né\u{2028}\r") == "a\n\r\né  \n\n"

test "no position moves" (text: Text) { expect with_line_feeds(text).size == text.size }
