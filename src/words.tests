fn words_in(text: Str) -> Text { find(text).map(span => text[span.start..span.end]).join("|") }

expect words_in("") == ""
expect words_in(" * * * — ") == ""
expect words_in("“Run,” said Sam.\nHe ran!") == "Run|said|Sam|He|ran"
expect words_in("don't Sam’s 'tis dogs' well-known") == "don't|Sam’s|tis|dogs|well-known"
expect words_in("wait...what--no—yes - and/or,so") == "wait|what|no|yes|and|or|so"
expect words_in("1,000 at 9:30 a.m.") == "1,000|at|9:30|a.m"
expect words_in("cafe\u{301} Zoë привет") == "cafe\u{301}|Zoë|привет"

expect spelling("Sam’s") == "sam's"
expect spelling("Well-known") == spelling("well known")
expect spelling("CAFE\u{301}") == "café"
expect spelling(each("’Tis", "'tis.")) == "tis"
expect spelling("a.m.") != spelling("am")
expect spelling("we're") != spelling("were")

test "a spelling can lose its apostrophes alone, or all its punctuation" {
  expect without_apostrophes("1.5's") == "1.5s"
  expect without_punctuation("1.5's") == "15s"
}

test "words are apart and in order, and every letter is in one" (text: Text) {
  var done = 0
  for span in find(text) {
    expect span.start < span.end and (done == 0 or done < span.start)
    expect not text[done..span.start].char_list().any(is_word_char)
    done = span.end
  }

  expect not text[done..].char_list().any(is_word_char)
}
