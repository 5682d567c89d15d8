fn passage_of(file: Str) -> Text { separate(file).passage.utf8_lossy() }

expect passage_of("") == ""
expect passage_of("The horse[house, SC] ran.[STOP]\n") == "The horse ran.\n"
expect passage_of("[child: Zoë]\r\n  “Café[caff]”\t\r\n\r\n[STOP]\nEnd") == "  “Café”\t\r\n\r\nEnd"
expect passage_of("a [[sic[sick]]] b") == "a [sic] b"

test "a mark knows its place in the file and in the passage" {
  expect separate("[x]\n[[a[y]\n").marks == [
    Mark { text: "x", offset: 0, place: 0, has_own_line: true },
    Mark { text: "y", offset: 7, place: 2, has_own_line: false },
  ]
}

test "unmatched brackets are refused" {
  expect separate("ab[c") fails Mistake { offset: 2, .. }
  expect separate("ab[c\nd]") fails Mistake { offset: 2, .. }
  expect separate("ab[c d[e]") fails Mistake { offset: 2, .. }
  expect separate("ab c]") fails Mistake { offset: 4, .. }
}

table Print       | text: Str {
  word            | "né"
  space           | " "
  open            | "["
  close           | "]"
  line_feed       | "\n"
  carriage_return | "\r"
}

test "marks come out of any passage without a trace" (parts: List<(Print, Bool, Bool)>) {
  var passage = "", file = ""
  for (part, has_mark_line, has_mark) in parts {
    if has_mark_line and (passage.is_empty() or passage.ends_with("\n")) { file += "[line]\n" }
    passage += part.text
    file += part.text.replace("[", "[[").replace("]", "]]")
    if has_mark and part != :line_feed { file += "[mark]" }
  }

  expect passage_of(file) == passage
}
