// Proves that taking the marks out restores the printed passage, whatever the passage and wherever
// its marks were put.
part of markup

// A marked file, as the teacher thinks of it.
pub spec type Piece = printed(u8) | mark(List<u8>) | mark_line(List<u8>, has_carriage_return: Bool)

pub spec fn printed_passage(pieces: [Piece]) -> [u8] {
  piece = pieces.first() else return []
  rest = printed_passage(pieces[1..])
  if piece is :printed(byte) { [byte] + rest } else { rest }
}

pub spec fn typed_piece(piece: Piece) -> [u8] {
  match piece {
    :printed(byte) => if byte is '[' | ']' { [byte, byte] } else { [byte] }
    :mark(text) => ['['] + text + [']']
    :mark_line(text, true) => ['['] + text + [']', '\r', '\n']
    :mark_line(text, false) => ['['] + text + [']', '\n']
  }
}

pub spec fn typed_file(pieces: [Piece]) -> [u8] {
  piece = pieces.first() else return []
  typed_piece(piece) + typed_file(pieces[1..])
}

pub spec fn can_be_in_mark(text: [u8]) -> Bool {
  every byte in text { byte is not '[' | ']' | '\n' }
}

// A mark may go anywhere but on a blank line of the passage, where it would look like a line of its
// own. A line of its own may go before any line.
pub spec fn is_well_marked(pieces: [Piece], is_at_line_start: Bool) -> Bool {
  piece = pieces.first() else return true
  rest = pieces[1..]
  match piece {
    :printed(byte) => is_well_marked(rest, byte == '\n')
    :mark(text) => can_be_in_mark(text)
      and is_well_marked(rest, is_at_line_start)
      and not (is_at_line_start and rest.first() is some(:printed('\r' | '\n')))
    :mark_line(text, _) => can_be_in_mark(text) and is_at_line_start and is_well_marked(rest, true)
  }
}

pub proof fn passage_is_restored(pieces: [Piece]) {
  require is_well_marked(pieces, true)
  claim unmarked(typed_file(pieces), true) == printed_passage(pieces)

  rest_is_restored(pieces, true)
}

spec fn ending_size(rest: [u8]) -> Int {
  if rest.get(0) == '\n' { 1 } else if rest.get(0) == '\r' and rest.get(1) == '\n' { 2 } else { 0 }
}

spec fn mark_end(rest: [u8]) -> Int? {
  claim if result is some(end) { 1 <= end < rest.size }

  if rest.size == 0 { return none }
  end = 1 + (try rest[1..].find_where(byte => byte is '[' | ']' | '\n'))
  if rest[end] == ']' { end } else { none }
}

// What's left of a file without its marks, or none if its brackets don't match.
pub spec fn unmarked(file: [u8], is_at_line_start: Bool) -> [u8]? {
  byte = file.first() else return []
  if byte is not '[' | ']' { return [byte] + (try unmarked(file[1..], byte == '\n')) }
  if file.get(1) == byte { return [byte] + (try unmarked(file[2..], false)) }
  if byte == ']' { return none }
  after = file[(try mark_end(file)) + 1..]
  unmarked(after[if is_at_line_start { ending_size(after) } else { 0 }..], is_at_line_start)
}

// How many marks a file has, if its brackets match.
pub spec fn mark_count(file: [u8]) -> Int {
  byte = file.first() else return 0
  if byte is not '[' | ']' { return mark_count(file[1..]) }
  if file.get(1) == byte { return mark_count(file[2..]) }
  end = mark_end(file) else return 0
  1 + mark_count(file[end + 1..])
}

proof fn rest_is_restored(pieces: [Piece], is_at_line_start: Bool) {
  require is_well_marked(pieces, is_at_line_start)
  claim unmarked(typed_file(pieces), is_at_line_start) == printed_passage(pieces)

  piece = pieces.first() else return
  rest = pieces[1..]
  file = typed_file(pieces)
  match piece {
    :printed(byte) => {
      rest_is_restored(rest, byte == '\n')
      prove file[typed_piece(piece).size..] == typed_file(rest)
    }
    :mark(text) | :mark_line(text, _) => {
      rest_is_restored(rest, is_at_line_start)
      prove mark_end(file) == text.size + 1
      after = file[text.size + 2..]
      prove after[if is_at_line_start { ending_size(after) } else { 0 }..] == typed_file(rest)
    }
  }
}
