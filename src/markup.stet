// Separates a marked file into the printed passage and the teacher's marks.
//
// A mark is anything in square brackets. A bracket that's printed in the passage is typed twice. A
// mark on a line of its own takes that line's ending with it.
part restoring

pub data Mark {
  text: Text,    // What's between the brackets.
  offset: Size,  // Where it starts in the file.
  place: Size,   // How many bytes of the passage come before it.
  has_own_line: Bool,
}

pub data Separated { passage: List<u8>, marks: List<Mark> }

// Something in a file that can't be understood, and where it starts.
pub data Mistake { offset: Size, message: Text }

// Why one mark can't be understood. It becomes a Mistake once the mark's place is added.
pub data Refusal { message: Text }

fn ends_mark(byte: u8) -> Bool { byte is '[' | ']' | '\n' }

// Returns the position of the bracket that closes the mark at the start of `rest`.
fn closing_bracket(rest: [u8]) -> Size? {
  require rest.size > 0

  end = 1 + (try rest[1..].find_where(ends_mark))
  if rest[end] == ']' { end } else { none }
}

fn line_ending_size(rest: [u8]) -> Size {
  match rest {
    ['\n', ..] => 1
    ['\r', '\n', ..] => 2
    else => 0
  }
}

pub fn separate(file: [u8]) -> Separated {
  claim succeeds == (unmarked(file, true) is not none)
  claim if succeeds {
    unmarked(file, true) is some(passage) and result.passage == passage
  }

  claim if succeeds { result.marks.size == mark_count(file) }

  var passage = List<u8>(), marks = List<Mark>(), offset: Size = 0
  while offset < file.size {
    invariant match unmarked(file[offset..], passage.is_empty() or passage.last() == '\n') {
      some(left) => unmarked(file, true) == passage + left
      none => unmarked(file, true) is none
    }

    invariant marks.size + mark_count(file[offset..]) == mark_count(file)

    rest = file[offset..]
    byte = rest[0]
    if byte is not '[' | ']' {
      passage.push(byte)
      offset += 1
    } else if rest.get(1) == byte {
      passage.push(byte)
      offset += 2
    } else if byte == ']' {
      fail Mistake { offset, message: "this ] closes no mark; type ]] if it's in the passage" }
    } else {
      end = closing_bracket(rest)
        else fail Mistake { offset, message: "this [ isn't closed; type [[ if it's in the passage" }
      is_at_line_start = passage.is_empty() or passage.last() == '\n'
      ending = if is_at_line_start { line_ending_size(rest[end + 1..]) } else { 0 }
      text = rest[1..end].utf8_lossy()
      has_own_line = ending > 0 or (is_at_line_start and end + 1 == rest.size)
      marks.push(Mark { text, offset, place: passage.size, has_own_line })
      offset += end + 1 + ending
    }
  }

  Separated { passage, marks }
}
