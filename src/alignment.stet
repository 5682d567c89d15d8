// Lines up a wrong attempt with the printed spelling. It works on units, each of which is one
// letter or a team such as sh or igh, so that "ship" read as "sip" is trouble with sh, and not with
// h.

import ./alphabet { has_vowel }

// A unit with nothing opposite it was left out or added.
pub data Column { printed: Text?, said: Text? }

// Whether the teacher writes l or ll for a sound says nothing about the child.
pub fn undoubled(unit: Str) -> Str {
  letter = unit.first_chars(1)
  if unit[letter.size..] == letter and not has_vowel(letter) { letter } else { unit }
}

pub fn Column.is_match(self) -> Bool {
  (some(printed), some(said)) = (@printed, @said) else return false
  undoubled(printed) == undoubled(said)
}

const gap_cost = 3

// Readers mistake a unit for one that shares a letter, or else for one of its own kind.
fn pair_cost(printed: Str, said: Str) -> Int {
  if printed == said { return 0 }
  if printed.bytes.any(letter => letter.is_letter() and said.has(letter)) { return 2 }
  if has_vowel(printed) == has_vowel(said) { 3 } else { 5 }
}

pub fn cost(columns: [Column]) -> Int {
  columns.sum(column => match (column.printed, column.said) {
    (some(printed), some(said)) => pair_cost(printed, said)
    else => gap_cost
  })
}

type Move = pair | leave_out | add

// moves[i][j] is the best first move for printed[i..] and said[j..].
fn best_moves(printed: [Text], said: [Text]) -> List<List<Move>> {
  var moves = List.filled(printed.size, List.filled(said.size, Move.pair))
  var below = List.filled_by(said.size + 1, j => (said.size - j) * gap_cost)
  for i in reverse 0..printed.size {
    var row = List.filled(said.size + 1, (printed.size - i) * gap_cost)
    for j in reverse 0..said.size {
      paired = below[j + 1] + pair_cost(printed[i], said[j])
      left_out = below[j] + gap_cost
      row[j] = min(paired, min(left_out, row[j + 1] + gap_cost))
      if row[j] < paired {
        moves[i][j] = if row[j] == left_out { :leave_out } else { :add }
      }
    }

    below = row
  }

  moves
}

// Returns a cheapest alignment.
pub fn align(printed: [Text], said: [Text]) -> List<Column> {
  // No unit of either word is lost, invented or moved.
  claim result.filter_map(column => column.printed) == printed
  claim result.filter_map(column => column.said) == said

  moves = best_moves(printed, said)
  var columns = List<Column>(), i: Size = 0, j: Size = 0
  while i < printed.size or j < said.size {
    invariant i <= printed.size and columns.filter_map(column => column.printed) == printed[..i]
    invariant j <= said.size and columns.filter_map(column => column.said) == said[..j]

    move: Move = if j == said.size {
      :leave_out
    } else if i == printed.size {
      :add
    } else {
      moves[i][j]
    }

    var column = Column { printed: none, said: none }
    if move != :add {
      column.printed = printed[i]
      i += 1
    }

    if move != :leave_out {
      column.said = said[j]
      j += 1
    }

    columns.push(column)
  }

  columns
}

// Aligns an unfinished attempt with as much of the word's start as fits it best, so that the rest
// of the word isn't taken to be left out.
pub fn align_start(printed: [Text], said: [Text]) -> List<Column> {
  sizes = [said.size, said.size + 1, max(said.size - 1, 1)]
  candidates = sizes.map(size => align(printed.first_items(size), said))
  candidates.min_by(columns => cost(columns)) else panic("there are three candidates")
}
