// What one wrong attempt shows about the letters that a child finds hard.
import ./alignment { Column }
import ./attempts { Attempt }
import ./words

pub type Confusion =
  | mixed_up(Text, Text)  // Either was read as the other. They're in alphabetical order.
  | left_out(Text)
  | added(Text)
  | team(Text)    // A letter team was misread, in any way.
  | ending(Text)  // An ending was dropped, added or changed.
  | order         // The right letters were read in the wrong order.

// Longer endings come first.
const endings: List<Text> = ["ing", "est", "ed", "er", "es", "ly", "'s", "s"]

// Splits a word so that like and liked, or run and running, have the same stem.
fn stem_and_ending(word: Str) -> (Text, Text) {
  var stem = "{word}", ending = ""
  for suffix in endings {
    if word.strip_suffix(suffix) is some(rest) and rest.size >= 2 and alignment.has_vowel(rest) {
      stem = rest
      ending = if suffix == "es" { "s" } else { suffix }
      break
    }
  }

  var letters = stem.char_list()
  if letters is [.., _, before, last] and (last == 'e' or last == before) { _ = letters.pop() }
  (letters.map(letter => "{letter}").join(""), ending)
}

fn changed_ending(printed: Str, said: Str) -> Text? {
  (printed_stem, printed_ending) = stem_and_ending(printed)
  (said_stem, said_ending) = stem_and_ending(said)
  if printed_stem != said_stem or printed_ending == said_ending { return none }
  if printed_ending.is_empty() { said_ending } else { printed_ending }
}

// Whether the teacher writes l or ll for a sound says nothing about the child.
fn is_match(column: Column) -> Bool {
  (some(printed), some(said)) = (column.printed, column.said) else return false
  is_doubled = printed == said.repeat(2) or said == printed.repeat(2)
  printed == said or (is_doubled and not alignment.has_vowel(printed))
}

// A guess from the picture, such as pony for horse, isn't trouble with letters.
fn is_near_miss(columns: [Column]) -> Bool {
  printed = columns.count(column => column.printed is not none)
  said = columns.count(column => column.said is not none)
  2 * columns.count(is_match) >= max(printed, said)
}

fn in_column(column: Column) -> List<Confusion> {
  if is_match(column) { return [] }
  var found: List<Confusion> = match (column.printed, column.said) {
    (some(printed), some(said)) => [
      if printed < said { :mixed_up(printed, said) } else { :mixed_up(said, printed) },
    ]
    (some(printed), none) => [:left_out(printed)]
    (none, some(said)) => [:added(said)]
    (none, none) => panic("a column has at least one unit")
  }

  if column.printed is some(unit) and unit.char_count() > 1 { found.push(:team(unit)) }
  found
}

pub fn in_attempt(word: Str, attempt: Attempt) -> List<Confusion> {
  printed = words.spelling(word)
  said = words.spelling(attempt.said)
  printed_units = alignment.units(printed)
  said_units = alignment.units(said)
  if attempt.is_part {
    // A false start of one sound has nothing else to match, but it's still a misreading.
    if said_units.size == 1 {
      return in_column(Column { printed: printed_units.first(), said: said_units[0] })
    }
  } else if changed_ending(printed, said) is some(ending) {
    return [:ending(ending)]
  } else if printed.char_list().sorted() == said.char_list().sorted() {
    return [:order]
  }

  columns = if attempt.is_part {
    alignment.align_start(printed_units, said_units)
  } else {
    alignment.align(printed_units, said_units)
  }

  if is_near_miss(columns) { columns.flat_map(in_column) } else { [] }
}
