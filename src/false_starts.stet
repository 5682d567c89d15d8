// Lines up a false start, which is sounding out that went wrong, with the start of its word.
import ./alignment { Column }
import ./alphabet
import ./skills
import ./sounds
import ./words

pub type Lineup =
  | whole_word  // It has just the word's letters, as 1-5 has at 1.5.
  | one_sound(Column)
  | blend(List<Column>)  // The word's starting blend, with what was kept of it.
  | start(List<Column>)  // As much of the word as fits best.

// Lines up just the starting blend, if the false start keeps some of it and goes on rightly into
// the vowel. That goes by letters, since the child may stop inside a team, as in ta- for "train".
fn align_blend(printed: Str, printed_units: [Text], said: Str) -> List<Column>? {
  blend = try skills.starting_blend(printed)
  var columns = List<Column>(), at = 0, rest = said
  for unit in printed_units {
    if at >= blend.size { break }
    at += unit.size
    is_kept = rest.starts_with(unit)
    if is_kept { rest = rest[unit.size..] }
    columns.push(Column { printed: unit, said: if is_kept { unit } else { none } })
  }

  if 0 < rest.size < said.size and printed[at..].starts_with(rest) { columns } else { none }
}

// How one way of hearing the false start lines up with the word.
data Fit { said_units: List<Text>, columns: List<Column>, is_blend: Bool }

fn Fit.new(printed: Str, printed_units: [Text], said: Str) -> Fit {
  said_units = alphabet.units(said)
  if align_blend(printed, printed_units, said) is some(columns) {
    return Fit { said_units, columns, is_blend: true }
  }

  Fit { columns: alignment.align_start(printed_units, said_units), said_units, is_blend: false }
}

fn Fit.is_better_than(self, other: Fit) -> Bool {
  not other.is_blend and (@is_blend or alignment.cost(@columns) < alignment.cost(other.columns))
}

fn as_one_sound(printed_units: [Text], said_units: [Text]) -> Lineup? {
  [sound] = said_units else return none
  :one_sound(Column { printed: printed_units.first(), said: sound })
}

pub fn line_up(word: Str, false_start: Str) -> Lineup {
  printed = words.without_punctuation(words.spelling(word))
  said = words.without_punctuation(words.spelling(false_start))
  if printed == said { return :whole_word }
  latest = words.without_punctuation(sounds.since_fresh_start(false_start, word))
  printed_units = alphabet.units(printed)

  // This is the commonest false start, and aligning it would only cost time.
  if latest == said and as_one_sound(printed_units, alphabet.units(said)) is some(lineup) {
    return lineup
  }

  // At "cot", the child started again in c-o-c-a-t. But at "tents", t-e-t-s fits as well without
  // that.
  var best = Fit(printed, printed_units, said)
  if latest != said {
    started_again = Fit(printed, printed_units, latest)
    if started_again.is_better_than(best) { best = started_again }
  }

  as_one_sound(printed_units, best.said_units)
    else if best.is_blend { :blend(take best.columns) } else { :start(take best.columns) }
}
