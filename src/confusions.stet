// What one wrong attempt shows about the letters that a child finds hard.
import ./alignment { Column }
import ./attempts { Attempt }
import ./endings
import ./skills
import ./sounds
import ./words

pub type Confusion =
  | mixed_up(Text, Text)  // Either was read as the other. They're in alphabetical order.
  | left_out(Text)
  | added(Text)
  | team(Text)    // A letter team was misread, in any way.
  | ending(Text)  // An ending was dropped, added or changed.
  | order         // The right letters were read in the wrong order.

pub type Comparison =
  | guess  // It's too unlike the word to show anything.
  | changed_ending(Text)
  | misread(List<Confusion>)  // It's close to the word, but may show no confusion.

// Whether the teacher writes l or ll for a sound says nothing about the child.
fn undoubled(unit: Str) -> Str {
  letter = unit.first_chars(1)
  if unit[letter.size..] == letter and not alignment.has_vowel(letter) { letter } else { unit }
}

fn is_match(column: Column) -> Bool {
  (some(printed), some(said)) = (column.printed, column.said) else return false
  undoubled(printed) == undoubled(said)
}

// Returns the most units that the two share in order. The cheapest alignment may match fewer.
fn shared_units(printed: [Text], said: [Text]) -> Int {
  heard = said.map(unit => undoubled(unit))
  var most = List.filled(said.size + 1, 0)
  for unit in printed {
    meant = undoubled(unit)
    var diagonal = 0
    for at, other in heard {
      best = if meant == other { diagonal + 1 } else { max(most[at], most[at + 1]) }
      diagonal = replace(edit most[at + 1], best)
    }
  }

  most[said.size]
}

// A guess from the picture, such as pony for horse, isn't trouble with letters.
fn is_near_miss(columns: [Column]) -> Bool {
  printed = columns.count(column => column.printed is not none)
  said = columns.count(column => column.said is not none)
  2 * columns.count(is_match) >= max(printed, said)
}

fn in_column(column: Column) -> List<Confusion> {
  if is_match(column) { return [] }
  var found: List<Confusion> = match (column.printed, column.said) {
    (some(printed), some(said)) => [
      if printed < said { :mixed_up(printed, said) } else { :mixed_up(said, printed) },
    ]
    (some(printed), none) => [:left_out(printed)]
    (none, some(said)) => [:added(said)]
    (none, none) => panic("a column has at least one unit")
  }

  if column.printed is some(unit) and unit.char_count() > 1 { found.push(:team(unit)) }
  found
}

// A false start that carries on from right sounds, as omp- does after c- at "camp", hasn't left
// them out.
fn past_sounds_before(columns: [Column], attempt: Attempt) -> [Column] {
  made = alignment.units(attempt.spelled_before).size
  left_out = columns.find_where(column => column.said is not none) else columns.size
  columns[min(made, left_out)..]
}

// Lines up just the starting blend, if the false start keeps some of it and goes on rightly into
// the vowel. That goes by letters, since the child may stop inside a team, as in ta- for "train".
fn align_blend(printed: Str, said: Str) -> List<Column>? {
  blend = try skills.starting_blend(printed)
  var columns = List<Column>(), at = 0, rest = said
  for unit in alignment.units(printed) {
    if at >= blend.size { break }
    at += unit.size
    is_kept = rest.starts_with(unit)
    if is_kept { rest = rest[unit.size..] }
    columns.push(Column { printed: unit, said: if is_kept { unit } else { none } })
  }

  if 0 < rest.size < said.size and printed[at..].starts_with(rest) { columns } else { none }
}

// At "cot", the child started again in c-o-c-a-t. But at "tents", t-e-t-s fits as well without
// that.
fn letters_to_compare(printed: Str, said: Str, since_fresh_start: Str) -> Text {
  if since_fresh_start == said { return said }
  units = alignment.units(printed)
  candidates = [said, since_fresh_start]
  candidates.first_where(letters => align_blend(printed, letters) is not none)
    else candidates.min_by(
      letters => alignment.cost(alignment.align_start(units, alignment.units(letters)))
    )
    else panic("there are two candidates")
}

fn in_false_start(printed: Str, said: Str, attempt: Attempt) -> Comparison {
  (printed_units, said_units) = (alignment.units(printed), alignment.units(said))

  // A false start of one sound has nothing else to match, but it's still a misreading. After other
  // sounds, there's no telling which letter it was meant for.
  if said_units is [sound] {
    if attempt.is_later_sound { return :misread([]) }
    return :misread(in_column(Column { printed: printed_units.first(), said: sound }))
  }

  if align_blend(printed, said) is some(blend) {
    return :misread(past_sounds_before(blend, attempt).filter_map(column => {
      if column.said is none { :left_out(try column.printed) } else { none }
    }))
  }

  columns = alignment.align_start(printed_units, said_units)
  if is_near_miss(columns) {
    :misread(past_sounds_before(columns, attempt).flat_map(in_column))
  } else {
    :guess
  }
}

pub fn compare(word: Str, attempt: Attempt) -> Comparison {
  (word_spelling, attempt_spelling) = (words.spelling(word), words.spelling(attempt.said))
  (printed, said) = (words.letters_of(word_spelling), words.letters_of(attempt_spelling))
  if printed == said { return :misread([]) }
  if attempt.is_part {
    latest = words.letters_of(sounds.since_fresh_start(attempt.said, word))
    return in_false_start(printed, letters_to_compare(printed, said, latest), attempt)
  }

  if endings.changed(word_spelling, attempt_spelling) is some(ending) {
    return :changed_ending(ending)
  }

  if printed.char_list().sorted() == said.char_list().sorted() { return :misread([:order]) }

  (printed_units, said_units) = (alignment.units(printed), alignment.units(said))
  columns = alignment.align(printed_units, said_units)

  // A team may be misread as several units, as in cat for car. That mustn't make a guess of an
  // attempt that's no longer than its word.
  is_close = is_near_miss(columns)
    or (said.char_count() <= printed.char_count()
      and 2 * shared_units(printed_units, said_units) >= printed_units.size)
  if is_close { :misread(columns.flat_map(in_column)) } else { :guess }
}

pub fn in_attempt(word: Str, attempt: Attempt) -> List<Confusion> {
  match take compare(word, attempt) {
    :guess => []
    :changed_ending(ending) => [:ending(ending)]
    :misread(found) => found
  }
}
