// What one wrong attempt shows about the letters that a child finds hard.
import ./alignment { Column }
import ./alphabet
import ./attempts { Attempt }
import ./endings
import ./false_starts
import ./guesses { is_guess }
import ./words

pub type Confusion =
  | mixed_up(Text, Text)  // Either was read as the other. They're in alphabetical order.
  | left_out(Text)
  | added(Text)
  | team(Text)    // A letter team was misread, in any way.
  | ending(Text)  // An ending was dropped, added or changed.
  | order         // The right letters were read in the wrong order.

pub type Comparison =
  | guess  // It's too unlike the word to show anything.
  | changed_ending(Text)
  | misread(List<Confusion>)  // It's close to the word, but may show no confusion.

fn in_column(column: Column) -> List<Confusion> {
  if column.is_match() { return [] }
  var found: List<Confusion> = match (column.printed, column.said) {
    (some(printed), some(said)) => [
      if printed < said { :mixed_up(printed, said) } else { :mixed_up(said, printed) },
    ]
    (some(printed), none) => [:left_out(printed)]
    (none, some(said)) => [:added(said)]
    (none, none) => panic("a column has at least one unit")
  }

  if column.printed is some(unit) and unit.char_count() > 1 { found.push(:team(unit)) }
  found
}

fn in_whole_attempt(word_spelling: Str, said_spelling: Str) -> Comparison {
  printed = words.without_punctuation(word_spelling)
  said = words.without_punctuation(said_spelling)
  if printed == said { return :misread([]) }
  if endings.changed(word_spelling, said_spelling) is some(ending) {
    return :changed_ending(ending)
  }

  if printed.char_list().sorted() == said.char_list().sorted() { return :misread([:order]) }
  columns = alignment.align(alphabet.units(printed), alphabet.units(said))
  if is_guess(columns, is_part: false) { :guess } else { :misread(columns.flat_map(in_column)) }
}

// A false start that carries on from right sounds, as omp- does after c- at "camp", hasn't left
// them out.
fn past_sounds_before(columns: [Column], attempt: Attempt) -> [Column] {
  made = alphabet.units(attempt.spelled_before).size
  left_out = columns.find_where(column => column.said is not none) else columns.size
  columns[min(made, left_out)..]
}

fn in_false_start(word: Str, attempt: Attempt) -> Comparison {
  match false_starts.line_up(word, attempt.said) {
    :whole_word => :misread([])
    // One sound has nothing else to match, but it's still a misreading. After other sounds, there's
    // no telling which letter it was meant for.
    :one_sound(column) => :misread(if attempt.is_later_sound { [] } else { in_column(column) })
    :blend(columns) => :misread(past_sounds_before(columns, attempt).filter_map(column => {
      if column.said is none { :left_out(try column.printed) } else { none }
    }))
    :start(columns) => if is_guess(columns, is_part: true) {
      :guess
    } else {
      :misread(past_sounds_before(columns, attempt).flat_map(in_column))
    }
  }
}

pub fn compare(word: Str, attempt: Attempt) -> Comparison {
  if attempt.is_part { return in_false_start(word, attempt) }
  in_whole_attempt(words.spelling(word), words.spelling(attempt.said))
}

pub fn in_attempt(word: Str, attempt: Attempt) -> List<Confusion> {
  match take compare(word, attempt) {
    :guess => []
    :changed_ending(ending) => [:ending(ending)]
    :misread(found) => found
  }
}
