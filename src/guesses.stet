// A guess from the picture, such as pony for horse, isn't trouble with letters. This tells one from
// a near miss, once the attempt has been lined up with its word.
import ./alignment { Column, undoubled }

fn matches_half_of_each_side(columns: [Column]) -> Bool {
  printed = columns.count(column => column.printed is not none)
  said = columns.count(column => column.said is not none)
  2 * columns.count(Column.is_match) >= max(printed, said)
}

// Returns the most units that the two share in order. The cheapest alignment may match fewer.
fn shared_units(printed: [Text], said: [Text]) -> Int {
  heard = said.map(unit => undoubled(unit))
  var most = List.filled(said.size + 1, 0)
  for unit in printed {
    meant = undoubled(unit)
    var diagonal = 0
    for at, other in heard {
      best = if meant == other { diagonal + 1 } else { max(most[at], most[at + 1]) }
      diagonal = replace(edit most[at + 1], best)
    }
  }

  most[said.size]
}

fn letter_count(units: [Text]) -> Int { units.sum(unit => unit.char_count()) }

pub fn is_guess(columns: [Column], is_part: Bool) -> Bool {
  if matches_half_of_each_side(columns) { return false }
  if is_part { return true }

  // A team may be misread as several units, as in cat for car. That mustn't make a guess of a whole
  // attempt that's no longer than its word.
  printed = columns.filter_map(column => column.printed)
  said = columns.filter_map(column => column.said)
  letter_count(said) > letter_count(printed) or 2 * shared_units(printed, said) < printed.size
}
