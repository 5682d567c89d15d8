// Tells when an attempt is the printed word with another ending.
import ./alphabet

const suffixes: [Str] = ["ing", "est", "ed", "er", "es", "ly", "'s", "s"]

// Returns the words that may become `rest` before an ending, as like, run and cry do in liked,
// running and cried. A plain s changes nothing, and never follows another.
fn stems(rest: Str, suffix: Str) -> List<Text> {
  if suffix is "s" | "'s" {
    return if suffix == "s" and rest.ends_with("s") { [] } else { [rest] }
  }

  var found: List<Text> = [rest, "{rest}e"]
  if rest.strip_suffix("i") is some(start) { found.push("{start}y") }
  if rest.char_list() is [.., before, last] and before == last {
    found.push(rest.trim_suffix("{last}"))
  }

  found
}

data Split { stem: Text, ending: Text }

// Spelling alone can't say whether flower is flow and er, so this returns every possibility.
fn splits(word: Str) -> List<Split> {
  var found: List<Split> = [Split { stem: word, ending: "" }]
  for suffix in suffixes {
    rest = word.strip_suffix(suffix) else continue
    if rest.size < 2 or not alphabet.has_vowel(rest) { continue }
    for stem in stems(rest, suffix) {
      found.push(Split { stem, ending: if suffix == "es" { "s" } else { suffix } })
    }
  }

  found
}

// Returns the ending that was dropped or changed, or else the one that was added.
pub fn changed(printed: Str, said: Str) -> Text? {
  heard = splits(said)
  for meant in splits(printed) {
    other = heard.first_where(split => split.stem == meant.stem and split.ending != meant.ending)
      else continue
    return if meant.ending.is_empty() { other.ending } else { meant.ending }
  }

  none
}
