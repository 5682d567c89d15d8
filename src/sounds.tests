// These go from sounds as a teacher types them to the steps and the letter patterns.
import ./attempts { Step }
import ./confusions { Confusion }
import ./markup { Refusal }
import ./notation

fn confusions_in(printed: Str, mark: Str) -> List<Confusion> {
  notation.parse(mark, printed).flat_map(step => {
    if step is :wrong(attempt) { confusions.in_attempt(printed, attempt) } else { [] }
  })
}

table Word | printed: Str | sounds: Str {
  cat      | "cat"        | "c a t"
  baby     | "Baby"       | "b a b y"
  banana   | "banana"     | "b an an a"
  shrimp   | "shrimp"     | "sh r i m p"
  dogs     | "dog's"      | "d o g s"
  dogs_too | "dogs"       | "d o g 's"
  cant     | "can’t"      | "c a n't"
  flip     | "flip-flop"  | "fl ip fl op"
  morning  | "a.m"        | "a m"
  title    | "Mr"         | "m is t er"
  number   | "42"         | "for ty two"
}

table Joint | typed: Str {
  comma     | "-, "
  hyphen    | "-"
  curly     | "\u{2011}"
}

// The child makes the word's next sound, or starts again.
data Move { is_fresh_start: Bool, joint: Joint }

test "right sounds are never a slip, however they're typed and wherever the child starts again" (
  word: Word,
  moves: List<Move>,
) {
  sounds = word.sounds.words().list()
  var mark = "{sounds[0]}", next = 1
  for move in moves {
    if move.is_fresh_start or next == sounds.size { next = 0 }
    mark += "{move.joint.typed}{sounds[next]}"
    next += 1
  }

  expect notation.parse("{mark}-", word.printed).all(step => step == :started)
}

type Sound = a | b | ab | ba | d

// Whether the sounds can be cut into runs that each spell how the word starts.
fn are_right(sounds: [Text], word: Str) -> Bool {
  for cut in 0..sounds.size {
    if word.starts_with(sounds[cut..].join("")) and are_right(sounds[..cut], word) { return true }
  }

  sounds.is_empty()
}

type Few = List<Sound> where 1 <= it.size <= 7

test "any other sounds are a slip, with commas or only hyphens" (drawn: Few) {
  word = each("baby", "abba", "babab", "bad")
  sounds = drawn.map(sound => "{sound.name}")
  steps = notation.parse(sounds.join(each("-", "-, ")) + "-, {word}", word)
  expect attempts.verdict(steps) == if are_right(sounds, word) { :right } else { :self_corrected }
}

test "any other step ends a run of sounds" {
  between = each("R", "P", "T", "-", "?", "cot", "cat", "k-")
  expect notation.parse("c-, {between}, a-", "cat")[2] is :wrong(_)
}

test "a single wrong sound makes a pattern only if it's the mark's first" {
  (wrong, shown): (Str, Confusion) =
    each(("b-", :mixed_up("b", "d")), ("th-", :mixed_up("d", "th")))
  expect confusions_in("dog", each("", "?, ", "pony, ", "P, ") + "{wrong}, o-, g-") == [shown]
  expect confusions_in("dog", each("d-", "d-o", "zzip-", "d-, P", "d-, dog") + ", {wrong}") == []
}

test "the right sounds before a wrong one are no part of its pattern" {
  before = each("", "s-", "s-t-", "st-s-t-", "s-, ", "s-, t-, s-t-")
  slip = each("s-t-o-mp", "s-, t-o-mp", "s-, tomp-", "s-t-, omp-")
  shown = confusions_in("stamp", before + slip)

  // What's left of the word may be too little to compare.
  expect shown == if slip.ends_with(" omp-") { [] } else { [:mixed_up("a", "o")] }
}

test "right sounds that are given up for a fresh start are no part of a pattern" {
  expect confusions_in("trap", each("t-ta-", "t-r-t-a-")) == [:left_out("r")]
  expect confusions_in("cot", "c-o-cat-") == [:mixed_up("a", "o")]
}

test "a longer wrong sound makes a pattern, even if it isn't the mark's first" {
  expect confusions_in("dog", "d-, bo-") == [:mixed_up("b", "d")]
}

test "sounds go by spelling, so k is wrong for c" {
  expect confusions_in("cat", "k-a-t, cat") == [:mixed_up("c", "k")]
}

test "an attempt with no hyphen is whole, and never joins the sounds before it" {
  expect attempts.verdict(notation.parse("c-, at, cat", "cat")) == :self_corrected
}

test "an apostrophe counts in a whole attempt, however it's typed" {
  expect attempts.verdict(notation.parse("dogs", "dog's")) == :misread
  expect notation.parse("jack-oʼ-lantern", "jack-o'-lantern") == [:right]
}

test "sounds that spell the word, or start it again, are right but don't say it" {
  expect notation.parse(each("-cat", "c-c-a-t", "c-a-c"), "cat") == [:started]
}

test "sounds that run into the whole word may be a stammer, and are still refused" {
  (printed, mark) = each(("cat", "c-a-t-cat"), ("well-fed", "w-well-fed"), ("42", "f-forty-two"))
  expect notation.parse(mark, printed) fails Refusal { .. }
}

test "a blend's dropped letter is found after right sounds too" {
  mark = each("s-, sta-", "st-, sta-", "s-, ta-", "s-, t-a-", "s-t-s-t-a-", "s-sta-", "str-sta-")
  expect confusions_in(each("strain", "strap"), mark) == [:left_out("r")]
}

test "a decimal point has to be among the sounds, on either side of a hyphen" {
  expect notation.parse(each("1.-5", "1-.5", "1-.-5-"), "1.5") == [:started]
  expect attempts.verdict(notation.parse(each("1-5", "15-") + ", 1.5", "1.5")) == :self_corrected
}

test "what's left after a fresh start may be a single sound" {
  expect confusions_in("stamp", "st-s-h-") == [:mixed_up("s", "sh")]
}

test "a sound that only looks like a fresh start doesn't hide what was left out" {
  expect confusions_in("tents", "t-e-t-s") == [:left_out("n")]
  expect confusions_in("flip-flop", "fli-fl-o") == [:left_out("p")]
}
