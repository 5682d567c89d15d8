import ./notation

fn shown_by(printed: Str, said: Str) -> List<Confusion> {
  in_attempt(printed, Attempt { said, is_part: said.ends_with("-") })
}

expect shown_by("Big", "dig") == [:mixed_up("b", "d")]
expect shown_by("dog", each("bog", "b-", "bo-")) == [:mixed_up("b", "d")]
expect shown_by("ship", "chip") == [:mixed_up("ch", "sh"), :team("sh")]
expect shown_by("meal", "mell") == [:mixed_up("e", "ea"), :team("ea")]
expect shown_by("feet", "fet") == [:mixed_up("e", "ee"), :team("ee")]
expect shown_by("string", each("sting", "sti-")) == [:left_out("r")]
expect shown_by("cape", "cap") == [:left_out("e")]
expect shown_by("cap", "clap") == [:added("l")]

expect shown_by("was", "saw") == [:order]
expect shown_by("from", "form") == [:order]

expect shown_by("jumped", each("jump", "jumping", "jumps")) == [:ending("ed")]
expect shown_by("like", "liked") == [:ending("ed")]
expect shown_by("running", "run") == [:ending("ing")]
expect shown_by("horses", "horse") == [:ending("s")]
expect shown_by("goes", "go") == [:ending("s")]
expect shown_by("bed", "be") == [:left_out("d")]

test "a guess that's nothing like the word shows no confusion" {
  expect shown_by("horse", each("pony", "pon-", "a", "the big one")) == []
  expect shown_by("the", "a") == []
  expect shown_by("planet", "at") == []
  expect shown_by("at", "planet") == []
}

test "any attempt that's accepted can be compared with any word" (printed: Text, said: Text) {
  steps = notation.parse(said, printed) catch _ { return }
  for step in steps {
    if step is :wrong(attempt) { _ = in_attempt(printed, attempt) }
  }
}

// Each family is a word, and then its forms with s, ed and ing.
test "one form of a word read as another is trouble with that ending" {
  family = each(
    "jump jumps jumped jumping",
    "like likes liked liking",
    "use uses used using",
    "hop hops hopped hopping",
    "call calls called calling",
    "dress dresses dressed dressing",
    "wish wishes wished wishing",
    "need needs needed needing",
    "flower flowers flowered flowering",
    "interest interests interested interesting",
    "agree agrees agreed agreeing",
    "cry cries cried crying",
    "carry carries carried carrying",
    "play plays played playing",
  )
    .words()
    .list()
  (printed, said) = (each(0..4), each(0..4))
  if printed == said { return }
  ending = ["", "s", "ed", "ing"][if printed == 0 { said } else { printed }]
  expect shown_by(family[printed], family[said]) == [:ending(ending)]
}

test "a word that only looks like another's form isn't trouble with an ending" {
  (printed, said) = each(("glass", "glas"), ("cape", "caps"), ("her", "he"), ("thing", "the"))
  expect not shown_by(printed, said).any(confusion => confusion is :ending(_))
}

test "punctuation inside a word changes no confusion" {
  (printed, said) = each(("cant", "can"), ("cant", "cont"), ("cant", "cant"), ("wed", "wend"))
  with_mark = (printed[..2] + each("'", "’", ".") + printed[2..])
  plain = if printed == said { [] } else { shown_by(printed, said) }
  expect shown_by(with_mark, said) == plain
  expect shown_by(said, with_mark) == if printed == said { [] } else { shown_by(said, printed) }
}

expect shown_by("dog's", "dog") == [:ending("'s")]
expect shown_by("it's", "its") == []

// A letter or team, and two ways to misread it with no more letters. No two rows share a letter, or
// make a team with a later row.
table Unit | right: Str | shorter: Str | as_long: Str {
  igh      | "igh"      | "i"          | "ifz"
  c        | "c"        | ""           | "d"
  ar       | "ar"       | "a"          | "ap"
  m        | "m"        | ""           | "n"
  ow       | "ow"       | "o"          | "ob"
}

test "an attempt that's no longer than its word is a guess exactly when it keeps under half" {
  var printed = "", said = "", units = 0, kept = 0
  for unit in Unit.all {
    if each(true, false) { continue }
    heard = each(unit.right, unit.shorter, unit.as_long)
    printed += unit.right
    said += heard
    units += 1
    if heard == unit.right { kept += 1 }
  }

  expect (compare(printed, Attempt { said, is_part: false }) is :guess) == (2 * kept < units)
}

test "a longer attempt, or a false start, has to share half of its own letters and teams too" {
  (printed, said) = each(("toy", "teddy"), ("car", "cats"), ("car", "cat-"), ("owl", "bird"))
  expect shown_by(printed, said) == []
}

// The cheapest alignment pairs the m with the p, though the attempt has an m.
expect shown_by("arm", "map").has(:team("ar"))

test "a false start that drops some of a blend leaves out just that, wherever it stops" {
  blend = each("t r", "g l", "s t r", "s p l", "sh r", "th r", "s ch", "s qu", "s ph r").words()
  rest = each("ap", "ain", "ay", "een", "ight", "oughs", "y", "arch", "ème")
  var printed = "", said = "", dropped = List<Confusion>()
  for unit in blend {
    printed += unit
    if each(true, false) { said += unit } else { dropped.push(:left_out(unit)) }
  }

  if said.is_empty() or dropped.is_empty() { return }
  said += each("", "-") + rest.first_chars(each(1..=rest.char_count()))
  expect shown_by(printed + rest, "{said}-") == dropped
}

test "any other false start is lined up as usual" {
  expect shown_by("strap", "stup-") == [:left_out("r"), :mixed_up("a", "u")]
  expect shown_by("shrub", "sru-") == [:mixed_up("s", "sh"), :team("sh")]
  expect shown_by("train", "a-") == [:mixed_up("a", "t")]
  expect shown_by("stop", "t-") == [:mixed_up("s", "t")]
}
