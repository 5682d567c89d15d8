// Returns the account on one line.
fn account(file: Str, rules: Rules = Rules {}) -> Text {
  write(reading.parse(file), rules).words().list().join(" ")
}

expect account("")
  == "Your child read aloud. No words were scored, so there's no accuracy figure this time."

expect account("[child: Al]\nGo on")
  == "Al read aloud. We scored 2 words and counted no mistakes. That's an accuracy of 100.0%. "
    + "This passage is easy enough to enjoy alone."

test "a point says so when it counts as more or less than one mistake each" {
  file = "[child: Al]\n[SKIP]One two three\nGo[+on up] now[+then]"
  expect account(file).ends_with(
    "The mistakes that we counted "
      + "- Al added to the text twice (such as an extra \"on up\"), which counts as 3 mistakes. "
      + "- Al skipped 1 line, which counts as 3 mistakes."
  )
  expect account(file, Rules { skipped_lines: :not_scored, insertions: :no_error }).ends_with(
    "alone. What we didn't count as a mistake "
      + "- Al added to the text twice (such as an extra \"on up\"). - Al skipped 1 line."
  )
}

test "parents are shown the three commonest patterns, with two examples of each" {
  file = "cap[clap] fat[flat] was[saw] on[no] from[form] "
    + "asked[ask] jumped[jump] looked[look] big[dig] bad[dad] bog[dog] bay[day]"
  expect account(file).ends_with(
    "When you read together "
      + `- Watch for mixing up "b" and "d". This came up 4 times, as in "dig" for "big" and `
      + `"dad" for "bad". - Watch for reading letters in the wrong order. This came up 3 times, `
      + `as in "saw" for "was" and "no" for "on". - Watch for the ending "ed". This came up `
      + `3 times, as in "ask" for "asked" and "jump" for "jumped".`
  )
}

// Returns the first sentence of each point under "When you read together".
fn advised(file: Str, rules: Rules = Rules {}) -> Text {
  points = account(file, rules).cut_text("When you read together - ").1 else ""
  points.split_text(" - ").map(point => point.cut('.').0).join("; ")
}

const th_twice = "with[wit] bath[bat] "
const b_and_d_twice = "big[dig] dog[bog] "

test "parents are shown two skills at most, and three points in all" {
  order_twice = "was[saw] on[no] "
  expect advised(th_twice + b_and_d_twice + order_twice + "cap[cup] bag[bug]")
    == `Work on words with "th"; Watch for mixing up "b" and "d"; `
      + "Watch for reading letters in the wrong order"

  // The third skill isn't shown, so its words still make a pattern.
  expect advised("ship[sip] shop[sop] chip[hip] chop[hop] " + th_twice + order_twice)
    == `Work on words with "ch"; Work on words with "sh"; Watch for mixing up "t" and "th"`
}

test "no attempt at a word that missed a skill shown makes a pattern" {
  expect advised("with[wit] baths[{each("dats", "daths, bats", "bats, P, daths")}] big[dig]")
    == `Work on words with "th"`
}

test "the same word makes a pattern at a place where it missed nothing" {
  expect advised(th_twice + "bath[dath] big[dig]")
    == `Work on words with "th"; Watch for mixing up "b" and "d"`
}

test "words that were read right count toward a skill's verdict, by the school's rules" {
  file = th_twice + "this ".repeat(8)
  expect advised(file) == `Watch for mixing up "t" and "th"`
  expect account(file, Rules { secure_from: 81 }).ends_with(
    `together - Work on words with "th". Your child slipped on 2 of 10, `
      + `as in "wit" for "with" and "bat" for "bath".`
  )
}

expect advised("with[wit] bath[dat] big[dig]") == ""  // "dat" is only a guess.
expect account("ship[sip] Ship[sip]").ends_with(`slipped on 2 of 2, as in "sip" for "ship".`)

test "words that were sounded out come last among the mistakes, and in no other list" {
  rules = Rules { sounding_out: :error, repeats: :error, prompts: :no_error }
  expect account("[child: Leo]\nship[sh-, P, ship] on[R]", rules)
    .ends_with(`we counted - Leo repeated 1 word ("on"). - Leo sounded out 1 word ("ship").`)
}
