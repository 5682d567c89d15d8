// Returns the account on one line.
fn account(file: Str, rules: Rules = Rules {}) -> Text {
  write(reading.parse(file), rules).words().list().join(" ")
}

expect account("")
  == "Your child read aloud. No words were scored, so there's no accuracy figure this time."

expect account("[child: Al]\nGo on")
  == "Al read aloud. We scored 2 words and counted no mistakes. That's an accuracy of 100.0%. "
    + "This passage is easy enough to enjoy alone."

test "a point says so when it counts as more or less than one mistake each" {
  file = "[child: Al]\n[SKIP]One two three\nGo[+on up] now[+then]"
  expect account(file).ends_with(
    "The mistakes that we counted "
      + "- Al added to the text twice (such as an extra \"on up\"), which counts as 3 mistakes. "
      + "- Al skipped 1 line, which counts as 3 mistakes."
  )
  expect account(file, Rules { skipped_lines: :not_scored, insertions: :no_error }).ends_with(
    "alone. What we didn't count as a mistake "
      + "- Al added to the text twice (such as an extra \"on up\"). - Al skipped 1 line."
  )
}

test "parents are shown the three commonest patterns, with two examples of each" {
  file = "cap[clap] fat[flat] was[saw] on[no] from[form] "
    + "asked[ask] jumped[jump] looked[look] big[dig] bad[dad] bog[dog] bay[day]"
  expect account(file).ends_with(
    "When you read together "
      + `- Watch for mixing up "b" and "d". This came up 4 times, as in "dig" for "big" and `
      + `"dad" for "bad". - Watch for reading letters in the wrong order. This came up 3 times, `
      + `as in "saw" for "was" and "no" for "on". - Watch for the ending "ed". This came up `
      + `3 times, as in "ask" for "asked" and "jump" for "jumped".`
  )
}
