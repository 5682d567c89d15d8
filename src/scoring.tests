// Returns the words, errors and self-corrections.
fn totals(file: Str, rules: Rules = Rules {}) -> (Int, Int, Int) {
  scored = score(reading.parse(file).events, rules)
  (scored.words, scored.errors, scored.self_corrections)
}

expect totals("") == (0, 0, 0)
expect totals("The horse[house, hose, hoss, T] ran[-].") == (3, 2, 0)
expect totals("The horse[house, SC] ran[+far, SC].") == (3, 0, 2)
expect totals("The horse[house][STOP] ran[run, SC][+far].\n[SKIP]It fell") == (2, 1, 0)
expect totals("[STOP]Go[-]") == (0, 0, 0)

test "a correction that's typed just as the word is printed is no error" {
  printed = each("Mr.", "a.m.", "dogs’", "'tis", "horse.", "1,000", "9:30")
  expect totals("{printed}[um, {printed}]") == (1, 0, 1)
}

expect totals("7[six, seven] Mr.[missus, mister]") == (2, 0, 2)
expect totals("At[+9:30] 9:30[9:15] we[+1,000, SC] had[+2,000] 1,000[100,SC]") == (5, 3, 2)

test "insertions, repeats and prompts cost what the rules say" {
  expect totals("The[+big old] horse") == (2, 2, 0)
  expect totals("The[+big old] horse", Rules { insertions: :no_error }) == (2, 0, 0)
  expect totals("The[R, R] horse") == (2, 0, 0)
  expect totals("The[R, R] horse[house, SC, R]", Rules { repeats: :error }) == (2, 1, 1)
  expect totals("horse[house, P, horse]") == (1, 1, 0)
  expect totals("horse[house, P, horse] ran[T]", Rules { prompts: :no_error }) == (2, 1, 0)
}

test "a name costs one error, the first time that it's missed" {
  file = "[names: Siobhan, Rose]\nSiobhan[sob, SC] Siobhan[T] Siobhan's[sobs] Rose[-] rose[rows] Rose[Ros]"
  expect totals(file) == (6, 3, 1)
  expect totals(file, Rules { repeated_names: :every_time }) == (6, 5, 1)
  expect totals("was[saw] was[saw] Sam[Tom] Sam[Tom]") == (4, 4, 0)
}

test "a skipped line costs what the rules say" {
  file = "[names: Sam]\nGo on.\n[SKIP]Sam ran to Sam.\nSam[Tom] hid."
  expect totals(file) == (8, 5, 0)
  expect totals(file, Rules { skipped_lines: :one_error }) == (8, 2, 0)
  expect totals(file, Rules { skipped_lines: :not_scored }) == (4, 1, 0)
}

test "a line that the child went back to is scored as it was read" {
  expect totals("[SKIP, SC]Go on[no] up") == (3, 1, 1)
  expect totals("[SKIP, P]Go on up") == (3, 1, 0)
  expect totals("[SKIP, P]Go on up", Rules { skipped_lines: :not_scored }) == (3, 0, 0)
}

expect totals("[names: Bob the Builder]\nBob the Builder ran. The[A] dog hid. The[A] end.")
  == (9, 2, 0)

test "the little words in a list of names cost an error every time" {
  word = each("The", "And", "Of", "A", "An", "In")
  list = each("Sam * Rose", "* Sam, Rose", "Sam, * Rose")
    .replace("*", each(word, word.lower_ascii()[..]))
  passage = "Sam[T] Rose[T] Sam[T] Rose[T]."
  expect totals("[names: {list}]\n{passage} {word}[T] {word}[T]") == (6, 4, 0)
  expect totals("[names: {list}]\n{passage}") == (4, 2, 0)
}

expect totals("[names: Sam, An]\nSam An[T] An[T]") == (3, 1, 0)

expect totals("[SKIP]One two\rthree four\rfive six") == (6, 2, 0)

expect totals("horse[house, P, horse, R]", Rules { repeats: :error, prompts: :no_error })
  == (1, 1, 0)
