import ./support { score_of }

// Returns the words, errors and self-corrections.
fn totals(file: Str, rules: Rules = Rules {}) -> (Int, Int, Int) {
  scored = score_of(file, rules)
  (scored.words, scored.errors, scored.self_corrections)
}

test "an empty file scores nothing" { expect totals("") == (0, 0, 0) }

test "a word costs one error, however many attempts it takes" {
  expect totals("The horse[house, hose, hoss, T] ran[-].") == (3, 2, 0)
}

test "a word or an insertion that's put right unaided is no error" {
  expect totals("The horse[house, SC] ran[+far, SC].") == (3, 0, 2)
}

test "nothing after the stop is scored" {
  expect totals("The horse[house][STOP] ran[run, SC][+far].\n[SKIP]It fell") == (2, 1, 0)
  expect totals("[STOP]Go[-]") == (0, 0, 0)
}

test "a correction that's typed just as the word is printed is no error" {
  printed = each("Mr.", "a.m.", "dogs’", "'tis", "horse.", "1,000", "9:30")
  expect totals("{printed}[um, {printed}]") == (1, 0, 1)
}

test "a number or a title may be corrected as it's said" {
  expect totals("7[six, seven] Mr.[missus, mister]") == (2, 0, 2)
}

test "a comma or a colon inside a number doesn't split a mark" {
  expect totals("At[+9:30] 9:30[9:15] we[+1,000, SC] had[+2,000] 1,000[100,SC]") == (5, 3, 2)
}

test "insertions, repeats and prompts cost what the rules say" {
  expect totals("The[+big old] horse") == (2, 2, 0)
  expect totals("The[+big old] horse", Rules { insertions: :no_error }) == (2, 0, 0)
  expect totals("The[R, R] horse") == (2, 0, 0)
  expect totals("The[R, R] horse[house, SC, R]", Rules { repeats: :error }) == (2, 1, 1)
  expect totals("horse[house, P, horse]") == (1, 1, 0)
  expect totals("horse[house, P, horse] ran[T]", Rules { prompts: :no_error }) == (2, 1, 0)
}

test "a name costs one error, the first time that it's missed" {
  file = "[names: Siobhan, Rose]\nSiobhan[sob, SC] Siobhan[T] Siobhan's[sobs] Rose[-] rose[rows] Rose[Ros]"
  expect totals(file) == (6, 3, 1)
  expect totals(file, Rules { repeated_names: :every_time }) == (6, 5, 1)
  expect totals("was[saw] was[saw] Sam[Tom] Sam[Tom]") == (4, 4, 0)
}

test "a skipped line costs what the rules say" {
  file = "[names: Sam]\nGo on.\n[SKIP]Sam ran to Sam.\nSam[Tom] hid."
  expect totals(file) == (8, 5, 0)
  expect totals(file, Rules { skipped_lines: :one_error }) == (8, 2, 0)
  expect totals(file, Rules { skipped_lines: :not_scored }) == (4, 1, 0)
}

test "a line that the child went back to is scored as it was read" {
  expect totals("[SKIP, SC]Go on[no] up") == (3, 1, 1)
  expect totals("[SKIP, P]Go on up") == (3, 1, 0)
  expect totals("[SKIP, P]Go on up", Rules { skipped_lines: :not_scored }) == (3, 0, 0)
}

test "the little word in a name excuses no other" {
  expect totals("[names: Bob the Builder]\nBob the Builder ran. The[A] dog hid. The[A] end.")
    == (9, 2, 0)
}

test "the little words in a list of names cost an error every time" {
  word = each("The", "And", "Of", "A", "An", "In")
  list = each("Sam * Rose", "* Sam, Rose", "Sam, * Rose")
    .replace("*", each(word, word.lower_ascii()[..]))
  passage = "Sam[T] Rose[T] Sam[T] Rose[T]."
  expect totals("[names: {list}]\n{passage} {word}[T] {word}[T]") == (6, 4, 0)
  expect totals("[names: {list}]\n{passage}") == (4, 2, 0)
}

test "a little word that's listed alone is a name" {
  expect totals("[names: Sam, An]\nSam An[T] An[T]") == (3, 1, 0)
}

test "a skipped line may end in CR alone" {
  expect totals("[SKIP]One two\rthree four\rfive six") == (6, 2, 0)
}

test "a prompt that costs nothing doesn't hide a repeat that does" {
  expect totals("horse[house, P, horse, R]", Rules { repeats: :error, prompts: :no_error })
    == (1, 1, 0)
}

// Returns the verdict on a reading's last word, and what it cost, where sounding out is an error.
fn at_a_glance(file: Str, rules: Rules = Rules {}) -> (Verdict, Int) {
  scored = score_of(file, Rules { ..rules, sounding_out: :error })
  last = scored.findings.last() else panic("no words")
  (last.verdict, last.errors)
}

test "a word that's sounded out before it's first said right costs one error" {
  mark = each("c-, cow", "c-o-w, cow", `"c-", co-, cow`, "c-, cow, R", "R, c-, cow", "c-, cow, T")
  expect at_a_glance("{each("", "[SKIP, SC]")}cow[{mark}]") == (:sounded_out, 1)
  expect at_a_glance("cow[{each("", "cow, c-, ")}cow]") == (:right, 0)
}

test "sounding out doesn't change the result of a word that already costs an error" {
  expect at_a_glance(each("cow[c-o-w]", "cow[c-, cow, how]")) == (:misread, 1)
  expect at_a_glance("cow[c-, T, cow]") == (:told, 1)
  expect at_a_glance("cow[c-, P, cow]") == (:prompted, 1)
  expect at_a_glance("cow[c-, P, cow, R]", Rules { prompts: :no_error, repeats: :error })
    == (:repeated, 1)
}

test "a prompt that costs nothing doesn't hide sounding out, with right sounds or wrong" {
  free = Rules { prompts: :no_error }
  mark = each("c-, P, cow", "P, c-, cow", "g-, P, cow", "c-a-w, P, SC", "c-, cow, how, P, cow")
  expect at_a_glance("cow[{mark}]", free) == (:sounded_out, 1)
  expect at_a_glance(each("cow[how, P, cow]", "cow[cow, g-, P, cow]"), free) == (:prompted, 0)
}

test "a self-correction is no error, even if it was sounded out" {
  mark = each("how, c-, cow", "c-, how, cow", "g-, cow", "c-, SC", "c-, cow, how, cow")
  expect at_a_glance("cow[{mark}]") == (:self_corrected, 0)
}

test "sounding out a name costs nothing, and doesn't use up its one error" {
  rules = Rules { repeated_names: each(:first_time, :every_time) }
  expect at_a_glance("[names: Rose]\nRose[R-, Rose]", rules) == (:right, 0)
  expect at_a_glance("[names: Rose]\nRose[R-, Rose] Rose[T]", rules) == (:told, 1)
  expect at_a_glance("[names: Rose]\nRose rose[r-, rose]", rules) == (:sounded_out, 1)
}
