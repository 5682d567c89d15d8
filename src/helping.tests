// What the teacher helped with is never a self-correction, on a word, an insertion or a line. These
// go from the marks as they're typed to the score, which the proofs of scoring don't.
import ./support { score_of }

// Returns the errors and the self-corrections, or none if the file is refused.
fn counts(file: Str) -> (Int, Int)? {
  score = score_of(file) catch _ { return none }
  (score.errors, score.self_corrections)
}

const steps: [Str] = ["SC", "T", "P", "R", "-", "?", "", "zoo", "boat", "told", `"SC"`]

// Chooses each way to follow the start of a mark with one to three steps.
fn each_ending() -> List<Str> {
  var ending = List<Str>()
  for _ in 0..each(1..=3) { ending.push(each(steps)) }
  ending
}

test "an insertion is taken back by SC alone, and anything else after it is refused" {
  ending = each_ending()
  expected = if ending == ["SC"] { (0, 1) } else { none }
  expect counts("We had a[+big, {ending.join(", ")}] boat.") == expected
}

test "a skipped line is put right by SC alone, costs an error after P, and is otherwise refused" {
  ending = each_ending()
  expected: (Int, Int)? = match ending {
    ["SC"] => (0, 1)
    ["P"] => (1, 0)
    else => none
  }

  expect counts("[SKIP, {ending.join(", ")}]We had a boat.") == expected
}

test "help that's run together with SC, or with an insertion, is refused" {
  mark =
    each("+big *", "+big *, SC", "+big, * SC", "+big, SC *", "+*, SC", "SKIP, * SC", "SKIP, SC *")
  expect counts("[{mark.replace("*", each("T", "P", "t", "p"))}]We had a boat.") is none
}

test "a word that's said only after help is an error, however it's said" {
  before = each("", "zoo, ", `"zoo", `, "b-, ", "-, ", "?, R, ", "zoo, SC, zoo, ")
  between = each("", "zoo, ", "b-, ", "R, ", "-, ", "P, ")
  said = each("SC", "boat", `"boat"`, "SC, SC", "boat, R")
  expect counts("A boat[{before}{each("T", "P")}, {between}{said}].") == (1, 0)
}
