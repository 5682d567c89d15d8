// The figures that are worked out from a score's counts.
import ./rules { Rules }

// In tenths of a percent.
pub type Accuracy = Int where 0 <= it <= 1000

pub type Level = easy | instructional | hard

// It's rounded down, so that it never shows a level that wasn't reached. Insertions can outnumber
// the words, but a reading can't be worse than nothing right.
pub fn accuracy(words: Size, errors: Size) -> Accuracy? {
  claim (result is none) == (words == 0)
  claim if result is some(tenths) {
    tenths * words <= 1000 * max(words - errors, 0) < (tenths + 1) * words
  }

  claim if result is some(tenths) { (tenths == 1000) == (errors == 0) }

  if words == 0 { return none }
  Accuracy(max(words - errors, 0) * 1000 / words)
}

pub fn level(accuracy: Accuracy, rules: Rules) -> Level {
  if accuracy >= rules.easy_from * 10 { return :easy }
  if accuracy >= rules.instructional_from * 10 { :instructional } else { :hard }
}

// Rounding never moves a child to another level.
pub proof fn level_follows_the_exact_share(words: Size, errors: Size, rules: Rules) {
  claim if accuracy(words, errors) returns some(shown) {
    right = 100 * max(words - errors, 0)
    match level(shown, rules) {
      :easy => right >= rules.easy_from * words
      :instructional => rules.instructional_from * words <= right < rules.easy_from * words
      :hard => right < rules.instructional_from * words
    }
  }
}

pub fn percent(accuracy: Accuracy) -> Text { "{accuracy / 10}.{accuracy % 10}%" }

// Returns the nearest N for which `part` is one in every N of `whole`.
pub fn one_in(part: Int, whole: Int) -> Int? {
  claim (result is not none) == (0 < part <= whole)
  claim if result is some(n) { 2 * (n * part - whole).abs() <= part }

  if 0 < part <= whole { (whole + part / 2) / part } else { none }
}

expect accuracy(0, 0) == none
expect accuracy(3, 1) == 666
expect accuracy(2, 5) == 0
expect accuracy(100_000, 1) == 999
expect percent(905) == "90.5%"

expect [950, 949, 900, 899].map(shown => level(shown, Rules {}).name).join(" ")
  == "easy instructional instructional hard"

expect [one_in(8, 100), one_in(3, 100), one_in(0, 9), one_in(3, 2)] == [13, 33, none, none]
