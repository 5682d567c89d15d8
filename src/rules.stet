// The school's scoring rules. The defaults are the usual ones for running records.

pub type RepeatedNames = first_time | every_time
pub type SkippedLines = each_word | one_error | not_scored
pub type Cost = error | no_error
pub type Percent = Int where 0 <= it <= 100

pub data Rules {
  repeated_names: RepeatedNames = :first_time,
  skipped_lines: SkippedLines = :each_word,
  insertions: Cost = :error,
  repeats: Cost = :no_error,
  prompts: Cost = :error,
  easy_from: Percent = 95,
  instructional_from: Percent = 90,
}
