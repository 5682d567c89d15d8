// What the tests of several modules share. The helpers that run a command are in main.tests.
import ./reading
import ./rules { Rules }
import ./scoring { Score }

// Reads a marked file and scores it. It fails if the file is refused.
pub fn score_of(file: Str, rules: Rules = Rules {}) -> Score {
  scoring.score(reading.parse(file).events, rules)
}
