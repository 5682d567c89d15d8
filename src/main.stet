// The command line: reads the files, and prints a report or says what's wrong with them.
import cli
import io
import scan
import system
import ./markup { Mistake }
import ./reading
import ./report
import ./rules { Rules }

// Scores a teacher's marks on a passage that a child read aloud.
data Options { command: Command }

type Command =
  | score(file: cli.FileOrDash)    // print the figures, and what each mark counted for
  | passage(file: cli.FileOrDash)  // print the passage without its marks

Options is cli.Cli { command as "COMMAND" }

table Problem | exit_code: u8 {
  mistake     | 1
  unreadable  | 2
  output_lost | 3
}

data Failure { problem: Problem, message: Text }

// Reads a file and parses it. A mistake is reported with its line and column.
fn load<T: Owned>(file: cli.FileOrDash, parse: fn(Str) -> T fails Mistake) -> T {
  bytes = io.reader_or_stdin(file.path()).read_all() catch e {
    fail Failure { problem: :unreadable, message: "{e.unquoted()}" }
  }

  whole = bytes.utf8()
    else fail Failure { problem: :unreadable, message: "{file.text()}: save it as UTF-8 text" }
  text = whole.trim_prefix("\u{feff}")
  parse(text) catch mistake {
    at = scan.position(text, mistake.offset)
    message = "{file.text()}:{at.line}:{at.column}: {mistake.message}"
    fail Failure { problem: :mistake, message }
  }
}

fn run(options: Options) {
  output = match options.command {
    :score(file) => report.write(load(file, reading.parse), Rules {})
    :passage(file) => load(file, reading.parse).passage
  }

  io.with_stdout(print => print(output)) catch e {
    fail Failure { problem: :output_lost, message: "the output is incomplete: {e.text()}" }
  }
}

fn main() -> u8 {
  options = cli.read<Options>("marks") catch e { return cli.report(e) }
  run(options) catch failure {
    return io.report(failure.problem.exit_code, "marks: {system.unquoted_line(failure.message)}")
  }

  0
}
