// The command line: reads the files, and prints a report or says what's wrong with them.
import cli
import io
import scan
import system
import ./figures
import ./lines
import ./markup { Mistake }
import ./parents
import ./patterns
import ./phonics
import ./reading { Reading }
import ./report
import ./rules { Rules }
import ./scoring { Finding }

// Scores a teacher's marks on a passage that a child read aloud.
data Options {
  rules: cli.File?,  // the school's scoring rules
  command: Command,
}

type Command =
  | score(file: cli.FileOrDash)    // print the figures, and what each mark counted for
  | parents(file: cli.FileOrDash)  // print a plain account for parents
  | patterns(files: Files)         // print the letter patterns that recur over several readings
  | phonics(files: Files)          // print which phonics skills to teach, over several readings
  | passage(file: cli.FileOrDash)  // print the passage without its marks
  | rules                          // print the rules in force, as a file to edit

type Files = List<cli.FileOrDash> where it.size > 0

Options is cli.Cli { rules as "--rules FILE", command as "COMMAND" }

// These are the rules from the file that the command line names, or the defaults if it names none.
spec fn is_in_force(used: Rules) -> Bool {
  any cli.read<Options>(_, _, _, _, _) returned options {
    if options.rules is none { used == Rules {} } else { rules.parse returned used }
  }
}

// No command, now or later, finds a score, a level, letter patterns or verdicts by any other rules.
claim before scoring.score(_, used) { is_in_force(used) }
claim before figures.level(_, used) { is_in_force(used) }
claim before patterns.sightings(_, used) { is_in_force(used) }
claim before phonics.standings(_, used) { is_in_force(used) }

table Problem | exit_code: u8 {
  mistake     | 1
  unreadable  | 2
  output_lost | 3
}

data Failure { problem: Problem, message: Text }

// Parses a file, or standard input if there's no path. A mistake is reported with its line and
// column.
fn load<T: Owned>(path: Path?, name: Str, parse: fn(Str) -> T fails Mistake) -> T {
  bytes = io.reader_or_stdin(path).read_all() catch e {
    fail Failure { problem: :unreadable, message: "{e.unquoted()}" }
  }

  whole = bytes.utf8()
    else fail Failure { problem: :unreadable, message: "{name}: save it as UTF-8 text" }
  text = whole.trim_prefix("\u{feff}")
  parse(text) catch mistake {
    at = scan.position(lines.with_line_feeds(text), mistake.offset)
    message = "{name}:{at.line}:{at.column}: {mistake.message}"
    fail Failure { problem: :mistake, message }
  }
}

fn load_reading(file: cli.FileOrDash) -> Reading { load(file.path(), file.text(), reading.parse) }

// Overlapping wildcards name a file twice, which would make a pattern of each slip in it.
fn first_of_each_name(files: [cli.FileOrDash]) -> List<cli.FileOrDash> {
  // No name is lost, and none is left twice.
  claim every file in files {
    any other in result { other.text() == file.text() }
  }

  claim every at, file in result {
    every before in 0..at { result[before].text() != file.text() }
  }

  var names = Set<Text>(), kept = List<cli.FileOrDash>()
  for file in files {
    invariant every name in names {
      any other in kept { other.text() == name }
    }

    if names.add(file.text()) { kept.push(file) }
  }

  kept
}

spec fn was_read(file: cli.FileOrDash) -> Bool {
  any load_reading(loaded) returned _ { loaded.text() == file.text() }
}

// Scores each reading once, and joins what `find` finds in each.
fn gather<T: Owned>(
  files: [cli.FileOrDash],
  used: Rules,
  find: fn([Finding]) -> List<T>,
) -> List<T> {
  once = first_of_each_name(files)
  var found = List<T>()
  for at, file in once {
    invariant every done in once[..at] { was_read(done) }

    found.append(find(scoring.score(load_reading(file).events, used).findings))
  }

  found
}

fn run(options: Options) {
  // Patterns and skills are never given with a named file left unread.
  claim if succeeds and options.command is :patterns(files) | :phonics(files) {
    every file in files { was_read(file) }
  }

  in_force = if options.rules is some(file) {
    load(file.path(), file.text(), rules.parse)
  } else {
    Rules {}
  }

  output = match options.command {
    :score(file) => report.write(load_reading(file), in_force)
    :parents(file) => parents.write(load_reading(file), in_force)
    :patterns(files) => {
      sightings = gather(files, in_force, findings => patterns.sightings(findings, in_force))
      report.patterns_table(sightings)
    }
    :phonics(files) => {
      chances = gather(files, in_force, phonics.chances)
      report.phonics_table(phonics.standings(chances, in_force))
    }
    :passage(file) => load_reading(file).passage
    :rules => rules.write(in_force)
  }

  io.with_stdout(print => print(output)) catch e {
    fail Failure { problem: :output_lost, message: "the output is incomplete: {e.text()}" }
  }
}

fn main() -> u8 {
  options = cli.read<Options>("marks") catch e { return cli.report(e) }
  run(options) catch failure {
    return io.report(failure.problem.exit_code, "marks: {system.unquoted_line(failure.message)}")
  }

  0
}

// Rule 3 in NOTES.md, of all that's printed about a reading.
pub proof fn no_report_depends_on_what_follows_the_stop(
  a: Reading,
  b: Reading,
  stop: Size,
  used: Rules,
) {
  require stop < a.events.size,
    stop < b.events.size,
    a.events[stop] is :stop,
    b.events[stop] is :stop
  require a.events[..stop] == b.events[..stop], identical(a.details, b.details)
  claim report.write(a, used) == report.write(b, used)
  claim parents.write(a, used) == parents.write(b, used)
  claim if scoring.score(a.events, used) returns first {
    if scoring.score(b.events, used) returns second {
      phonics.chances(first.findings) == phonics.chances(second.findings)
    }
  }

  scoring.nothing_after_the_stop_counts(a.events, b.events, stop, used)
}
