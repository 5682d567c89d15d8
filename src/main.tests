// These tests run the real main on a simulated machine, and cover files, exit codes and the
// school's rules. The reports are in the *_command.tests files and sounding_out.tests.
import server/scenarios { CommandResult, run_command, write_file }

pub fn with_tool(scene: fn()) { scenarios.run(main, autostart: false, scene) }

// Runs a command on a reading that's saved as r.txt, with any rules saved as school.txt.
pub fn run_on(command: Str, marked: Str, school: Str? = none) -> CommandResult {
  var outcome = CommandResult {}
  with_tool(() => {
    write_file("r.txt", marked)
    var arguments = "{command} r.txt"
    if school is some(text) {
      write_file("school.txt", text)
      arguments += " --rules school.txt"
    }

    outcome = run_command(arguments)
  })

  outcome
}

test "passage prints the passage, from a file or standard input" with scenarios {
  with_tool(() => {
    write_file("in", "\u{feff}[+so]\r\nThe horse[house] ran.\r\n")
    expect run_command("passage in") == CommandResult { stdout: "The horse ran.\r\n" }
    expect run_command("passage -", input: "No[on] end") == CommandResult { stdout: "No end" }
  })
}

test "passage takes out every kind of mark, and nothing else" with scenarios {
  marked = "[child: Zoë]\r\n[+so]“The café[caff, SC],” she[R] said [[sic]].\r\n\r\n"
    + "  [SKIP]It was shut.\r\n[STOP]\r\nThe end[-]"
  stdout = "“The café,” she said [sic].\r\n\r\n  It was shut.\r\nThe end"
  expect run_on("passage", marked) == CommandResult { stdout }
}

test "passage gives back any text, whatever is marked above it" (passage: Text) with scenarios {
  with_tool(() => {
    input = "[child: Al]\n" + passage.replace("[", "[[").replace("]", "]]")
    expect run_command("passage -", input: input) == CommandResult { stdout: passage }
  })
}

test "a mistake is reported with its line and column" with scenarios {
  with_tool(() => {
    write_file("in", "One.\nCafé[caff")
    stderr = "marks: in:2:5: this [ isn't closed; type [[ if it's in the passage\n"
    expect run_command("passage in") == CommandResult { exit_code: 1, stderr }
  })
}

test "a file that can't be read ends with 2" with scenarios {
  with_tool(() => {
    expect run_command("passage x")
      == CommandResult { exit_code: 2, stderr: "marks: x: no such file or folder\n" }
    expect run_command("passage -", input: [0xe9])
      == CommandResult { exit_code: 2, stderr: "marks: -: save it as UTF-8 text\n" }
  })
}

const boat: [u8] = embed "../examples/boat.txt"
const boat_score: [u8] = embed "../test/expected/score.txt"
const boat_parents: [u8] = embed "../test/expected/parents.txt"

test "score and parents report on the example" with scenarios {
  with_tool(() => {
    expect run_command("score -", input: boat) == CommandResult { stdout: boat_score.utf8_lossy() }
    expect run_command("parents -", input: boat)
      == CommandResult { stdout: boat_parents.utf8_lossy() }
  })
}

const readme: [u8] = embed "../README.md"
const leo: [u8] = embed "../examples/leo.txt"

// Returns the text as README.md shows it, in an indented block with a blank line on each side.
fn as_block(text: Str) -> Text {
  indented = text.lines().map(line => if line.is_empty() { "" } else { "    {line}" })
  "\n\n{indented.join("\n")}\n\n"
}

test "README.md shows its first example as it runs" with scenarios {
  command = each("score", "parents")
  output = run_on(command, leo.utf8_lossy()).stdout
  expect readme.contains(as_block(leo.utf8_lossy()))
  expect readme.contains(as_block("$ tmp/main {command} examples/leo.txt\n{output}"))
}

test "a rules file changes the score, and a mistake in it stops the run" with scenarios {
  with_tool(() => {
    write_file("school", run_command("rules").stdout.replace("= first time", "= every time"))
    expect run_command("--rules school score -", input: boat).stdout.contains("91.4%")
    expect run_command("score - --rules school", input: boat).stdout.contains("91.4%")

    write_file("school", "\nrepeats = yes")
    expect run_command("--rules school score -", input: boat)
      == CommandResult { exit_code: 1, stderr: "marks: school:2:1: expected error or no error\n" }
  })
}

test "the school's rules reach the parents' account and the letter patterns" with scenarios {
  with_tool(() => {
    write_file("in", "[names: Ben]\nBen[Den] ran to Ben[Den].")
    write_file("school", "repeated names = every time\neasy from = 50\ninstructional from = 40")

    usual = run_command("parents in").stdout
    expect usual.contains("counted 1 mistake.") and usual.contains("too hard")
    ours = run_command("parents in --rules school").stdout
    expect ours.contains("counted 2 mistakes.") and ours.contains("easy enough")

    expect run_command("patterns in").stdout.starts_with("No letter pattern")
    expect run_command("patterns in --rules school").stdout.contains(`2  mixing up "b" and "d"`)
    expect run_command("rules --rules school").stdout.contains("easy from = 50%")
  })
}

test "rules lists sounding out after prompts, and it's error or no error" with scenarios {
  with_tool(() => {
    stdout = """
      # When a name that's missed is an error: first time, or every time.
      repeated names = first time

      # What a skipped line costs: each word, one error, or not scored.
      skipped lines = each word

      # Each of these is error, or no error.
      insertions = error
      repeats = no error
      prompts = error
      sounding out = no error

      # The accuracy at which each level starts. Anything lower is hard.
      easy from = 95%
      instructional from = 90%

      # The share of chances not missed at which a phonics skill is secure.
      secure from = 80%

      """
    expect run_command("rules") == CommandResult { stdout }

    write_file("r.txt", "A cat[c-, cat].\n")
    write_file("school.txt", "repeats = error\nsounding out = yes\n")
    stderr = "marks: school.txt:2:1: expected error or no error\n"
    expect run_command("score r.txt --rules school.txt") == CommandResult { exit_code: 1, stderr }
  })
}

test "no report or message depends on how lines are broken" with scenarios {
  line_break = each("\r\n", "\r", "\u{b}", "\u{85}", "\u{2028}", "\u{2029}")
  file = each(
    "[SKIP]One two\nthree[tree] four\n\n[SKIP, SC]five[+so]\n[SKIP]six\nseven[STOP]\n",
    "One\ntwo [SKIP]three\n",
  )
  school = "# Ours\ninsertions = no error # since May\n{each("easy from = 99", "easy")}\n"
  command = each("score", "parents")
  with_tool(() => {
    write_file("school", school)
    expected = run_command("{command} - --rules school", input: file)
    write_file("school", school.replace("\n", line_break))
    expect run_command("{command} - --rules school", input: file.replace("\n", line_break))
      == expected
  })
}
