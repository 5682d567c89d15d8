// What `marks score` prints, and the marks that it refuses.
import server/scenarios { CommandResult }
import ./main { run_on }

test "every listed name costs one error, however late in the list it comes" with scenarios {
  marked = """
    [names: Ann, Bo, Cy, Di, Ed]
    Ann, Bo and Cy met Di[T] and Ed[-].
    Di[T] ran to Ed[?].

    """
  stdout = """
    Names             Ann, Bo, Cy, Di, Ed
    Words             12
    Errors            2 (rate 1:6)
    Self-corrections  0
    Accuracy          83.3%
    Level             hard

    Line  Errors  Result                Printed  Heard
       1       1  told                  Di       (told)
       1       1  omitted               Ed       -
       2       0  told (name again)     Di       (told)
       2       0  misread (name again)  Ed       ?

    No letter pattern caused trouble more than once.

    """
  expect run_on("score", marked) == CommandResult { stdout }
}

test "skipped lines and insertions each get a row, up to the stop" with scenarios {
  marked = """
    [SKIP]We went out.
    [SKIP, P]It was wet.
    [SKIP, SC]We ran[+very fast] home[+now, SC].[STOP]
    [SKIP]The end.

    """
  school = "skipped lines = one error\n"
  stdout = """
    Words             9
    Errors            4 (rate 1:2)
    Self-corrections  2 (rate 1:3)
    Accuracy          55.5%
    Level             hard

    Line  Errors  Result          Printed       Heard
       1       1  line skipped    We went out.  -
       2       1  prompted        (whole line)  (skipped, then read)
       3       0  self-corrected  (whole line)  (skipped, then read)
       3       2  inserted                      very fast
       3       0  self-corrected                now

    No letter pattern caused trouble more than once.

    """
  expect run_on("score", marked, school) == CommandResult { stdout }
}

test "the table shows a ? only where the teacher wrote one" with scenarios {
  marked = """
    We won 2-1[twenty-one, 2-1] and lost 1-0[10].
    The horse[T, SC] and the hen[h-, SC] saw a pig[?, SC].

    """
  stdout = """
    Words             14
    Errors            2 (rate 1:7)
    Self-corrections  3 (rate 1:2)
    Accuracy          85.7%
    Level             hard

    Line  Errors  Result          Printed  Heard
       1       0  self-corrected  2-1      twenty-one, 2-1
       1       1  misread         1-0      10
       2       1  told            horse    (told), horse
       2       0  self-corrected  hen      (sounded out), hen
       2       0  self-corrected  pig      ?, pig

    No letter pattern caused trouble more than once.

    """
  expect run_on("score", marked) == CommandResult { stdout }
}

test "a code that's typed as a word is refused with its place" with scenarios {
  (command, file, place) = each(
    ("score", "We ran to the shop.[stop] Then we all went home.\n", "r.txt:1:20"),
    ("parents", "We went out.\nA horse[house, Told, horse] ran by.\n", "r.txt:2:8"),
    ("score", "A horse[repeat] ran by.\n", "r.txt:1:8"),
    ("score", "A horse[house, \"T\"] ran by.\n", "r.txt:1:8"),
  )
  outcome = run_on(command, file)
  expect outcome.exit_code == 1 and outcome.stdout == ""
  expect outcome.stderr.starts_with("marks: {place}: ")
}

test "such a word is speech if it's quoted, sounded out or the printed word" with scenarios {
  marked = """
    The bus stopped["stop"] at the stop[shop, stop].
    I was cold[“told”, SC], so I skipped[skip-, "skip"] home.

    """
  stdout = """
    Words             13
    Errors            2 (rate 1:7)
    Self-corrections  2 (rate 1:2)
    Accuracy          84.6%
    Level             hard

    Line  Errors  Result          Printed  Heard
       1       1  misread         stopped  stop
       1       0  self-corrected  stop     shop, stop
       2       0  self-corrected  cold     told, cold
       2       1  misread         skipped  (sounded out), skip

    Times  Letter pattern   Printed > heard
        2  the ending "ed"  stopped > stop, skipped > skip

    """
  expect run_on("score", marked) == CommandResult { stdout }
}

test "help with an insertion is refused with its place" with scenarios {
  stderr = "marks: r.txt:1:9: only SC can follow an insertion, as in [+very big, SC]\n"
  expect run_on("score", "We had a[+big, P] boat.\n") == CommandResult { exit_code: 1, stderr }
}

test "an attempt that stammers into the word is refused with its place" with scenarios {
  stderr = "marks: r.txt:1:34: \"h-h-horse\" includes the word itself; "
    + "put commas between attempts, or use [+word]\n"
  expect run_on("score", "The cat[c-c-a-t, cat] saw a horse[h-h-horse].\n")
    == CommandResult { exit_code: 1, stderr }
}

test "a match score in words is refused, whether it's right or wrong" with scenarios {
  (printed, said) = each(("2-1", "twenty-one"), ("5-7", "five to seven"), ("10-2", "ten two"))
  stderr = "marks: r.txt:1:{printed.size + 8}: can't tell if \"{said}\" is \"{printed}\"; "
    + "write numbers the way that the passage does, or ? for a wrong one\n"
  expect run_on("score", "We won {printed}[{said}] today.\n")
    == CommandResult { exit_code: 1, stderr }
}
