// What `marks score` prints for words that were sounded out, with and without the school's rule.
import server/scenarios { CommandResult }
import ./main { run_on }

test "sounding out is an error only if the school says so" with scenarios {
  marked = """
    A horse[h-, hor-, horse] and a cat[c-a-t, cat] sat in the sun.
    The dog[d-o-g] and the hen[h-, T] ran to the big red barn.

    """
  school = "sounding out = error\n"
  ours = """
    Words             20
    Errors            4 (rate 1:5)
    Self-corrections  0
    Accuracy          80.0%
    Level             hard

    Line  Errors  Result       Printed  Heard
       1       1  sounded out  horse    (sounded out), (sounded out), horse
       1       1  sounded out  cat      (sounded out), cat
       2       1  misread      dog      (sounded out)
       2       1  told         hen      (sounded out), (told)

    No letter pattern caused trouble more than once.

    """
  expect run_on("score", marked, school) == CommandResult { stdout: ours }

  usual = """
    Words             20
    Errors            2 (rate 1:10)
    Self-corrections  0
    Accuracy          90.0%
    Level             instructional

    Line  Errors  Result   Printed  Heard
       2       1  misread  dog      (sounded out)
       2       1  told     hen      (sounded out), (told)

    No letter pattern caused trouble more than once.

    """
  expect run_on("score", marked) == CommandResult { stdout: usual }
}

test "sounding out is the result only where nothing else costs an error" with scenarios {
  marked = """
    A pig[p-, pig, R], a cow[c-, P, cow], a hen[P, hen] and a rat[rat, r-, rat] met.

    """
  school = "repeats = error\nprompts = no error\nsounding out = error\n"
  stdout = """
    Words             10
    Errors            2 (rate 1:5)
    Self-corrections  0
    Accuracy          80.0%
    Level             hard

    Line  Errors  Result       Printed  Heard
       1       1  repeated     pig      (sounded out), pig, (repeat)
       1       1  sounded out  cow      (sounded out), (prompt), cow
       1       0  prompted     hen      (prompt), hen

    No letter pattern caused trouble more than once.

    """
  expect run_on("score", marked, school) == CommandResult { stdout }
}

test "right sounds are sounding out, with commas or an apostrophe" with scenarios {
  marked = """
    The cat[c-, a-, t-, cat] and the baby[b-, a-, b-, y-, baby] can't[c-a-n-t, can't] get in
    the dog's[d-o-g-s, dog's] cot[c-, a-, t-, cot].

    """
  school = "sounding out = error\n"
  stdout = """
    Words             11
    Errors            4 (rate 1:3)
    Self-corrections  1 (rate 1:5)
    Accuracy          63.6%
    Level             hard

    Line  Errors  Result          Printed  Heard
       1       1  sounded out     cat      (sounded out), (sounded out), (sounded out), cat
       1       1  sounded out     baby     (sounded out), (sounded out), (sounded out), (sounded out), baby
       1       1  sounded out     can't    (sounded out), can't
       2       1  sounded out     dog's    (sounded out), dog's
       2       0  self-corrected  cot      (sounded out), a-, t-, cot

    No letter pattern caused trouble more than once.

    """
  expect run_on("score", marked, school) == CommandResult { stdout }
}

test "a whole attempt with a hyphen isn't charged as sounding out" with scenarios {
  marked = """
    A grown-up[gown-up, P, grown-up] had 42[twenty-four, P, forty-two] pens
    and 12[twenty-one, P, twelve] flip-flops[fl-ip, flip-flops].

    """
  school = "prompts = no error\nsounding out = error\n"
  stdout = """
    Words             8
    Errors            1 (rate 1:8)
    Self-corrections  0
    Accuracy          87.5%
    Level             hard

    Line  Errors  Result       Printed     Heard
       1       0  prompted     grown-up    gown-up, (prompt), grown-up
       1       0  prompted     42          twenty-four, (prompt), 42
       2       0  prompted     12          twenty-one, (prompt), 12
       2       1  sounded out  flip-flops  (sounded out), flip-flops

    No letter pattern caused trouble more than once.

    """
  expect run_on("score", marked, school) == CommandResult { stdout }
}

test "of single wrong sounds, only a mark's first makes a pattern" with scenarios {
  marked = """
    The cat[c-, a-, t-, cat] is in a big[d-, i-, g-, big] cot[c-, o-, t-, cot] with a bag[d-, a-, g-, bag].

    """
  stdout = """
    Words             10
    Errors            0
    Self-corrections  2 (rate 1:1)
    Accuracy          100.0%
    Level             easy

    Line  Errors  Result          Printed  Heard
       1       0  self-corrected  big      d-, i-, g-, big
       1       0  self-corrected  bag      d-, a-, g-, bag

    Times  Letter pattern         Printed > heard
        2  mixing up "b" and "d"  big > d-, bag > d-

    """
  expect run_on("score", marked) == CommandResult { stdout }
}

test "a longer sound after a wrong one makes a pattern, and right sounds never do" with scenarios {
  marked = """
    A big[d-, ig-, big] bag[d-, ag-, bag] hid a bad[b-a-b, bad] flip-flop[fl-ip, fl-op, flip-flop].

    """
  school = "sounding out = error\n"
  stdout = """
    Words             7
    Errors            2 (rate 1:4)
    Self-corrections  2 (rate 1:2)
    Accuracy          71.4%
    Level             hard

    Line  Errors  Result          Printed    Heard
       1       0  self-corrected  big        d-, ig-, big
       1       0  self-corrected  bag        d-, ag-, bag
       1       1  sounded out     bad        (sounded out), bad
       1       1  sounded out     flip-flop  (sounded out), (sounded out), flip-flop

    Times  Letter pattern         Printed > heard
        2  mixing up "b" and "d"  big > d-, bag > d-
        2  leaving out "b"        big > ig-, bag > ag-

    """
  expect run_on("score", marked, school) == CommandResult { stdout }
}
