import ./support { score_of }

fn report_on(file: Str) -> Text { write(reading.parse(file), Rules {}) }

test "a reading with no words has no accuracy" {
  expect report_on(each("", "[STOP]Go[no]")) == """
    Words             0
    Errors            0
    Self-corrections  0
    Accuracy          none, as no words were scored

    No letter pattern caused trouble more than once.

    """
}

test "skipped lines are listed, and accuracy stops at 0" {
  expect report_on("[SKIP]Once upon a time there was a fox\n[SKIP, SC]Go[?][+on up]") == """
    Words             9
    Errors            11
    Self-corrections  1 (rate 1:12)
    Accuracy          0.0%
    Level             hard

    Line  Errors  Result          Printed                         Heard
       1       8  line skipped    Once upon a time there was a …  -
       2       0  self-corrected  (whole line)                    (skipped, then read)
       2       1  misread         Go                              ?
       2       2  inserted                                        on up

    No letter pattern caused trouble more than once.

    """
}

test "a long list of examples is cut short" {
  report = report_on("big[dig] bad[dad] bog[dog] bay[day] bid[did]")
  expect report.ends_with("big > dig, bad > dad, bog > dog, bay > day, ...\n")
}

test "a skill's examples are each shown once, and cut short" {
  file = "made[mad] Made[Mad] kite[bite, kit, kat] rope[rop] cute[cut] pine[pin]"
  findings = score_of(file).findings
  expect phonics_table(phonics.standings(phonics.chances(findings), Rules {})) == """
    Missed  Chances  Verdict  Skill     Printed > heard
         6        6  teach    silent e  made > mad, kite > kit, rope > rop, cute > cut, ...

    """
}

table Typed | mark: Str  | heard: Str {
  wrong     | "house"    | "house"
  sound     | "z-"       | "z-"
  start     | "h-"       | "(sounded out)"
  whole     | "horse"    | "horse"
  corrected | "SC"       | "horse"
  unclear   | "?"        | "?"
  omitted   | "-"        | "-"
  repeated  | "R"        | "(repeat)"
  told      | "T"        | "(told)"
  prompted  | "P, horse" | "(prompt), horse"
}

test "what was heard is the steps that the teacher wrote, and nothing else" (drawn: List<Typed>) {
  // With a repeat, even a word that's read right has a row.
  steps = drawn + [:repeated]
  report = report_on("horse[{steps.map(step => step.mark).join(", ")}]")
  row = report.cut_text("Heard\n").1?.lines().first() else panic("no row")
  expect row.cut_text("  horse ").1?.trim() == steps.map(step => step.heard).join(", ")
}
