// What `marks patterns` prints, for one reading and for several.
import server/scenarios { CommandResult, run_command, write_file }
import ./main { run_on, with_tool }

const b_and_d_twice = """
  Times  Letter pattern         Printed > heard
      2  mixing up "b" and "d"  big > dig, dog > bog

  """

test "patterns goes by every wrong attempt at a word" with scenarios {
  expect run_on("patterns", "The big[pig, dig] dog[dot, bog] ran.\n")
    == CommandResult { stdout: b_and_d_twice }
}

test "a false start that drops part of a blend is leaving it out" with scenarios {
  marked = """
    The train[ta-, train] is grey[ge-, grey] and the tray[ta-, tray] is green[ge-, green].
    Its strap[sa-, strap] will stay[sa-, stay] on.

    """
  stdout = """
    Times  Letter pattern   Printed > heard
        5  leaving out "r"  train > ta-, grey > ge-, tray > ta-, green > ge-, ...
        2  leaving out "t"  strap > sa-, stay > sa-

    """
  expect run_on("patterns", marked) == CommandResult { stdout }
}

test "right sounds before a wrong one, and a fresh start, are no part of a pattern" with scenarios {
  marked = """
    At camp[c-, omp-, camp] my cot[c-o-c-a-t, cot] was in the tents[t-e-t-s, tents].
    I went[wet] to bed.

    """
  stdout = """
    Times  Letter pattern         Printed > heard
        2  mixing up "a" and "o"  camp > omp-, cot > c-o-c-a-t
        2  leaving out "n"        tents > t-e-t-s, went > wet

    """
  expect run_on("patterns", marked) == CommandResult { stdout }
}

test "patterns adds up several readings, each as far as its own stop" with scenarios {
  with_tool(() => {
    write_file("monday", "big[dig][STOP] bad[dad]")
    write_file("friday", "dog[bog]")
    expect run_command("patterns monday")
      == CommandResult { stdout: "No letter pattern caused trouble more than once.\n" }
    expect run_command("patterns monday friday").stdout == """
      Times  Letter pattern         Printed > heard
          2  mixing up "b" and "d"  big > dig, dog > bog

      """
    expect run_command("patterns").exit_code == 2
  })
}

test "a name counts once in each reading" with scenarios {
  with_tool(() => {
    write_file("monday", "[names: Ben]\nBen[Den] Ben[Den, SC]")
    write_file("friday", "[names: Ben]\nBen[Den, SC] Ben[Den]")
    expect run_command("patterns monday friday").stdout.contains(`2  mixing up "b" and "d"`)
  })
}

test "patterns covers a third file" with scenarios {
  with_tool(() => {
    write_file("mon.txt", "A big[dig] cat.\n")
    write_file("wed.txt", "The hen sat[sit].\n")
    write_file("fri.txt", "My dog[bog] ran.\n")
    expect run_command("patterns mon.txt wed.txt fri.txt")
      == CommandResult { stdout: b_and_d_twice }
  })
}

test "patterns counts each of many files, and stops at a bad one in any place" with scenarios {
  count = each(3, 4, 12)
  odd_one = each(0..count)
  command = "patterns {List.filled_by(count, at => "{at}.txt").join(" ")}"
  with_tool(() => {
    for at in 0..count { write_file("{at}.txt", "big[dig]") }
    write_file("{odd_one}.txt", "No slips.")
    expect run_command(command).stdout.contains(" {count - 1}  mixing up")

    write_file("{odd_one}.txt", "Go[stop]")
    refused = run_command(command)
    expect refused.exit_code == 1 and refused.stdout == ""
    expect refused.stderr.starts_with("marks: {odd_one}.txt:1:3: ")
  })
}

test "a reading that's named twice makes no false pattern" with scenarios {
  with_tool(() => {
    write_file("mon.txt", "A big[dig] cat sat[sit].\n")
    write_file("fri.txt", "My dog[bog] ran.\n")
    expect run_command("patterns mon.txt fri.txt mon.txt")
      == CommandResult { stdout: b_and_d_twice }
  })
}

// The patterns tie, so the report also shows the order that the files were counted in.
table Saved | path: Str     | marked: Str {
  monday    | "mon.txt"     | "big[dig] sat[sit]"
  friday    | "fri.txt"     | "hat[hit] dog[bog]"
  backup    | "old/mon.txt" | "bad[dad] map[nap]"
  capital   | "Mon.txt"     | "man[nan]"
  alias     | "./mon.txt"   | "big[dig] sat[sit]"
  piped     | "-"           | "bed[ded] mat[nat]"
}

fn patterns_of(files: [Saved]) -> CommandResult {
  run_command("patterns {files.map(file => file.path).join(" ")}", input: Saved.piped.marked)
}

test "each name counts once, at its first place" (first: Saved, rest: List<Saved>) with scenarios {
  var once = [first].list()
  for file in rest { once.push_unique(file) }
  with_tool(() => {
    for file in Saved.all {
      if file is not :alias | :piped { write_file(file.path, file.marked) }
    }

    // With no names or stops, several readings show what they would as one long one.
    as_one = run_command("patterns -", input: once.map(file => file.marked).join("\n"))
    expect as_one.exit_code == 0
    expect patterns_of([first] + rest) == as_one
  })
}
