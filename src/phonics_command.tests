// What `marks phonics` prints.
import server/scenarios { CommandResult, run_command, write_file }
import ./main { run_on, with_tool }

test "phonics gives each skill's misses, chances and verdict" with scenarios {
  marked = """
    We made[mad] a kite[kit] at home, with[wiv] a long string[sting].
    The wind sent it up fast, past the lake[lack, SC].
    It hit a flag[fag] post, and I smiled.

    """
  stdout = """
    Missed  Chances  Verdict  Skill            Printed > heard
         3        5  teach    silent e         made > mad, kite > kit, lake > lack
         2        3  teach    starting blends  string > sting, flag > fag
         1        1  unsure   th               with > wiv
         0        5  secure   final blends

    """
  expect run_on("phonics", marked) == CommandResult { stdout }
}

test "only whole attempts before any help are tries" with scenarios {
  marked = """
    A cake[T], a bike[P, bick, T], a rope[balloon] and a gate[ga-, gate].
    I like[bike] the cute[cut, cat, SC] mule[R]. He hoped[hop] to ride[rid, T] a mile[-].

    """
  stdout = """
    Missed  Chances  Verdict  Skill     Printed > heard
         2        6  teach    silent e  cute > cut, ride > rid

    """
  expect run_on("phonics", marked) == CommandResult { stdout }
}

test "whole attempts at short and hyphenated words are tries" with scenarios {
  marked = """
    The car[cat] is far[fat] from the jar[jam]. Mark parks a dark cart in the yard.
    A cow[cot] and an owl[bird] saw[sat] the toy[teddy].
    The grown-up[gown-up] had a flip-flop[fip-flop].

    """
  stdout = """
    Missed  Chances  Verdict  Skill            Printed > heard
         3        8  teach    ar               car > cat, far > fat, jar > jam
         2        3  teach    starting blends  grown-up > gown-up, flip-flop > fip-flop
         1        1  unsure   aw               saw > sat
         1        2  unsure   ow               cow > cot

    """
  expect run_on("phonics", marked) == CommandResult { stdout }
}

test "a short word's misread letter team is a miss and a pattern" with scenarios {
  marked = "The car[cat] is far[fat] from the jar[jam]. Mark parks a dark cart in the yard.\n"
  stdout = """
    Missed  Chances  Verdict  Skill  Printed > heard
         3        8  teach    ar     car > cat, far > fat, jar > jam

    """
  expect run_on("phonics", marked) == CommandResult { stdout }
  expect run_on("patterns", marked).stdout
    .contains(`3  mixing up "a" and "ar"  car > cat, far > fat, jar > jam`)
}

test "names, sight words and what wasn't read give no chances" with scenarios {
  marked = """
    [names: Jake]
    Jake[Jack] and Jake[Jack] have[hav] the[ta] 1st[first, T] one[on].
    [SKIP]We made a cake.
    A cat[+brave] comes[coms].[STOP] I like[lick] my bike[bick].

    """
  stdout = "No skill can be judged yet.\n"
  expect run_on("phonics", marked) == CommandResult { stdout }
}

test "contractions give no chances, and a final blend needs a vowel" with scenarios {
  marked = """
    A bee can sting[sing]. I don't[do not] and can't[cannot] stop[strop] it.
    We've[we] got the snake's[snack's] tent[ten].

    """
  stdout = """
    Missed  Chances  Verdict  Skill            Printed > heard
         2        3  teach    starting blends  sting > sing, stop > strop
         1        1  unsure   final blends     tent > ten
         1        1  unsure   silent e         snake's > snack's

    """
  expect run_on("phonics", marked) == CommandResult { stdout }
}

test "phonics adds up each reading once, and the school says what's secure" with scenarios {
  with_tool(() => {
    write_file(
      "mon.txt",
      "A frog[fog] can swim, skip and spin on a flat bed.\nIt went[wet] in a tent[ten].\n",
    )
    write_file(
      "fri.txt",
      "[SKIP, P]A crab[cab] slid from a black drum.\nA fish[fis] is in a shop.\n",
    )
    usual = """
      Missed  Chances  Verdict  Skill            Printed > heard
           2        2  teach    final blends     went > wet, tent > ten
           1        2  unsure   sh               fish > fis
           2       10  secure   starting blends  frog > fog, crab > cab

      """
    expect run_command("phonics mon.txt fri.txt mon.txt") == CommandResult { stdout: usual }

    write_file("school.txt", "secure from = 81%\n")
    ours = """
      Missed  Chances  Verdict  Skill            Printed > heard
           2        2  teach    final blends     went > wet, tent > ten
           2       10  teach    starting blends  frog > fog, crab > cab
           1        2  unsure   sh               fish > fis

      """
    expect run_command("phonics mon.txt fri.txt --rules school.txt")
      == CommandResult { stdout: ours }
  })
}

test "phonics prints nothing if the rules, a file or the command line is wrong" with scenarios {
  with_tool(() => {
    write_file("r.txt", "A kite[kit].\n")
    write_file("school.txt", "repeats = error\nsecure from = 101%\n")
    stderr = "marks: school.txt:2:1: expected a whole percentage from 0 to 100\n"
    expect run_command("phonics r.txt --rules school.txt") == CommandResult { exit_code: 1, stderr }
    expect run_command("phonics r.txt x")
      == CommandResult { exit_code: 2, stderr: "marks: x: no such file or folder\n" }
    expect run_command("phonics").exit_code == 2
  })
}
