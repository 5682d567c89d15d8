// These tests run the real main on a simulated machine.
import server/scenarios { CommandResult, run_command, write_file }

fn with_tool(scene: fn()) { scenarios.run(main, autostart: false, scene) }

// Runs a command on a reading that's saved as r.txt, with any rules saved as school.txt.
fn run_on(command: Str, marked: Str, school: Str? = none) -> CommandResult {
  var outcome = CommandResult {}
  with_tool(() => {
    write_file("r.txt", marked)
    var arguments = "{command} r.txt"
    if school is some(text) {
      write_file("school.txt", text)
      arguments += " --rules school.txt"
    }

    outcome = run_command(arguments)
  })

  outcome
}

test "passage prints the passage, from a file or standard input" with scenarios {
  with_tool(() => {
    write_file("in", "\u{feff}[+so]\r\nThe horse[house] ran.\r\n")
    expect run_command("passage in") == CommandResult { stdout: "The horse ran.\r\n" }
    expect run_command("passage -", input: "No[on] end") == CommandResult { stdout: "No end" }
  })
}

test "passage gives back any text, whatever is marked above it" (passage: Text) with scenarios {
  with_tool(() => {
    input = "[child: Al]\n" + passage.replace("[", "[[").replace("]", "]]")
    expect run_command("passage -", input: input) == CommandResult { stdout: passage }
  })
}

test "a mistake is reported with its line and column" with scenarios {
  with_tool(() => {
    write_file("in", "One.\nCafé[caff")
    stderr = "marks: in:2:5: this [ isn't closed; type [[ if it's in the passage\n"
    expect run_command("passage in") == CommandResult { exit_code: 1, stderr }
  })
}

test "a file that can't be read ends with 2" with scenarios {
  with_tool(() => {
    expect run_command("passage x")
      == CommandResult { exit_code: 2, stderr: "marks: x: no such file or folder\n" }
    expect run_command("passage -", input: [0xe9])
      == CommandResult { exit_code: 2, stderr: "marks: -: save it as UTF-8 text\n" }
  })
}

const boat: [u8] = embed "../examples/boat.txt"
const boat_score: [u8] = embed "../test/expected/score.txt"
const boat_parents: [u8] = embed "../test/expected/parents.txt"

test "score and parents report on the example" with scenarios {
  with_tool(() => {
    expect run_command("score -", input: boat) == CommandResult { stdout: boat_score.utf8_lossy() }
    expect run_command("parents -", input: boat)
      == CommandResult { stdout: boat_parents.utf8_lossy() }
  })
}

test "a rules file changes the score, and a mistake in it stops the run" with scenarios {
  with_tool(() => {
    write_file("school", run_command("rules").stdout.replace("= first time", "= every time"))
    expect run_command("--rules school score -", input: boat).stdout.contains("91.4%")
    expect run_command("score - --rules school", input: boat).stdout.contains("91.4%")

    write_file("school", "\nrepeats = yes")
    expect run_command("--rules school score -", input: boat)
      == CommandResult { exit_code: 1, stderr: "marks: school:2:1: expected error or no error\n" }
  })
}

test "the school's rules reach the parents' account and the letter patterns" with scenarios {
  with_tool(() => {
    write_file("in", "[names: Ben]\nBen[Den] ran to Ben[Den].")
    write_file("school", "repeated names = every time\neasy from = 50\ninstructional from = 40")

    usual = run_command("parents in").stdout
    expect usual.contains("counted 1 mistake.") and usual.contains("too hard")
    ours = run_command("parents in --rules school").stdout
    expect ours.contains("counted 2 mistakes.") and ours.contains("easy enough")

    expect run_command("patterns in").stdout.starts_with("No letter pattern")
    expect run_command("patterns in --rules school").stdout.contains(`2  mixing up "b" and "d"`)
    expect run_command("rules --rules school").stdout.contains("easy from = 50%")
  })
}

test "patterns adds up several readings, each as far as its own stop" with scenarios {
  with_tool(() => {
    write_file("monday", "big[dig][STOP] bad[dad]")
    write_file("friday", "dog[bog]")
    expect run_command("patterns monday")
      == CommandResult { stdout: "No letter pattern caused trouble more than once.\n" }
    expect run_command("patterns monday friday").stdout == """
      Times  Letter pattern         Printed > heard
          2  mixing up "b" and "d"  big > dig, dog > bog

      """
    expect run_command("patterns").exit_code == 2
  })
}

test "a name counts once in each reading" with scenarios {
  with_tool(() => {
    write_file("monday", "[names: Ben]\nBen[Den] Ben[Den, SC]")
    write_file("friday", "[names: Ben]\nBen[Den, SC] Ben[Den]")
    expect run_command("patterns monday friday").stdout.contains(`2  mixing up "b" and "d"`)
  })
}

test "no report or message depends on how lines are broken" with scenarios {
  line_break = each("\r\n", "\r", "\u{b}", "\u{85}", "\u{2028}", "\u{2029}")
  file = each(
    "[SKIP]One two\nthree[tree] four\n\n[SKIP, SC]five[+so]\n[SKIP]six\nseven[STOP]\n",
    "One\ntwo [SKIP]three\n",
  )
  school = "# Ours\ninsertions = no error # since May\n{each("easy from = 99", "easy")}\n"
  command = each("score", "parents")
  with_tool(() => {
    write_file("school", school)
    expected = run_command("{command} - --rules school", input: file)
    write_file("school", school.replace("\n", line_break))
    expect run_command("{command} - --rules school", input: file.replace("\n", line_break))
      == expected
  })
}

test "a code that's typed as a word is refused with its place" with scenarios {
  (command, file, place) = each(
    ("score", "We ran to the shop.[stop] Then we all went home.\n", "r.txt:1:20"),
    ("parents", "We went out.\nA horse[house, Told, horse] ran by.\n", "r.txt:2:8"),
    ("score", "A horse[repeat] ran by.\n", "r.txt:1:8"),
    ("score", "A horse[house, \"T\"] ran by.\n", "r.txt:1:8"),
  )
  outcome = run_on(command, file)
  expect outcome.exit_code == 1 and outcome.stdout == ""
  expect outcome.stderr.starts_with("marks: {place}: ")
}

test "such a word is speech if it's quoted, sounded out or the printed word" with scenarios {
  marked = """
    The bus stopped["stop"] at the stop[shop, stop].
    I was cold[“told”, SC], so I skipped[skip-, "skip"] home.

    """
  stdout = """
    Words             13
    Errors            2 (rate 1:7)
    Self-corrections  2 (rate 1:2)
    Accuracy          84.6%
    Level             hard

    Line  Errors  Result          Printed  Heard
       1       1  misread         stopped  stop
       1       0  self-corrected  stop     shop, stop
       2       0  self-corrected  cold     told, cold
       2       1  misread         skipped  (sounded out), skip

    Times  Letter pattern   Printed > heard
        2  the ending "ed"  stopped > stop, skipped > skip

    """
  expect run_on("score", marked) == CommandResult { stdout }
}

const b_and_d_twice = """
  Times  Letter pattern         Printed > heard
      2  mixing up "b" and "d"  big > dig, dog > bog

  """

test "a reading that's named twice makes no false pattern" with scenarios {
  with_tool(() => {
    write_file("mon.txt", "A big[dig] cat sat[sit].\n")
    write_file("fri.txt", "My dog[bog] ran.\n")
    expect run_command("patterns mon.txt fri.txt mon.txt")
      == CommandResult { stdout: b_and_d_twice }
  })
}

// The patterns tie, so the report also shows the order that the files were counted in.
table Saved | path: Str     | marked: Str {
  monday    | "mon.txt"     | "big[dig] sat[sit]"
  friday    | "fri.txt"     | "hat[hit] dog[bog]"
  backup    | "old/mon.txt" | "bad[dad] map[nap]"
  capital   | "Mon.txt"     | "man[nan]"
  alias     | "./mon.txt"   | "big[dig] sat[sit]"
  piped     | "-"           | "bed[ded] mat[nat]"
}

fn patterns_of(files: [Saved]) -> CommandResult {
  run_command("patterns {files.map(file => file.path).join(" ")}", input: Saved.piped.marked)
}

test "each name counts once, at its first place" (first: Saved, rest: List<Saved>) with scenarios {
  var once = [first].list()
  for file in rest { once.push_unique(file) }
  with_tool(() => {
    for file in Saved.all {
      if file is not :alias | :piped { write_file(file.path, file.marked) }
    }

    // With no names or stops, several readings show what they would as one long one.
    as_one = run_command("patterns -", input: once.map(file => file.marked).join("\n"))
    expect as_one.exit_code == 0
    expect patterns_of([first] + rest) == as_one
  })
}

test "help with an insertion is refused with its place" with scenarios {
  stderr = "marks: r.txt:1:9: only SC can follow an insertion, as in [+very big, SC]\n"
  expect run_on("score", "We had a[+big, P] boat.\n") == CommandResult { exit_code: 1, stderr }
}

test "patterns goes by every wrong attempt at a word" with scenarios {
  expect run_on("patterns", "The big[pig, dig] dog[dot, bog] ran.\n")
    == CommandResult { stdout: b_and_d_twice }
}

test "patterns covers a third file" with scenarios {
  with_tool(() => {
    write_file("mon.txt", "A big[dig] cat.\n")
    write_file("wed.txt", "The hen sat[sit].\n")
    write_file("fri.txt", "My dog[bog] ran.\n")
    expect run_command("patterns mon.txt wed.txt fri.txt")
      == CommandResult { stdout: b_and_d_twice }
  })
}

test "patterns counts each of many files, and stops at a bad one in any place" with scenarios {
  count = each(3, 4, 12)
  odd_one = each(0..count)
  command = "patterns {List.filled_by(count, at => "{at}.txt").join(" ")}"
  with_tool(() => {
    for at in 0..count { write_file("{at}.txt", "big[dig]") }
    write_file("{odd_one}.txt", "No slips.")
    expect run_command(command).stdout.contains(" {count - 1}  mixing up")

    write_file("{odd_one}.txt", "Go[stop]")
    refused = run_command(command)
    expect refused.exit_code == 1 and refused.stdout == ""
    expect refused.stderr.starts_with("marks: {odd_one}.txt:1:3: ")
  })
}

test "phonics gives each skill's misses, chances and verdict" with scenarios {
  marked = """
    We made[mad] a kite[kit] at home, with[wiv] a long string[sting].
    The wind sent it up fast, past the lake[lack, SC].
    It hit a flag[fag] post, and I smiled.

    """
  stdout = """
    Missed  Chances  Verdict  Skill            Printed > heard
         3        5  teach    silent e         made > mad, kite > kit, lake > lack
         2        3  teach    starting blends  string > sting, flag > fag
         1        1  unsure   th               with > wiv
         0        5  secure   final blends

    """
  expect run_on("phonics", marked) == CommandResult { stdout }
}

test "only whole attempts before any help are tries" with scenarios {
  marked = """
    A cake[T], a bike[P, bick, T], a rope[balloon] and a gate[ga-, gate].
    I like[bike] the cute[cut, cat, SC] mule[R]. He hoped[hop] to ride[rid, T] a mile[-].

    """
  stdout = """
    Missed  Chances  Verdict  Skill     Printed > heard
         2        6  teach    silent e  cute > cut, ride > rid

    """
  expect run_on("phonics", marked) == CommandResult { stdout }
}

test "names, sight words and what wasn't read give no chances" with scenarios {
  marked = """
    [names: Jake]
    Jake[Jack] and Jake[Jack] have[hav] the[ta] 1st[first, T] one[on].
    [SKIP]We made a cake.
    A cat[+brave] comes[coms].[STOP] I like[lick] my bike[bick].

    """
  stdout = "No skill can be judged yet.\n"
  expect run_on("phonics", marked) == CommandResult { stdout }
}

test "phonics adds up each reading once, and the school says what's secure" with scenarios {
  with_tool(() => {
    write_file(
      "mon.txt",
      "A frog[fog] can swim, skip and spin on a flat bed.\nIt went[wet] in a tent[ten].\n",
    )
    write_file(
      "fri.txt",
      "[SKIP, P]A crab[cab] slid from a black drum.\nA fish[fis] is in a shop.\n",
    )
    usual = """
      Missed  Chances  Verdict  Skill            Printed > heard
           2        2  teach    final blends     went > wet, tent > ten
           1        2  unsure   sh               fish > fis
           2       10  secure   starting blends  frog > fog, crab > cab

      """
    expect run_command("phonics mon.txt fri.txt mon.txt") == CommandResult { stdout: usual }

    write_file("school.txt", "secure from = 81%\n")
    ours = """
      Missed  Chances  Verdict  Skill            Printed > heard
           2        2  teach    final blends     went > wet, tent > ten
           2       10  teach    starting blends  frog > fog, crab > cab
           1        2  unsure   sh               fish > fis

      """
    expect run_command("phonics mon.txt fri.txt --rules school.txt")
      == CommandResult { stdout: ours }
  })
}

test "phonics prints nothing if the rules, a file or the command line is wrong" with scenarios {
  with_tool(() => {
    write_file("r.txt", "A kite[kit].\n")
    write_file("school.txt", "repeats = error\nsecure from = 101%\n")
    stderr = "marks: school.txt:2:1: expected a whole percentage from 0 to 100\n"
    expect run_command("phonics r.txt --rules school.txt") == CommandResult { exit_code: 1, stderr }
    expect run_command("phonics r.txt x")
      == CommandResult { exit_code: 2, stderr: "marks: x: no such file or folder\n" }
    expect run_command("phonics").exit_code == 2
  })
}

test "parents hear of two skills, and then of a pattern in other words" with scenarios {
  marked = """
    [child: Leo]
    A big[dig] dog[bog] came[cam] to the lake[lack] and ate[at] a bone.
    A fish[fis] hid in a shop[sop].

    """
  stdout = """
    Leo read aloud.

    We scored 17 words and counted 7 mistakes. That's an accuracy of 58.8%,
    or about 58 words right in every 100. This passage is too hard to read
    alone for now, so it's one to share.

    The mistakes that we counted
    - Leo misread 7 words (such as "dig" for "big").

    When you read together
    - Work on words where a silent "e" makes the vowel say its name. Leo
      slipped on 3 of 4, as in "cam" for "came" and "lack" for "lake".
    - Work on words with "sh". Leo slipped on 2 of 2, as in "fis" for "fish"
      and "sop" for "shop".
    - Watch for mixing up "b" and "d". This came up twice, as in "dig" for
      "big" and "bog" for "dog".

    """
  expect run_on("parents", marked) == CommandResult { stdout }
}

test "parents hear of blends in plain words" with scenarios {
  marked = """
    A frog[fog] and a crab[cab] slid[sid] in a pond[pod].
    It went[wet] up a hill, and had a drink.

    """
  stdout = """
    Your child read aloud.

    We scored 18 words and counted 5 mistakes. That's an accuracy of 72.2%,
    or about 72 words right in every 100. This passage is too hard to read
    alone for now, so it's one to share.

    The mistakes that we counted
    - Your child misread 5 words (such as "fog" for "frog").

    When you read together
    - Work on words that start with two or three consonant sounds. Your
      child slipped on 3 of 4, as in "fog" for "frog" and "cab" for "crab".
    - Work on words that end with two consonant sounds. Your child slipped
      on 2 of 3, as in "pod" for "pond" and "wet" for "went".

    """
  expect run_on("parents", marked) == CommandResult { stdout }
}

test "contractions give no chances, and a final blend needs a vowel" with scenarios {
  marked = """
    A bee can sting[sing]. I don't[do not] and can't[cannot] stop[strop] it.
    We've[we] got the snake's[snack's] tent[ten].

    """
  stdout = """
    Missed  Chances  Verdict  Skill            Printed > heard
         2        3  teach    starting blends  sting > sing, stop > strop
         1        1  unsure   final blends     tent > ten
         1        1  unsure   silent e         snake's > snack's

    """
  expect run_on("phonics", marked) == CommandResult { stdout }
}

test "sounding out is an error only if the school says so" with scenarios {
  marked = """
    A horse[h-, hor-, horse] and a cat[c-a-t, cat] sat in the sun.
    The dog[d-o-g] and the hen[h-, T] ran to the big red barn.

    """
  school = "sounding out = error\n"
  ours = """
    Words             20
    Errors            4 (rate 1:5)
    Self-corrections  0
    Accuracy          80.0%
    Level             hard

    Line  Errors  Result       Printed  Heard
       1       1  sounded out  horse    (sounded out), (sounded out), horse
       1       1  sounded out  cat      (sounded out), cat
       2       1  misread      dog      (sounded out)
       2       1  told         hen      (sounded out), (told)

    No letter pattern caused trouble more than once.

    """
  expect run_on("score", marked, school) == CommandResult { stdout: ours }

  usual = """
    Words             20
    Errors            2 (rate 1:10)
    Self-corrections  0
    Accuracy          90.0%
    Level             instructional

    Line  Errors  Result   Printed  Heard
       2       1  misread  dog      (sounded out)
       2       1  told     hen      (sounded out), (told)

    No letter pattern caused trouble more than once.

    """
  expect run_on("score", marked) == CommandResult { stdout: usual }
}

test "parents hear of words that were sounded out, but not of names" with scenarios {
  marked = """
    [child: Leo]
    [names: Meg]
    Meg[M-, Meg] had a big[dig] ship[sh-, ship] and a red[r-e-d, red] hat.
    Meg[T] set off.[STOP] It was fun[f-, fun].

    """
  school = "sounding out = error\n"
  stdout = """
    Leo read aloud.

    We scored 12 words and counted 4 mistakes. That's an accuracy of 66.6%,
    or about 66 words right in every 100. This passage is too hard to read
    alone for now, so it's one to share.

    The mistakes that we counted
    - Leo misread 1 word ("dig" for "big").
    - Leo was told 1 word ("Meg").
    - Leo sounded out 2 words (such as "ship").

    """
  expect run_on("parents", marked, school) == CommandResult { stdout }
}

test "sounding out is the result only where nothing else costs an error" with scenarios {
  marked = """
    A pig[p-, pig, R], a cow[c-, P, cow], a hen[P, hen] and a rat[rat, r-, rat] met.

    """
  school = "repeats = error\nprompts = no error\nsounding out = error\n"
  stdout = """
    Words             10
    Errors            2 (rate 1:5)
    Self-corrections  0
    Accuracy          80.0%
    Level             hard

    Line  Errors  Result       Printed  Heard
       1       1  repeated     pig      (sounded out), pig, (repeat)
       1       1  sounded out  cow      (sounded out), (prompt), cow
       1       0  prompted     hen      (prompt), hen

    No letter pattern caused trouble more than once.

    """
  expect run_on("score", marked, school) == CommandResult { stdout }
}

test "rules lists sounding out after prompts, and it's error or no error" with scenarios {
  with_tool(() => {
    stdout = """
      # When a name that's missed is an error: first time, or every time.
      repeated names = first time

      # What a skipped line costs: each word, one error, or not scored.
      skipped lines = each word

      # Each of these is error, or no error.
      insertions = error
      repeats = no error
      prompts = error
      sounding out = no error

      # The accuracy at which each level starts. Anything lower is hard.
      easy from = 95%
      instructional from = 90%

      # The share of chances not missed at which a phonics skill is secure.
      secure from = 80%

      """
    expect run_command("rules") == CommandResult { stdout }

    write_file("r.txt", "A cat[c-, cat].\n")
    write_file("school.txt", "repeats = error\nsounding out = yes\n")
    stderr = "marks: school.txt:2:1: expected error or no error\n"
    expect run_command("score r.txt --rules school.txt") == CommandResult { exit_code: 1, stderr }
  })
}

test "parents hear of a letter team that's misread in short words" with scenarios {
  marked = """
    The car[cat] is far[fat] from the jar[jam]. Mark parks a dark cart in the yard.

    """
  stdout = """
    Your child read aloud.

    We scored 15 words and counted 3 mistakes. That's an accuracy of 80.0%,
    or about 80 words right in every 100. This passage is too hard to read
    alone for now, so it's one to share.

    The mistakes that we counted
    - Your child misread 3 words (such as "cat" for "car").

    When you read together
    - Work on words with "ar". Your child slipped on 3 of 8, as in "cat" for
      "car" and "fat" for "far".

    """
  expect run_on("parents", marked) == CommandResult { stdout }
}

test "a short word's misread letter team is a miss and a pattern" with scenarios {
  marked = "The car[cat] is far[fat] from the jar[jam]. Mark parks a dark cart in the yard.\n"
  stdout = """
    Missed  Chances  Verdict  Skill  Printed > heard
         3        8  teach    ar     car > cat, far > fat, jar > jam

    """
  expect run_on("phonics", marked) == CommandResult { stdout }
  expect run_on("patterns", marked).stdout
    .contains(`3  mixing up "a" and "ar"  car > cat, far > fat, jar > jam`)
}

test "right sounds are sounding out, with commas or an apostrophe" with scenarios {
  marked = """
    The cat[c-, a-, t-, cat] and the baby[b-, a-, b-, y-, baby] can't[c-a-n-t, can't] get in
    the dog's[d-o-g-s, dog's] cot[c-, a-, t-, cot].

    """
  school = "sounding out = error\n"
  stdout = """
    Words             11
    Errors            4 (rate 1:3)
    Self-corrections  1 (rate 1:5)
    Accuracy          63.6%
    Level             hard

    Line  Errors  Result          Printed  Heard
       1       1  sounded out     cat      (sounded out), (sounded out), (sounded out), cat
       1       1  sounded out     baby     (sounded out), (sounded out), (sounded out), (sounded out), baby
       1       1  sounded out     can't    (sounded out), can't
       2       1  sounded out     dog's    (sounded out), dog's
       2       0  self-corrected  cot      (sounded out), a-, t-, cot

    No letter pattern caused trouble more than once.

    """
  expect run_on("score", marked, school) == CommandResult { stdout }
}

test "of single wrong sounds, only a mark's first makes a pattern" with scenarios {
  marked = """
    The cat[c-, a-, t-, cat] is in a big[d-, i-, g-, big] cot[c-, o-, t-, cot] with a bag[d-, a-, g-, bag].

    """
  stdout = """
    Words             10
    Errors            0
    Self-corrections  2 (rate 1:1)
    Accuracy          100.0%
    Level             easy

    Line  Errors  Result          Printed  Heard
       1       0  self-corrected  big      d-, i-, g-, big
       1       0  self-corrected  bag      d-, a-, g-, bag

    Times  Letter pattern         Printed > heard
        2  mixing up "b" and "d"  big > d-, bag > d-

    """
  expect run_on("score", marked) == CommandResult { stdout }
}

test "a match score in words is refused, whether it's right or wrong" with scenarios {
  (printed, said) = each(("2-1", "twenty-one"), ("5-7", "five to seven"), ("10-2", "ten two"))
  stderr = "marks: r.txt:1:{printed.size + 8}: can't tell if \"{said}\" is \"{printed}\"; "
    + "write numbers the way that the passage does, or ? for a wrong one\n"
  expect run_on("score", "We won {printed}[{said}] today.\n")
    == CommandResult { exit_code: 1, stderr }
}

test "a false start that drops part of a blend is leaving it out" with scenarios {
  marked = """
    The train[ta-, train] is grey[ge-, grey] and the tray[ta-, tray] is green[ge-, green].
    Its strap[sa-, strap] will stay[sa-, stay] on.

    """
  stdout = """
    Times  Letter pattern   Printed > heard
        5  leaving out "r"  train > ta-, grey > ge-, tray > ta-, green > ge-, ...
        2  leaving out "t"  strap > sa-, stay > sa-

    """
  expect run_on("patterns", marked) == CommandResult { stdout }
}

test "whole attempts at short and hyphenated words are tries" with scenarios {
  marked = """
    The car[cat] is far[fat] from the jar[jam]. Mark parks a dark cart in the yard.
    A cow[cot] and an owl[bird] saw[sat] the toy[teddy].
    The grown-up[gown-up] had a flip-flop[fip-flop].

    """
  stdout = """
    Missed  Chances  Verdict  Skill            Printed > heard
         3        8  teach    ar               car > cat, far > fat, jar > jam
         2        3  teach    starting blends  grown-up > gown-up, flip-flop > fip-flop
         1        1  unsure   aw               saw > sat
         1        2  unsure   ow               cow > cot

    """
  expect run_on("phonics", marked) == CommandResult { stdout }
}

test "a whole attempt with a hyphen isn't charged as sounding out" with scenarios {
  marked = """
    A grown-up[gown-up, P, grown-up] had 42[twenty-four, P, forty-two] pens
    and 12[twenty-one, P, twelve] flip-flops[fl-ip, flip-flops].

    """
  school = "prompts = no error\nsounding out = error\n"
  stdout = """
    Words             8
    Errors            1 (rate 1:8)
    Self-corrections  0
    Accuracy          87.5%
    Level             hard

    Line  Errors  Result       Printed     Heard
       1       0  prompted     grown-up    gown-up, (prompt), grown-up
       1       0  prompted     42          twenty-four, (prompt), 42
       2       0  prompted     12          twenty-one, (prompt), 12
       2       1  sounded out  flip-flops  (sounded out), flip-flops

    No letter pattern caused trouble more than once.

    """
  expect run_on("score", marked, school) == CommandResult { stdout }
}

test "the table shows a ? only where the teacher wrote one" with scenarios {
  marked = """
    We won 2-1[twenty-one, 2-1] and lost 1-0[10].
    The horse[T, SC] and the hen[h-, SC] saw a pig[?, SC].

    """
  stdout = """
    Words             14
    Errors            2 (rate 1:7)
    Self-corrections  3 (rate 1:2)
    Accuracy          85.7%
    Level             hard

    Line  Errors  Result          Printed  Heard
       1       0  self-corrected  2-1      twenty-one, 2-1
       1       1  misread         1-0      10
       2       1  told            horse    (told), horse
       2       0  self-corrected  hen      (sounded out), hen
       2       0  self-corrected  pig      ?, pig

    No letter pattern caused trouble more than once.

    """
  expect run_on("score", marked) == CommandResult { stdout }
}
