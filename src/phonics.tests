import ./support { score_of }

fn chances_for(file: Str, rules: Rules = Rules {}) -> List<Chance> {
  chances(score_of(file, rules).findings)
}

// Lists a reading's chances, each with the try that missed it.
fn listed(file: Str) -> Text {
  chances_for(file)
    .map(
      chance => chance.skill.label() + if chance.miss is some(miss) { ": {miss.said}" } else { "" }
    )
    .join(", ")
}

test "a word with a try that keeps the skill is one chance" {
  mark = each("", "[R]", "[R, R]", "[kite]", "[k-, kite]", "[SC]", "[?, SC]", "[bite]", "[kite, T]")
  expect listed("kite{mark}") == "silent e"
}

test "a word with no try gives no chance" {
  mark =
    each("-", "?", "T", "R, T", "ki-", "kit-", "k-a-t", "balloon", "P, kite", "P, kit", "T, SC")
  expect listed("kite[{mark}]") == ""
}

test "the first try that misses is the example, however the word turned out" {
  before = each("", "bite, ", "kite, ", "ka-, ", "balloon, ", "R, ", "kites, ")
  after = each("", ", SC", ", T", ", P, kite", ", kate", ", -")
  expect listed("kite[{before}{each("kit", `"kit"`)}{after}]") == "silent e: kit"
}

test listed {
  "shrink[sink]"              => "starting blends: sink, final blends, sh: sink"
  "shrink[shrin, shink]"      => "starting blends: shink, final blends: shrin, sh"
  "church[turt, SC]"          => "ch, ur"
  "church[churt, turch]"      => "ch: churt, ur"
  "kite[bite, P, kit]"        => "silent e"
  "hoped[hop]"                => "silent e"
  "jumping[jump]"             => "final blends, ng"
  "hoped[hopped]"             => "silent e: hopped"
  "from[form]"                => "starting blends: form"
  "can't[cant]"               => ""
  "went[won't]"               => "final blends"
  "three[3]"                  => "starting blends, th, ee"
  "[SKIP]kite\n[SKIP, P]ship" => "sh"
  "[SKIP, SC]ship[sip]"       => "sh: sip"
  "a[+brave]"                 => ""
  "ship[STOP] kite[kit]"      => "sh"
}

test "a listed name gives no chance, whatever the rules" (rules: Rules) {
  expect chances_for("[names: Rose]\nRose Rose[Ross] Rose's[Ross] rose", rules)
    == [Chance { skill: :silent_e, miss: none }]
}

test verdict {
  0, 4, Rules {}                    => :unsure
  0, 5, Rules {}                    => :secure
  1, 5, Rules {}                    => :secure
  1, 1, Rules {}                    => :unsure
  2, 2, Rules {}                    => :teach
  2, 9, Rules {}                    => :teach
  2, 10, Rules {}                   => :secure
  201, 1000, Rules {}               => :teach
  2, 4, Rules { secure_from: 50 }   => :unsure
  1, 99, Rules { secure_from: 100 } => :unsure
  5, 5, Rules { secure_from: 0 }    => :secure
}

test "skills are in order of verdict, then of misses, then of the alphabet" {
  file = "with[wiv] ship[sip] ".repeat(2)
    + "kite[kit] went[wet] ".repeat(3)
    + "duck[dug] rain[ran] moon "
    + "flag[fag] flag ".repeat(4)
    + "flag ".repeat(12)
    + "feet boat ".repeat(5)
  expect standings(chances_for(file), Rules {}).map(row => row.skill.label()).join(", ")
    == "final blends, silent e, sh, th, ai, ck, starting blends, ee, oa"
}
