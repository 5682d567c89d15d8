import ./rules { Rules }

fn chances_for(file: Str, rules: Rules = Rules {}) -> List<Chance> {
  chances(scoring.score(reading.parse(file).events, rules).findings)
}

// Lists a reading's chances, each with the try that missed it.
fn listed(file: Str) -> Text {
  chances_for(file)
    .map(
      chance => chance.skill.label() + if chance.miss is some(miss) { ": {miss.said}" } else { "" }
    )
    .join(", ")
}

test "a word with a try that keeps the skill is one chance" {
  mark = each("", "[R]", "[R, R]", "[kite]", "[k-, kite]", "[SC]", "[?, SC]", "[bite]", "[kite, T]")
  expect listed("kite{mark}") == "silent e"
}

test "a word with no try gives no chance" {
  mark =
    each("-", "?", "T", "R, T", "ki-", "kit-", "k-a-t", "balloon", "P, kite", "P, kit", "T, SC")
  expect listed("kite[{mark}]") == ""
}

test "the first try that misses is the example, however the word turned out" {
  before = each("", "bite, ", "kite, ", "ka-, ", "balloon, ", "R, ", "kites, ")
  after = each("", ", SC", ", T", ", P, kite", ", kate", ", -")
  expect listed("kite[{before}{each("kit", `"kit"`)}{after}]") == "silent e: kit"
}

test listed {
  "shrink[sink]"              => "starting blends: sink, final blends, sh: sink"
  "shrink[shrin, shink]"      => "starting blends: shink, final blends: shrin, sh"
  "church[turt, SC]"          => "ch, ur"
  "church[churt, turch]"      => "ch: churt, ur"
  "kite[bite, P, kit]"        => "silent e"
  "hoped[hop]"                => "silent e"
  "jumping[jump]"             => "final blends, ng"
  "hoped[hopped]"             => "silent e: hopped"
  "from[form]"                => "starting blends: form"
  "can't[cant]"               => "final blends"
  "three[3]"                  => "starting blends, th, ee"
  "[SKIP]kite\n[SKIP, P]ship" => "sh"
  "[SKIP, SC]ship[sip]"       => "sh: sip"
  "a[+brave]"                 => ""
  "ship[STOP] kite[kit]"      => "sh"
}

test "a listed name gives no chance, whatever the rules" (rules: Rules) {
  expect chances_for("[names: Rose]\nRose Rose[Ross] Rose's[Ross] rose", rules)
    == [Chance { skill: :silent_e, miss: none }]
}
