import ./support { score_of }

fn patterns_in(file: Str) -> Text {
  found = find(sightings(score_of(file).findings, Rules {}))
  found
    .map(pattern => {
      examples = pattern.examples.map(example => "{example.printed}/{example.said}").join(" ")
      "{pattern.times} {describe(pattern.confusion)}: {examples}"
    })
    .join("; ")
}

test "a confusion has to come up at two places" {
  expect patterns_in(each("big[dig]", "big[dig, d-, dog]", "baby[dady]")) == ""
  expect patterns_in("big[dig] dog[bog, SC]") == `2 mixing up "b" and "d": big/dig dog/bog`
}

test "a wrong attempt counts however the word turned out" {
  ending = each("T", "P, dog", "SC", "-", "R")
  expect patterns_in("big[dig] dog[bog, {ending}]") == `2 mixing up "b" and "d": big/dig dog/bog`
}

test "the commonest pattern comes first, and an example is shown once" {
  expect patterns_in("asked[ask] jumped[jumps] Was[Saw] was[saw] on[no]")
    == `3 reading letters in the wrong order: Was/Saw on/no; 2 the ending "ed": asked/ask jumped/jumps`
}

test "a team is named when it goes wrong in different ways" {
  expect patterns_in("meat[met] beat[bat]") == `2 the letters "ea" together: meat/met beat/bat`
  expect patterns_in("meat[met] beat[bet]") == `2 mixing up "e" and "ea": meat/met beat/bet`
  expect patterns_in("meat[met] beat[bat] set[seat]")
    == `2 mixing up "e" and "ea": meat/met set/seat; 2 the letters "ea" together: meat/met beat/bat`
}

test "repeated names and words after the stop make no pattern" {
  expect patterns_in("[names: Ben]\nBen[Den] Ben[Den]") == ""
  expect patterns_in("big[dig][STOP] dog[bog] bad[dad]") == ""
}

expect patterns_in("[names: Ben]\nBen[Den] Ben[Den, SC] Ben[Den, SC]") == ""

table AtName  | mark: Str {
  misread     | "Den"
  corrected   | "Den, SC"
  told        | "Den, T"
  prompted    | "Den, P, Ben"
  false_start | "D-, Ben, R"
}

test "a name counts toward a pattern once, however each try at it ends" (tries: List<AtName>) {
  file = "[names: Ben]\nBen " + tries.map(at_name => "Ben[{at_name.mark}] ").join("")
  expect patterns_in(file) == ""
  expect patterns_in("{file}big[dig]").starts_with("2 mixing up") == not tries.is_empty()
}

expect patterns_in("[names: Ben]\nBen[T] Ben[Den, SC] big[dig]") == ""
expect patterns_in("[names: Ben]\nBen[?, SC] Ben[R] Ben[Den] big[dig]").starts_with("2 mixing up")

expect patterns_in("trees[tree] bees[bee]") == `2 the ending "s": trees/tree bees/bee`
expect patterns_in("cried[cry] needed[need]") == `2 the ending "ed": cried/cry needed/need`

expect patterns_in("can't[can] won't[won]") == `2 leaving out "t": can't/can won't/won`

// Steps at the word "basket", and the confusions that each shows.
table AtBasket | typed: Str | shows: Str {
  b_for_d      | "dasket"   | `mixing up "b" and "d"`
  vowel        | "bisket"   | `mixing up "a" and "i"`
  two_at_once  | "daskep"   | `mixing up "b" and "d"; mixing up "p" and "t"`
  quoted       | `"baket"`  | `leaving out "s"`
  false_start  | "p-"       | `mixing up "b" and "p"`
  ending       | "baskets"  | `the ending "s"`
  order        | "bakset"   | "reading letters in the wrong order"
  guess        | "hoop"     | ""
  good_start   | "bas-"     | ""
  right        | "basket"   | ""
  corrected    | "SC"       | ""
  unclear      | "?"        | ""
  omitted      | "-"        | ""
  repeated     | "R"        | ""
  told         | "T"        | ""
  prompted     | "P, ?"     | ""
}

test "each confusion in any attempt is sighted, once for each place" (
  places: List<List<AtBasket>>,
) {
  var file = "", expected = List<Text>()
  for steps in places.filter(steps => not steps.is_empty()) {
    file += "basket[{steps.map(step => step.typed).join(", ")}] "
    var shown = Set<Text>()
    first_sound = steps.first_where(step => step is :false_start | :good_start)
    for step in steps.filter(step => step.shows != "") {
      if step == :false_start and first_sound != :false_start { continue }
      for confusion in step.shows.split_text("; ") {
        if shown.add(confusion) {
          expected.push("{confusion} in {step.typed.replace("\"", "")}")
        }
      }
    }
  }

  findings = score_of(file).findings
  expect sightings(findings, Rules {})
      .map(seen => "{describe(seen.confusion)} in {seen.example.said}")
    == expected
}
