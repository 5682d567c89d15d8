import ./alphabet { units }

fn show(columns: [Column]) -> Text {
  columns
    .map(column => {
      printed = column.printed else ""
      if column.printed == column.said { printed } else { "{printed}>{column.said else ""}" }
    })
    .join(" ")
}

fn whole(printed: Str, said: Str) -> Text { show(align(units(printed), units(said))) }
fn start(printed: Str, said: Str) -> Text { show(align_start(units(printed), units(said))) }

expect whole("big", "dig") == "b>d i g"
expect whole("ship", "sip") == "sh>s i p"
expect whole("horse", "house") == "h or>ou s e"
expect whole("string", "sting") == "s t r> i ng"
expect whole("cap", "cape") == "c a p >e"
expect whole("black", "beck") == "b l> a>e ck"
expect whole("", "") == ""

expect start("dog", "b") == "d>b"
expect start("string", "sti") == "s t r> i"
expect start("boat", "blo") == "b >l oa>o"

// Tries every alignment.
fn lowest_cost(printed: [Text], said: [Text]) -> Int {
  if printed.is_empty() or said.is_empty() { return (printed.size + said.size) * gap_cost }
  paired = pair_cost(printed[0], said[0]) + lowest_cost(printed[1..], said[1..])
  min(paired, gap_cost + min(lowest_cost(printed[1..], said), lowest_cost(printed, said[1..])))
}

type Unit = a | e | ea | s | sh | t
type ShortWord = List<Unit> where it.size <= 6

test "no alignment is cheaper" (first: ShortWord, second: ShortWord) {
  printed = first.map(unit => "{unit.name}")
  said = second.map(unit => "{unit.name}")
  expect cost(align(printed, said)) == lowest_cost(printed, said)
}
