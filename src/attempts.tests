import ./notation

pub fn on_horse(mark: Str) -> Verdict { verdict(notation.parse(mark, "horse")) }

test "a word that's never put right is misread or omitted" {
  expect on_horse(each("house", "house, hose, ho use", "?", "house, R", "-, house", "house, -"))
    == :misread
  expect on_horse(each("-", "P, -")) == :omitted
}

test "a word that's put right unaided is self-corrected" {
  expect on_horse(each("house, SC", "house,hose,Horse", "SC", "-, SC", "b-, horse", "house, SC, R"))
    == :self_corrected
}

test "SC is a self-correction even after right sounds alone" {
  expect on_horse("h-, SC") == :self_corrected
}

test "the last attempt stands" {
  expect on_horse(each("horse, house", "house, SC, hose")) == :misread
  expect on_horse("house, SC, hose, SC") == :self_corrected
}

test "help rules out a self-correction, unless it came afterward" {
  expect on_horse(each("T", "house, T", "house, T, horse", "house, T, SC", "P, house, T")) == :told
  expect on_horse(each("P, horse", "house, P, SC", "P, house, horse")) == :prompted
  expect on_horse("house, P, hose") == :misread
  expect on_horse(each("house, SC, T", "house, horse, T, horse")) == :self_corrected
}

test "help with a word that the child already had right costs nothing" {
  expect on_horse(each("horse, T", "horse, P, horse", "h-, horse, T")) == :right
}

test "sounding a word out isn't a slip, but the word has to be finished" {
  expect on_horse(each("h-, hor-, horse", "h-or-se, horse")) == :right
  expect on_horse(each("h-", "h-or-se")) == :misread
  expect verdict(notation.parse("well-known", "Well-known")) == :right
}

test "a word whose only trouble is a repeat is repeated" {
  expect on_horse(each("R", "R, R", "horse, R")) == :repeated
}

test "a word with no steps is right" { expect verdict([]) == :right }
