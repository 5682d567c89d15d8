expect parse("") == Rules {}

expect parse("# Ours\r\n\r\n Skipped  lines=One error # since May\r\neasy from = 98")
  == Rules { skipped_lines: :one_error, easy_from: 98 }

test "written rules read back, unless their levels cross" (rules: Rules) {
  if rules.instructional_from <= rules.easy_from {
    expect parse(write(rules)) == rules
  } else {
    expect parse(write(rules)) fails Mistake { .. }
  }
}

test "a rule that can't be understood is refused at its line" {
  line = each(
    "repeats",
    "repeat = error",
    "repeats = maybe",
    "prompts = no error",
    "sounding out = yes",
    "repeated names =",
    "skipped lines = error",
    "easy from = 101",
    "easy from = 94.5",
    "easy from = 89",
    "secure from = 101%",
    "secure from = 80.5%",
  )
  expect parse("prompts = error\n{line}\n") fails Mistake { offset: 16, .. }
}

expect parse("# Ours\rrepeats = error\r") == Rules { repeats: :error }

expect parse("Secure from = 100%") == Rules { secure_from: 100 }
expect write(Rules {}).lines().has("secure from = 80%")

test "levels that cross are refused at a level's line, and not at secure from" {
  expect parse("easy from = 89\nsecure from = 70\n") fails Mistake { offset: 0, .. }
}

expect parse("Sounding out = error") == Rules { sounding_out: :error }
