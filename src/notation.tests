import ./attempts { on_horse, verdict }

test "a word processor's hyphens are sounding out too" {
  hyphen = each("\u{2010}", "\u{2011}")
  expect on_horse("h{hyphen}, horse") == :right
  expect on_horse("h{hyphen}or{hyphen}se") == :misread
}

test "a comma between digits is part of a number, unless that would be a guess" {
  expect parse("2,000, 1000", "1,000")
    == [:wrong(Attempt { said: "2,000", is_part: false }), :right]
  expect verdict(parse("35", "3,5")) == :misread
  expect verdict(parse("21, 12", "12")) == :self_corrected
  expect parse("21,12", "12") fails Refusal { .. }
  expect parse(each("100,1,000", "100,1000"), each("1,000", "1000")) fails Refusal { .. }
  expect parse(each("9:", "a:b"), "9") fails Refusal { .. }
}

test "an attempt that ends in the word after a hyphen or a dot is refused" {
  expect parse(each("h-h-horse", "house...horse"), "horse") fails Refusal { .. }
}

test "a mark that ends on the word itself is refused, or costs nothing" {
  word = each("horse", "I", "don't", "well-fed", "café", "a.m", "1,000")
  joint = each(" ", ",", ", ", "-", "--", "\u{2011}", ".", "...", "- ", ". ")
  mark = "{each("zoo", "z-zoo", word.first_chars(1))}{joint}{word}{each("", ".")}"
  steps = parse(mark, word) catch _ { return }

  // This is another number.
  if mark.starts_with("1.1") { return }
  expect verdict(steps) is :right | :self_corrected
}

test "a longer word that ends in the word is still a misreading" {
  (printed, said) = each(("at", "cat"), ("5", "1.5"), ("30", "9:30"), ("cat", "cat-s"))
  expect verdict(parse(said, printed)) == :misread
}

test "a hyphenated word can be sounded out, and still has to be finished" {
  expect verdict(parse("w-ell-kn-own", "well-known")) == :misread
  expect verdict(parse("w-e-ll, well-known", "well-known")) == :right
}

test "an attempt is sounding out exactly when it breaks the word where the print doesn't" {
  printed = each("badfit", "bad-fit", "b\u{2011}ad-fit", "bad\u{ad}fit")
  var said = "b", is_broken = false
  for letter in "adfit".chars {
    if each(false, true) {
      said += "-"
      is_in_print = printed.replace("\u{2011}", "-").contains("-{letter}")
      if not is_in_print { is_broken = true }
    }

    said.push_char(letter)
  }

  expect parse(said, printed) == [if is_broken { :started } else { :right }]
}

test "a soft hyphen doesn't break an attempt into sounds" {
  expect parse("hor\u{ad}se", each("horse", "hor\u{ad}se")) == [:right]
}

test "a false start that ends in the word is a misreading, and isn't refused" {
  expect verdict(parse("c-at-", "at")) == :misread
}

test "an attempt may be in double quotes, straight or curly" {
  mark = "{each("\"", "“", "”")}{each("house", " house ")}{each("\"", "“", "”")}"
  expect parse(mark, "horse") == [:wrong(Attempt { said: "house", is_part: false })]
}

fn steps_or_refusal(mark: Str, printed: Str) -> (List<Step>, Text) {
  (parse(mark, printed) catch refusal { return ([], refusal.message) }, "")
}

test "quotes change neither what an attempt counts as, nor why it's refused" {
  printed = each("horse", "well-fed", "12", "100", "Mr")
  said = each(
    ["house", "Horse.", "do not", "I", "h-", "z-", "T-", "h-or-se", "well fed", "mister"][..]
      + ["twelve", "2,000", "9:30", "21,12", "a hundred", "h-h-horse", "house horse", "HOUSE"]
      + ["sc", "t", "S.C.", "Rx2", "house T", "+big", "--", "a!"]
  )
  mark = each("*", "?, *", "*, SC", "*, T", "P, *", "*, *, R")
  expect steps_or_refusal(mark.replace("*", "“{said}”"), printed)
    == steps_or_refusal(mark.replace("*", said), printed)
}

test "a code in quotes is refused" {
  code = each("SC", "T", "P", "R", "STOP", "SKIP", "-", "?")
  mark = each(`"*"`, `house, “*”`, `"*", horse`, `"house, *, horse"`).replace("*", code)
  expect parse(mark, each("horse", code)) fails Refusal { .. }
}

test "quotes have to go around one whole attempt" {
  mark = each(`"`, `""`, `"house`, `house”`, `"house".`, `""house""`, `"a" "b"`, `"house, hose"`)
  expect parse(mark, "horse") fails Refusal { .. }
}

test "a word that's misread at any one letter is whole, unless it gains a hyphen" {
  printed = each("grown-up", "flip-flop", "merry-go-round", "T\u{2011}shirt", "horse")
  letters = printed.lower_ascii().char_list().map(c => "{c}")
  at = each(0..letters.size)
  slip = each("", "z", "z{letters[at]}", "{letters[at]}z")
  said = letters[..at].join("") + slip + letters[at + 1..].join("")

  // This only takes out a hyphen.
  if words.spelling(said) == words.spelling(printed) { return }
  expect parse(said, printed) == [:wrong(Attempt { said, is_part: false })]
  broken = each("{said}z-", "z-{said}-z")
  expect parse(broken, printed) == [:wrong(Attempt { said: broken, is_part: true })]
}

test "a whole attempt isn't taken for right sounds, though its halves start the word" {
  (printed, said) = each(("choo-choo", "cho-cho"), ("77", "seven-seven"), ("yo-yos", "yo-yo"))
  expect parse(each("", "R, ") + said, printed).last() == :wrong(Attempt { said, is_part: false })
}

test "right sounds needn't have more hyphens than their word" {
  (printed, mark) =
    each(("flip-flop", "fl-ip"), ("flip-flop", "fl-ip, fl-op"), ("x-ray", "x-, r-ay"))
  expect parse(mark, printed).all(step => step == :started)
}
