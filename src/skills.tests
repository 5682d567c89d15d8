import ./alphabet

fn called_for(printed: Str) -> Text { in_word(printed).map(skill => skill.label()).join(", ") }

fn has_skill(printed: Str, skill: Skill) -> Bool { in_word(printed).has(skill) }

test "a silent e follows one vowel and one consonant" {
  expect has_skill(each("kite", "ate", "smiled", "strokes", "type", "KITE", "kite’s"), :silent_e)
  expect not has_skill(
    each("kit", "be", "eye", "care", "owe", "axe", "paste", "leave", "alike", "quite", "yoke"),
    :silent_e,
  )
  expect not has_skill(each("later", "lately", "bye", "bee"), :silent_e)
}

test "a starting blend is two or more letters that aren't one team" {
  expect has_skill(each("flag", "string", "shrub", "three", "sky", "Squid"), :starting_blends)
  expect not has_skill(
    each("cat", "ant", "ship", "knot", "queen", "llama", "gym", "Mrs", "yes"),
    :starting_blends,
  )
}

test "a final blend may be followed by one of three endings" {
  blend = each("ft", "ld", "lp", "lt", "mp", "nd", "nk", "nt", "sk", "st")
  expect called_for("ba{blend}{each("", "s", "ed", "'s")}") == "final blends"
  expect called_for("ba{blend}ing") == "final blends, ng"
  expect not has_skill("ba{blend}{each("e", "es", "er", "y", "ings", "ss")}", :final_blends)
}

test "a final blend needs a vowel somewhere before it" {
  expect not has_skill(each("sting", "St.", "Sts", "sked", "psst", "Ltd"), :final_blends)
  expect has_skill(each("ant", "first", "angst", "myst", "stinting", "OLD"), :final_blends)
}

expect called_for(each("milk", "kept", "act", "a", "s", "ed")) == ""

test "every team is a skill, but of doubled letters only ee and oo" {
  team = each(alphabet.teams)
  expect alphabet.teams.has("ee") and alphabet.teams.has("oo")
  expect called_for("ab{team.upper_ascii()}") == team
  expect called_for(each("hill", "miss", "baa", "egg")) == ""
}

test called_for {
  "church"   => "ch, ur"
  "watch"    => "tch"
  "eight"    => "eigh"
  "shrinks"  => "starting blends, final blends, sh"
  "whales"   => "silent e, wh"
  "can't"    => ""
  "canʼt"    => ""
  "well-fed" => ""
  "sting"    => "starting blends, ng"
}

test "a sight word calls for no skill, even with s or d added" {
  word = each(
    "the and said you two one come some done gone have give live love could would should".words()
      .list()
  )
  typed = "{word}{each("", "s", "d", "'s")}"
  expect called_for(each(typed, typed.upper_ascii())) == ""
}

test "a contraction calls for no skill, unless its only apostrophe is that of a final 's" {
  (word, skills) = each(
    ("don't", ""),
    ("I've", ""),
    ("she'd", ""),
    ("o'clock", ""),
    ("shouldn't've", ""),
    ("O'Shea's", ""),
    ("crow's-nest", ""),
    ("that's", "th"),
    ("snake's", "silent e, starting blends"),
    ("ships'", "sh"),
    ("'twas", "starting blends"),
  )
  typed = word.replace("'", each("'", "’", "ʼ"))
  expect called_for(each(typed, typed.upper_ascii())) == skills
}

expect ["they", "hand", "home", "alive"].map(called_for).join("; ")
  == "th, ey; final blends; silent e; "

expect called_for(each("1st", "4th", "crème", "cre\u{300}me", "Straße", "ﬁsh")) == ""

// Returns the word's skills that the attempt lacks.
fn lacked(printed: Str, said: Str) -> Text {
  in_word(printed).filter(skill => is_lacking(skill, printed, said)).map(Skill.label).join(", ")
}

test lacked {
  "like", "bike"     => ""
  "like", "Lines"    => ""
  "like", "lake"     => "silent e"
  "like", "lick"     => "silent e"
  "like", "lire"     => "silent e"
  "five", "live"     => ""
  "flag", "flop"     => ""
  "flag", "frag"     => "starting blends"
  "stop", "strop"    => "starting blends"
  "strap", "stap"    => "starting blends"
  "cream", "crème"   => "ea"
  "went", "bents"    => ""
  "went", "wend"     => "final blends"
  "resting", "sting" => "final blends"
  "tent", "tnt"      => "final blends"
  "tent", "tént"     => ""
  "hand", "and"      => ""
  "fish", "shif"     => ""
  "ship", "shish"    => ""
  "church", "chursh" => "ch"
  "much", "mutch"    => "ch"
  "feet", "fet"      => "ee"
  "shrink", "sink"   => "starting blends, sh"
}

test "a word never lacks its own skills" (printed: Text) { expect lacked(printed, printed) == "" }
