// The phonics skills that a word calls for, and whether an attempt shows them. All of it goes by
// spelling.
import ./alphabet { consonants, vowels }
import ./words

pub type Skill = silent_e | starting_blends | final_blends | team(Text)

pub fn Skill.label(self) -> Text {
  match self {
    :silent_e => "silent e"
    :starting_blends => "starting blends"
    :final_blends => "final blends"
    :team(team) => team
  }
}

// Returns the vowel before a silent e, as in kite, kites and smiled.
fn long_vowel(letters: Str) -> u8? {
  rest = letters.trim_start_chars(consonants).bytes
  [vowel, consonant, 'e', ..] = rest else return none
  has_silent_e = vowels.has(vowel)
    and consonants.has(consonant)
    and consonant is not 'r' | 'w' | 'x'
    and rest[3..] is [] | ['s' | 'd']
  if has_silent_e { vowel } else { none }
}

pub fn starting_blend(letters: Str) -> Str? {
  start = letters[..letters.bytes.skip(0, consonants)]
  is_blend = 2 <= start.size < letters.size and alphabet.units(start).size > 1
  if is_blend { start } else { none }
}

const final_blends: [Str] = ["ft", "ld", "lp", "lt", "mp", "nd", "nk", "nt", "sk", "st"]

// Only a try can have a letter outside a to z, which is most likely a vowel with an accent.
fn may_be_vowel(byte: u8) -> Bool { vowels.has(byte) or byte > 0x7f }

fn final_blend(letters: Str) -> Str? {
  stem = letters.strip_suffix("s") else letters.strip_suffix("ed") else letters.trim_suffix("ing")
  blend = stem.last_bytes(2)
  if final_blends.has(blend) and stem.bytes.any(may_be_vowel) { blend } else { none }
}

// A team is listed each time that it occurs.
fn teams_in(letters: Str) -> List<Text> {
  alphabet.units(letters).filter(unit => alphabet.teams.has(unit))
}

const sight_words: List<Text> = """
  the and said you two one come some done gone have give live love could would should
  """.words()
  .map(word => "{word}")

fn is_sight_word(letters: Str) -> Bool {
  [letters, letters.trim_suffix("s"), letters.trim_suffix("d")].any(form => sight_words.has(form))
}

// This looks at the word as it's printed, since its spelling has ss for ß.
fn is_from_a_to_z(word: Str) -> Bool {
  word.char_list()
    .all(c => c is 'a'..='z' | 'A'..='Z' or words.is_apostrophe(c) or not words.is_word_char(c))
}

// Whether it has an apostrophe between two letters, other than that of a final 's.
fn is_contraction(word: Str) -> Bool {
  chars = word.char_list()
  for at in 1..chars.size - 1 {
    if words.is_apostrophe(chars[at])
        and words.is_word_char(chars[at - 1])
        and words.is_word_char(chars[at + 1])
        and chars[at + 1..] is not ['s' | 'S'] {
      return true
    }
  }

  false
}

// A sight word calls for none. Nor does a contraction, or a word with a digit or a letter outside
// a to z.
pub fn in_word(printed: Str) -> Set<Skill> {
  letters = words.without_punctuation(words.spelling(printed))
  var found = Set<Skill>()
  if not is_from_a_to_z(printed) or is_sight_word(letters) or is_contraction(printed) {
    return found
  }

  if long_vowel(letters) is not none { found.add(:silent_e) }
  if starting_blend(letters) is not none { found.add(:starting_blends) }
  if final_blend(letters) is not none { found.add(:final_blends) }
  for team in teams_in(letters) { found.add(:team(team)) }
  found
}

// Whether what was said lacks the part of the printed word that calls for the skill.
pub fn is_lacking(skill: Skill, printed: Str, said: Str) -> Bool {
  meant = words.without_punctuation(words.spelling(printed))
  heard = words.without_punctuation(words.spelling(said))
  match skill {
    :silent_e => long_vowel(heard) != long_vowel(meant)
    :starting_blends => starting_blend(heard) != starting_blend(meant)
    :final_blends => final_blend(heard) != final_blend(meant)
    :team(team) => times_in(heard, team) < times_in(meant, team)
  }
}

fn times_in(letters: Str, team: Str) -> Int { alphabet.units(letters).count(unit => unit == team) }
