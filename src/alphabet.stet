// The letters of English spelling, and the teams that they make.

pub const vowels = ascii_set("aeiouy")
pub const consonants = ascii_set("bcdfghjklmnpqrstvwxz")

pub fn has_vowel(letters: Str) -> Bool { letters.bytes.any(letter => vowels.has(letter)) }

// Each of these is a phonics skill. Longer teams come first.
pub const teams: List<Text> = """
  eigh ough igh tch dge
  ch ck kn ng ph qu sh th wh wr
  ai au aw ay ea ee ew ey ie oa oi oo ou ow oy ue
  ar er ir or ur
  """.words()
  .map(team => "{team}")

// Splits a spelling into units, each of which is a team, any other doubled letter, or one letter.
pub fn units(spelling: Str) -> List<Text> {
  var found = List<Text>(), rest = spelling
  while not rest.is_empty() {
    letter = rest.first_chars(1)

    // Comparing the first bytes is only for speed.
    unit = teams.first_where(team => team[0] == rest[0] and rest.starts_with(team))
      else if rest[letter.size..].starts_with(letter) { letter.repeat(2) } else { "{letter}" }
    rest = rest[unit.size..]
    found.push(unit)
  }

  found
}
