// Spots a code that was mistyped, so that it isn't scored as something that the child said.
import unicode
import ./markup { Refusal }
import ./words

const code_breaks = ascii_set(".0123456789")

// Whether a code has been run together with something else, as in SC., R2, house.T or h-T. Before a
// hyphen, the same letters are a sound.
fn hides_code(word: Str) -> Bool {
  word.split_in(code_breaks).any(piece => {
    (piece.cut_last('-').1 else piece) is "SC" | "T" | "P" | "R" | "STOP" | "SKIP"
  })
}

// Whether an attempt ends in SC with other capitals or punctuation, as in s.c., S-C or house-sc. In
// small letters, s-c is two sounds.
fn ends_in_loose_sc(said: Str) -> Bool {
  pieces = said.lower_ascii().replace(".", " ").replace("-", " ").words().map(piece => "{piece}")
  is_split = pieces.last_items(2).join(" ") == "s c" and not said.ends_with("s-c")
  (is_split or pieces.last() == "sc") and not said.ends_with("-")
}

const count_marks = ascii_set("0123456789x.- ")

// Whether an attempt is a code with a count, as in r2 or Rx2. But 2p is two pence.
fn is_counted_code(said: Str) -> Bool {
  lower = said.lower_ascii()
  is_pence = lower.trim_suffix(".").ends_with("p") and not lower.has('x')
  lower.bytes.any(u8.is_digit)
    and lower.trim_chars(count_marks) is "sc" | "t" | "p" | "r"
    and not is_pence
}

fn can_be_said(c: Char) -> Bool {
  words.is_word_char(c) or words.is_hyphen(c) or c is ' ' | '\'' | '’' | '.'
}

// Refuses what's more likely to be a mistyped code than speech, since it would count as an error.
pub fn check_speech(said: Str) {
  is_speech = said.char_list().any(words.is_word_char)
    and unicode.char_indices(said).all(((at, c)) => can_be_said(c) or words.is_in_number(said, at))
  if not is_speech {
    fail Refusal { message: "\"{said}\" is neither a code nor a spoken word" }
  }

  for word in said.words() {
    bare = word.trim_suffix(".")
    if bare is "sc" | "Sc" | "sC" | "t" | "p" | "r" {
      fail Refusal { message: "write the code as {bare.upper_ascii()}, or the sound as {bare}-" }
    }

    is_in_capitals = word.char_list().all(unicode.is_upper)
    if hides_code(word) or (is_in_capitals and word is not "A" | "I" | "O") {
      fail Refusal {
        message: "\"{said}\" isn't a code here; "
          + "put commas between steps, and speech in small letters",
      }
    }
  }

  if ends_in_loose_sc(said) or is_counted_code(said) {
    fail Refusal {
      message: "\"{said}\" looks like a code; write SC, T, P or R alone, between commas",
    }
  }
}

table code_for(word: Str) -> Str? {
  "stop" or "stopped"    => "[STOP]"
  "skip" or "skipped"    => "[SKIP]"
  "told"                 => "T"
  "prompt" or "prompted" => "P"
  "repeat" or "repeated" => "R"
  "self-corrected"       => "SC"
  else                   => none
}

// Refuses a step that may be a code typed as a word. A step that's in quotes never is.
pub fn check_not_code_word(typed: Str) {
  word = words.with_plain_hyphens(typed.trim_suffix(".").trim()).lower_ascii()
  if code_for(word) is some(code) {
    fail Refusal {
      message: "{typed} may be meant as a code; "
        + "write {code} for the code, or \"{word}\" in quotes if the child said it",
    }
  }
}
