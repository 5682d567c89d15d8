// Reads the mark on a word, such as "house, h-, SC", as a list of steps.
import unicode
import ./attempts { Attempt, Step }
import ./codes
import ./markup { Refusal }
import ./sounds { Run }
import ./spoken
import ./words

fn is_unfinished(said: Str) -> Bool {
  said.char_list().last() is some(last) and words.is_hyphen(last)
}

// Whether an attempt ends in a hyphen, or has one where the word doesn't.
fn is_broken_up(said: Str, printed: Str) -> Bool {
  is_unfinished(said) or not words.breaks(printed).has_all(words.breaks(said))
}

fn hyphens_in(text: Str) -> Int { words.with_plain_hyphens(text).count("-") }

// A wrong letter moves a word's hyphen, as in gown-up, and twenty-four has one of its own.
fn may_be_whole(said: Str, printed: Str) -> Bool {
  not is_unfinished(said)
    and (hyphens_in(said) <= hyphens_in(printed) or spoken.is_number_in_words(said))
}

// A space will do for the hyphen of 2-1, as for any other.
fn is_said_whole(said: Str, printed: Str) -> Bool {
  target = words.spelling(printed)
  is_same = words.spelling(said) == target
    or (target.has('-') and words.spelling(said.replace(" ", "-")) == target)
  is_same and not is_broken_up(said, printed)
}

// Returns the end of an attempt if it spells the word after a break, as in h-h-horse. The point of
// 1.5 is no break.
fn word_at_end(said: Str, target: Str) -> Str? {
  if is_unfinished(said) or not words.spelling(said).ends_with(target) { return none }
  (start, gap) = try unicode.char_indices(said).list().last_where(((at, c)) => {
    is_break =
      c == ' ' or words.is_hyphen(c) or (c == '.' and not words.is_between_digits(said, at))
    at > 0 and is_break and words.spelling(said[at..]) == target
  })

  said[start + gap.utf8_size()..]
}

// Unlike c-c-a-t, c-cat may be more than sounding out.
fn runs_into_word(said: Str, printed: Str) -> Bool {
  word_at_end(said, words.spelling(printed)) is some(end) and is_said_whole(end, printed)
}

fn parse_attempt(said: Str, printed: Str, edit run: Run) -> Step {
  // Speech is never taken for a code.
  claim if succeeds { result is :right | :started | :wrong(_) }

  codes.check_speech(said)
  aloud = spoken.aloud(printed)
  is_broken = is_broken_up(said, printed)
  said_aloud = if is_broken { "{said}" } else { spoken.aloud(said) }
  if is_said_whole(said, printed) or is_said_whole(said_aloud, aloud) { return :right }

  is_part = is_broken and not may_be_whole(said, printed)
  sounds_before = if is_part { run.so_far() } else { none }
  has_right_sounds = if is_part {
    run.add(said)
  } else {
    hyphens_in(said) > 0 and run.add_straight(said, may_start_again: is_broken)
  }

  if has_right_sounds and not runs_into_word(said, printed) and not runs_into_word(said, aloud) {
    return :started
  }

  target = words.spelling(printed)
  targets = [target, words.spelling(aloud)]
  if said.words().any(word => targets.has(words.spelling(word)))
      or targets.any(spelled => word_at_end(said, spelled) is not none) {
    fail Refusal {
      message: "\"{said}\" includes the word itself; "
        + "put commas between attempts, or use [+word]",
    }
  }

  // On the word 12, the mark 21,12 may be one number or a self-correction.
  if unicode.char_indices(said)
      .any(((at, c)) => c == ',' and words.spelling(said[at + 1..]) == target) {
    fail Refusal {
      message: "\"{said}\" may be one number or two; put a space after the comma, or leave it out",
    }
  }

  :wrong(Attempt {
    said,
    is_part,
    is_later_sound: sounds_before is not none,
    spelled_before: sounds_before else "",
  })
}

// On 1999, "nineteen ninety-nine" may be right. That only matters if the child ended on it unaided.
fn check_last_attempt(steps: [Step], printed: Str) {
  if steps.has(:told) { return }
  some(:wrong(attempt)) = steps.last_where(step => step is not :repeated | :started) else return

  // In a part such as 1-2, a hyphen only comes between sounds.
  said = if attempt.is_part {
    words.with_plain_hyphens(attempt.said).replace("-", " ")
  } else {
    attempt.said
  }

  if spoken.may_be_same_number(said, printed) {
    fail Refusal {
      message: "can't tell if \"{attempt.said}\" is \"{printed}\"; "
        + "write numbers the way that the passage does, or ? for a wrong one",
    }
  }
}

// A word processor may curl a quote either way.
fn is_quote(c: Char) -> Bool { c is '"' | '“' | '”' }

// Returns what's between the double quotes of a step that has them at both ends.
fn inside_quotes(typed: Str) -> Str? {
  var inside = typed
  if is_quote(try inside.next_char()) and is_quote(try inside.next_back()) {
    inside.trim()
  } else {
    none
  }
}

// Reads a step that isn't a code. A word that may be meant as one needs quotes, unless it's the
// printed word after another step, as in stop[shop, stop].
fn parse_speech(typed: Str, printed: Str, edit run: Run, is_first: Bool) -> Step {
  if inside_quotes(typed) is some(said) { return parse_attempt(said, printed, edit run) }
  step = parse_attempt(typed, printed, edit run) catch refusal {
    codes.check_not_code_word(typed)  // For TOLD, naming the code is the more useful message.
    fail refusal
  }

  if is_first or step is not :right { codes.check_not_code_word(typed) }
  step
}

fn split_at_commas(mark: Str) -> List<Str> {
  var parts = List<Str>(), rest: Str? = mark
  while rest is some(text) {
    (part, after) = words.cut_outside_numbers(text, ',')
    parts.push(part)
    rest = after
  }

  parts
}

// Reads a mark such as "house, h-, SC" on the word `printed`.
pub fn parse(mark: Str, printed: Str) -> List<Step> {
  claim if succeeds { result.size > 0 }

  var steps = List<Step>(), has_corrected = false, run = Run.new(printed)
  for part in split_at_commas(mark) {
    if steps.last() != :started { run.interrupt() }
    match part.trim() {
      "" => fail Refusal { message: "this mark has an empty step" }
      "-" => steps.push(:omitted)
      "?" => steps.push(:unclear)
      "R" => steps.push(:repeated)
      "T" => steps.push(:told)
      "P" => steps.push(:prompted)
      "SC" => {
        if not has_corrected and not steps.any(step => step.is_slip()) { steps.push(:unwritten) }
        has_corrected = true
        steps.push(:right)
      }
      typed => steps.push(parse_speech(typed, printed, edit run, is_first: steps.is_empty()))
    }
  }

  if steps.last() is some(:prompted) {
    fail Refusal { message: "after P, write what the child said next, or - or T" }
  }

  check_last_attempt(steps, printed)
  steps
}
