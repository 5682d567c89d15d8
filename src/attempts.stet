// What happened at one word, and the verdict on it.
import unicode
import ./codes
import ./markup { Refusal }
import ./sounds { Run }
import ./spoken
import ./words

// Something that the child said. A part is the start of a word, or a word sounded out.
pub data Attempt {
  said: Text,
  is_part: Bool,
  // For a part that isn't the mark's first, what the right sounds just before it spell, if
  // anything.
  sounds_before: Text? = none,
}

pub type Step =
  | right  // The child said the word.
  | wrong(Attempt)
  | unclear    // The child said something wrong, which the teacher didn't catch.
  | unwritten  // The slip that an SC implies, where none was written down.
  | omitted
  | started  // The child made the word's first sounds correctly, or its next ones.
  | repeated
  | told      // The teacher said the word.
  | prompted  // The teacher gave a hint.

pub type Verdict =
  | right
  | repeated
  | self_corrected
  | prompted
  | told
  | misread
  | omitted
  | sounded_out  // This is only for a school that counts it as an error,
  | inserted     // this for an insertion,
  | skipped      // and this for a whole line.

pub fn Step.is_slip(self) -> Bool { self is :wrong(_) | :unclear | :unwritten | :omitted }

// Returns the position of the attempt at which the child got the word right for good.
fn settled_at(steps: [Step]) -> Size? {
  from = if steps.find_last_where(step => step.is_slip()) is some(slip) { slip + 1 } else { 0 }
  from + (try steps[from..].find(:right))
}

// The child slipped, then said the word with no help so far, and didn't slip again.
pub spec fn is_corrected_unaided(steps: [Step]) -> Bool {
  any at in 0..steps.size {
    steps[at] is :right
      and (any before in 0..at {
        steps[before] is :wrong(_) | :unclear | :unwritten | :omitted
      })
      and (every before in 0..at { steps[before] is not :told | :prompted })
      and (every after in at..steps.size {
        steps[after] is not :wrong(_) | :unclear | :unwritten | :omitted
      })
  }
}

// The child said the word at one of the first `count` steps, and never slipped after that.
spec fn is_right_for_good(steps: [Step], count: Int) -> Bool {
  any at in 0..min(count, steps.size) {
    steps[at] is :right and every after in at..steps.size {
      steps[after] is not :wrong(_) | :unclear | :unwritten | :omitted
    }
  }
}

// The teacher gave this kind of help before the child had the word right for good.
pub spec fn needed_help(steps: [Step], help: Step) -> Bool {
  any at in 0..steps.size { steps[at] == help and not is_right_for_good(steps, at) }
}

// The child got the word in the end, or had no trouble with it that was marked.
pub spec fn is_read(steps: [Step]) -> Bool {
  is_right_for_good(steps, steps.size)
    or every step in steps { step is :repeated | :told | :prompted }
}

pub fn verdict(steps: [Step]) -> Verdict {
  // Between them, these leave just one verdict for any steps.
  spec is_told = needed_help(steps, :told)
  spec is_unread = not is_told and not is_read(steps)
  spec was_tried = any step in steps { step is :wrong(_) | :unclear | :unwritten | :started }
  claim (result == :told) == is_told
  claim (result == :misread) == (is_unread and was_tried)
  claim (result == :omitted) == (is_unread and not was_tried)
  claim (result == :prompted) == (not is_told and is_read(steps) and needed_help(steps, :prompted))
  claim (result == :self_corrected) == is_corrected_unaided(steps)
  claim if result is :right | :repeated { (result == :repeated) == steps.has(:repeated) }
  claim result is not :sounded_out | :inserted | :skipped

  // A slip that's never put right is never let off, and a word with no slip or help is never
  // blamed.
  claim every at, step in steps {
    if step is :wrong(_) | :unclear | :unwritten | :omitted and not steps[at..].has(:right) {
      result is :misread | :omitted | :told
    }
  }

  claim if every step in steps { step is :right | :repeated } { result is :right | :repeated }

  settled = settled_at(steps)
  struggle = steps[..settled else steps.size]
  if struggle.has(:told) { return :told }
  if settled is none {
    if steps.any(step => step is :wrong(_) | :unclear | :unwritten | :started) { return :misread }
    if steps.has(:omitted) { return :omitted }
  }

  if struggle.has(:prompted) { return :prompted }
  if struggle.any(step => step.is_slip()) { return :self_corrected }
  if steps.has(:repeated) { :repeated } else { :right }
}

// Whether the child made sounds, right or wrong ones, before first saying the word.
pub fn was_sounded_out(steps: [Step]) -> Bool {
  first_right = steps.find(:right) else return false
  steps[..first_right].any(step => step is :started | :wrong(Attempt { is_part: true, .. }))
}

fn is_unfinished(said: Str) -> Bool {
  said.char_list().last() is some(last) and words.is_hyphen(last)
}

// Whether an attempt ends in a hyphen, or has one where the word doesn't.
fn is_broken_up(said: Str, printed: Str) -> Bool {
  is_unfinished(said) or not words.breaks(printed).has_all(words.breaks(said))
}

fn hyphens_in(text: Str) -> Int { words.with_plain_hyphens(text).count("-") }

// A wrong letter moves a word's hyphen, as in gown-up, and twenty-four has one of its own.
fn may_be_whole(said: Str, printed: Str) -> Bool {
  not is_unfinished(said)
    and (hyphens_in(said) <= hyphens_in(printed) or spoken.is_number_in_words(said))
}

// A space will do for the hyphen of 2-1, as for any other.
fn is_said_whole(said: Str, printed: Str) -> Bool {
  target = words.spelling(printed)
  is_same = words.spelling(said) == target
    or (target.has('-') and words.spelling(said.replace(" ", "-")) == target)
  is_same and not is_broken_up(said, printed)
}

// Returns the end of an attempt if it spells the word after a break, as in h-h-horse. The point of
// 1.5 is no break.
fn word_at_end(said: Str, target: Str) -> Str? {
  if is_unfinished(said) or not words.spelling(said).ends_with(target) { return none }
  (start, gap) = try unicode.char_indices(said).list().last_where(((at, c)) => {
    is_break =
      c == ' ' or words.is_hyphen(c) or (c == '.' and not words.is_between_digits(said, at))
    at > 0 and is_break and words.spelling(said[at..]) == target
  })

  said[start + gap.utf8_size()..]
}

// Unlike c-c-a-t, c-cat may be more than sounding out.
fn runs_into_word(said: Str, printed: Str) -> Bool {
  word_at_end(said, words.spelling(printed)) is some(end) and is_said_whole(end, printed)
}

fn parse_attempt(said: Str, printed: Str, edit run: Run) -> Step {
  // Speech is never taken for a code.
  claim if succeeds { result is :right | :started | :wrong(_) }

  codes.check_speech(said)
  aloud = spoken.aloud(printed)
  is_broken = is_broken_up(said, printed)
  said_aloud = if is_broken { "{said}" } else { spoken.aloud(said) }
  if is_said_whole(said, printed) or is_said_whole(said_aloud, aloud) { return :right }

  is_part = is_broken and not may_be_whole(said, printed)
  sounds_before = if is_part { run.so_far() } else { none }
  has_right_sounds = if is_part {
    run.add(said)
  } else {
    hyphens_in(said) > 0 and run.add_straight(said, may_start_again: is_broken)
  }

  if has_right_sounds and not runs_into_word(said, printed) and not runs_into_word(said, aloud) {
    return :started
  }

  target = words.spelling(printed)
  targets = [target, words.spelling(aloud)]
  if said.words().any(word => targets.has(words.spelling(word)))
      or targets.any(spelled => word_at_end(said, spelled) is not none) {
    fail Refusal {
      message: "\"{said}\" includes the word itself; "
        + "put commas between attempts, or use [+word]",
    }
  }

  // On the word 12, the mark 21,12 may be one number or a self-correction.
  if unicode.char_indices(said)
      .any(((at, c)) => c == ',' and words.spelling(said[at + 1..]) == target) {
    fail Refusal {
      message: "\"{said}\" may be one number or two; put a space after the comma, or leave it out",
    }
  }

  :wrong(Attempt { said, is_part, sounds_before })
}

// On 1999, "nineteen ninety-nine" may be right. That only matters if the child ended on it unaided.
fn check_last_attempt(steps: [Step], printed: Str) {
  if steps.has(:told) { return }
  some(:wrong(attempt)) = steps.last_where(step => step is not :repeated | :started) else return

  // In a part such as 1-2, a hyphen only comes between sounds.
  said = if attempt.is_part {
    words.with_plain_hyphens(attempt.said).replace("-", " ")
  } else {
    attempt.said
  }

  if spoken.may_be_same_number(said, printed) {
    fail Refusal {
      message: "can't tell if \"{attempt.said}\" is \"{printed}\"; "
        + "write numbers the way that the passage does, or ? for a wrong one",
    }
  }
}

// A word processor may curl a quote either way.
fn is_quote(c: Char) -> Bool { c is '"' | '“' | '”' }

// Returns what's between the double quotes of a step that has them at both ends.
fn inside_quotes(typed: Str) -> Str? {
  var inside = typed
  if is_quote(try inside.next_char()) and is_quote(try inside.next_back()) {
    inside.trim()
  } else {
    none
  }
}

// Reads a step that isn't a code. A word that may be meant as one needs quotes, unless it's the
// printed word after another step, as in stop[shop, stop].
fn parse_speech(typed: Str, printed: Str, edit run: Run, is_first: Bool) -> Step {
  if inside_quotes(typed) is some(said) { return parse_attempt(said, printed, edit run) }
  step = parse_attempt(typed, printed, edit run) catch refusal {
    codes.check_not_code_word(typed)  // For TOLD, naming the code is the more useful message.
    fail refusal
  }

  if is_first or step is not :right { codes.check_not_code_word(typed) }
  step
}

fn split_at_commas(mark: Str) -> List<Str> {
  var parts = List<Str>(), rest: Str? = mark
  while rest is some(text) {
    (part, after) = words.cut_outside_numbers(text, ',')
    parts.push(part)
    rest = after
  }

  parts
}

// Reads a mark such as "house, h-, SC" on the word `printed`.
pub fn parse(mark: Str, printed: Str) -> List<Step> {
  claim if succeeds { result.size > 0 }

  var steps = List<Step>(), has_corrected = false, run = Run.new(printed)
  for part in split_at_commas(mark) {
    if steps.last() != :started { run.interrupt() }
    match part.trim() {
      "" => fail Refusal { message: "this mark has an empty step" }
      "-" => steps.push(:omitted)
      "?" => steps.push(:unclear)
      "R" => steps.push(:repeated)
      "T" => steps.push(:told)
      "P" => steps.push(:prompted)
      "SC" => {
        if not has_corrected and not steps.any(step => step.is_slip()) { steps.push(:unwritten) }
        has_corrected = true
        steps.push(:right)
      }
      typed => steps.push(parse_speech(typed, printed, edit run, is_first: steps.is_empty()))
    }
  }

  if steps.last() is some(:prompted) {
    fail Refusal { message: "after P, write what the child said next, or - or T" }
  }

  check_last_attempt(steps, printed)
  steps
}
