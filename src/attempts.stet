// What happened at one word, and the verdict on it.

// Something that the child said. A part is the start of a word, or a word sounded out.
pub data Attempt {
  said: Text,
  is_part: Bool,
  is_later_sound: Bool = false,  // It's a part, and the mark has other sounds before it.
  spelled_before: Text = "",     // For a part, what the right sounds just before it spell.
}

pub type Step =
  | right  // The child said the word.
  | wrong(Attempt)
  | unclear    // The child said something wrong, which the teacher didn't catch.
  | unwritten  // The slip that an SC implies, where none was written down.
  | omitted
  | started  // The child made the word's first sounds correctly, or its next ones.
  | repeated
  | told      // The teacher said the word.
  | prompted  // The teacher gave a hint.

pub type Verdict =
  | right
  | repeated
  | self_corrected
  | prompted
  | told
  | misread
  | omitted
  | sounded_out  // This is only for a school that counts it as an error,
  | inserted     // this for an insertion,
  | skipped      // and this for a whole line.

pub fn Step.is_slip(self) -> Bool { self is :wrong(_) | :unclear | :unwritten | :omitted }

// Whether the step is sounding out, with right sounds or wrong ones.
pub fn Step.is_sound(self) -> Bool { self is :started | :wrong(Attempt { is_part: true, .. }) }

// Returns the position of the attempt at which the child got the word right for good.
fn settled_at(steps: [Step]) -> Size? {
  from = if steps.find_last_where(step => step.is_slip()) is some(slip) { slip + 1 } else { 0 }
  from + (try steps[from..].find(:right))
}

// The child slipped, then said the word with no help so far, and didn't slip again.
pub spec fn is_corrected_unaided(steps: [Step]) -> Bool {
  any at in 0..steps.size {
    steps[at] is :right
      and (any before in 0..at {
        steps[before] is :wrong(_) | :unclear | :unwritten | :omitted
      })
      and (every before in 0..at { steps[before] is not :told | :prompted })
      and (every after in at..steps.size {
        steps[after] is not :wrong(_) | :unclear | :unwritten | :omitted
      })
  }
}

// The child said the word at one of the first `count` steps, and never slipped after that.
spec fn is_right_for_good(steps: [Step], count: Int) -> Bool {
  any at in 0..min(count, steps.size) {
    steps[at] is :right and every after in at..steps.size {
      steps[after] is not :wrong(_) | :unclear | :unwritten | :omitted
    }
  }
}

// The teacher gave this kind of help before the child had the word right for good.
pub spec fn needed_help(steps: [Step], help: Step) -> Bool {
  any at in 0..steps.size { steps[at] == help and not is_right_for_good(steps, at) }
}

// The child got the word in the end, or had no trouble with it that was marked.
pub spec fn is_read(steps: [Step]) -> Bool {
  is_right_for_good(steps, steps.size)
    or every step in steps { step is :repeated | :told | :prompted }
}

pub fn verdict(steps: [Step]) -> Verdict {
  // Between them, these leave just one verdict for any steps.
  spec is_told = needed_help(steps, :told)
  spec is_unread = not is_told and not is_read(steps)
  spec was_tried = any step in steps { step is :wrong(_) | :unclear | :unwritten | :started }
  claim (result == :told) == is_told
  claim (result == :misread) == (is_unread and was_tried)
  claim (result == :omitted) == (is_unread and not was_tried)
  claim (result == :prompted) == (not is_told and is_read(steps) and needed_help(steps, :prompted))
  claim (result == :self_corrected) == is_corrected_unaided(steps)
  claim if result is :right | :repeated { (result == :repeated) == steps.has(:repeated) }
  claim result is not :sounded_out | :inserted | :skipped

  // A slip that's never put right is never let off, and a word with no slip or help is never
  // blamed.
  claim every at, step in steps {
    if step is :wrong(_) | :unclear | :unwritten | :omitted and not steps[at..].has(:right) {
      result is :misread | :omitted | :told
    }
  }

  claim if every step in steps { step is :right | :repeated } { result is :right | :repeated }

  settled = settled_at(steps)
  struggle = steps[..settled else steps.size]
  if struggle.has(:told) { return :told }
  if settled is none {
    if steps.any(step => step is :wrong(_) | :unclear | :unwritten | :started) { return :misread }
    if steps.has(:omitted) { return :omitted }
  }

  if struggle.has(:prompted) { return :prompted }
  if struggle.any(step => step.is_slip()) { return :self_corrected }
  if steps.has(:repeated) { :repeated } else { :right }
}

// Whether the child made sounds, right or wrong ones, before first saying the word.
pub fn was_sounded_out(steps: [Step]) -> Bool {
  first_right = steps.find(:right) else return false
  steps[..first_right].any(step => step.is_sound())
}
