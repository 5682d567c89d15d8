// Follows the sounds that a child makes at a word. Sounds are right if, joined, they spell how the
// word starts, and the child may start again at any of them.
import ./alphabet
import ./spoken
import ./words

// The point of 1.-5 stays between its digits, since a spelling has none at either end.
fn split(said: Str) -> List<Text> {
  plain = words.with_plain_hyphens(said).replace(".-", ".").replace("-.", ".")
  plain.split('-')
    .map(sound => words.without_apostrophes(words.spelling(sound)))
    .filter(sound => not sound.is_empty())
}

// One way to spell the word, and each place in it that the sounds may have reached. After b-a-b,
// the child may be one letter into "baby", or three.
type Form { spelling: Text, ends: List<Size> = [] }

fn Form.new(word: Str) -> Form {
  Form { spelling: words.without_apostrophes(words.spelling(word)) }
}

// The hyphen of 2-1 and the full stop of a.m. are no sounds, but the point of 1.5 is.
fn Form.end_of(self, sound: Str, from: Size) -> Size? {
  next = @spelling.get(from)
  is_gap = next == '-' or (next == '.' and not words.is_between_digits(@spelling, from))
  start = if is_gap { from + 1 } else { from }
  if @spelling[start..].starts_with(sound) { start + sound.size } else { none }
}

// Right sounds that have been typed one after another in a mark.
pub type Run { forms: List<Form> }

// Where the child may have gone back to the word's first letter, among one attempt's sounds.
pub type FreshStart = at_any_sound | at_first_sound | nowhere

pub fn Run.new(printed: Str) -> Run { Run { forms: [Form(printed), Form(spoken.aloud(printed))] } }

// Returns whether the sound is right.
fn Run.add_sound(edit self, sound: Str, may_start_again: Bool) -> Bool {
  for edit form in @forms {
    if may_start_again { form.ends.push(0) }
    form.ends = form.ends.filter_map(from => form.end_of(sound, from))
  }

  @forms.any(form => not form.ends.is_empty())
}

// Returns the run with the sounds of an attempt such as c-a-t added, or none if one is wrong.
pub fn Run.followed_by(take self, said: Str, fresh_start: FreshStart) -> Run? {
  var run = self
  for at, sound in split(said) {
    may_start_again = match fresh_start {
      :at_any_sound => true
      :at_first_sound => at == 0
      :nowhere => false
    }

    if not run.add_sound(sound, may_start_again) { return none }
  }

  run
}

// Returns as much of the word as the next sound may carry on from.
pub fn Run.spelled(self) -> Text {
  starts = @forms.map(form => "{form.spelling[..form.ends.max() else 0]}")
  starts.max_by(start => start.size) else panic("a word has two forms")
}

// Leaves out the right sounds that the child gave up in order to start again. So at "cot",
// c-o-c-a-t and c-o-cat- are both cat.
pub fn since_fresh_start(said: Str, printed: Str) -> Text {
  sounds = split(said)
  if sounds is [only] { return only }
  var run = Run.new(printed)
  for at, sound in sounds {
    start = run.spelled()
    if run.add_sound(sound, may_start_again: true) { continue }
    rest = sounds[at..].join("")
    is_fresh = alphabet.units(sound).first() == alphabet.units(start).first()
    return if is_fresh { rest } else { start + rest }
  }

  run.spelled()
}
