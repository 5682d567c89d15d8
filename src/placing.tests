// Checks that every mark that's accepted has its effect, on the word that it was typed after and on
// no other, whatever that word is.
import ./attempts { Attempt, Step }
import ./reading { Event, Insertion, LateLine, SkippedLine, Word }
import ./words

table Letters | text: Str  | spelling: Str {
  a           | "a"        | "a"
  s           | "s"        | "s"
  the         | "the"      | "the"
  ben         | "Ben"      | "ben"
  accented    | "é"        | "é"
  combining   | "e\u{301}" | "é"
  russian     | "кот"      | "кот"
  digit       | "7"        | "7"
  thousand    | "1,000"    | "1000"
  time        | "9:30"     | "9:30"
  detail      | "names"    | "names"
}

table Joint  | text: Str {
  nothing    | ""
  apostrophe | "'"
  curly      | "’"
  hyphen     | "-"
  dot        | "."
}

table Punctuation | before: Str | after: Str {
  bare            | ""          | ""
  full_stop       | ""          | "."
  speech          | "“"         | ",”"
  apostrophes     | "'"         | "'"
  brackets        | "("         | ")"
  money           | "£"         | "!"
}

table Gap  | text: Str {
  space    | " "
  tab      | "\t"
  no_break | "\u{a0}"
  dash     | " — "
}

table Ending | text: Str | lines: Int {
  line_feed  | "\n"      | 1
  windows    | "\r\n"    | 1
  paragraph  | "\n\n"    | 2
}

// A < stands for the word's first letters, and a = for the whole word.
table Try      | typed: Str {
  wrong        | "zoo"
  wrong_number | "2,000"
  wrong_start  | "z-"
  quoted       | `"zoo"`
  start        | "<-"
  whole        | "="
  quoted_whole | "“=”"
  unclear      | "?"
  omitted      | "-"
  repeated     | "R"
  told         | "T"
  prompted     | "P, ?"
  corrected    | "?, SC"
}

table Extra  | mark: Str         | said: Str    | word_count: Size | is_corrected: Bool {
  word       | "[+so]"           | "so"         | 1                | false
  phrase     | "[+ 2,000 more ]" | "2,000 more" | 2                | false
  taken_back | "[+so, SC]"       | "so"         | 1                | true
}

table Fate      | mark: Str {
  read          | ""
  skipped       | "[SKIP]"
  skipped_above | "[SKIP]\n"
  went_back     | "[SKIP, SC]"
  sent_back     | "[SKIP, P]\r\n"
}

data Place {
  first: Letters,
  rest: List<(Joint, Letters)>,
  punctuation: Punctuation,
  tries: List<Try>,
  is_marked_first: Bool,  // The attempts come before the punctuation.
  extras: List<Extra>,
  asks_to_stop: Bool,
}

data Line { fate: Fate, opening: Extra?, places: List<Place>, gap: Gap, ending: Ending }
  where places.size > 0

fn Place.word(self) -> Text {
  @first.text + @rest.map(((joint, letters)) => joint.text + letters.text).join("")
}

fn Place.printed(self) -> Text { "{@punctuation.before}{@word()}{@punctuation.after}" }

// Each right sound is the word's first letters, so a run of them only gets further into a word
// that repeats those. Between digits, a hyphen is spelled, and a dot can't be passed over.
fn Place.spelled_by(self, right_sounds: Size) -> Text {
  if right_sounds == 0 { return "" }
  sound = @first.spelling
  is_number = sound[0].is_digit()
  var spelled = "{sound}"
  for (joint, letters) in @rest.first_items(right_sounds - 1) {
    if letters.spelling != sound or (is_number and joint == :dot) { break }
    if joint == :dot or (is_number and joint == :hyphen) { spelled += joint.text }
    spelled += sound
  }

  spelled
}

fn Place.steps_of(self, attempt: Try, before: [Try]) -> List<Step> {
  match attempt {
    :wrong | :wrong_number => [:wrong(Attempt { said: attempt.typed, is_part: false })]
    :wrong_start => {
      right_sounds = before.reversed().find_where(earlier => earlier != :start) else before.size
      [
        :wrong(Attempt {
          said: attempt.typed,
          is_part: true,
          is_later_sound: before.any(earlier => earlier is :start | :wrong_start),
          spelled_before: @spelled_by(right_sounds),
        }),
      ]
    }
    :quoted => [:wrong(Attempt { said: "zoo", is_part: false })]
    :start => [:started]
    :whole | :quoted_whole => [:right]
    :unclear => [:unclear]
    :omitted => [:omitted]
    :repeated => [:repeated]
    :told => [:told]
    :prompted => [:prompted, :unclear]
    :corrected => [:unclear, :right]
  }
}

fn Place.steps(self) -> List<Step> {
  var steps = List<Step>()
  for at, attempt in @tries { steps += @steps_of(attempt, @tries[..at]) }
  steps
}

fn Place.marked(self) -> Text {
  if @tries.is_empty() { return @printed() }
  typed = @tries.map(attempt => attempt.typed).join(", ")
  mark = "[{typed.replace("<", @first.text).replace("=", @word())}]"
  if @is_marked_first {
    "{@punctuation.before}{@word()}{mark}{@punctuation.after}"
  } else {
    @printed() + mark
  }
}

// Types a file, and notes what each word and mark was meant to say.
type Teacher { file: Text = "", meant: List<Event> = [], line: Int = 1 }

fn Teacher.insert(edit self, extra: Extra) {
  @file += extra.mark
  @meant.push(:insertion(Insertion {
    line: @line,
    said: extra.said,
    word_count: extra.word_count,
    is_corrected: extra.is_corrected,
  }))
}

fn Teacher.stop_if_asked(edit self, place: Place) {
  if not place.asks_to_stop or @meant.has(:stop) { return }
  @file += "[STOP]"
  @meant.push(:stop)
}

fn Teacher.mark_words(edit self, line: Line) {
  if line.opening is some(extra) { @insert(extra) }
  for at, place in line.places {
    if at > 0 { @file += line.gap.text }
    @file += place.marked()
    @meant.push(:word(Word {
      line: @line,
      printed: place.word(),
      steps: place.steps(),
      name: if place.word() is "Ben" | "Ben's" | "Ben’s" { "ben" } else { none },
    }))

    for extra in place.extras { @insert(extra) }
    @stop_if_asked(place)
  }
}

fn Teacher.mark_line(edit self, line: Line) {
  @file += line.fate.mark
  if line.fate is :skipped | :skipped_above {
    printed = line.places.map(place => place.printed()).join(line.gap.text)
    @file += printed
    @meant.push(:skipped_line(SkippedLine { line: @line, printed, word_count: line.places.size }))
    @stop_if_asked(line.places[line.places.size - 1])
  } else {
    if line.fate != :read {
      @meant.push(:late_line(LateLine { line: @line, was_prompted: line.fate == :sent_back }))
    }

    @mark_words(line)
  }

  @file += line.ending.text
  @line += line.ending.lines
}

test "a file is read as just what the teacher meant" (lines: List<Line>) {
  var teacher = Teacher {}
  for line in lines { teacher.mark_line(line) }
  last_word: Event = :word(Word { line: teacher.line, printed: "Ben", name: "ben" })
  events = reading.parse("[names: Ben]\n{teacher.file}Ben").events
  expect events == teacher.meant + [last_word]
}

test "a wrong sound knows what a run of right ones spelled, where the word repeats itself" {
  (first, joint) = (each(Letters.all), each(Joint.all))
  place = Place {
    first,
    rest: [(joint, first), (joint, each(first, Letters.the))],
    punctuation: :bare,
    tries: List.filled(each(0..=4), Try.start) + [:wrong_start],
    is_marked_first: false,
    extras: [],
    asks_to_stop: false,
  }

  expect reading.parse(place.marked()).events is [:word(word)] and word.steps == place.steps()
}

fn escaped(passage: Str) -> Text { passage.replace("[", "[[").replace("]", "]]") }

fn check_each_word(passage: Str) {
  unmarked = reading.parse(escaped(passage)).events
  for at, span in words.find(passage) {
    (before, after) = (escaped(passage[..span.end]), escaped(passage[span.end..]))

    var told = copy unmarked
    :word(word) = edit told[at] else panic("an unmarked passage has only words")
    word.steps = [:unclear, :told]
    expect reading.parse("{before}[?, T]{after}").events == told

    var stopped = copy unmarked
    stopped.insert(at + 1, :stop)
    expect reading.parse("{before}[STOP]{after}").events == stopped
  }
}

test "a mark after any word of any text changes that word alone" (passage: Text) {
  check_each_word(passage)
}

test "a printed word may look like a mark" {
  check_each_word("T SC, R P STOP [SKIP] +so names: I—x--y\r\n½ 猫 ʼ \u{301}")
}
