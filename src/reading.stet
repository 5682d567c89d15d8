// Turns a marked file into the events of a reading, in the order that they happened.
import scan
import ./attempts { Refusal, Step }
import ./markup { Mark, Mistake }
import ./words { Span }

// Each `line` is a line of the printed passage, counted from 1.
pub data Word { line: Int, printed: Text, steps: List<Step> = [] }
pub data Insertion { line: Int, said: Text, word_count: Size, is_corrected: Bool }

pub type Event = word(Word) | insertion(Insertion) | stop

pub data Reading { passage: Text, events: List<Event> }

// Goes through a passage's words and marks together. The words are found with the marks taken out,
// so no mark can change what they are.
type Parser {
  passage: Str,
  lines: scan.LineIndex,
  spans: List<Span>,
  words_passed: Size = 0,
  events: List<Event> = [],
  // The event of the latest word, for as long as it can still be given attempts.
  open_word: Size? = none,
  has_stopped: Bool = false,
}

fn Parser.pass_words_before(edit self, place: Size) {
  while @spans.get(@words_passed) is some(span) and span.start < place {
    @open_word = @events.size
    @events.push(:word(Word {
      line: @lines.line_at(span.start),
      printed: @passage[span.start..span.end],
    }))

    @words_passed += 1
  }
}

fn Parser.latest_word(self) -> Span? { @spans.get(@words_passed - 1) }

fn Parser.check_place(self, mark: Mark) {
  if @latest_word() is some(word) and mark.place < word.end {
    fail Refusal { message: "this mark is inside a word; put it after the whole word" }
  }

  // A space that was typed to set a mark apart would be left behind in the passage.
  var before = @passage[..mark.place], after = @passage[mark.place..]
  neighbors = [before.next_back(), after.next_char()]
  if not mark.has_own_line and not neighbors.any(side => side is some(c) and not c.is_space()) {
    fail Refusal {
      message: "a mark has to touch a word, with no space between, or have its own line",
    }
  }
}

fn Parser.add_attempts(edit self, mark: Mark) {
  follows_word = @latest_word() is some(word)
    and not @passage[word.end..mark.place].char_list().any(c => c.is_space())
    and @spans.get(@words_passed)?.start != mark.place
  if not follows_word {
    fail Refusal { message: "put this mark straight after its word" }
  }

  at = @open_word.take()
    else fail Refusal { message: "put all of a word's attempts in one mark, before any [STOP]" }
  :word(word) = edit @events[at] else panic("the open word is a word event")
  word.steps = attempts.parse(mark.text, word.printed)
}

fn Parser.add_insertion(edit self, mark: Mark, text: Str) {
  (speech, code) = text.cut(',')
  if code is some(given) and given.trim() != "SC" {
    fail Refusal { message: "only SC can follow an insertion, as in [+very big, SC]" }
  }

  said = speech.trim()
  attempts.check_speech(said)
  line = @lines.line_at(mark.place)
  word_count = words.find(said).size
  @events.push(:insertion(Insertion { line, said, word_count, is_corrected: code is not none }))
}

fn Parser.stop(edit self) {
  if @has_stopped { fail Refusal { message: "the reading has already stopped" } }
  @has_stopped = true
  @open_word = none
  @events.push(:stop)
}

fn Parser.add_mark(edit self, mark: Mark) {
  @pass_words_before(mark.place)
  @check_place(mark)
  text = mark.text.trim()
  if text == "STOP" { return @stop() }
  if text.strip_prefix("+") is some(inserted) { return @add_insertion(mark, inserted) }
  @add_attempts(mark)
}

pub fn parse(file: Str) -> Reading {
  separated = markup.separate(file)
  passage = separated.passage.utf8() else panic("only whole characters are taken out")
  var parser = Parser { passage, lines: scan.LineIndex.new(passage), spans: words.find(passage) }
  for mark in separated.marks {
    parser.add_mark(mark) catch refusal {
      fail Mistake { offset: mark.offset, message: refusal.message }
    }
  }

  parser.pass_words_before(passage.size)
  Reading { passage, events: take parser.events }
}
