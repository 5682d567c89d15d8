// Turns a marked file into the events of a reading, in the order that they happened.
import scan
import unicode
import ./attempts { Step }
import ./codes
import ./lines { with_line_feeds }
import ./markup { Mark, Mistake, Refusal }
import ./notation
import ./words { Span }

// Each `line` is a line of the printed passage, counted from 1.
pub data Word {
  line: Int,
  printed: Text,
  steps: List<Step> = [],
  name: Text? = none,  // Which of the listed names it is.
}

pub data Insertion { line: Int, said: Text, word_count: Size, is_corrected: Bool }

// A skipped line stands in for its words, which get no events of their own. If the child went back
// to it, it's a late line, and its words follow as usual.
pub data SkippedLine { line: Int, printed: Text, word_count: Size }
pub data LateLine { line: Int, was_prompted: Bool }

pub type Event =
  | word(Word)
  | insertion(Insertion)
  | skipped_line(SkippedLine)
  | late_line(LateLine)
  | stop

pub type Detail = child | book | date | names

pub data Reading { passage: Text, details: Map<Detail, Text>, events: List<Event> }

// Every event comes from one mark, except for a word that has no steps.
pub spec fn is_from_mark(event: Event) -> Bool {
  not (event is :word(word) and word.steps.is_empty())
}

pub spec fn printed_words(event: Event) -> Int {
  match event {
    :word(_) => 1
    :skipped_line(line) => line.word_count
    :insertion(_) | :late_line(_) | :stop => 0
  }
}

// Goes through a passage's words and marks together. The words are found with the marks taken out,
// so no mark can change what they are.
type Parser {
  passage: Str,  // Every line of it ends in an LF.
  lines: scan.LineIndex,
  spans: List<Span>,
  words_passed: Size = 0,
  events: List<Event> = [],
  // The event of the latest word, for as long as it can still be given attempts.
  open_word: Size? = none,
  has_stopped: Bool = false,
  details: Map<Detail, Text> = Map(),
  names: Set<Text> = Set(),
  latest_skip_line: Int? = none,
  // Where the latest line that was never read ends.
  unread_until: Size? = none,
}
  claim @events.sum(printed_words) == @words_passed <= @spans.size

  // The open word is the latest one in the passage, and has no steps that a mark would overwrite.
  claim if @open_word is some(at) {
    @events.get(at) is some(:word(word))
      and word.steps.is_empty()
      and @spans.get(@words_passed - 1) is some(span)
      and @passage.slice(span.start, span.end) == word.printed
  }

spec fn Parser.marks_taken(self) -> Int { @events.count(is_from_mark) + @details.size }

// Sam and Sam's are the same name.
fn name_in(word: Str) -> Text { words.spelling(word).trim_suffix("'s") }

// A name has a capital, so that listing Rose doesn't excuse "rose".
fn can_be_name(printed: Str) -> Bool { printed.char_list().any(unicode.is_upper) }

fn Parser.listed_name(self, printed: Str) -> Text? {
  if @names.is_empty() or not can_be_name(printed) { return none }
  name = name_in(printed)
  if @names.has(name) { name } else { none }
}

fn Parser.pass_words_before(edit self, place: Size) {
  claim @marks_taken() == (old self).marks_taken()
  claim if @spans.get(@words_passed) is some(next) { place <= next.start }

  while @spans.get(@words_passed) is some(span) and span.start < place {
    printed = @passage[span.start..span.end]
    line = @lines.line_at(span.start)
    name = @listed_name(printed)
    @open_word = @events.size
    @events.push(:word(Word { line, printed, name }))
    @words_passed += 1
  }
}

fn Parser.latest_word(self) -> Span? { @spans.get(@words_passed - 1) }

fn Parser.check_place(self, mark: Mark) {
  if @latest_word() is some(word) and mark.place < word.end {
    fail Refusal { message: "this mark is inside a word; put it after the whole word" }
  }

  // A space that was typed to set a mark apart would be left behind in the passage.
  var before = @passage[..mark.place], after = @passage[mark.place..]
  neighbors = [before.next_back(), after.next_char()]
  if not mark.has_own_line and not neighbors.any(side => side is some(c) and not c.is_space()) {
    if (neighbors[0] is none | some('\n')) and @passage[mark.place..].cut('\n').0.is_blank() {
      fail Refusal {
        message: "a mark on its own line needs no spaces after it, and LF or CR LF line endings",
      }
    }

    fail Refusal {
      message: "a mark has to touch a word, with no space between, or have its own line",
    }
  }
}

fn Parser.add_attempts(edit self, mark: Mark) {
  proved require if @spans.get(@words_passed - 1) is some(latest) { latest.end <= mark.place }
  proved require if @spans.get(@words_passed) is some(next) { mark.place <= next.start }
  claim if succeeds { @marks_taken() == (old self).marks_taken() + 1 }

  // The steps go to the word that the mark comes after, and no other event changes.
  claim if succeeds {
    old @open_word is some(at)
      and @events.get(at) is some(:word(word))
      and notation.parse(mark.text, word.printed) returns word.steps
      and (old @spans).get(old @words_passed - 1) is some(span)
      and (old @passage).slice(span.start, span.end) == word.printed
      and @events[..at] == (old @events)[..at]
      and @events[at + 1..] == (old @events)[at + 1..]
  }

  follows_word = @latest_word() is some(word)
    and not @passage[word.end..mark.place].char_list().any(c => c.is_space())
    and @spans.get(@words_passed)?.start != mark.place
  if not follows_word {
    fail Refusal { message: "put this mark straight after its word" }
  }

  at = @open_word.take()
    else fail Refusal { message: "put all of a word's attempts in one mark, before any [STOP]" }

  :word(word) = edit @events[at] else panic("the open word is a word event")
  word.steps = notation.parse(mark.text, word.printed)
}

fn Parser.add_insertion(edit self, mark: Mark, text: Str) {
  (speech, code) = words.cut_outside_numbers(text, ',')
  if code is some(given) and given.trim() != "SC" {
    fail Refusal { message: "only SC can follow an insertion, as in [+very big, SC]" }
  }

  said = speech.trim()
  codes.check_speech(said)
  line = @lines.line_at(mark.place)
  word_count = words.find(said).size
  @events.push(:insertion(Insertion { line, said, word_count, is_corrected: code is not none }))
}

fn Parser.stop(edit self) {
  if @has_stopped { fail Refusal { message: "the reading has already stopped" } }

  @has_stopped = true
  @open_word = none
  @events.push(:stop)
}

fn Parser.add_skip(edit self, mark: Mark, code: Str?) {
  line = @lines.line_at(mark.place)
  end = mark.place + @passage[mark.place..].bytes.find_or_end('\n')
  word_count = @spans[@words_passed..].partition_point(span => span.start < end)
  is_after_word = @latest_word() is some(word) and @lines.line_at(word.start) == line
  if word_count == 0 or is_after_word or @latest_skip_line == line {
    fail Refusal { message: "put one [SKIP] just before the first word of the line" }
  }

  @latest_skip_line = line
  match code?.trim() {
    none => {
      @events.push(:skipped_line(SkippedLine {
        line,
        printed: @passage[mark.place..end].trim(),
        word_count,
      }))

      @words_passed += word_count
      @open_word = none
      @unread_until = end
    }
    some("SC") => @events.push(:late_line(LateLine { line, was_prompted: false }))
    some("P") => @events.push(:late_line(LateLine { line, was_prompted: true }))
    some(_) => fail Refusal { message: "only SC or P can follow SKIP" }
  }
}

const little_words: [Str] = ["the", "and", "of", "a", "an", "in"]

// Each word of a name is a name of its own, but Bob the Builder mustn't excuse every "The".
fn parts_of_name(entry: Str) -> List<Text> {
  parts = words.find(entry).map(span => "{entry[span.start..span.end]}")
  if parts.size == 1 { parts } else { parts.filter(part => not little_words.has(name_in(part))) }
}

// A misspelled name would quietly lose its special treatment, so each has to be in the passage.
fn Parser.list_names(edit self, list: Str) {
  var in_passage = Set<Text>(), with_capital = Set<Text>()
  for span in @spans {
    printed = @passage[span.start..span.end]
    in_passage.add(name_in(printed))
    if can_be_name(printed) { with_capital.add(name_in(printed)) }
  }

  for entry in list.split(',') {
    if words.find(entry).is_empty() { continue }
    parts = parts_of_name(entry)
    for name in parts {
      if not in_passage.has(name_in(name)) {
        fail Refusal { message: "the name \"{name}\" isn't in the passage" }
      }

      @names.add(name_in(name))
    }

    if not parts.any(name => with_capital.has(name_in(name))) {
      fail Refusal { message: "\"{entry.trim()}\" isn't printed as a name, with a capital" }
    }
  }

  if @names.is_empty() { fail Refusal { message: "[names: ...] has no name in it" } }
}

fn Parser.add_detail(edit self, label: Str, value: Str) {
  detail = Detail.from_name(label.lower_ascii())
    else fail Refusal { message: "\"{label}\" isn't child, book, date or names" }
  if @words_passed > 0 {
    fail Refusal { message: "put [{detail.name}: ...] above the passage" }
  }

  if @details.has(detail) {
    fail Refusal { message: "[{detail.name}: ...] is given twice" }
  }

  if value.is_empty() { fail Refusal { message: "[{detail.name}: ...] is empty" } }

  if value.char_list().any(c => c.is_unsafe_to_print()) {
    fail Refusal { message: "[{detail.name}: ...] has a control character in it" }
  }

  if detail == :names { @list_names(value) }
  @details[detail] = value
}

type MarkKind = stop | skip(code: Str?) | detail(label: Str, value: Str) | insertion(Str) | attempts

// A code that's typed as a word is refused here, before the mark's place is checked, since [skip]
// stands where no attempt could.
fn kind_of(text: Str) -> MarkKind {
  if text == "STOP" { return :stop }
  (first, code) = text.cut(',')
  if first.trim() == "SKIP" { return :skip(code) }
  codes.check_not_code_word(first.trim())
  if words.cut_outside_numbers(text, ':') is (label, some(value)) {
    return :detail(label.trim(), value.trim())
  }

  if text.strip_prefix("+") is some(inserted) { :insertion(inserted) } else { :attempts }
}

// The only mark that a skipped line can have is a stop after its last word.
fn Parser.check_line_was_read(self, mark: Mark, kind: MarkKind) {
  end = @unread_until else return
  is_final_stop = kind is :stop and @latest_word() is some(word) and word.end <= mark.place
  if mark.place <= end and not is_final_stop {
    fail Refusal {
      message: "this line was skipped; if the child went back to it, write [SKIP, SC]",
    }
  }
}

fn Parser.add_mark(edit self, mark: Mark) {
  claim if succeeds { @marks_taken() == (old self).marks_taken() + 1 }
  claim if succeeds and mark.text.trim() == "STOP" { @events.last() is some(:stop) }

  @pass_words_before(mark.place)
  kind = kind_of(mark.text.trim())
  @check_line_was_read(mark, kind)
  @check_place(mark)
  match kind {
    :stop => @stop()
    :skip(code) => @add_skip(mark, code)
    :detail(label, value) => @add_detail(label, value)
    :insertion(text) => @add_insertion(mark, text)
    :attempts => @add_attempts(mark)
  }
}

pub fn parse(file: Str) -> Reading {
  claim if succeeds {
    markup.unmarked(file, true) is some(printed) and result.passage.bytes == printed
  }

  // No word of the passage is lost or counted twice, whatever its marks.
  claim if succeeds {
    result.events.sum(printed_words) == words.find(result.passage).size
  }

  // No mark is dropped, overwritten or taken twice.
  claim if succeeds {
    result.events.count(is_from_mark) + result.details.size == markup.mark_count(file)
  }

  separated = markup.separate(file)
  passage = separated.passage.utf8() else panic("only whole characters are taken out")
  plain = with_line_feeds(passage)
  var parser = Parser {
    passage: plain,
    lines: scan.LineIndex.new(plain),
    spans: words.find(passage),
  }

  for at, mark in separated.marks {
    invariant parser.marks_taken() == at

    parser.add_mark(mark) catch refusal {
      fail Mistake { offset: mark.offset, message: refusal.message }
    }
  }

  parser.pass_words_before(passage.size)
  Reading { passage, details: take parser.details, events: take parser.events }
}
