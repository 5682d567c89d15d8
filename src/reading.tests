fn mistake_in(file: Str) -> Text {
  _ = parse(file) catch mistake { return "{mistake.offset}: {mistake.message}" }
  "none"
}

test "words and marks become events, in order" {
  expect parse("[+so]Big[+very old, SC][-]\n“dog!”[T]\n[STOP]\nran").events == [
    :insertion(Insertion { line: 1, said: "so", word_count: 1, is_corrected: false }),
    :word(Word { line: 1, printed: "Big", steps: [:omitted] }),
    :insertion(Insertion { line: 1, said: "very old", word_count: 2, is_corrected: true }),
    :word(Word { line: 2, printed: "dog", steps: [:told] }),
    :stop,
    :word(Word { line: 3, printed: "ran" }),
  ]
}

expect parse("").events == []

expect parse(each("Go[STOP]", "Go.[ STOP ]\n", "Go\n[STOP]", "Go\r\n[STOP]\r\n")).events
  == [:word(Word { line: 1, printed: "Go" }), :stop]

test "a mark that would leave a space behind is refused" {
  expect mistake_in(each("dog [dig] ran", "dog [STOP]\n", "dog [+big]", "dog\n[+big] ran"))
    == "4: a mark has to touch a word, with no space between, or have its own line"
}

expect mistake_in(each("Go\r[STOP]\rOn", "Go\n[STOP]\u{2028}On", "Go\u{b}[STOP]", "Go\n[STOP] \n"))
  == "3: a mark on its own line needs no spaces after it, and LF or CR LF line endings"

test "attempts have to belong to one word" {
  expect mistake_in(each("dog [x]ran", "dog\n[x]\n", "an--[x]b", "a , [x]!", "... [x]a"))
    == "4: put this mark straight after its word"
  expect mistake_in(each("hor[x]se", "Sam[x]'s", "top[STOP]-hat"))
    == "3: this mark is inside a word; put it after the whole word"
  expect mistake_in(each("dog[dig][SC]", "do[STOP][SC]"))
    == "8: put all of a word's attempts in one mark, before any [STOP]"
}

expect mistake_in("a[STOP] b[STOP]") == "9: the reading has already stopped"
expect mistake_in("a[+b, c]") == "1: only SC can follow an insertion, as in [+very big, SC]"

test "quotes make no stop, skip, detail or insertion" {
  mark = each(`"STOP"`, `“SKIP”`, `"SKIP, SC"`, `"child: Al"`, `"+big"`, `+"big"`)
  expect parse(each("[*]Go on", "Go[*] on").replace("*", mark)) fails Mistake { .. }
}

expect mistake_in("a[+]") == "1: \"\" is neither a code nor a spoken word"

test "a skipped line stands in for its words" {
  expect parse(each("A\r\n  [SKIP]“Go on,” I said.\r\nB", "A\n[SKIP]\n“Go on,” I said.\nB")).events
    == [
      :word(Word { line: 1, printed: "A" }),
      :skipped_line(SkippedLine { line: 2, printed: "“Go on,” I said.", word_count: 4 }),
      :word(Word { line: 3, printed: "B" }),
    ]
  expect parse("[SKIP]Go on[STOP].").events
    == [:skipped_line(SkippedLine { line: 1, printed: "Go on.", word_count: 2 }), :stop]
}

test "a line that the child went back to keeps its words" {
  code = each("SC", "P")
  expect parse("[SKIP, {code}]Go[-]").events == [
    :late_line(LateLine { line: 1, was_prompted: code == "P" }),
    :word(Word { line: 1, printed: "Go", steps: [:omitted] }),
  ]
}

test "a skip has to cover one whole line, which has no other marks" {
  expect mistake_in(each("Go [SKIP]on", "A\n\n[SKIP]* * *", "Go\n[SKIP]"))
    == "3: put one [SKIP] just before the first word of the line"
  expect mistake_in("[SKIP,SC][SKIP]Go")
    == "9: put one [SKIP] just before the first word of the line"
  expect mistake_in(each("[SKIP]Go[no] on", "[SKIP]Go[STOP] on", "[SKIP]Go[+on]"))
    == "8: this line was skipped; if the child went back to it, write [SKIP, SC]"
  expect mistake_in("[SKIP, T]Go") == "0: only SC or P can follow SKIP"
}

test "listed names are found with a capital, and with or without 's" {
  reading = parse("[Child: Maya]\n[names: rose, Mr Li]\nRose rose. ROSE’S Li, Mr Bo")
  expect reading.details.get(:child) == "Maya"
  names = reading.events.map(event => if event is :word(word) { word.name else "-" } else { "?" })
  expect names.join(" ") == "rose - rose li mr -"
}

expect mistake_in("[names: Sma]\nSam") == "0: the name \"Sma\" isn't in the passage"
expect mistake_in("[names: ?]\nSam") == "0: [names: ...] has no name in it"
expect mistake_in("[age: 6]\n") == "0: \"age\" isn't child, book, date or names"
expect mistake_in("Go\n[child: Al]\n") == "3: put [child: ...] above the passage"
expect mistake_in("[date: 1]\n[date: 2]\n") == "10: [date: ...] is given twice"
expect mistake_in("[book: ]\n") == "0: [book: ...] is empty"
expect mistake_in("[child: A\u{1b}]\n") == "0: [child: ...] has a control character in it"

expect parse("[names: sam]\nsam[T] ran to sam[T]") fails Mistake { offset: 0, .. }

test "each entry in a list of names is refused, or makes some word a name" {
  entry = each("Sam", "sam", "van Gogh", "de la", "The A", "小明", "7", "Sam’s")
  printed = each(entry, entry.lower_ascii()[..], entry.upper_ascii()[..])
  reading = parse("[names: Bo, {entry}]\n{printed}\nBo") catch _ {
    expect printed == printed.lower_ascii() or entry == "The A"
    return
  }

  expect reading.events.any(event => event is :word(Word { line: 1, name: some(_), .. }))
}
