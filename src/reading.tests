fn mistake_in(file: Str) -> Text {
  _ = parse(file) catch mistake { return "{mistake.offset}: {mistake.message}" }
  "none"
}

test "words and marks become events, in order" {
  expect parse("[+so]Big[+very old, SC][-]\n“dog!”[T]\n[STOP]\nran").events == [
    :insertion(Insertion { line: 1, said: "so", word_count: 1, is_corrected: false }),
    :word(Word { line: 1, printed: "Big", steps: [:omitted] }),
    :insertion(Insertion { line: 1, said: "very old", word_count: 2, is_corrected: true }),
    :word(Word { line: 2, printed: "dog", steps: [:told] }),
    :stop,
    :word(Word { line: 3, printed: "ran" }),
  ]
}

expect parse("").events == []

expect parse(each("Go[STOP]", "Go.[ STOP ]\n", "Go\n[STOP]", "Go\r\n[STOP]\r\n")).events
  == [:word(Word { line: 1, printed: "Go" }), :stop]

test "a mark that would leave a space behind is refused" {
  expect mistake_in(each("dog [dig] ran", "dog [STOP]\n", "dog [+big]", "dog\n[+big] ran"))
    == "4: a mark has to touch a word, with no space between, or have its own line"
}

test "attempts have to belong to one word" {
  expect mistake_in(each("dog [x]ran", "dog\n[x]\n", "an--[x]b", "a , [x]!", "... [x]a"))
    == "4: put this mark straight after its word"
  expect mistake_in(each("hor[x]se", "Sam[x]'s", "top[STOP]-hat"))
    == "3: this mark is inside a word; put it after the whole word"
  expect mistake_in(each("dog[dig][SC]", "do[STOP][SC]"))
    == "8: put all of a word's attempts in one mark, before any [STOP]"
}

expect mistake_in("a[STOP] b[STOP]") == "9: the reading has already stopped"
expect mistake_in("a[+b, c]") == "1: only SC can follow an insertion, as in [+very big, SC]"
expect mistake_in("a[+]") == "1: \"\" is neither a code nor a spoken word"
