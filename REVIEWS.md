# Reviews

## 9 January 2027, at e3aa466

**Tried,** on the built program:
- Sounding out beside names, prompts, repeats, self-corrections, numbers and hyphenated words.
- The edges of each phonics skill, of contractions, and of what counts as a guess.
- Empty, doubled and cut-off files, a link, a full disk, odd rules files, and `passage` piped into
  `score`.
- 4,000 random files with odd letters and line endings, of which 3,836 were accepted. None panicked.
  Each passage came back exactly, and the parents' mistakes added up. Counting sounding out never
  lowered the errors, or changed `patterns` or `phonics`.
- Up to a million words: on one line, all skipped, with 50,000 names, and all misread. The last is
  the slowest, at 40 seconds for `parents`, but is no real reading.

### Bugs, worst first

**1. A plain misreading of a short word's letter team is thrown away, so a skill that needs teaching
is called secure.**

    The car[cat] is far[fat] from the jar[jam]. Mark parks a dark cart in the yard.

- Right: `phonics` says 3 missed of 8 chances, *teach*, for ar. `patterns` shows trouble with "ar"
  three times, and parents are told to work on it. NOTES.md leaves out only a guess that shares
  *under* half of the word's letters and letter teams. "car" is c and ar, and "cat" shares the c,
  which is half.
- Seen: `phonics` says 0 missed of 5, *secure*. `patterns` finds nothing, and parents get no "When
  you read together". With `car[ca]`, `far[fa]` and `jar[ja]`, it does say 3 of 8, *teach*.
- `cow[cot]`, `day[dad]`, `her[hen]`, `for[fog]`, `toy[top]` and `saw[sat]` are lost too. And five
  such slips that were all self-corrected, as in `car[cat, SC]`, make ar *secure* by themselves.

**2. A whole wrong attempt at a hyphenated word is taken for sounding out, if it drops or adds a
letter before the hyphen.**

    The grown-up[gown-up] had a flip-flop[fip-flop].

- Right: `phonics` says 2 missed of 2, *teach*, for starting blends, as it does for `[gown up]` and
  `[fip flop]`, or for `[glown-up]` and `[frip-flop]`. These are whole attempts, with the hyphen
  between the same two parts as in the printed word.
- Seen: "No skill can be judged yet."
- It can cost an error too. With `sounding out = error` and `prompts = no error`,
  `A grown-up[gown-up, P, grown-up] came.` should be *prompted*, 100% and easy, as it is with
  `gown up`. It's *sounded out*, 66.6% and hard.
- By those rules `42[twenty-four, P, forty-two]` is *sounded out* as well, while `twenty four` and
  `24` cost nothing. README.md lets a number be written as it's said.

**3. A right attempt at a word in capitals is refused when it's typed as printed.** This is minor,
since no score is wrong and the message gives a way round.

    It went BANG[bag, BANG].

- Right: one self-correction, as with `[bag, bang]`. README.md says to "type a right one as it's
  printed".
- Seen: exit code 1, and `"BANG" isn't a code here`. Quotes don't help, though README.md says that
  any attempt may be quoted and counts as plain speech. `TV[tee, TV]` and `OK[oak, OK]` are refused
  too.

### For the owner to decide

Each of these follows README.md or NOTES.md, but could mislead a teacher or a parent.

1. **Should these ways of sounding out be free, with `sounding out = error`?** Each is scored as a
   self-correction, so a child who sounds out every word can still get 100% and *easy*, and be
   praised for fixing slips.
   - One sound at a time: `cat[c-, a-, t-, cat]`. With `cot[c-, o-, t-, cot]` as well, parents are
     also told to watch for mixing up "c" and "t", which the child never did.
   - A word with an apostrophe: `dog's[d-o-g-s, dog's]` or `can't[c-a-n-t, can't]`. Parents read
     that "c-a-n-t" for "can't" was a slip. `dogs[d-o-g-s, dogs]` costs one.
   - Right sounds in other letters: `cat[k-a-t, cat]` or `cake[c-ay-k, cake]`.
   - With `SC`, or after a slip: `horse[h-, SC]` or `horse[house, h-, horse]`. This is the open
     question in NOTES.md.
2. **Should spaces between sounds be refused?** `dog[d o g, dog]` and even `dog[d o g]` are simply
   correct, with `sounding out = error`, and get no row. `dog[d-o-g]` is misread.
3. **Should a changed ending count as a success at the team that was dropped?** `teacher[teach]
   farmer[farm] corner[corn] winter[wint] sister[sist]` makes er *secure*, with 0 missed of 5,
   though the child never read it.
4. **Should more notes be refused as codes?** `horse[house, self corrected]` costs an error.
   `ran.[stop here]` costs one too, and the unread text after it is scored as read correctly.
5. **Should one file count twice under two names?** `patterns leo.txt ./leo.txt` makes a pattern of
   a single `big[dig]`.
6. **Should a right word in another spelling cost an error?** `café[caff, cafe]`, `St.[um, street]`
   and `email[e-mail]` each do.
7. **Should an ordinary word use up a name's one error?** With Will listed, in `Will[Well] you go?
   Will[T] went.` the real name is let off as "name again".

## 9 January 2027, at 5725aa8

The code is as it was for the review above, so its bugs and questions still stand. None is repeated
here.

**Tried,** on the built program:
- Figures with hyphens and signs, pasted text, other teachers' codes, odd command lines, file names
  that aren't UTF-8, a slow pipe, and files that aren't readings.
- The letter patterns of 595 made-up slips with a known answer, in real words: a doubled consonant,
  b for d, and a false start that drops part of a blend. These found bugs 2 and 3.
- 599 random readings under random rules. `score`, `parents` and `phonics` said the same with other
  line endings, a byte-order mark, capitals, curly apostrophes, accents typed apart, quoted
  attempts, and more text after a stop. Splitting one over two files changed no pattern or skill.
- 200,000 insertions at one word, 200,000 steps in one mark, and 100,000 lines that the child was
  sent back to. Each took about a second or less.

### Bugs, worst first

**1. A match score or a range such as 2-1 is taken for the number 21, so a wrong reading is right
and the right one is wrong.**

    We won 2-1[twenty-one] today.

- Right: one error, since the child misread it, or else a refusal. README.md lets only whole numbers
  under 100 be written as they're said, and 2-1 isn't one. NOTES.md says that words can't be
  compared with other figures, and `10-2[ten two]` is refused for that reason.
- Seen: no error, no row for the mark, 100% and *easy*. `1-0[ten]` and `5-7[fifty-seven]` are
  correct too.
- A child who puts it right is charged. `2-1[twenty-one, two one]` should be a self-correction or be
  refused, but is *misread*, with one error, 75% and *hard*. Its row says that "2-1, two one" was
  heard. `5-7[five to seven]` costs an error as well.

**2. A false start that drops part of a blend is reported as adding the word's own vowel.**

    The train[ta-, train] is grey[ge-, grey] and the tray[ta-, tray] is green[ge-, green].

- Right: *leaving out "r"*, four times. That's what the program says for `trap[ta-, trap]` and
  `grub[gu-, grub]`, and for these words with `tai-`, `gey-`, `tay-` and `gee-`. The child added
  nothing, since each vowel is the one that's printed after the r.
- Seen: *adding "a"* twice and *adding "e"* twice, and nothing about r. Parents are told to `Watch
  for adding "a"` and `Watch for adding "e"`, so they practise the wrong thing.
- `strap[sa-, strap]` with `splash[sa-, splash]` gives *adding "a"* too. Of 74 such false starts, 28
  were reported as adding a letter.

**3. A doubled r makes a letter pattern.** This is minor, since no score changes.

    She was scared[scarred] and staring[starring].

- Right: no pattern, as with `taped[tapped]` and `hoping[hopping]`. NOTES.md says that "a try that
  only doubles a consonant makes no pattern".
- Seen: *adding "r"* twice, and parents are told to watch for it. Likewise `carry[cary]` with
  `hurry[hury]` gives *leaving out "r"*. No other consonant that was tried does this.

### For the owner to decide

Each of these could fairly be meant, but gives a misleading answer with no warning.

1. **Should a file that isn't a reading be refused?** Any text counts as read without a slip. With
   `We made[mad] a kite[kit].` in leo.txt, and school.txt from `marks rules` beside it,
   `marks phonics *.txt --rules school.txt` reads the rules as a passage too. Silent e goes from 2
   missed of 2, *teach*, to 2 of 10, *secure*, and five more skills become secure. A file saved as
   RTF has its formatting counted as words: `A big[dig] cat.` scored 93.3% and not 66.6%.
2. **Should b and d count as one mix-up when they're doubled?** `The rabbit[raddit] saw a big[dig]
   puddle[puble].` has three of them, but "No letter pattern caused trouble more than once", since
   bb and dd are teams of their own.
3. **Should skipped words count as right, with `skipped lines = one error`?** A child who skips both
   lines of a 23-word passage, and reads nothing, gets 91.3%. Parents hear of "about 91 words right
   in every 100", and that it's a good passage to learn from.
4. **Should `A` and `O` be refused as codes?** Many teachers write A for an appeal for help, and
   other words in capitals are refused. `horse[A, horse]` is a self-correction. A code in single
   quotes is speech too, so `ran[house, 'T', ran]` is a self-correction at a word that was told.
5. **Should look-alike characters in pasted text count as the usual ones?** `don‘t` and `don´t` are
   two words each, so `don‘t[dot, don't]` is an error at the word "t". With a PDF's one-character
   ﬂ, `ﬂan[fan]` and `ﬂat[fat]` make a pattern, but give no phonics chances.
6. **Should a word that's split in the wrong place be an error?** Spaces are ignored, so
   `nowhere[now here]` and `together[to get her]` are correct, and get no row.
7. **Should `patterns` and `phonics` warn of different children?** One `big[dig]` under
   `[child: Leo]` and one `dog[bog]` under `[child: Maya]` make a pattern that neither child has.
8. **Should a second `--rules` be refused?** The first file is dropped, and its rules go back to the
   defaults.
