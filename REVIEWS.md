# Reviews

## 9 January 2027, at e3aa466

**Tried,** on the built program:
- Sounding out beside names, prompts, repeats, self-corrections, numbers and hyphenated words.
- The edges of each phonics skill, of contractions, and of what counts as a guess.
- Empty, doubled and cut-off files, a link, a full disk, odd rules files, and `passage` piped into
  `score`.
- 4,000 random files with odd letters and line endings, of which 3,836 were accepted. None panicked.
  Each passage came back exactly, and the parents' mistakes added up. Counting sounding out never
  lowered the errors, or changed `patterns` or `phonics`.
- Up to a million words: on one line, all skipped, with 50,000 names, and all misread. The last is
  the slowest, at 40 seconds for `parents`, but is no real reading.

### Bugs, worst first

**1. A plain misreading of a short word's letter team is thrown away, so a skill that needs teaching
is called secure.**

    The car[cat] is far[fat] from the jar[jam]. Mark parks a dark cart in the yard.

- Right: `phonics` says 3 missed of 8 chances, *teach*, for ar. `patterns` shows trouble with "ar"
  three times, and parents are told to work on it. NOTES.md leaves out only a guess that shares
  *under* half of the word's letters and letter teams. "car" is c and ar, and "cat" shares the c,
  which is half.
- Seen: `phonics` says 0 missed of 5, *secure*. `patterns` finds nothing, and parents get no "When
  you read together". With `car[ca]`, `far[fa]` and `jar[ja]`, it does say 3 of 8, *teach*.
- `cow[cot]`, `day[dad]`, `her[hen]`, `for[fog]`, `toy[top]` and `saw[sat]` are lost too. And five
  such slips that were all self-corrected, as in `car[cat, SC]`, make ar *secure* by themselves.

**2. A whole wrong attempt at a hyphenated word is taken for sounding out, if it drops or adds a
letter before the hyphen.**

    The grown-up[gown-up] had a flip-flop[fip-flop].

- Right: `phonics` says 2 missed of 2, *teach*, for starting blends, as it does for `[gown up]` and
  `[fip flop]`, or for `[glown-up]` and `[frip-flop]`. These are whole attempts, with the hyphen
  between the same two parts as in the printed word.
- Seen: "No skill can be judged yet."
- It can cost an error too. With `sounding out = error` and `prompts = no error`,
  `A grown-up[gown-up, P, grown-up] came.` should be *prompted*, 100% and easy, as it is with
  `gown up`. It's *sounded out*, 66.6% and hard.
- By those rules `42[twenty-four, P, forty-two]` is *sounded out* as well, while `twenty four` and
  `24` cost nothing. README.md lets a number be written as it's said.

**3. A right attempt at a word in capitals is refused when it's typed as printed.** This is minor,
since no score is wrong and the message gives a way round.

    It went BANG[bag, BANG].

- Right: one self-correction, as with `[bag, bang]`. README.md says to "type a right one as it's
  printed".
- Seen: exit code 1, and `"BANG" isn't a code here`. Quotes don't help, though README.md says that
  any attempt may be quoted and counts as plain speech. `TV[tee, TV]` and `OK[oak, OK]` are refused
  too.

### For the owner to decide

Each of these follows README.md or NOTES.md, but could mislead a teacher or a parent.

1. **Should these ways of sounding out be free, with `sounding out = error`?** Each is scored as a
   self-correction, so a child who sounds out every word can still get 100% and *easy*, and be
   praised for fixing slips.
   - One sound at a time: `cat[c-, a-, t-, cat]`. With `cot[c-, o-, t-, cot]` as well, parents are
     also told to watch for mixing up "c" and "t", which the child never did.
   - A word with an apostrophe: `dog's[d-o-g-s, dog's]` or `can't[c-a-n-t, can't]`. Parents read
     that "c-a-n-t" for "can't" was a slip. `dogs[d-o-g-s, dogs]` costs one.
   - Right sounds in other letters: `cat[k-a-t, cat]` or `cake[c-ay-k, cake]`.
   - With `SC`, or after a slip: `horse[h-, SC]` or `horse[house, h-, horse]`. This is the open
     question in NOTES.md.
2. **Should spaces between sounds be refused?** `dog[d o g, dog]` and even `dog[d o g]` are simply
   correct, with `sounding out = error`, and get no row. `dog[d-o-g]` is misread.
3. **Should a changed ending count as a success at the team that was dropped?** `teacher[teach]
   farmer[farm] corner[corn] winter[wint] sister[sist]` makes er *secure*, with 0 missed of 5,
   though the child never read it.
4. **Should more notes be refused as codes?** `horse[house, self corrected]` costs an error.
   `ran.[stop here]` costs one too, and the unread text after it is scored as read correctly.
5. **Should one file count twice under two names?** `patterns leo.txt ./leo.txt` makes a pattern of
   a single `big[dig]`.
6. **Should a right word in another spelling cost an error?** `café[caff, cafe]`, `St.[um, street]`
   and `email[e-mail]` each do.
7. **Should an ordinary word use up a name's one error?** With Will listed, in `Will[Well] you go?
   Will[T] went.` the real name is let off as "name again".
