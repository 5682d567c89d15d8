# Notes

## Open questions about the spec
- **Should a longer sound that follows a wrong one make a pattern?** It's compared with the word's
  start, so `big[d-, ig-, big]` counts as leaving out b, as well as mixing up b and d.
- **Is fl-op a whole attempt in `flip-flop[fl-ip, fl-op, flip-flop]`?** It has no more hyphens than
  the word, but by rule 16 it's right sounds, as is any attempt with a hyphen that carries straight
  on from right sounds. One that would have to start again, as in `choo-choo[cho-cho]`, is whole.

## Rules that must always hold
1. Taking the marks out gives me back the printed passage, exactly.
2. A word that the child corrects unaided is a self-correction, and never also an error. A word
   that I helped with is never a self-correction.
3. Nothing after the stopping mark changes any score, letter pattern or skill's figures.
4. However many attempts a word takes, it costs at most one error.
5. Repeated names and skipped lines cost what the school's rules say, and no more.
6. The accuracy is never overstated, and the level always agrees with the accuracy that's shown.
7. A mark that can't be understood is refused with its place, and never guessed at or dropped.
8. A quoted attempt counts exactly as that speech does, and never as a code.
9. A code that I type as one of the listed words is refused with its place, and never scored as
   something that the child said.
10. Naming a file again changes no letter pattern, and no skill's figures.
11. A word is at most one chance and one miss at a skill, and never a miss without being a chance.
12. Nothing said after my help at a word changes a skill's figures.
13. Parents are told to work on a skill only when `phonics` says *teach* for that reading and those
    rules, with the same figures.
14. Counting sounding out never raises the accuracy, and changes no letter pattern or skill's
    figures.
15. The mistakes that are listed for parents add up to the score's total.
16. Right sounds are never a slip or a letter pattern, whether I type them with commas or only
    hyphens.

## Other rules that a user would notice
- The default rules are the usual ones for running records, and a rules file changes them.
- Contractions, hyphenated words, "a.m." and "1,000" are one word each. A dash or a line break
  separates words, so a word that's hyphenated across two lines is two. & is no word.
- An attempt is compared with its word without regard to capitals, hyphens, spaces, or a full stop
  or apostrophe at either end. Accents count, and so do apostrophes inside the word.
- Figures with a hyphen between digits aren't a whole number. So `1-0[10]` is misread, though
  `1-0[1 0]` is right. `21[2-1, 21]` is sounding out.
- Attempts go by spelling, and not by sound. `St.[um, street]`, `café[caff, cafe]` and
  `can't[can, cant]` each cost an error, and `knee[n-, knee]` is a self-correction.
- In a mark too, a comma or a colon between digits is part of a number, and 1000 is the same as
  1,000. `12[21,12]` is refused, since it could be one attempt or two.
- Words can't be compared with figures such as 100, 3rd, 2-1 or 9:30. So `100[a hundred]` and
  `third[3rd]` are refused, unless another attempt follows or the word was told.
- An attempt that ends in a hyphen, or has one at a place where the word doesn't, is sounding out.
  But if it doesn't end in one, and isn't how the word starts, it's whole when it has no more
  hyphens than the word, or is a number in words. A word that's never said whole is misread.
- Sounds are only joined if no other step comes between them, and a wrong sound ends them too. So
  the t- of `cot[c-, a-, t-, cot]` is a slip. Starting again means from the word's first letter.
- Sounding out passes over the full stop of "a.m.", but not the point of 1.5.
- Right sounds just before a wrong one aren't reported as left out, as in `camp[c-, omp-]`. Within
  one attempt, the child is taken to have started again if that fits the word better, as in
  `cot[c-o-c-a-t]`, but not `tents[t-e-t-s]`.
- An attempt that ends in the word itself after a space, a hyphen or a dot is refused, as in
  `horse[h-h-horse]`. It may have been a stammer, a self-correction or an insertion. But
  `cat[c-c-a-t]` is only right sounds.
- A code that's run together with something else, as in `[SC.]`, `[Rx2]` or `[h-T]`, is refused,
  and so is `[s.c.]`. Before a hyphen, as in `[T-]`, the same letters are a sound.
- Only the code words that README.md lists are refused. `[self corrected]`, `[stop here]`,
  `[stop...]` and `['stop']` are speech.
- The printed word needs no quotes after another step, even if it's "told". So `told[tolled, told]`
  is a self-correction.
- Quotes go around one whole attempt, with any full stop inside them, and the two needn't be of the
  same kind. A code or an insertion in quotes is refused.
- `[SC]` with no slip written before it is still a self-correction. The table's Heard column shows
  `?` only where I wrote one.
- A word that's corrected and then misread again is one error, and no self-correction.
- Help that comes after the child has a word right for good costs nothing, and doesn't undo a
  self-correction.
- Only listed names are names. One matches wherever it's printed with a capital, with or without 's,
  even if it's also a word, such as Will.
- Each word of a listed name is a name of its own, except for the, and, of, a, an and in, unless
  they're listed alone.
- A name that's nowhere in the passage, or never printed with a capital, is refused, as is a list
  with no name in it. In "van Gogh", only Gogh is a name.
- A name that's self-corrected, repeated or in a skipped line doesn't use up its one error.
- A skipped line's words are among the words scored, unless skipped lines are "not scored". Then
  being sent back to a line costs nothing either. Otherwise that costs what a prompt does.
- If repeats are errors, a word costs one however often it's repeated, and none if it was
  self-corrected.
- If sounding out is an error, a word costs one when it was sounded out before it was first said
  right, unless it's a listed name or a self-correction. A word that already costs an error keeps
  its result, but a prompt or a repeat that costs nothing gives way to *sounded out*.
- Wrong sounds are sounding out too, so where prompts are free, `cow[g-, P, cow]` is *sounded out*.
  `R` isn't saying the word right, so `cow[R, c-, cow]` is too.
- Accuracy doesn't go below 0%. A reading with no words has no accuracy and no level.
- The error rate is one in every so many words, and the self-correction rate is one in every so many
  errors and self-corrections together, each to the nearest whole number.
- A letter pattern has to come up at two places. Self-corrected attempts count toward it, and
  guesses don't.
- A whole attempt with no more letters than its word is a guess only if it shares, in order, under
  half of the word's letters and letter teams. So `car[cat]` isn't one.
- A longer attempt is lined up with its word, and a false start with the word's start. It's a guess
  if the letters and teams that match are under half of either side's, as in `toy[teddy]`. A changed
  ending is never a guess, and nor are the right letters in the wrong order.
- Parents are shown at most two skills to teach, and then the commonest patterns, up to three points
  in all. The patterns leave out every attempt at a place that missed a skill shown. The same word
  at another place still counts.
- Patterns go by spelling too. The n- of `knee[n-, knee]` counts toward one, and the doubled
  p of `hoping[hopping]` doesn't.
- A false start that drops some of the starting blend's letters or teams, and goes on rightly into
  the vowel, counts only as leaving out each of those, even if it stops inside a team. So
  `splash[sa-]` leaves out p and l. One that drops the whole blend, splits one of its teams or goes
  wrong later is lined up like any other.
- Punctuation inside a word is no part of a letter pattern, except in the ending 's.
- A name counts toward the patterns at one place in a reading, and not after it has cost an error,
  unless the school charges for names every time.
- Apostrophes, hyphens and full stops are no part of a word's letters, so "one's" is a sight word.
- A word with no vowel, such as Mrs, has no starting blend. Nor has "llama", since a doubled letter
  is one team. In a try, an accented letter ends a starting blend, so `cream[crème]` keeps it.
- A final blend needs a vowel somewhere before it, in a try too, so `resting[sting]` misses it. In a
  try, an accented letter will do as that vowel.
- Adding a letter to a starting blend misses it, as in `stop[strop]`.
- A word with an apostrophe between two letters, other than that of a final 's, gives no chances. So
  "o'clock" gives none, and "that's" does. A try may still have one, as in `went[won't]`.
- A word's teams are found from left to right, longest first, as for the patterns. So "watch" has
  tch and not ch, and "eight" has eigh and not igh.
- `[SC]` alone is a right try, since the slip wasn't written down. `[R, T]` has no try.
- Being sent back to a line isn't help at any of its words, so they give chances as usual.
- A try that only doubles a consonant can miss a skill, as in `hoped[hopped]`. It makes no pattern
  unless the consonant is part of a letter team, as r is after a vowel. So `scared[scarred]` counts
  as adding r, and `carry[cary]` as leaving it out.
- A line may end in LF, CR LF, CR or a word processor's line break. A mark on a line of its own is
  refused unless it has LF or CR LF around it.
- The reports number lines as in the printed passage, and mistakes as in the file.
- Marks after the stop aren't scored, but still have to make sense. A second stop is refused.
- A byte-order mark at the start of a file isn't part of the passage.
