# Notes

## Rules that must always hold
1. Taking the marks out gives me back the printed passage, exactly.
2. A word that the child corrects unaided is a self-correction, and never also an error. A word
   that I helped with is never a self-correction.
3. Nothing after the stopping mark changes any score, letter pattern or skill's figures.
4. However many attempts a word takes, it costs at most one error.
5. Repeated names and skipped lines cost what the school's rules say, and no more.
6. The accuracy is never overstated, and the level always agrees with the accuracy that's shown.
7. A mark that can't be understood is refused with its place, and never guessed at or dropped.
8. A quoted attempt counts exactly as that speech does, and never as a code.
9. A code that I type as one of the listed words is refused with its place, and never scored as
   something that the child said.
10. Naming a file again changes no letter pattern, and no skill's figures.
11. A word is at most one chance and one miss at a skill, and never a miss without being a chance.
12. Nothing said after my help at a word changes a skill's figures.
13. Parents are told to work on a skill only when `phonics` says *teach* for that reading and those
    rules, with the same figures.
14. Counting sounding out never raises the accuracy, and changes no letter pattern or skill's
    figures.
15. The mistakes that are listed for parents add up to the score's total.
16. Right sounds are never a slip or a letter pattern, whether I type them with commas or only
    hyphens.

## Other rules that a user would notice
These are the ones that neither SPEC.md nor README.md gives.

### Files and words
- A byte-order mark at the start of a file isn't part of the passage.
- A line may end in LF, CR LF, CR or a word processor's line break. A mark on a line of its own is
  refused unless it has LF or CR LF around it.
- The reports number lines as in the printed passage, and mistakes as in the file.
- Contractions, hyphenated words, "a.m." and "1,000" are one word each. A dash or a line break
  separates words, so a word that's hyphenated across two lines is two. & is no word.
- Marks after the stop still have to make sense, and a second stop is refused.

### Codes and quotes
- A code that's run together with something else, as in `[SC.]`, `[Rx2]` or `[h-T]`, is refused,
  and so is `[s.c.]`. Before a hyphen, as in `[T-]`, the same letters are a sound.
- Quotes go around one whole attempt, with any full stop inside them, and the two needn't be of the
  same kind. A code or an insertion in quotes is refused.
- An attempt that ends in the word itself after a space, a hyphen or a dot is refused, as in
  `horse[h-h-horse]`. It may have been a stammer, a self-correction or an insertion. But
  `cat[c-c-a-t]` is only right sounds.

### Right attempts and numbers
- An attempt is compared with its word without regard to capitals, hyphens, spaces, or a full stop
  or apostrophe at either end. Accents count, and so do apostrophes inside the word. So
  `St.[um, street]`, `café[caff, cafe]` and `can't[can, cant]` each cost an error.
- A hyphen between digits counts, though a space will do for it. So `1-0[10]` is misread, `1-0[1 0]`
  is right, and `21[2-1, 21]` is sounding out.
- In a mark too, a comma or a colon between digits is part of a number, and 1000 is the same as
  1,000. `12[21,12]` is refused, since it could be one attempt or two.
- Words can't be compared with figures such as 100, 3rd, 2-1 or 9:30. So `100[a hundred]` and
  `third[3rd]` are refused, unless another attempt follows or the word was told.

### Sounding out
- An attempt is sounding out if it ends in a hyphen, or has one at a place where the word doesn't.
  But if it doesn't end in one, it's whole when it has no more hyphens than the word, or is a number
  in words. A word that's never said whole is misread.
- Even such a whole attempt is right sounds if it has a hyphen, and is how the word starts or
  carries straight on from right sounds. So fl-ip and fl-op are right sounds in
  `flip-flop[fl-ip, fl-op, flip-flop]`. One that would have to start again, as in
  `choo-choo[cho-cho]`, stays whole.
- Sounds are joined until a wrong sound or any other step comes between them, so the t- of
  `cot[c-, a-, t-, cot]` is a slip. Starting again means from the word's first letter. Sounds pass
  over the full stop of "a.m.", but not the point of 1.5.
- Where sounding out is an error, wrong sounds count too, and `R` isn't saying the word right. So
  `cow[R, c-, cow]` is *sounded out*, and so is `cow[g-, P, cow]` where prompts are free.

### What a word or a line costs
- `[SC]` with no slip written before it is still a self-correction. The table's Heard column shows
  `?` only where I wrote one.
- A word that's corrected and then misread again is one error, and no self-correction.
- Help that comes after the child has a word right for good costs nothing, and doesn't undo a
  self-correction.
- A skipped line's words are among the words scored, unless skipped lines are "not scored". Then
  being sent back to a line costs nothing either. Otherwise that costs what a prompt does.
- Accuracy doesn't go below 0%. A reading with no words has no accuracy and no level.
- The error rate is one in every so many words, and the self-correction rate is one in every so many
  errors and self-corrections together.

### Names
- Each word of a listed name is a name of its own, except for the, and, of, a, an and in, unless
  they're listed alone. It matches wherever it's printed with a capital, with or without 's, even if
  it's also a word, such as Will. In "van Gogh", only Gogh is a name.
- A name that's nowhere in the passage, or never printed with a capital, is refused, as is a list
  with no name in it.
- A name that's self-corrected, repeated or in a skipped line doesn't use up its one error.
- A name counts toward the patterns at one place in a reading, and not after it has cost an error,
  unless the school charges for names every time.

### Letter patterns
- A letter pattern has to come up at two places. Self-corrected attempts count toward it, as the n-
  of `knee[n-, knee]` does, and guesses don't.
- An attempt is lined up with its word, and a false start with the word's start. It's a guess if the
  letters and teams that match are under half of either side's, as in `toy[teddy]`. But a whole
  attempt is no guess if it changes the ending, or has the right letters in the wrong order. Nor is
  one that has no more letters than its word and shares, in order, at least half of the word's
  letters and teams, as in `car[cat]`.
- Right sounds just before a wrong one aren't reported as left out, as in `camp[c-, omp-]`. Within
  one attempt, the child is taken to have started again if that fits the word better, as in
  `cot[c-o-c-a-t]`, but not `tents[t-e-t-s]`.
- A false start that keeps some of the starting blend's letters or teams, drops the others whole,
  and goes on rightly into the vowel, counts only as leaving out each of those. It may stop inside a
  team. So `splash[sa-]` leaves out p and l, and `train[ta-]` leaves out r.
- Doubling a consonant, as in `hoping[hopping]`, makes no pattern unless it's part of a letter team,
  as r is after a vowel. So `carry[cary]` counts as leaving out r.
- Punctuation inside a word is no part of a letter pattern, except in the ending 's.
- Parents are shown the commonest patterns, leaving out every attempt at a place that missed a skill
  shown. The same word at another place still counts.

### Phonics skills
- Apostrophes, hyphens and full stops are no part of a word's letters, so "one's" is a sight word.
  A try may be a contraction, as in `went[won't]`.
- A word's teams are found from left to right, longest first, as for the patterns. So "watch" has
  tch and not ch, and "eight" has eigh and not igh.
- A word with no vowel, such as Mrs, has no starting blend. Nor has "llama", since a doubled letter
  is one team.
- A try's blends are found as a word's are, so `stop[strop]` and `resting[sting]` each miss theirs.
  An accented letter in a try will do as the vowel, so `cream[crème]` keeps its blend.
- A try that only doubles a consonant can miss a skill, as in `hoped[hopped]`.
- `[SC]` alone is a right try, since the slip wasn't written down. `[R, T]` has no try.
- Being sent back to a line isn't help at any of its words, so they give chances.
