# Notes

## Open questions about the spec
- **What are the school's scoring rules?** The spec doesn't give them. The defaults are the usual
  ones for running records, and a school can change them in a rules file.
- **Is a word that's corrected and then misread again a self-correction?** Here it isn't. The
  child's last attempt stands, so it's one error and no self-correction.
- **Which words are names?** Only those that the teacher lists. A capital letter doesn't tell "Sam"
  from "Then", and a wrong guess would change the score without anyone noticing.

## Rules that must always hold
1. Taking the marks out gives me back the printed passage, exactly.
2. A word that the child corrects unaided is a self-correction, and never also an error. A word
   that I helped with is never a self-correction.
3. Nothing after the stopping mark changes any score or letter pattern.
4. However many attempts a word takes, it costs at most one error.
5. Repeated names and skipped lines cost what the school's rules say, and no more.
6. The accuracy is never overstated, and the level always agrees with the accuracy that's shown.
7. A mark that can't be understood is refused with its place, and never guessed at or dropped.
