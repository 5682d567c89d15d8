Maya read aloud from "The Red Boat" on 8 January 2027.

We scored 94 words and counted 7 mistakes. That's an accuracy of 92.5%,
or about 92 words right in every 100. This passage is a good one to
learn from, with an adult there to help.

What went well
- Maya noticed and fixed 2 slips without any help (such as "bench" for
  "beach"). Good readers check themselves like this, and it never counts
  as a mistake.

The mistakes that we counted
- Maya misread 3 words (such as "dig" for "big").
- Maya was told 1 word ("Siobhan").
- Maya needed a hint once ("meal").
- Maya left out 1 word ("the").
- Maya added to the text once (an extra "little").

What we didn't count as a mistake
- Maya repeated 1 word ("the").
- A name only counts the first time that it's missed, so we didn't count
  1 later slip.

When you read together
- Work on words with "ea". Maya slipped on 2 of 3, as in "bench" for
  "beach" and "mell" for "meal".
- Watch for mixing up "b" and "d". This came up twice, as in "dig" for
  "big" and "bog" for "dog".
- Watch for the ending "ed". This came up twice, as in "ask" for "asked"
  and "jump" for "jumped".
