#!/bin/sh
# The rest of large.sh, in a script of its own so that the two run side by side.
set -eu

# A million words, with right and wrong sounds, a dropped blend and whole attempts.
echo 'sounding out = error' > school
awk 'BEGIN { for (i = 0; i < 100000; i++) print "A grown-up[gown-up] in a car[cat] saw my cat[c-, a-, t-, cat] by train[t-, ta-, train]." }' > slips
"$PROGRAM" score slips --rules school > out
grep -q '^Accuracy  *70.0%$' out
grep -q '^200000  leaving out "r"' out
"$PROGRAM" phonics slips | grep -q '^100000   100000  teach    ar'
