#!/bin/sh
# Runs the built program on far more than a child could read. The rest is in
# large_continued.sh, since scripts run side by side, and this one takes nearly a minute.
set -eu

# A million words, with one error and one self-correction in every ten.
awk 'BEGIN { for (i = 0; i < 100000; i++) print "A big[dig] dog[bog, SC] ran up the hill to see me." }' > long
"$PROGRAM" score long > out
grep -q '^Words  *1000000$' out
grep -q '^Accuracy  *90.0%$' out
"$PROGRAM" parents long > out
grep -q "100,000 mistakes" out
"$PROGRAM" patterns long ./long long | grep -q '^400000  mixing up "b" and "d"'
sed 's/\[[^]]*\]//g' long > printed
"$PROGRAM" passage long | cmp - printed

# A million words again, with a miss at two of every three silent e words.
awk 'BEGIN { for (i = 0; i < 100000; i++) print "We made[mad] a kite[kit] at home, and it went up." }' > kites
"$PROGRAM" phonics kites > out
grep -q '^200000   300000  teach    silent e  *made > mad, kite > kit$' out
grep -q '^     0   100000  secure   final blends$' out
"$PROGRAM" parents kites | grep -q 'slipped on 200000 of 300000'

# A million words again, with three in ten sounded out. One is a name, and one a self-correction.
echo '[names: Meg]' > sounds
awk 'BEGIN { for (i = 0; i < 100000; i++) print "Meg[M-, Meg] had a ship[sh-, ship] and a big[dig, b-, big] hat with it." }' >> sounds
echo 'sounding out = error' > school
"$PROGRAM" score sounds --rules school > out
grep -q '^Accuracy  *90.0%$' out
test "$(grep -c ' 1  sounded out  *ship' out)" = 100000
"$PROGRAM" parents sounds --rules school | grep -q 'sounded out 100,000 words (such as "ship")'
for command in patterns phonics; do
  "$PROGRAM" "$command" sounds > usual
  "$PROGRAM" "$command" sounds --rules school | cmp - usual
done

# One huge mark mustn't widen all the other rows.
awk 'BEGIN {
  printf "horse["
  for (i = 0; i < 20000; i++) printf "R, "
  for (i = 0; i < 20000; i++) printf "SC, "
  print "R]"
  for (i = 0; i < 2000; i++) print "big[dig]"
}' > wide
"$PROGRAM" score wide > out
test "$(wc -c < out)" -lt 1000000

# Each of 2,000 files counts once, though the wildcards name most of them twice.
for n in $(seq 2000); do echo 'A big[dig] fish[fis].' > "leo$n"; done
"$PROGRAM" patterns leo1* leo* leo*[02468] | grep -q '^ 2000  mixing up "b" and "d"'
"$PROGRAM" phonics leo1* leo* leo*[02468] | grep -q '^  2000     2000  teach    sh'
