Child             Maya
Book              The Red Boat
Date              8 January 2027
Names             Siobhan, Ben
Words             94
Errors            7 (rate 1:13)
Self-corrections  2 (rate 1:5)
Accuracy          92.5%
Level             instructional

Line  Errors  Result                Printed  Heard
   1       1  told                  Siobhan  Sob-, (told)
   1       0  self-corrected        beach    bench, beach
   2       1  inserted                       little
   2       1  misread               big      dig
   3       1  misread               asked    ask
   4       0  misread (name again)  Siobhan  Susan
   5       0  repeated              the      (repeat)
   6       0  self-corrected        dog      bog, dog
   6       1  misread               jumped   jump
   7       1  omitted               the      -
   8       1  prompted              meal     mell, (prompt), meal

Times  Letter pattern          Printed > heard
    2  mixing up "e" and "ea"  beach > bench, meal > mell
    2  mixing up "b" and "d"   big > dig, dog > bog
    2  the ending "ed"         asked > ask, jumped > jump
