Child             Maya
Book              The Red Boat
Date              8 January 2027
Names             Siobhan, Ben
Words             94
Errors            7 (rate 1:13)
Self-corrections  2 (rate 1:5)
Accuracy          92.5%
Level             instructional

Line  Errors  Printed  Heard                 Result
   1       1  Siobhan  Sob-, (told)          told
   1       0  beach    bench, beach          self-corrected
   2       1           little                inserted
   2       1  big      dig                   misread
   3       1  asked    ask                   misread
   4       0  Siobhan  Susan                 misread, name already counted
   5       0  the      (repeat)              repeated
   6       0  dog      bog, dog              self-corrected
   6       1  jumped   jump                  misread
   7       1  the      -                     omitted
   8       1  meal     mell, (prompt), meal  prompted

Times  Letter pattern          Printed > heard
    2  mixing up "e" and "ea"  beach > bench, meal > mell
    2  mixing up "b" and "d"   big > dig, dog > bog
    2  the ending "ed"         asked > ask, jumped > jump
