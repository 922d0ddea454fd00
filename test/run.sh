#!/bin/sh
# Runs the built program, $PROGRAM, on real files. It starts in an empty folder.
set -eu

printf 'id,description\nA1,Café mug 500 ml\nA2,Kettle\nB1,"MUG, cafe, 500ML"\n' > catalog.csv
printf 'first,second,score\nA1,B1,1.0000\n' > expected
"$PROGRAM" catalog.csv > out 2> summary
diff expected out
grep -qxF 'Comparisons saved: 2 (66.66%)' summary
