#!/bin/sh
# Runs the built program, $PROGRAM, on real files. It starts in an empty folder.
set -eu

printf 'id,description\nA1,Café mug 500 ml\nA2,Kettle\nB1,"MUG, cafe, 500ML"\n' > catalog.csv
cat > expected <<'END'
group,size,survivor,id,description
1,2,A1,A1,Café mug 500 ml
1,2,A1,B1,"MUG, cafe, 500ML"
2,1,A2,A2,Kettle
END
"$PROGRAM" catalog.csv > out 2> summary
diff expected out
grep -qxF 'Comparisons saved: 2 (66.66%)' summary
