#!/bin/sh
# Runs the built program, $PROGRAM, on the examples. It starts in an empty folder.
set -eu
examples=$(dirname "$0")/../examples

"$PROGRAM" "$examples/bathroom.json" > out
diff "$examples/bathroom.txt" out

# README.md shows that job and its report in full.
sed 's/^    //' "$examples/../README.md" > readme
if grep -vxF -f readme "$examples/bathroom.json" "$examples/bathroom.txt"; then
  echo "README.md lacks those lines"
  exit 1
fi

"$PROGRAM" "$examples/level_edge.json" --guide-spacing 600 > out
diff "$examples/level_edge.txt" out

"$PROGRAM" "$examples/old_pipe.json" --guide-spacing 600 > out
diff "$examples/old_pipe.txt" out

code=0
"$PROGRAM" "$examples/bathroom.json" > /dev/full 2> err || code=$?
test "$code" = 3
grep -q 'the output is incomplete' err
