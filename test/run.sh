#!/bin/sh
# Runs the built program, $PROGRAM, with the Python that ships beside it.
set -eu
examples=$(dirname "$0")/../examples

"$PROGRAM" "$examples/one_islet.json" > out
diff "$examples/one_islet.txt" out

"$PROGRAM" "$examples/atoll.json" > out
diff "$examples/atoll.txt" out

"$PROGRAM" --boat 2027-01-15 "$examples/atoll.json" > out
diff "$examples/boat.txt" out

echo '{' > broken.json
code=0
"$PROGRAM" broken.json > out 2> err || code=$?
test "$code" = 1
test ! -s out
grep -q '^atoll: ' err
