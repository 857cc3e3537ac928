#!/bin/sh
# Checks that the built program prints the report that README.md shows.
set -eu
project=$(dirname "$0")/..

sed -n '/^    \$ out\/allocbudget example$/,/entry points within budget$/p' "$project/README.md" |
  sed '1d; s/^    //' > expected
cp -R "$project/example" example

code=0
"$PROGRAM" example > report || code=$?
test "$code" = 1
diff expected report
