#!/bin/sh
# Checks that the built program prints the report that README.md shows.
set -eu
. "$(dirname "$0")/helpers.sh"
project=$(dirname "$0")/..

sed -n '/^    \$ out\/allocbudget example$/,/entry points within budget$/p' "$project/README.md" |
  sed '1d; s/^    //' > expected
cp -R "$project/example" example

run_expecting 1 example
diff expected report
