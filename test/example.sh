#!/bin/sh
# Checks that README.md shows each example's source, and the report that the built program prints.
set -eu
. "$(dirname "$0")/helpers.sh"
project=$(dirname "$0")/..
cp -R "$project/example" example

# Is given a language and a number, and prints that one of README.md's blocks in that language.
block() {
  awk -v fence='```'"$1" -v wanted="$2" '
    /^```/ { is_inside = $0 == fence && ++seen == wanted; next }
    is_inside' "$project/README.md"
}

# Is given an example's number, its folder and its exit code.
check() {
  block go "$1" | diff - "$2"/*.go
  block console "$1" > expected
  run_expecting "$3" "$2"
  { echo "\$ out/allocbudget $2"; cat report; } | diff expected -
}

check 1 example 1
check 2 example/engine 0
