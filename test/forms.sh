#!/bin/sh
# Tries each of forms/forms.go's ways to use a value on types of many sizes, in plain and in generic
# code, and fails if Go allocates more often than the built program counts.
set -eu
. "$(dirname "$0")/helpers.sh"
forms=$(dirname "$0")/forms
export GOCACHE="$PWD/cache"
names=$(sed -n '/^\/\/alloc:budget/{n;s/^func \([A-Za-z]*\)(.*/\1/p;}' "$forms/forms.go")

# Is given a type, and the type parameters for each function.
try() {
  echo "T = $1 $2"
  sed "s/^type T = .*/type T = $1/; s/^func [^(][^(]*/&$2/" "$forms/forms.go" > forms.go
  for name in $names; do echo "var _ func(*state[T]) = $name"; done >> forms.go

  run_expecting 1 forms.go
  test "$(counts | cut -d ' ' -f 1)" = "$names" || exit 1

  cp "$forms/main.go" main.go
  counts | while read -r name counted; do
    echo "func init() { check(\"$name\", $name, $counted) }"
  done >> main.go
  go run main.go forms.go
}

# Go treats a value differently above 128 bytes, 1 KiB and 128 KiB.
has_failed=0
for type in byte '*int' '[128]byte' '[129]byte' '[1024]byte' '[1025]byte' '[128<<10]byte' \
  '[128<<10 + 1]byte'; do
  try "$type" '' || has_failed=1
  try "$type" '[T comparable]' || has_failed=1
done
exit "$has_failed"
