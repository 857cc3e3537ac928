#!/bin/sh
# Runs the built program on a folder whose skipped files can't be read, or aren't text.
set -eu
. "$(dirname "$0")/helpers.sh"

mkdir book
printf 'package book\n//alloc:budget 0\nfunc Cancel() {}\n' | tee outside.go > book/book.go
printf '\377\000//alloc:budget' > book/binary_test.go
ln -s missing.go book/dangling_test.go
ln -s ../outside.go book/outside_test.go
ln -s _loop.go book/_loop.go
mkfifo book/pipe_test.go

cat > expected <<'END'
book/book.go:3:1: Cancel: within budget
  per order: 0
  budget:    0

book/binary_test.go: skipped, so its budgets weren't checked

1 of 1 entry point within budget
END

run_expecting 0 book
diff expected report
