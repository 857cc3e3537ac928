#!/bin/sh
# Compares the built program's counts with the allocations that Go really makes.
set -eu
cases=$(dirname "$0")/measure

code=0
"$PROGRAM" "$cases" --goroot "$(go env GOROOT)" > report || code=$?
test "$code" = 1

GOCACHE=$PWD/cache go run "$cases/main.go" "$cases/cases.go" < report
