#!/bin/sh
# Compares the built program's counts with the allocations that Go really makes.
set -eu
. "$(dirname "$0")/helpers.sh"
cases=$(dirname "$0")/measure

run_expecting 1 "$cases" --goroot "$(go env GOROOT)"

counts | GOCACHE=$PWD/cache go run "$cases/main.go" "$cases/cases.go"
