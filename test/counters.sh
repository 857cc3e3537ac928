#!/bin/sh
# Runs counters at both ends of each number type in Go. The built program has to count just the laps
# that Go makes, and to call a loop unbounded just if Go never leaves it.
set -eu
. "$(dirname "$0")/helpers.sh"
export GOCACHE="$PWD/cache"

cat > loops.go <<'END'
package main

const maxUint = ^uint(0)
const maxInt = int(maxUint >> 1)

var laps int

// No loop here that ends has anything like this many laps.
func isEndless() bool { return laps > 1000 }
func lap()            { laps++; _ = new(int) }
END

awk '
  function loop(first, test, limit) {
    print "//alloc:budget 0\nfunc L" ++count "() {"
    print "for i := " $1 "(" first "); i " test " " limit "; i" (test ~ /</ ? "++" : "--") " {"
    print "if lap(); isEndless() { return }\n}\n}"
  }
  BEGIN { split("< <= > >=", tests) }
  {
    for (t = 1; t <= 4; t++) for (a = 0; a < 3; a++) for (b = 0; b < 3; b++) {
      loop($2 "+" a, tests[t], $2 "+" b)
      loop($3 "-" a, tests[t], $3 "-" b)
    }
  }' >> loops.go <<'END'
int8    -128      127
int16   -32768    32767
int32   -1<<31    1<<31-1
int64   -1<<63    1<<63-1
int     -maxInt-1 maxInt
uint8   0         255
uint16  0         65535
uint32  0         1<<32-1
uint64  0         1<<64-1
uint    0         maxUint
uintptr 0         ^uintptr(0)
float32 -1<<24    1<<24
float64 -1<<53    1<<53
END

run_expecting 1 loops.go

cat > main.go <<'END'
package main

import (
	"log"
	"strconv"
)

func main() {}

func check(name string, loop func(), counted string) {
	laps = 0
	loop()
	measured := strconv.Itoa(laps)
	if isEndless() {
		measured = "unbounded"
	}
	if counted != measured {
		log.Fatalf("%s: counted %s, measured %s", name, counted, measured)
	}
}
END

counts | while read -r name counted; do
  echo "func init() { check(\"$name\", $name, \"$counted\") }"
done >> main.go
test "$(grep -c '^func init' main.go)" = 936
go run main.go loops.go
