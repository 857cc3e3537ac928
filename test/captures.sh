#!/bin/sh
# Declares a variable in each way that Go has, and captures it from each kind of place. Only a rare
# branch makes the closure, so an order allocates just if the compiler moves the variable to the
# heap. The built program has to count what's measured, or at least that much on a `cautious` line.
set -eu
. "$(dirname "$0")/helpers.sh"

# USE stands for the code that captures v.
cat > declarations <<'END'
exact    v := number; USE
exact    var v int; USE
exact    var v, _ = pair(); USE
exact    _, v := pair(); USE
exact    v, _ := byID[0]; USE
exact    v, _ := held.(int); USE
exact    v := <-closed; USE
exact    v, _ := <-closed; USE
exact    func(v int) { USE }(number)
exact    if v := number; v > 0 { USE }
exact    switch v := number; { default: USE }
exact    switch v := held.(type) { case int: USE }
exact    select { case v := <-closed: USE }
exact    select { case v := (<-closed): USE; default: }
exact    select { case <-never: case v := <-closed: USE }
exact    select { case <-never: case v := <-ready(): USE }
exact    select { case <-never: case v, _ := <-closed: USE }
exact    select { case <-never: case v, ok := <-closed: _ = ok; USE }
exact    select { case <-never: case _, v := <-closed: USE }
exact    select { case <-never: case w := <-closed: v := w; USE }
exact    for range 2 { select { case <-never: case v := <-closed: USE } }
exact    top: select { case <-never: case v := <-closed: if halted { //alloc:rare;; goto top }; USE }
cautious var v int; select { case <-never: case v = <-closed: USE }
cautious var w any; w, v := pair(); _ = w; USE
cautious func() (v int) { USE; return }()
cautious for v := range 2 { USE }
cautious for v := 0; v < 2; v++ { USE }
cautious for v := number; ; { //alloc:bound 1;; USE; break }
END

# KEEP stands for a closure that captures v, and outlives the order.
cat > captures <<'END'
exact    KEEP
exact    for range 2 { _ = v }
exact    for range 2 { _ = v }; KEEP
exact    for range 2 { KEEP }
exact    for halted { if halted { KEEP } }
exact    for hook = func() { _ = v }; halted; {}
exact    for keep(func() { _ = v }) > 0 {}
exact    for ; halted; keep(func() { _ = v }) {}
exact    for range keep(func() { _ = v }) {}
exact    for byID[keep(func() { _ = v })] = range 2 {}
exact    for range 2 { defer func() { _ = v }(); go func() { _ = v }() }
exact    again: KEEP; if halted { goto again }
exact    again: if halted { goto again }; KEEP
exact    { again: if halted { goto again } }; KEEP
exact    KEEP; again: if halted { goto again }
exact    goto onward; onward: KEEP
exact    hook = func() { for range 2 { _ = v } }
exact    for range iterator { _ = v }
exact    for range 2 { for range iterator { _ = v } }
exact    for range twice { KEEP }
exact    func() { for range 2 { KEEP } }()
exact    func() { again: KEEP; if halted { goto again } }()
exact    later := func() { KEEP }; for range 2 { later() }
exact    repeat(func() { KEEP })
exact    repeat(func() { for range iterator { _ = v } })
exact    func() { _ = v }(); for range 2 { KEEP }
exact    if false { KEEP }; for range 2 { KEEP }
exact    KEEP; for range 2 { KEEP }
exact    hook = func() { KEEP }
exact    hook = func() { for range 2 { KEEP } }
exact    go func() { defer func() { _ = v }() }()
exact    defer func() { for range 2 { KEEP } }()
exact    hook = func() {}; for range 2 { KEEP }
exact    goto onward; KEEP; onward: for range 2 { KEEP }
exact    var s struct{ f func() }; s.f = func() { KEEP }; for range 2 { s.f() }
exact    repeat(hook); KEEP
exact    spin(); KEEP
exact    if wait() { KEEP }
cautious for range iterator { KEEP }
cautious func() { KEEP }()
cautious _ = func() { _ = v }; for range 2 { KEEP }
cautious if halted { KEEP }; for range 2 { KEEP }
cautious if halted { again: if halted { goto again } }; KEEP
cautious var later func(); later = func() { KEEP }; for range 2 { later() }
END

cat > captures.go <<'END'
package main

var (
	number        = 1000
	held          = any(number)
	byID          = map[int]int{}
	closed, never = shut(), make(chan int)
	halted        bool
	hook          func()
	iterator      func(yield func() bool)
)

func shut() chan int    { c := make(chan int); close(c); return c }
func pair() (int, int)  { return number, number }
func keep(f func()) int { hook = f; return number }

// The compiler inlines these, and then the closures that they're given.
func repeat(f func())         { for range 2 { f() } }
func twice(yield func() bool) { for range 2 { if !yield() { return } } }
func spin()                   { again: if halted { goto again } }
func ready() chan int         { spin(); return closed }
func wait() bool              { spin(); return halted }
END

cat > main.go <<'END'
package main

import (
	"fmt"
	"os"
	"testing"
)

var exitCode int

func check(order func(), counted int, isExact bool, code string) {
	measured := int(testing.AllocsPerRun(20, order))
	if counted < measured || isExact && counted > measured {
		fmt.Printf("counted %d, measured %d: %s\n", counted, measured, code)
		exitCode = 1
	}
}

func main() { os.Exit(exitCode) }
END

awk '{ is_exact = $1 == "exact"; sub(/^[a-z]+ +/, "") }
  NR == FNR { declaration[++count] = $0; is_exact_at[count] = is_exact; next }
  {
    gsub(/KEEP/, "hook = func() { _ = v }")
    for (i = 1; i <= count; i++) {
      code = declaration[i]
      sub(/USE/, "if halted { //alloc:rare;; " $0 " }", code)
      print (is_exact && is_exact_at[i] ? "true" : "false"), code
    }
  }' declarations captures > orders
awk '{ $1 = ""; gsub(/;;/, "\n"); print "//alloc:budget 0\nfunc order" NR "() {" $0 " }" }' orders >> captures.go

run_expecting 1 captures.go

counts | paste -d ' ' - orders | awk '{
  call = "check(" $1 ", " $2 ", " $3; $1 = $2 = $3 = ""
  print "func init() { " call ", `" substr($0, 4) "`) }"
}' >> main.go
GOCACHE=$PWD/cache go run main.go captures.go
