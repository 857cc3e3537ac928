#!/bin/sh
# Runs the built program on packages that are far wider and deeper than any written by hand.
set -eu
. "$(dirname "$0")/helpers.sh"

# Analyzes the file that's on standard input, whose one entry point has to be over its budget.
expect_count() {
  cat > large.go
  run_expecting 1 large.go
  grep -qxF "  per order: $1" report || { head -n 3 report; exit 1; }
  test "$(grep -c 'per order]$' report)" = "$2"
}

# 100,000 lines: 10,000 functions, each with two sites that are to blame.
awk 'BEGIN {
  print "package large\nvar a bool\n//alloc:budget 0\nfunc Submit() {"
  for (i = 0; i < 10000; i++) print "f" i "()"
  print "}"
  for (i = 0; i < 10000; i++) {
    print "func f" i "() {\nif a {\n_ = new(int)\nreturn\n}"
    print "for a { //alloc:bound 1 + fills\n_ = new(int)\n}\n}"
  }
}' | expect_count '10000 + 10000*fills' 20000

# Calls that are 20,000 deep.
awk 'BEGIN {
  print "package large\n//alloc:budget 0\nfunc f0() { f1() }"
  for (i = 1; i < 20000; i++) print "func f" i "() { f" (i + 1) "() }"
  print "func f20000() { _ = new(int) }"
}' | expect_count 1 1

# Calls that double at each of 200 levels.
awk 'BEGIN {
  print "package large\n//alloc:budget 0"
  for (i = 0; i < 200; i++) print "func f" i "() { f" (i + 1) "(); f" (i + 1) "() }"
  print "func f200() { _ = new(int) }"
}' | expect_count 1606938044258990275541962092341162602522202993782792835301376 1

# One function with a chain of 900 else-ifs, and then 1,000 ifs in a row.
awk 'BEGIN {
  print "package large\n//alloc:budget 0\nfunc Submit(a bool) {\nif a {"
  for (i = 0; i < 900; i++) print "} else if a { _ = new(int)"
  print "}"
  for (i = 0; i < 1000; i++) print "if a { _ = new(int) }"
  print "}"
}' | expect_count 1001 1900

# 1,024 calls of a switch that has as many alternatives as a count can keep.
awk 'BEGIN {
  print "package large\nvar a bool\n//alloc:budget 0\nfunc Submit() {"
  for (i = 0; i < 1024; i++) print "handle()"
  print "}\nfunc handle() {\nswitch {"
  for (i = 10; i < 42; i++) print "case a:\nfor a { //alloc:bound n" i "\n_ = new(int)\n}"
  print "}\n}"
}' | expect_count "max($(seq -s ', ' -f '1024*n%g' 10 41))" 32

# The same switch, in a loop whose bound has as many alternatives as a formula can.
widest=$(for i in 1 2 3 4 5 6 7 8; do printf 'max(a%s, b%s) + ' "$i" "$i"; done; echo 0)
merged=$(for size in $(seq -f a%g 8) $(seq -f b%g 8); do seq -f "$size*n%g" 10 41; done | paste -s -d +)
awk -v bound="$widest" 'BEGIN {
  print "package large\n//alloc:budget 0\nfunc Submit(a bool) {"
  print "for a { //alloc:bound " bound "\nswitch {"
  for (i = 10; i < 42; i++) print "case a:\nfor a { //alloc:bound n" i "\n_ = new(int)\n}"
  print "}\n}\n}"
}' | expect_count "$(echo "$merged" | sed 's/+/ + /g')" 32

# An interface of 10,000 methods, each with a stated cost, and a waived site beside each call.
awk 'BEGIN {
  print "package large\ntype Feed interface {"
  for (i = 0; i < 10000; i++) print "//alloc:cost Feed.M" i " 1 + legs\nM" i "(*int)"
  print "}\n//alloc:budget 0\nfunc Submit(feed Feed) {"
  for (i = 0; i < 10000; i++) print "feed.M" i "(new(int)) //alloc:waive // pooled"
  print "}"
}' | expect_count '10000 + 10000*legs' 10000
test "$(grep -c 'costs 1 + legs]$' report)" = 10000
test "$(grep -c 'pooled]$' report)" = 10000

# 10,000 functions, each with two loops that bound themselves.
awk 'BEGIN {
  print "package large\nvar legs [4]int\n//alloc:budget 0\nfunc Submit() {"
  for (i = 0; i < 10000; i++) print "f" i "()"
  print "}"
  for (i = 0; i < 10000; i++) {
    print "func f" i "() { for i := 0; i < 8; i++ { for range legs { _ = new(int) } } }"
  }
}' | expect_count 320000 10000

# Counters that are nested 200 deep.
awk 'BEGIN {
  print "package large\n//alloc:budget 0\nfunc Submit() {"
  for (i = 0; i < 200; i++) print "for i := 0; i < 2; i++ {"
  print "_ = new(int)"
  for (i = 0; i <= 200; i++) print "}"
}' | expect_count 1606938044258990275541962092341162602522202993782792835301376 1

# A select of 5,000 cases, whose variables are each captured in a loop.
awk 'BEGIN {
  print "package large\nvar hook func()\n//alloc:budget 0\nfunc Next(in chan int) {\nselect {"
  for (i = 0; i < 5000; i++) print "case v := <-in:\nfor range 2 { hook = func() { _ = v } }"
  print "}\n}"
}' | expect_count 3 10000

# A chain of 2,000 calls, half of them waived, with a comment before each waiver.
awk 'BEGIN {
  print "package large\ntype Log int\nfunc (l Log) With(...int) Log { return l }"
  print "//alloc:budget 0\nfunc Submit(l Log) {\nl."
  for (i = 0; i < 1000; i++) print "With(1).\n// A note.\n//alloc:waive // pooled\nWith(2)."
  print "With()\n}"
}' | expect_count 1000 1000

# One site too many, beside 100 loops that the widest budget allows for.
awk -v budget="100*($widest)" 'BEGIN {
  print "package large\n//alloc:budget " budget "\nfunc Submit(a bool) {\n_ = new(int)"
  for (i = 0; i < 100; i++) print "for a { //alloc:bound b" (i % 8 + 1) "\n_ = new(int)\n}"
  print "}"
}' | expect_count '1 + 13*b1 + 13*b2 + 13*b3 + 13*b4 + 12*b5 + 12*b6 + 12*b7 + 12*b8' 1
