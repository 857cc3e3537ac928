#!/bin/sh
# Runs the built program on a package that imports from the real standard library.
set -eu
. "$(dirname "$0")/helpers.sh"

cat > feed.go <<'END'
package feed

import (
	"fmt"
	"time"
)

type Order struct {
	At  time.Time
	Age time.Duration
}

//alloc:budget 0
func Touch(order *Order, now time.Time) error {
	if order.Age < 0 { //alloc:rare
		return fmt.Errorf("order from %v", order.At)
	}
	order.At, order.Age = now, order.Age+time.Duration(5)
	return nil
}

//alloc:budget 2
func Describe(order *Order) string {
	return fmt.Sprint(order.At)
}
END

cat > expected <<'END'
feed.go:14:1: Touch: within budget
  per order: 0
  budget:    0
  unknown costs in rare branches, not counted:
    feed.go:16:10: a call into another package: fmt.Errorf  [fmt.Errorf]

feed.go:23:1: Describe: unknown cost
  per order: 2 + unknown
  budget:    2
  unknown costs:
    feed.go:24:9: a call into another package: fmt.Sprint  [fmt.Sprint]

1 of 2 entry points within budget
END

run_expecting 1 . --goroot "$(go env GOROOT)"
diff expected report

mkdir not-go
run_expecting 2 . --goroot not-go 2> err
grep -q "standard library wasn't found" err
