// forms.sh adds a call of check for each entry point in forms.go, with the count in its report.
package main

import (
	"fmt"
	"os"
	"reflect"
	"testing"
)

var hasFailed bool

func check(name string, form func(*state[T]), counted int) {
	var value T
	if bytes := reflect.ValueOf(&value).Elem(); bytes.Kind() == reflect.Array {
		bytes.Index(1).SetUint(1) // Go doesn't allocate to wrap some small values.
	}
	s := &state[T]{value: value, held: value, byID: map[int]T{0: value}, list: []T{value}}
	s.isDone = make(chan bool, 1)

	if measured := int(testing.AllocsPerRun(20, func() { form(s) })); measured > counted {
		fmt.Printf("%s: counted %d, measured %d\n", name, counted, measured)
		hasFailed = true
	}
}

func main() {
	if hasFailed {
		os.Exit(1)
	}
}
