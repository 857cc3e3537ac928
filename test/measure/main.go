// Reads the name and the count of each entry point in this package, runs it, and fails if Go
// allocates more often than was counted.
package main

import (
	"fmt"
	"io"
	"os"
	"testing"
)

var cases = map[string]func(){
	"Grow": Grow, "Join": Join, "Convert": Convert, "Literals": Literals, "Box": Box,
	"NoBox": NoBox, "Variadic": Variadic, "CaptureCopy": CaptureCopy,
	"CaptureShared": CaptureShared, "CaptureWide": CaptureWide,
	"CaptureDeclaredOtherWays": CaptureDeclaredOtherWays, "CaptureInLoops": CaptureInLoops,
	"CaptureInRareBranch": CaptureInRareBranch, "FunctionValues": FunctionValues,
	"Addresses": Addresses, "Huge": Huge, "Match": Match,
}

func main() {
	hasFailed := false
	for range cases {
		var name string
		var counted int
		if _, err := fmt.Scanln(&name, &counted); err != nil {
			panic(err)
		}

		// A case that allocates nothing only shows something if it's counted as nothing.
		measured := int(testing.AllocsPerRun(100, cases[name]))
		fmt.Printf("%s: counted %d, measured %d\n", name, counted, measured)
		hasFailed = hasFailed || measured > counted || measured == 0 && counted > 0
	}
	if unread, _ := io.ReadAll(os.Stdin); len(unread) > 0 {
		fmt.Printf("these have no case:\n%s", unread)
		hasFailed = true
	}
	if hasFailed {
		os.Exit(1)
	}
}
