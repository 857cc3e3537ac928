// Reads allocbudget's report on this package, runs each entry point, and fails if Go allocates
// more often than the report says.
package main

import (
	"fmt"
	"io"
	"os"
	"regexp"
	"strconv"
	"testing"
)

var cases = map[string]func(){
	"Grow": Grow, "Join": Join, "Convert": Convert, "Literals": Literals, "Box": Box,
	"NoBox": NoBox, "Variadic": Variadic, "CaptureCopy": CaptureCopy,
	"CaptureShared": CaptureShared, "CaptureWide": CaptureWide,
	"CaptureDeclaredOtherWays": CaptureDeclaredOtherWays, "CaptureInLoops": CaptureInLoops,
	"CaptureInRareBranch": CaptureInRareBranch, "FunctionValues": FunctionValues,
	"Addresses": Addresses, "Huge": Huge, "Match": Match,
}

func main() {
	report, err := io.ReadAll(os.Stdin)
	if err != nil {
		panic(err)
	}

	findings := regexp.MustCompile(`: (\w+): .*\n  per order: (\d+)\n`).FindAllSubmatch(report, -1)
	hasFailed := len(findings) != len(cases)
	for _, finding := range findings {
		name := string(finding[1])
		counted, err := strconv.Atoi(string(finding[2]))
		if err != nil {
			panic(err)
		}

		// A case that allocates nothing only shows something if it's counted as nothing.
		measured := int(testing.AllocsPerRun(100, cases[name]))
		fmt.Printf("%s: counted %d, measured %d\n", name, counted, measured)
		hasFailed = hasFailed || measured > counted || measured == 0 && counted > 0
	}
	if hasFailed {
		os.Exit(1)
	}
}
