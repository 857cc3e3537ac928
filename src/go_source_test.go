// test/stall.sh runs this.
package main

import (
	"math/rand/v2"
	"runtime"
	"syscall"
	"testing"
	"time"
)

// One goroutine waits outside Go for each request, as a thread does between calls from Stet. The
// other stops the world, as the garbage collector does, just as the first goes back to waiting.
// Neither sleeps, since a timer of the test's own would hide the stall.
func TestStoppingTheWorldDoesNotStall(t *testing.T) {
	var requests [2]int
	check(syscall.Pipe(requests[:]))
	answers := make(chan struct{}, 1)
	go func() {
		for {
			_, err := syscall.Read(requests[0], make([]byte, 1))
			check(err)
			answers <- struct{}{}
			workBriefly()
		}
	}()

	var stats runtime.MemStats
	for start := time.Now(); time.Since(start) < 3*time.Second; {
		asked := time.Now()
		_, err := syscall.Write(requests[1], []byte{0})
		check(err)
		for len(answers) == 0 { // Blocking would move both goroutines to one thread.
		}
		<-answers
		workBriefly()
		runtime.ReadMemStats(&stats)
		if took := time.Since(asked); took > 30*time.Second {
			t.Fatalf("stalled for %v", took)
		}
	}
}

func workBriefly() {
	length := rand.N(2 * time.Microsecond)
	for start := time.Now(); time.Since(start) < length; {
	}
}

func check(err error) {
	if err != nil {
		panic(err)
	}
}
