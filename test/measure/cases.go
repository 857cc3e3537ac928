package main

// Each function here is an entry point, and is also run by main.go. Its values are stored in
// package variables, so that the compiler can't keep them on the stack.

type Order struct {
	id    int
	tag   any
	fills [2]int
}

func (o Order) ID() int { return o.id }
func (o *Order) Keep()  { kept = o }

const fills = 5

var (
	kept     any
	text     string
	raw      []byte
	ids      []int
	all      []any
	hook     func() int
	number   = 1000
	word     = "an order id that's too long for a small buffer"
	order    = Order{id: 1000}
	halted   = false
	events   = make(chan any, 1)
	numbers  = make(chan int, 1)
	byNumber = map[int]int{1000: 1000}
)

func pair() (int, int)      { return number, number }
func keepAll(values ...any) { all = values }
func wrap[T any](x T) any   { return x }
func zero[T any]() int      { var x T; kept = &x; return 0 }
func hookFor[T any]()       { hook = zero[T] }

//alloc:budget 0
func Grow() { ids = append(ids[:0:0], 1); ids = append(ids, 2) }

//alloc:budget 0
func Join() { text = word + "-" + (word + word); text += word + word }

//alloc:budget 0
func Convert() { raw = []byte(word); text = string(raw); text = string(rune(number)) }

//alloc:budget 0
func Literals() { kept = &Order{}; ids = []int{1}; kept = new(int); raw = make([]byte, number) }

//alloc:budget 0
func Box() {
	kept = number
	kept, _ = pair()
	kept = &Order{tag: word}
	kept = wrap(order)
	kept, _ = byNumber[1000]
	events <- number
	<-events
	for _, kept = range byNumber { //alloc:bound 1
	}
}

//alloc:budget 0
func NoBox() { kept = &order; kept = 1000; kept = halted; kept = byNumber; kept = struct{}{} }

//alloc:budget 0
func Variadic() { keepAll(number, word); keepAll(pair()) }

//alloc:budget 0
func CaptureCopy() { n := number; hook = func() int { return n } }

//alloc:budget 0
func CaptureShared() { n := number; hook = func() int { n++; return n } }

//alloc:budget 0
func CaptureWide() { wide := [17]int{number}; hook = func() int { return wide[number%17] } }

//alloc:budget 0
func CaptureDeclaredOtherWays() {
	var unset int
	first, second := pair()
	found, _ := byNumber[1000]
	hook = func() int { return unset + first + second + found }

	numbers <- 1
	select {
	case received := <-numbers:
		hook = func() int { return received }
	case <-events:
	}

	switch held := any(&order).(type) {
	case *Order:
		hook = func() int { return held.id }
	}
}

//alloc:budget 0
func CaptureInLoops() {
	for i := 0; i < fills; i++ { //alloc:bound fills
		hook = func() int { i += 0; return i }
	}
	for i := range fills { //alloc:bound fills
		hook = func() int { return i }
	}
}

//alloc:budget 0
func CaptureInRareBranch() {
	n := number
	if halted { //alloc:rare
		hook = func() int { n++; return n }
	}
}

//alloc:budget 0
func FunctionValues() { hook = order.ID; hookFor[int]() }

//alloc:budget 0
func Addresses() {
	var a, b, c Order
	kept, ids = &a.id, b.fills[:]
	c.Keep()
}

//alloc:budget 0
func Huge() { var huge [1 << 20]int; huge[number] = 1; number += huge[number+1] }

//alloc:budget 0
func Match() {
	for range fills { //alloc:bound fills
		if number > 0 {
			Join()
			continue
		}
		Grow()
	}
}
