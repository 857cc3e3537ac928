package main

// Each function here does something with a value of type T. forms.sh tries them all with other
// types in place of this one, both as they are and with T as a type parameter.
type T = int

// state is on the heap, so whatever is stored in it escapes.
type state[T comparable] struct {
	value, other T
	held         any // Holds a T.
	byID         map[int]T
	byKey        map[any]bool
	list         []T
	holder       holder[T]
	method       func(*state[T])
	pointer      *T
	hook         func()
	each         func(yield func(T) bool)
	isDone       chan bool
	isSame       bool
	isHalted     bool // Always false.
}

var one = 1 // The compiler can't tell which element this picks.

func get(s *state[T]) T        { return s.value }
func set(s *state[T], value T) { s.value = value }

//alloc:budget 0
func Copy(s *state[T]) { s.other = s.value }

//alloc:budget 0
func Swap(s *state[T]) { s.value, s.other = s.other, s.value }

//alloc:budget 0
func Declare(s *state[T]) { kept := s.value; s.value = s.other; s.other = kept }

//alloc:budget 0
func DeclareArray(s *state[T]) { var kept [200]T; kept[one] = s.value; s.other = kept[one-1] }

//alloc:budget 0
func DeclareStruct(s *state[T]) {
	var kept struct {
		flag  bool
		value [2]T
	}
	kept.value[one] = s.value
	s.other = kept.value[one-1]
}

//alloc:budget 0
func PassAndReturn(s *state[T]) { set(s, get(s)) }

//alloc:budget 0
func Range(s *state[T]) {
	for _, item := range s.list { //alloc:bound 1
		s.value = item
	}
}

//alloc:budget 0
func Grow(s *state[T]) { s.list = append(s.list[:0:0], s.value) }

//alloc:budget 0
func Literal(s *state[T]) { s.list = []T{s.value} }

//alloc:budget 0
func Store(s *state[T]) { s.byID[0] = s.value }

//alloc:budget 0
func Wrap(s *state[T]) { s.held = s.value }

//alloc:budget 0
func Unwrap(s *state[T]) { s.value = s.held.(T) }

//alloc:budget 0
func SwitchOnType(s *state[T]) {
	switch held := s.held.(type) {
	case T:
		s.value = held
	}
}

//alloc:budget 0
func Capture(s *state[T]) { kept := s.value; s.hook = func() { s.other = kept } }

//alloc:budget 0
func RareCapture(s *state[T]) {
	kept := s.value
	if s.isHalted { //alloc:rare
		s.hook = func() { s.other = kept }
	}
}

//alloc:budget 0
func RareAddress(s *state[T]) {
	kept := s.value
	if s.isHalted { //alloc:rare
		s.pointer = &kept
	}
}

//alloc:budget 0
func Compare(s *state[T]) { s.isSame = s.value == s.other }

//alloc:budget 0
func CompareWithInterface(s *state[T]) { s.isSame = s.held == s.value != (s.other != s.held) }

//alloc:budget 0
func SwitchOnValue(s *state[T]) {
	switch s.value {
	case s.other:
		s.isSame = true
	}
}

//alloc:budget 0
func SwitchOnInterface(s *state[T]) {
	switch s.held {
	case nil, s.value:
		s.isSame = true
	}
}

//alloc:budget 0
func SwitchWithInterfaceCase(s *state[T]) {
	switch s.value {
	case s.other, s.held:
		s.isSame = true
	}
}

//alloc:budget 0
func LookUpByInterface(s *state[T]) { s.isSame = s.byKey[s.value]; delete(s.byKey, s.other) }

func getBoth(s *state[T]) (T, bool)           { return s.value, true }
func passBoth(s *state[T]) (T, bool)          { return getBoth(s) }
func getWithState(s *state[T]) (*state[T], T) { return s, s.value }

type holder[T comparable] struct{ value T }

func (h holder[T]) put(s *state[T]) { s.other = h.value }

//alloc:budget 0
func LookUpIfThere(s *state[T]) { s.value, s.isSame = s.byID[0] }

//alloc:budget 0
func UnwrapIfThere(s *state[T]) { kept, ok := s.held.(T); s.value, s.isSame = kept, ok }

//alloc:budget 0
func ReturnSeveral(s *state[T]) { s.other, s.isSame = passBoth(s) }

//alloc:budget 0
func PassSeveral(s *state[T]) { set(getWithState(s)) }

//alloc:budget 0
func DeferWithArgument(s *state[T]) { defer set(s, s.other) }

//alloc:budget 0
func DeferWithReceiver(s *state[T]) { defer s.holder.put(s) }

//alloc:budget 0
func MethodValue(s *state[T]) { s.method = s.holder.put }

//alloc:budget 0
func RangeIntoField(s *state[T]) {
	for _, s.value = range s.byID { //alloc:bound 1
	}
}

//alloc:budget 0
func LoopVariable(s *state[T]) {
	for kept, i := s.value, 0; i < one; i++ { //alloc:bound 1
		s.other = kept
	}
}

//alloc:budget 0
func AddressedLoopVariable(s *state[T]) {
	for kept, i := s.value, 0; i < one; i++ { //alloc:bound 1
		s.pointer = &kept
	}
}

func setAndSay(s *state[T], value T) { s.value = value; s.isDone <- true }

//alloc:budget 0
func DeferInLoop(s *state[T]) {
	for range one { //alloc:bound 1
		defer set(s, s.other)
	}
}

//alloc:budget 0
func Goroutine(s *state[T]) { go setAndSay(s, s.other); <-s.isDone }

// A range over a function is an unknown cost, so these can only have a count in a rare branch.

//alloc:budget 0
func RareIteratorAssignsInBody(s *state[T]) {
	var last T
	if s.isHalted { //alloc:rare
		for item := range s.each {
			last = item
		}
	}
	s.other = last
}

//alloc:budget 0
func RareIteratorAssignsInHeader(s *state[T]) {
	var last T
	at := 0
	if s.isHalted { //alloc:rare
		for last = range s.each {
		}
		for s.list[at] = range s.each {
		}
	}
	at += one
	s.list[at-1] = last
}

//alloc:budget 0
func RareIteratorJumps(s *state[T]) {
	for range one { //alloc:bound 1
		if s.isHalted { //alloc:rare
			for item := range s.each {
				defer set(s, item)
				if s.isSame {
					return
				}
				goto end
			}
		}
	}
end:
}

//go:noinline
func first(s *state[T]) (T, bool) {
	if s.isHalted { //alloc:rare
		for item := range s.each {
			return item, true
		}
	}
	return s.value, false
}

//go:noinline
func hasPair(s *state[T]) (isFound bool) {
	if s.isHalted { //alloc:rare
		for item := range s.each {
			for other := range s.each {
				return item == other
			}
		}
	}
	return
}

//alloc:budget 0
func RareIteratorReturns(s *state[T]) { first(s) }

//alloc:budget 0
func RareIteratorReturnsNamed(s *state[T]) { hasPair(s) }
