# Notes

## Rules that must always hold
1. An order's unwaived sites and stated costs never add up to more than the formula says, as long as my loop bounds are true and it takes no rare branch. README.md's [known limits](README.md#known-limits) say where Go can still allocate more.
2. Steps in sequence add, alternatives take the larger count and loops multiply, in whole numbers that never round or wrap. Shortening a count doesn't change its value at any size, unless the report says that alternatives were merged.
3. If an entry point passes, its count is within its budget for every size of order.
4. A loop without a bound never passes a budget if it reaches an unwaived site, or a stated cost that isn't 0.
5. A loop that has an `//alloc:bound` is multiplied by that bound, whatever its header says. A bound that's taken from a header is true of every order that takes no rare branch.
6. A call that can't be resolved is always listed as an unknown cost, even if it's counted as stated. Every stated cost and waiver that an entry point relies on is listed under it, even when it passes.
7. When a budget is exceeded, I'm shown the sites that are responsible, and there's always at least one.
8. A stated cost never replaces the count of code that can be read. A waiver covers one site of its own line, and never a call's cost.
9. An `//alloc:` comment that I misspelled or misplaced is an error, and is never silently ignored. No waiver, bound or rare mark reaches past a comment that isn't an annotation.
10. If a skipped file has a budget, the report names that file.
11. A variable that a select's case declares counts as part of that case, if the compiler moves it to the heap.

## Other rules
These are the ones that neither SPEC.md nor README.md gives.

### Packages and files
- A package with no budget, or that doesn't compile, is refused. So is a file that imports `C`, unless its build tags leave it out.
- A .go file that can't be read, such as a link that leads out of the package's folder, is refused. But it's passed over if it's a test file, or its name starts with `.` or `_`.
- None of a skipped file's annotations apply. It's named even if there are blanks after the `//` of its `//alloc:budget`, since that's a budget too. If the package is refused, it's named on standard error, after the problems.

### Where annotations stand
- What parts a waiver, a bound or a rare mark from the code below it includes a directive such as `//nolint`, a `/* */` that starts the code's line, and a comment between a label and its loop. One that follows its code has to be on the same line, where a `/* */` may come first.
- A case can't be rare if an ordinary case falls through into it. A rare mark above a case is refused if it's indented further than that case, as part of the one before.
- An annotation partway through a comment, as in `//nolint //alloc:budget 0`, is refused where it would have applied. Elsewhere it's taken for code that's commented out.

### Misspelled annotations
- A comment is a misspelled annotation if it starts within two typing slips of one, in any case, as `//Allocs budget 0` does, or with a longer word, as `//allocation:budget 0` does. It's prose if it has a space in that part and goes on as a sentence, as `// alloc budget is tight here` does. But `alloc:` in lower case, a space and then `budget`, `bound` or `rare`, is always refused, as in `// alloc: rare in practice`.
- "Alloc cost" is everyday prose, so with a space it's only taken for a misspelled cost if it goes on as one does: with a dotted name or the name of a top-level function or function variable, and then no sentence. So `// Alloc cost: Submit 0`, with its colon, is prose.
- With a space, a misspelled waiver has to have the word `waive` or a second `//`.

### Formulas and counts
- A formula that's nested more than 1,000 deep is refused.
- A written formula, such as a budget, is never merged, and only loses an alternative that fits within one other. The limit of 256 is on those that are left, so `max(a, b)` added fourteen times has 15. Sums and products are taken from the left, and each step is a part.
- The count of each part of a function is shortened, term by term. Merging leaves one alternative, with the largest coefficient for each term.

### Branches
- A path that returns or panics is an alternative to the rest of its function. Both sides of `&&` and `||` count, and so do the tests of all of a switch's cases.
- A select's channels, and the values that it may send, count whichever case is chosen. The left side of a receive, and storing or wrapping what's received, are part of their own case.
- The code after a loop or a rare branch always counts as reachable. So does the target of any jump out of a loop, even a jump in dead code.

### Loops
- A loop multiplies its worst iteration, even one that returns.
- Recursion can't be given a bound. Like a loop, it needs none if it reaches no site.
- A counter has to be declared alone by its `:=`, and be on the left of its first test. Parentheses make no difference. So `i = 0`, `i, j := 0, 0`, `8 > i`, `i != 8`, `qty > 0 && i < 8` and `i += 1` give no bound.
- A counter may be a float, if its limits are whole and its type holds every whole number on the way.
- A counter that wraps, is changed or has its address taken gives no bound even where that's harmless, as it is to skip ahead with a second `i++`, or only to read through `&i`. But one that fails its test at the start gives a bound of 0, whatever the body would do to it.
- A range over a type parameter's value bounds itself if every type that its constraint lists is an array of one length, or a pointer to one. A range over a constant string doesn't.

### Variables and generic code
- A variable that's moved to the heap counts where it's declared, even if only a rare branch captures it. A range over a function captures as a closure does, and captures the function's results if it returns any.
- The `v` of a select's `case v := <-c:` is also a site if a `goto` or inlining may put a closure that captures it in a loop. That's assumed of a closure inside another, of one after a label in the case that a `goto` goes back to, and of one after a call that may reach such a label in this package. But a closure is taken as it stands if it's started by `go`, deferred, or assigned to something other than a local variable. Once one of those has captured `v`, the rest of its block makes no difference. src/reader/received.go says why.
- Generic code is counted once for all type arguments, and is a site if it could be for any of them. But a value is only taken to be large if it is for a type argument that the package uses, or that a constraint lists. A captured variable that holds a type parameter's value is always a site.

### Calls
- A `go` or `defer` statement is charged for its call.
- A local variable that starts as a function literal and never changes is a resolved call. An interface's method never is, even if only one type has it.
- A call that only gives a top-level variable its first value isn't an unknown call.
- A field or an interface's method is named for the top-level type whose declaration spells it out. So after `type B A` it's still `A.f`. One of a local or unnamed type has no name, and an error's method is `error.Error`.

### Stated costs and waivers
- A cost covers every unknown call of its name, even one that no entry point reaches, and even if two callees share the name, as a local type's `log.Print` and the standard one do.
- A name in a cost's formula means what it does at the top level of that file, whatever hides it where the call is.
- A cost works out to 0 if it's 0 for every size. Such a call is never listed as exceeding a budget or as repeated.
- A waiver's reason is all that follows its second `//`. A second waiver for one line is refused.

### Verdicts and responsible sites
- A budget has to hold when a size is 0, so `2 + n` is over `3*n`. A count may fit a weighted average of two of its budget's alternatives, as `a + b` does with `2*max(a, b)`.
- If an entry point has several problems, its verdict is the first of unbounded, over budget and unknown cost. All of them are listed.
- A site is responsible if the worst run through it exceeds the budget, in a term that the site adds to. That run takes the same path in each iteration of a loop. If only merging put the count over, every site is listed.
- A run's excess is taken term by term, only over each of the budget's own alternatives, and not their averages. So under `2*max(asks, bids)`, the run `1 + asks + bids` has the excesses `1 + bids` and `1 + asks`, and its loops are responsible too. An excess that holds all of another and more is disregarded, as `1 + asks` is beside `1`.
- A site's own count and the worst run through it are shortened like any count. If a site's count was merged and its entry point's wasn't, its line ends with `; alternatives were merged]`.

### What's listed, and where
- An unknown call in a rare branch doesn't fail a budget. It's listed with just its name, even if its cost is stated.
- A stated call or a waived site is listed even in a loop whose bound is 0.
- Sites that are waived together are listed once, with the outermost one's source.
- An unknown call is listed where its chain starts, even if its cost is stated.
- A call that's named on a later line of a chain has the sites for its result there too, such as wrapping it in an interface. A call of what another call returned has no name of its own, so on a later line its sites are listed at its `(`.
