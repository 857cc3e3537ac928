# Notes

## Rules that must always hold
1. An order's unwaived sites and stated costs never add up to more than the formula says, as long as my loop bounds are true and it takes no rare branch.
2. Steps in sequence add, alternatives take the larger count and loops multiply, in whole numbers that never round or wrap.
3. If an entry point passes, its count is within its budget for every size of order.
4. A loop without a bound never passes a budget if it reaches an unwaived site, or a stated cost that isn't 0.
5. A call that can't be resolved is always listed as an unknown cost, even if it's counted as stated.
6. When a budget is exceeded, I'm shown the sites that are responsible, and there's always at least one.
7. An `//alloc:` comment that I misspelled or misplaced is an error, and is never silently ignored.
8. Unless the report says that alternatives were merged, shortening a count hasn't changed its value at any size.
9. If a skipped file has a budget, the report names that file.
10. Every stated cost and waiver that an entry point relies on is listed under it, even when it passes.
11. A stated cost never replaces the count of code that can be read, and a waiver never covers a call's cost or a second site.
12. A loop that has an `//alloc:bound` is multiplied by that bound, whatever its header says.
13. A bound that's taken from a loop's header is true of every order that takes no rare branch.
14. An entry point that would pass with no bounds taken from headers passes with them, and with the same count.
15. A waiver covers a site of its own line alone, and no waiver, bound or rare mark reaches past a comment that isn't an annotation.
16. A variable that a select's case declares counts as part of that case, if the compiler moves it to the heap.

## Other rules
- An unknown cost fails a budget, unless it's stated or in a rare branch. In a rare branch it's only listed, with just its name, even if it's stated.
- A field or an interface's method is named for the top-level type whose declaration spells it out. So after `type B A` it's still `A.f`. One of a local or unnamed type has no name, and an error's method is `error.Error`.
- A cost covers every unknown call of its name, even if two callees share it, as a local type's `log.Print` and the standard one do.
- A cost may be stated for a call in any function, even one that no entry point reaches. A call that only gives a top-level variable its first value isn't an unknown call.
- A name in a cost's formula means what it does at the top level of that file, whatever hides it where the call is.
- A cost works out to 0 if it's 0 for every size. Such a call is never listed as exceeding a budget or as repeated.
- A stated call or a waived site is listed even in a loop whose bound is 0.
- A waiver's reason is all that follows its second `//`. A second waiver for one line is refused. Sites of one kind at one column are waived together, and listed once, with the outermost one's source.
- A call that's named on a later line of a chain has the sites for its result there too, such as wrapping it in an interface. A call of what another call returned has no name of its own, so on a later line it's listed at its `(`. An unknown call is listed where its chain starts, even if its cost is stated.
- A count is compared with its budget term by term. So `n` is over a budget of `n*n`, and `2 + n` is over `3*n`. It may also fit a weighted average of two of the budget's alternatives, as `a + b` does with `2*max(a, b)`.
- A count keeps no alternative that fits, term by term, within a weighted average of two of its others. If more than 32 are left, for any part of a function, they're merged into one, with the largest coefficient for each term. A budget is never merged, and only loses an alternative that fits within one other.
- A site is responsible if the worst run through it exceeds the budget, in a term that the site adds to. The run has an excess over each of the budget's alternatives, term by term, and one that holds all of another and more is disregarded, as `1 + asks` is beside `1`. An excess is taken only over the budget's own alternatives, and not their averages. That run takes the same path in each iteration of a loop. If only merging put the count over, every site is listed.
- A site's own count and the worst run through it are shortened like any count, so merging can list a site without cause. If a site's count was merged and its entry point's wasn't, its line ends with `; alternatives were merged]`.
- If an entry point has several problems, its verdict is the first of unbounded, over budget and unknown cost. All of them are listed.
- A loop's counter has to be declared alone by its `:=`, and be on the left of its first test. Parentheses make no difference. So `i = 0`, `i, j := 0, 0`, `8 > i`, `i != 8`, `qty > 0 && i < 8` and `i += 1` give no bound.
- A loop that wraps, changes its counter or takes its address needs a written bound even if it's harmless, as one is that skips ahead with a second `i++`, or only reads through `&i`.
- A counter may be a float, if its limits are whole and its type holds every whole number on the way.
- A counter that fails its test at the start gives a bound of 0, whatever the body would do to it. One that's only changed in a rare branch keeps its bound.
- A range over a type parameter's value bounds itself if every type that its constraint lists is an array of one length, or a pointer to one. A range over a constant string doesn't.
- A loop multiplies its worst iteration, even one that returns, and the code after a loop or a rare branch always counts as reachable. So does the target of any jump out of a loop, even a jump in dead code.
- A loop without a bound is fine if it reaches no site, and so is recursion. Recursion can't be given a bound.
- A path that returns or panics is an alternative to the rest of its function. Both sides of `&&` and `||` count, and so do the tests of all of a switch's cases.
- A select's channels, and the values that it may send, count whichever case is chosen. The left side of a receive, and storing or wrapping what's received, are part of their own case.
- A `go` or `defer` statement is charged for its call.
- A variable that's moved to the heap counts where it's declared, even if only a rare branch captures it. A range over a function captures as a closure does, and captures the function's results if it returns any.
- The `v` of a select's `case v := <-c:` is a site if a closure captures it in a loop within the case, or after a label there that a `goto` goes back to. Inlining can bring that about too. So a closure inside another is taken to be in a loop, and so is one after a call that may reach such a label in this package. Other packages aren't searched for one. But a closure is taken as it stands if it's started by `go`, deferred, or assigned to something other than a local variable. Once one of those has captured `v`, the rest of its block makes no difference.
- A local variable that starts as a function literal and never changes is a resolved call. An interface's method never is, even if only one type has it.
- Generic code is counted once for all type arguments, and is a site if it could be for any of them. But a value is only taken to be large if it is for a type argument that the package uses, or that a constraint lists. So it doesn't allow for large type arguments that only other packages use. A captured variable that holds a type parameter's value is always a site.
- A case can't be rare if an ordinary case falls through into it. A rare mark above a case is refused if it's indented further than that case, as part of the one before.
- A waiver, a bound or a rare mark above its code is also refused for a directive in between, such as `//nolint`, for a `/* */` that starts the code's line, and for a comment between a label and its loop. One that follows its code has to be on the same line, where a `/* */` may come first.
- A comment is a misspelled annotation if it starts within two typing slips of one, in any case, as `//Allocs budget 0` does, or with a longer word, as `//allocation:budget 0` does. It's prose if it has a space in that part and goes on as a sentence, as `// alloc budget is tight here` does. But `alloc:` in lower case, a space and then `budget`, `bound` or `rare`, is always refused, as in `// alloc: rare in practice`.
- "Alloc cost" is everyday prose, so with a space it's only taken for a misspelled cost if it goes on as one does: with a dotted name or the name of a top-level function or function variable, and then no sentence. So `// Alloc cost: Submit 0`, with its colon, is prose. With a space, a misspelled waiver has to have the word `waive` or a second `//`.
- An annotation partway through a comment, as in `//nolint //alloc:budget 0`, is refused where it would have applied. Elsewhere it's taken for code that's commented out.
- A package with no budget, or that doesn't compile, is refused. So is a formula that's nested more than 1,000 deep.
- The limit of 256 is on the alternatives that are left once any that fit within another are dropped. So `max(a, b)` added fourteen times has 15. Sums and products are taken from the left, and each step is a part.
- Test files, and files that `go build` leaves out on this machine with cgo off, are skipped along with their annotations. A file that imports `C` is refused, unless its build tags leave it out.
- A skipped file is named even if there are blanks after the `//` of its `//alloc:budget`, since that's a budget too. If the package is refused, it's named on standard error, after the problems.
- A .go file that can't be read, such as a link that leads out of the package's folder, is refused. But it's passed over if it's a test file, or its name starts with `.` or `_`.
