# Notes

## Open questions about the spec
- **Does an unknown cost fail a budget?** The spec only says that it's listed. Here it fails, since the count is meant to be cautious. One in a rare branch is still listed, but doesn't fail.
- **May a "self-contained" package import anything?** Here it may import the standard library, whose calls are unknown costs. Any other import is refused.
- **What if a count depends on a size that the budget doesn't limit?** Here a budget is a formula too, and has to hold whatever the sizes are. So `1 + fills` is over a budget of `100`.

## Rules that must always hold
1. An order never passes through more allocation sites than the formula says, as long as my loop bounds are true and it takes no rare branch.
2. Steps in sequence add, alternatives take the larger count and loops multiply, in whole numbers that never round or wrap.
3. If an entry point passes, its count is within its budget for every size of order.
4. An allocating loop without a bound never passes a budget.
5. A call that can't be resolved is always listed as an unknown cost.
6. When a budget is exceeded, I'm shown the sites that are responsible.
7. An annotation that I misspelled or misplaced is an error, and is never silently ignored.
