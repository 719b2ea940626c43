# Notes

## Open questions
- SPEC.md says that a call with all its arguments builds no thunk "for the call itself". A call that is itself delayed, such as `g(x)` in `f(g(x))`, has to be a thunk, or it couldn't be skipped. So the rule is taken to be about a call whose value is needed.
- The same rule names only thunks and partial functions, so it's taken to allow a copy of a function that already exists. A local function that calls itself builds one on each call, unless it's optimized. A routine that the optimizer has specialized on a function, even a partial one, builds one each time that it passes that function to code that it can't see. Copies that are stored take room: a list with one composed function in each of 400,000 cells takes four times the words when it's optimized, so it can pass a `max_words` that it otherwise wouldn't. Is that acceptable? The alternative is to always build the function and carry it along, which every specialized loop would pay for.
- Should a machine refuse another machine's handle? Today it may take it for one of its own, and give or release the wrong value. Telling them apart would need an id from the host, or a source of random numbers.
- SPEC.md asks that a value which depends "directly" on itself be reported. Every value that is needed during its own evaluation is reported, however many others lie between. A function that calls itself forever isn't such a loop.
- SPEC.md says that nothing is worked out until it's needed. That's taken to rule out working out even a harmless `n + 1` early, though only the time would show it. A thunk that only one piece of code can reach may be evaluated in place, without being built.

## Rules that must always hold
1. Nothing is worked out twice: each thunk is evaluated at most once.
2. What I never need is never worked out, even if it would fail or run forever.
3. A value that needs itself is reported as a loop, and one that only refers to itself, such as an endless list, isn't.
4. I get the same result whether I supply arguments one at a time, together, or in any other groups.
5. A call with all its arguments builds no thunk or partial function for the call.
6. However deep my evaluation goes, it doesn't overflow the host's stack.
7. Reclaiming memory never changes a value that I can still reach, and walking an endless list doesn't fill memory.

## Other rules
- Operands are evaluated from left to right, and a function before its arguments. If two parts would fail, the fault is the first one's.
- An operand that isn't a number is only a fault once both operands have been evaluated.
- A `case` with no arm for its value is `no_match`, and so is an `if_else` on anything but True or False.
- A name can't be given twice in one `let`, parameter list or arm, and a `case` can't have two arms for one constructor.
- A constructor always takes all of its fields. To pass one as a function, wrap it in a `lambda`.
- A thunk that's cut off by `max_calls` or `max_words` keeps that fault too, since starting it again would evaluate it twice.
- `max_calls` starts again with each `evaluate` or `apply`, and with each part that `show` evaluates.
- The trace grows until the host takes it, and doesn't count toward `max_words`. Nor does the code, which the program's size limits.
- The stack keeps the largest size that it has had, and going that deep again isn't checked against `max_words` until the next full collection.
- `statistics()` counts the calls, thunks and partial functions of the program as it's written, including those that the optimizer does without. A full call of a top-level function that starts by evaluating some arguments takes no thunks for those, or for any that it ignores. Only `collections` and `peak_words` depend on how it's run.
- `peak_words` can include old garbage that a full collection hasn't found yet, so it can pass `max_words` without a fault.
