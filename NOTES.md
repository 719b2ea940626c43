# Notes

## Rules that must always hold
1. Nothing is worked out twice: each thunk is evaluated at most once, even if it's paused or runs out of calls.
2. What I never need is never worked out, even if it would fail or run forever, and I'm never asked for an input that isn't needed.
3. A value that needs itself is reported as a loop, and one that only refers to itself, such as an endless list, isn't.
4. I get the same result whether I supply arguments one at a time, together, or in any other groups.
5. A call with all its arguments builds no thunk or partial function for the call.
6. However deep my evaluation goes, it doesn't overflow the host's stack.
7. Reclaiming memory never changes a value that I can still reach, and walking an endless list doesn't fill memory.
8. Memory aside, stopping changes no answer. However I slice my evaluations, take turns among them, delay their inputs or run out of calls, each value ends with the answer or fault that it would have with no stops and its inputs supplied first.
9. If I release what I've finished with, feeding in an endless list, or giving up any number of paused evaluations, doesn't fill memory.
10. When the first part of a fallback has a value, I get that value, and the second part isn't evaluated.
11. Definitions that I never use don't let a program go further past the memory limit.

## Other rules
These are the ones that neither SPEC.md nor README.md gives.

### Programs
- A name can't be given twice in one `let`, parameter list or arm, and a `case` can't have two arms for one constructor.
- A constructor always takes all of its fields. To pass one as a function, wrap it in a `lambda`.
- Rule 2 covers even a harmless `n + 1`. A thunk that only one piece of code can reach may be evaluated in place, without being built.
- Rule 3 covers every value that's needed during its own evaluation, however many other values, inputs or pauses lie between. A function that calls itself forever isn't such a loop.
- Rule 5 is about a call whose value is needed, since one that's delayed has to be a thunk. It allows a copy of a function that already exists. A local function that calls itself builds one on each call, unless it's optimized. A routine that the optimizer has specialized on a function builds one each time that it passes that function to code that it can't see.

### Faults
- Operands are evaluated from left to right, and a function before its arguments. If two parts would fail, the fault is the first one's.
- An operand that isn't a number is only a fault once both operands have been evaluated.
- A `case` with no arm for its value is `no_match`, and so is an `if_else` on anything but True or False.
- A fallback treats a fault that a thunk has kept as it does a new one, and the thunks that its first part was evaluating keep theirs.
- A fallback covers `input_released`. An input that hasn't been supplied yet isn't a fault, so the first part waits for it.

### Calls and inputs
- `max_calls` starts again with each `evaluate` or `apply`, and with each part that `show` evaluates.
- An evaluation that runs out of calls, and has no room to be paused, fails with `out_of_memory` instead. An `apply` that's evaluating no thunk leaves nothing, and needs no room.
- A full call of a top-level function may evaluate arguments, and so wait for an input, before it counts as entered.
- Another handle to an input, such as a field that `evaluate` returned, can't supply it, and releasing that handle doesn't give it up.

### Memory
- Making a value, or supplying an input with one that may not have been evaluated, takes memory. So it can fail with `out_of_memory`, and then changes nothing.
- Paused work takes as many words as it did on the stack, and about ten more for each evaluation, such as each row of a column that's asked from first to last. It's checked when an evaluation pauses too, and can pass `max_words` by about a quarter before that's noticed.
- The code doesn't count toward `max_words`, since the program's size limits it. Each top-level definition counts as one word, but one that isn't used never puts off a check.
- The stack is checked when it grows, so together with the graph it can pass `max_words` by up to its own size at the last check. It keeps the largest size that it has had, and going that deep again isn't checked until the next full collection.

### Statistics
- `statistics()` counts the calls, thunks and partial functions of the program as it's written, including those that the optimizer does without. Only `collections` and `peak_words` depend on how it's run.
- A full call of a top-level function that starts by evaluating some arguments takes no thunks for those, or for any that it ignores.
- A delayed call is one thunk, an input is none, and a fallback is neither a call nor a thunk. Paused work counts, even once it's given up.
- `peak_words` can include old garbage that a full collection hasn't found yet, so it can pass `max_words` without a fault.
