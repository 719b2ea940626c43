# Notes

## Open questions
- Is it right that an evaluation which runs out of calls, and has no room to be paused, fails with `out_of_memory`? The ticket says that it "still fails for too many calls", but also that the memory limit still spoils what it cuts off. So it gets the fault that its thunks will keep, as a slice does.
- Does the settled cost of taking turns at work that's still running include a long `let` in that work? It's taken to. Two different values that take turns at such a thunk move the `let`'s frame on each turn, unless one only returns the other.

## Rules that must always hold
1. Nothing is worked out twice: each thunk is evaluated at most once.
2. What I never need is never worked out, even if it would fail or run forever.
3. A value that needs itself is reported as a loop, and one that only refers to itself, such as an endless list, isn't.
4. I get the same result whether I supply arguments one at a time, together, or in any other groups.
5. A call with all its arguments builds no thunk or partial function for the call.
6. However deep my evaluation goes, it doesn't overflow the host's stack.
7. Reclaiming memory never changes a value that I can still reach, and walking an endless list doesn't fill memory.
8. Limits aside, however I slice my evaluations, take turns among them or delay their inputs, each value gets the answer or fault that it would with no pauses and its inputs supplied first.
9. Pausing never makes anything be worked out twice, and I'm never asked for an input that isn't needed.
10. If I release what I've finished with, feeding in an endless list, or giving up any number of paused evaluations, doesn't fill memory.
11. When the first part of a fallback has a value, I get that value, and the second part isn't evaluated.
12. Memory aside, running out of calls never changes a value's later answer, or makes anything be worked out twice.
13. Definitions that I never use don't let a program go further past the memory limit.

## Other rules
- Rule 2 covers even a harmless `n + 1`. A thunk that only one piece of code can reach may be evaluated in place, without being built.
- Rule 3 covers every value that's needed during its own evaluation, however many other values, inputs or pauses lie between. A function that calls itself forever isn't such a loop.
- Rule 5 is about a call whose value is needed, since one that's delayed has to be a thunk. It allows a copy of a function that already exists. A local function that calls itself builds one on each call, unless it's optimized. A routine that the optimizer has specialized on a function builds one each time that it passes that function to code that it can't see.
- Beware that those copies take room if they're stored. A list with one composed function in each of 400,000 cells takes four times the words when it's optimized, so it can pass a `max_words` that it otherwise wouldn't.
- Beware that a machine doesn't refuse another machine's handle. It may take it for one of its own, and give, supply or release the wrong value.
- Operands are evaluated from left to right, and a function before its arguments. If two parts would fail, the fault is the first one's.
- An operand that isn't a number is only a fault once both operands have been evaluated.
- A `case` with no arm for its value is `no_match`, and so is an `if_else` on anything but True or False.
- A fallback covers every fault but `loop`, `too_many_calls` and `out_of_memory`, whether it's new or one that a thunk has kept. So it covers `input_released`, and never a loop, even one that's wholly inside its first part. An input that hasn't been supplied yet isn't a fault, so the first part waits for it.
- The thunks that a fallback's first part was evaluating keep their fault. A fallback itself counts as neither a call nor a thunk.
- A name can't be given twice in one `let`, parameter list or arm, and a `case` can't have two arms for one constructor.
- A constructor always takes all of its fields. To pass one as a function, wrap it in a `lambda`.
- A thunk that's cut off by `max_words` keeps that fault too, since starting it again would evaluate it twice.
- `max_calls` starts again with each `evaluate` or `apply`, and with each part that `show` evaluates. One that's cut off leaves its thunks paused. If there's no room for them, it fails with `out_of_memory` instead. An `apply` that's evaluating no thunk leaves nothing, and needs no room.
- An `apply` that fails for want of an input or of calls isn't resumed. Calling again is a new call, which enters the function again, though the thunks that it had started carry on from where they stopped.
- A slice is paused when it has entered exactly its budget of functions and needs another. A full call of a top-level function may evaluate arguments, and so wait for an input, before it counts as entered.
- Only the handle that `input` returned can supply that input, and only releasing that handle gives it up. Another handle to it, such as a field that `evaluate` returned, does neither.
- Making a value, or supplying an input with one that may not have been evaluated, takes memory. So it can fail with `out_of_memory`, and then changes nothing.
- Paused work counts toward `max_words` as it did on the stack, with about ten more words for each evaluation, such as each row of a column that's asked from first to last. It's checked when an evaluation pauses too, and can pass the limit by about a quarter before that's noticed.
- The trace grows until the host takes it, and doesn't count toward `max_words`. Nor does the code, which the program's size limits. Each top-level definition counts as one word, but one that isn't used never puts off a check.
- The stack is checked against `max_words` when it grows, and may double before the next check. So together with the graph, it can pass the limit by up to its own size at the last check.
- The stack keeps the largest size that it has had, and going that deep again isn't checked against `max_words` until the next full collection.
- `statistics()` counts the calls, thunks and partial functions of the program as it's written, including those that the optimizer does without. A full call of a top-level function that starts by evaluating some arguments takes no thunks for those, or for any that it ignores. Paused work counts, even once it's given up. A delayed call is one thunk, and an input is none. Only `collections` and `peak_words` depend on how it's run.
- `peak_words` can include old garbage that a full collection hasn't found yet, so it can pass `max_words` without a fault.
