# Notes

## Open questions
- SPEC.md says that a call with all its arguments builds no thunk "for the call itself". A call that is itself delayed, such as `g(x)` in `f(g(x))`, has to be a thunk, or it couldn't be skipped. So the rule is taken to be about a call whose value is needed.
- SPEC.md asks that a value which depends "directly" on itself be reported. Every value that is needed during its own evaluation is reported, however many others lie between. A function that calls itself forever isn't such a loop.

## Rules that must always hold
1. Nothing is worked out twice: each thunk is evaluated at most once.
2. What I never need is never worked out, even if it would fail or run forever.
3. A value that needs itself is reported as a loop, and one that only refers to itself, such as an endless list, isn't.
4. I get the same result whether I supply arguments one at a time, together, or in any other groups.
5. A call with all its arguments builds no thunk or partial function for the call.
6. However deep my evaluation goes, it doesn't overflow the host's stack.
7. Reclaiming memory never changes a value that I can still reach, and walking an endless list doesn't fill memory.
