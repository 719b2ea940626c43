# The engine

This page is for whoever changes the package. The [main README](../README.md) says how to use it, and what's proved.

A program is compiled to *routines* of bytecode, which run on an explicit stack. A *frame* is the part of that stack for one call or thunk. Its *slots* hold the variables, and its *header* says where to return. A *quick form* is a faster version of an instruction, which gives up and leaves any unusual case to the *general* instruction. A *step* runs one of either.

| Files | What they do |
|-|-|
| resolve, demand, compile, bytecode | They check names, and make the bytecode. |
| optimize, symbolic, residual, specialize, allocate | They rewrite a routine when it's first needed, by running it on symbols. They follow calls, make variants for known functions, and fuse a thunk that has one owner into the code that uses it. So `sum (take n (map f (filter p xs)))` becomes one loop. Nothing is evaluated ahead of need. |
| word, frame | They lay out a value and a frame's header. |
| processor, options, running | They hold the state, and run a routine for the host. |
| instructions, calls, thunks | They run any instruction, in every case. A call builds a partial function only if it has too few arguments, and a tail call reuses its frame. |
| fallbacks | It ends frames after a fault, down to the nearest one that's a fallback's first part. |
| quick, fuse, quick_loop | They run the usual case of each instruction, or of two or three at once. |
| host, handles | They build and hold the host's values, and supply its inputs. |
| pausing, paused | They move a paused evaluation's frames to a stack of their own, and back when one of its thunks is needed. |
| memory, collect, liveness | They mark what's reachable and slide it down in place, taking young objects by themselves while that pays. Only the variables that will be read again are kept. |
| meaning, forms, marks, call_terms, thunk_terms, fallback_terms | They define the terms that the claims use, and are never run. |

The claims' terms, the plain interpreter in tests/model.tests, `Auditor`'s walk of the graph and `Rig`'s slow run all repeat some of the engine on purpose. Keep them apart from it, so that one slip can't change both.

The tests in this folder look inside the engine. Those in tests/ use the package as a host would, with a file for each subject, and the scripts in test/ run the largest cases.

## Speed

bench/main.stet times these workloads. They were run on one core of a shared Xeon, whose times vary by about a fifth.

| Workload | Time | Peak memory |
|-|-|-|
| Summing 10 million items of a mapped and filtered endless list | 0.23 s | |
| The first 5,000 primes, by a lazy sieve | 0.11 s | |
| Naive Fibonacci of 35, which is 30 million calls | 0.22 s | |
| Counting the ways to place 11 queens | 0.18 s | |
| Quicksorting 500,000 numbers | 1.2 s | 65 MB |
| Inserting 500,000 numbers into a search tree | 0.84 s | 67 MB |
| 10 million steps of a state monad | 0.07 s | |
| A lazy left fold over 5 million items | 0.15 s | 104 MB |
| A lazy right fold over 5 million items | 0.08 s | 96 MB |
| A host that reads a million items, and applies a function to each | 0.16 s | |

The others take under 15 MB.
