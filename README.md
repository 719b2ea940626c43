# lazygraph

A runtime for lazy functional programs, as a Stet package. SPEC.md says what it's for.
