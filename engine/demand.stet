// Finds the parameters that a function evaluates before it does anything else that could be
// noticed. A caller can evaluate those arguments itself, in the same order, and save their thunks.
// This is deliberately less than a strictness analysis, which could change which fault is reported.

import ./resolve { Term, Variable }

// Returns the positions of those parameters, in the order that they're evaluated.
pub fn leading_demands(parameters: [Variable], body: Term) -> List<Size> {
  var demands = Demands { parameters: Set.of(parameters) }
  _ = demands.scan(body, is_tail: true)
  demands.found.keys()
}

type Demands { parameters: Set<Variable>, found: Set<Size> = Set() }

// Follows a term's evaluation for as long as it only evaluates parameters. Returns whether that's
// the whole of it, with no chance of a fault, a trace or a choice.
fn Demands.scan(edit self, term: Term, is_tail: Bool = false) -> Bool {
  match term {
    :constant(_) | :lambda(_, _) | :construct(_, _) => return true
    // A parameter that's returned takes over the frame, but its caller would need a new one.
    :local(variable) if not is_tail => {
      position = @parameters.position(variable) else return false
      @found.add(position)
      return true
    }
    :let(_, _, body) => return @scan(body, is_tail)
    :strict_let(_, value, body) => return @scan(value) and @scan(body, is_tail)
    :arithmetic(_, left, right) | :branch(_, left, right, _, _) => _ = @scan(left) and @scan(right)
    :case(first, _, _) | :apply(first, _) => _ = @scan(first)
    :local(_) | :global(_) | :call(_, _) | :no_match | :error(_) | :traced(_, _) => {}
  }

  false
}
