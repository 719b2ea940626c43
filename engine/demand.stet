// Finds the parameters that a function evaluates before it does anything else that could be
// noticed. A caller can evaluate those arguments itself, in the same order, and save their thunks.
// This is deliberately less than a strictness analysis, which could change which fault is reported.

import ./resolve { Term, Variable }

// Both of these hold positions of parameters.
pub data Demands {
  leading: List<Size> = [],  // In the order that they're evaluated.

  // Those whose values don't matter, once the leading ones have been evaluated. The function would
  // let go of them, so a caller that evaluates its arguments mustn't hold them either.
  ignored: Set<Size> = Set(),
}

pub fn demands_of(parameters: [Variable], body: Term) -> Demands {
  var scanner = Scanner { parameters: Set.of(parameters) }
  _ = scanner.scan(body, is_tail: true)
  var demands = Demands { leading: scanner.found.keys() }
  if demands.leading.is_empty() { return demands }
  used = scanner.used_variables(body)
  for position, parameter in parameters {
    if not used.has(parameter) { demands.ignored.add(position) }
  }

  demands
}

type Scanner {
  parameters: Set<Variable>,
  found: Set<Size> = Set(),
  passed: Map<Variable, read Term> = Map(),  // The bindings that the scan has got past.
}

// Follows a term's evaluation for as long as it only evaluates parameters. Returns whether that's
// the whole of it, with no chance of a fault, a trace or a choice.
fn Scanner.scan(edit self, term: Term, is_tail: Bool = false) -> Bool {
  from term

  match term {
    :constant(_) | :lambda(_, _) | :construct(_, _) => return true
    // A parameter that's returned takes over the frame, but its caller would need a new one.
    :local(variable) if not is_tail => {
      position = @parameters.position(variable) else return false
      @found.add(position)
      return true
    }
    :let(variables, values, body) => {
      for position, variable in variables { @passed[variable] = values[position] }
      return @scan(body, is_tail)
    }
    :strict_let(variable, value, body) => if @scan(value) {
      @passed[variable] = value
      return @scan(body, is_tail)
    }
    :arithmetic(_, left, right) | :branch(_, left, right, _, _) => _ = @scan(left) and @scan(right)
    :case(first, _, _) | :apply(first, _) => _ = @scan(first)
    :fallback(_, _) => {}  // A fault in the caller would be outside the fallback.
    :local(_) | :global(_) | :call(_, _) | :no_match | :error(_) | :traced(_, _) => {}
  }

  false
}

// What a passed binding mentions is only used if the binding is.
fn Scanner.used_variables(self, body: Term) -> Set<Variable> {
  skipped = Set.of(@passed.keys())
  var used = Set<Variable>(), next = 0
  body.add_variables(edit used, skipped)
  while next < used.size {
    if @passed.get(used.key_at(next)) is some(value) { value.add_variables(edit used, skipped) }
    next += 1
  }

  used
}
