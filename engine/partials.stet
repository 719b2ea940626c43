// Finds the top-level values that only give a function some of its arguments, as `double = scale 2`
// does. The optimizer can see through them if each argument is a constant, so those that are
// functions become top-level definitions too.

import ./resolve { Term }
import ./word

pub data Found {
  routine: Size,
  arity: Size,  // How many arguments are still to come.
  arguments: List<Term>,
  hoisted_thunks: u32,  // How many of the arguments were thunks that the value used to build.
}

// Adds the new definitions at the end, and returns the partial functions by position.
pub fn hoist_partials(edit definitions: List<Term>) -> Map<Size, Found> {
  var partials = Map<Size, Found>(), position: Size = 0
  while position < definitions.size {
    if is_partial(definitions[position]) { partials[position] = hoist(edit definitions, position) }
    position += 1
  }

  partials
}

// allow(may-not-terminate): it recurses over a term, whose depth the resolver has limited.
fn is_partial(term: Term) -> Bool {
  :apply(:constant(function), arguments) = term else return false
  word.tag_of(function) == word.function_tag
    and arguments.size < word.detail_of(function)
    and arguments.all(
      argument => argument is :constant(_) | :global(_) | :lambda(_, _) or is_partial(argument)
    )
}

fn hoist(edit definitions: List<Term>, position: Size) -> Found {
  :apply(:constant(function), given) =
    replace(edit definitions[position], :no_match) else panic("it's partial")
  var arguments = List<Term>(), hoisted_thunks: u32 = 0
  for argument in take given {
    if argument is :constant(_) | :global(_) {
      arguments.push(argument)
    } else {
      arguments.push(:global(definitions.size))
      hoisted_thunks += u32(argument is :apply(_, _))
      definitions.push(argument)
    }
  }

  definitions[position] = :apply(:constant(function), arguments)
  Found {
    routine: word.global_position(function),
    arity: word.detail_of(function) - arguments.size,
    arguments,
    hoisted_thunks,
  }
}
