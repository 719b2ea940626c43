// Makes random plans for a host: a program, and the values that the host makes for it.

import random
import lazygraph/syntax {
  Binding, Program, bind, call, cons, error, if_else, name, number, strict_let, traced,
}
import ./helpers { with_count }

// Each Size is the position of another of the plan's values. Only an input's can be a later one.
pub type Recipe =
  | number(Int)
  | global(Text)
  | call(function: Size, arguments: List<Size>)
  | cons(head: Size, tail: Size)
  | input(supplied: Size?)  // With none, it's released instead.

pub data Plan { program: Program, recipes: List<Recipe> = [] }

fn Plan.add(edit self, take recipe: Recipe) -> Size {
  @recipes.push(recipe)
  @recipes.size - 1
}

// Makes a delayed call for each top-level value, which gets at the others through inputs.
pub fn plan_for(program: Program) -> Plan {
  values = program.definitions.filter(definition => definition.value is not :lambda(_, _))
  var plan = Plan { program }
  inputs = values.map(_ => plan.add(:input(none)))
  for at, definition in values {
    opened = "open_{definition.name}"
    plan.program.value(opened, :lambda(values.map(value => value.name), definition.value))
    plan.recipes[at] = :input(plan.add(:call(plan.add(:global(opened)), inputs)))
    _ = plan.add(:global(definition.name))
  }

  plan
}

// Each of these is the body of a function of `n`, `x` and `y`. It makes about n calls, and uses the
// other two in its own way.
fn links() -> List<Binding> {
  (n, x, y, zero, one) = (name("n"), name("x"), name("y"), number(0), number(1))
  (counted, fewer, is_last) = (call("count", [n]), n.minus(one), n.equals(zero))
  held = call("both", [call("hold", [fewer, x, y]), name("z")])
  [
    bind("sum", counted.plus(x).plus(counted).plus(y)),
    bind("tail", strict_let("z", counted, x)),
    bind("choose", if_else(x.remainder(number(5)).equals(zero), error("five"), y.plus(counted))),
    bind("descend", if_else(is_last, x.plus(y), call("descend", [fewer, x, y]).plus(n))),
    bind("chain", if_else(is_last, x, call("chain", [fewer, traced("link", x.plus(one)), y]))),
    bind("alternate", if_else(is_last, x, call("alternate", [fewer, y, x]))),
    bind("hold", if_else(is_last, x, strict_let("z", cons(n, y), held))),
  ]
}

// These go wrong at various depths, and fall back from their own faults and from those of `x`.
fn links_with_fallbacks() -> List<Binding> {
  (n, x, y, zero, one) = (name("n"), name("x"), name("y"), number(0), number(1))
  (fewer, is_last, second) = (n.minus(one), n.equals(zero), traced("second", y))
  now_and_then = n.divided_by(n.remainder(number(25)))
  retried = call("retry", [fewer, x, y]).plus(now_and_then)
  [
    bind("try", call("count", [n]).plus(x).or_else(second)),
    bind("fall", if_else(is_last, x.divided_by(zero), call("fall", [fewer, x, y]).plus(n))),
    bind("rescue", call("fall", [n, x, y]).or_else(second).plus(call("count", [n]))),
    bind("retry", if_else(is_last, x, retried.or_else(traced("second", n)))),
  ]
}

// Its values share deep work, return each other, and sometimes need each other in a loop.
pub fn random_web(seed: u64, has_fallbacks: Bool = false) -> Plan {
  var plan = Plan { program: with_count() }, rng = random.new(seed), functions = List<Size>()
  both = strict_let("x", name("x"), strict_let("y", name("y"), name("x")))
  plan.program.function("both", ["x", "y"], both)
  for link in if has_fallbacks { links() + links_with_fallbacks() } else { links() } {
    plan.program.function(link.name, ["n", "x", "y"], traced(link.name, link.value))
    functions.push(plan.add(:global(link.name)))
  }

  var numbers = [plan.add(:number(1))].list(), inputs = List<Size>()
  for _ in 0..10 {
    (x, y) = (numbers[rng.below(numbers.size)], numbers[numbers.size - 1])
    match rng.below(8) {
      0 => _ = plan.add(:cons(x, y))
      1 | 2 => {
        input = plan.add(:input(x))
        inputs.push(input)
        numbers.push(input)
      }
      else => {
        (link, n) = (functions[rng.below(functions.size)], plan.add(:number(rng.below(70))))
        numbers.push(plan.add(:call(link, if rng.chance(0.5) { [n, x, y] } else { [n, y, x] })))
      }
    }
  }

  for input in inputs {
    if rng.chance(0.3) {
      plan.recipes[input] = :input(numbers[rng.below(numbers.size)])
    }

    if rng.chance(0.05) { plan.recipes[input] = :input(none) }
  }

  plan
}
