// Runs programs that never stop growing, with and without definitions that they don't use. The
// calls that they make before memory runs out show how far they got.

import lazygraph { Fault, Options }
import random
import lazygraph/syntax {
  Expr, Program, bind, call, cons, if_else, lambda, let, list, name, number, strict_let,
}
import ./helpers { Mode, machine_in }

// What takes the memory, once a list has been built.
type Growth = stack | graph | both | stack_and_garbage

// `main n xs` adds n cells to the list, and then grows forever.
fn growing(growth: Growth) -> Program {
  var program = Program.new()
  (n, xs, one) = (name("n"), name("xs"), number(1))
  (same, longer) = (call("grow", [xs]), call("grow", [cons(one, xs)]))
  program.function("grow", ["xs"], match growth {
    :stack => same.plus(one)
    :graph => longer
    :both => longer.plus(one)
    :stack_and_garbage => strict_let("unused", call("hidden", [cons(one, xs)]), same.plus(one))
  })

  program.value("hidden", let([], lambda(["x"], name("x"))))
  built = call("main", [n.minus(one), cons(n, xs)])
  program.function("main", ["n", "xs"], if_else(n.equals(number(0)), same, built))
  program
}

type Unused = long_list | long_let | many_parameters | many_values | many_functions

fn add_unused(edit program: Program, unused: Unused, size: Size) {
  names = List.filled_by(size, at => "unused{at}")
  match unused {
    :long_list => program.value("unused", list(List.filled(size, number(1))))
    :long_let => program.value("unused", let(names.map(label => bind(label, number(1))), number(1)))
    :many_parameters => program.value("unused", Expr.lambda(names, number(1)))
    :many_values => for label in names { program.value(label, number(1)) }
    :many_functions => for label in names { program.function(label, ["x"], name("x")) }
  }
}

// `budget` is that of each slice, and may be enough for just one.
data Run { mode: Mode, options: Options, cells: Int, budget: Size }

fn Run.calls_until_full(self, program: Program) -> Int {
  var machine = machine_in(@mode, program, @options)
  {
    value = machine.delay(:global("main"), [:number(@cells), :number(0)])
    while machine.run_slice(value, @budget) is :paused {}
  } catch Fault.out_of_memory {
    return machine.statistics().calls
  }

  panic("it has stopped growing")
}

test "definitions that are never used don't let any program go further" (
  growth: Growth,
  unused: Unused,
  is_optimized: Bool,
  seed: u64,
) {
  set_time_limit(120s)
  var rng = random.new(seed)
  max_words = 500 + rng.below(5000)
  run = Run {
    mode: if is_optimized { :optimized } else { :plain },
    options: Options { max_words, min_headroom_words: u32(rng.below(500)), allows_slices: true },
    cells: rng.below(max_words / 2),
    budget: if rng.chance(0.5) { 1_000_000 } else { 1 + rng.below(500) },
  }

  var larger = growing(growth)
  add_unused(edit larger, unused, size: 1 + rng.below(max_words))
  expect run.calls_until_full(larger) <= run.calls_until_full(growing(growth))
}
