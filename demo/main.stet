// Defines the endless list of Fibonacci numbers in terms of itself, and uses only its start.

import lazygraph { Machine }
import lazygraph/syntax { Program, apply, arm, call, case, cons, error, lambda, name, number }

fn build() -> Program {
  var program = Program.new()

  // zip_with f (x : xs) (y : ys) = f x y : zip_with f xs ys
  zipped = cons(
    apply(name("f"), [name("x"), name("y")]),
    call("zip_with", [name("f"), name("xs"), name("ys")]),
  )
  with_right = case(name("right"), [arm("Cons", ["y", "ys"], zipped)])
  with_left = case(name("left"), [arm("Cons", ["x", "xs"], with_right)])
  program.function("zip_with", ["f", "left", "right"], with_left)

  program.function("add", ["a", "b"], name("a").plus(name("b")))
  program.function("first_of", ["a", "b"], name("a"))

  // fibonacci = 0 : later, where later = 1 : zip_with add fibonacci later
  sums = call("zip_with", [name("add"), name("fibonacci"), name("later")])
  program.value("fibonacci", cons(number(0), name("later")))
  program.value("later", cons(number(1), sums))

  program.value("careful", call("first_of", [number(1), error("this is never needed")]))
  program.value("circular", name("circular").plus(number(1)))
  program
}

fn main() {
  var machine = Machine.new(build())
  for attempt in ["first", "second"] {
    before = machine.statistics().thunks_evaluated
    start = machine.show(:global("fibonacci"), max_parts: 11)
    work = machine.statistics().thunks_evaluated - before
    Console.print("{start} took {work} thunks the {attempt} time")
  }

  // A Value that the machine returns stays alive until it's released.
  add_two = machine.apply(:global("add"), [:number(2)])
  answer = machine.apply(add_two, [:number(40)])
  Console.print("add 2 is {machine.show(add_two, 1)}, and with 40 it's {machine.show(answer, 1)}")
  machine.release(add_two)
  machine.release(answer)

  for global in ["careful", "circular"] {
    outcome = machine.show(:global(global), max_parts: 1) catch fault { "{fault}" }
    Console.print("{global}: {outcome}")
  }
}
