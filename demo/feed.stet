// Feeds a program a list, an item at a time, and prints each running total as soon as it's known.

import lazygraph { Machine, Options, Value }
import lazygraph/syntax { Program, arm, call, case, cons, list, name, number, strict_let }

fn build() -> Program {
  var program = Program.new()

  // totals t (x : rest) = u : totals u rest, where u = t + x
  onward = cons(name("u"), call("totals", [name("u"), name("rest")]))
  added = strict_let("u", name("t").plus(name("x")), onward)
  body = case(name("xs"), [arm("Nil", [], list([])), arm("Cons", ["x", "rest"], added)])
  program.function("totals", ["t", "xs"], body)
  program
}

// Supplies an input with an item, and returns a new input for the rest of the list.
fn feed(edit machine: Machine, input: Value, item: Int) -> Value {
  rest = machine.input()
  cell = machine.construct("Cons", [:number(item), rest])
  machine.supply(input, cell)

  // Either of these would keep the whole list from here on in memory.
  machine.release(cell)
  machine.release(input)
  rest
}

// Supplies an input with the end of the list.
fn finish(edit machine: Machine, input: Value) {
  nil = machine.construct("Nil", [])
  machine.supply(input, nil)
  machine.release(nil)
  machine.release(input)
}

fn main() {
  var machine = Machine.new(build(), Options { allows_slices: true })
  var arriving = Deque<Int>()
  for item in [5, 7, 30] { arriving.push_back(item) }

  var input = machine.input()
  var totals = machine.delay(:global("totals"), [:number(0), input])
  loop {
    match machine.run_slice(totals, budget: 100) {
      :paused => {}  // This is where other work would have its turn.
      :waiting(_) => if arriving.pop_front() is some(item) {
        Console.print("feeding {item}")
        input = feed(edit machine, input, item)
      } else {
        finish(edit machine, input)
      }
      :finished(:data("Cons", [total, rest])) => {
        Console.print("the total is {machine.show(total, max_parts: 1)}")
        machine.release(total)
        machine.release(totals)
        totals = rest
      }
      :finished(_) => break
    }
  }

  machine.release(totals)
}
