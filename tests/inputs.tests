// Tests the values that the host supplies later, and the work that waits for them.

import lazygraph { Fault, Machine, NeedsInput, Options, Value, ValueError }
import lazygraph/syntax { Program, bind, call, cons, let, list, name, number, strict_let, traced }
import ../bench/lists { add_list_functions, on_list }
import ./helpers { Mode, machine_in, sliced_machine, with_count }
import ./programs { add_totals, feed }

fn library() -> Program {
  var program = with_count()
  add_list_functions(edit program)
  program.function("f", ["a", "b", "c"], traced("f", name("a").plus(name("b"))))
  add_totals(edit program)
  program.value("watched", traced("watched", number(7)))
  program
}

test "an evaluation waits for just the inputs that it needs, in order" {
  var machine = sliced_machine(library())
  (i, j, k) = (machine.input(), machine.input(), machine.input())
  sum = machine.delay(:global("f"), [i, j, k])
  expect machine.run_slice(sum, budget: 100) == :waiting(i)
  machine.supply(j, :number(2))
  expect machine.run_slice(sum, budget: 100) == :waiting(i)
  expect machine.evaluate(sum) fails NeedsInput { input: i }
  machine.supply(i, :number(40))
  expect machine.evaluate(sum) == :number(42)
  expect machine.take_trace() == ["f"]
  expect machine.supply(i, :number(1)) fails ValueError.not_an_open_input
  expect machine.evaluate(i) == :number(40)
}

test "values that wait behind each other name the input that's needed now" {
  var machine = sliced_machine(library())
  inputs = List.filled_by(3, _ => machine.input())
  var rows: List<Value> = [:number(0)]
  for at, input in inputs { rows.push(machine.delay(:global("add"), [rows[at], input])) }
  order = each([1, 2, 3], [3, 2, 1], [2, 3, 1])
  for at in order {
    expect machine.run_slice(rows[at], budget: 9) == :waiting(inputs[0])
  }

  // The new input takes the first one's place among the handles.
  machine.supply(inputs[0], :number(5))
  machine.release(inputs[0])
  _ = machine.input()
  for at in order {
    expect machine.run_slice(rows[at], budget: 0)
      == if at == 1 { :finished(:number(5)) } else { :waiting(inputs[1]) }
  }

  machine.release(inputs[1])
  expect machine.evaluate(rows[3]) fails Fault.input_released
}

test "a list can be fed an item at a time" {
  var machine = sliced_machine(library())
  (i, j, k) = (machine.input(), machine.input(), machine.input())
  totals = machine.delay(:global("totals"), [:number(0), i])
  expect machine.run_slice(totals, budget: 100) == :waiting(i)
  machine.supply(i, machine.construct("Cons", [:number(5), j]))
  :finished(:data("Cons", [head, tail])) = machine.run_slice(totals, 100) else panic("not a Cons")
  expect head == :number(5) and machine.run_slice(tail, budget: 100) == :waiting(j)
  machine.supply(j, machine.construct("Cons", [:number(7), k]))
  machine.supply(k, machine.construct("Nil", []))
  expect machine.show(totals, max_parts: 99) == "[5, 12]"
}

test "feeding in a long list doesn't fill memory" {
  var machine = sliced_machine(library(), Options { max_words: 100, min_headroom_words: 100 })
  var input = machine.input()
  var totals = machine.delay(:global("totals"), [:number(0), input])
  for n in 1..=2000 {
    expect machine.run_slice(totals, budget: 100) == :waiting(input)
    input = feed(edit machine, input, n)
    :finished(:data("Cons", [head, tail])) = machine.run_slice(totals, 100) else panic("not a Cons")
    expect head == :number(n * (n + 1) / 2)
    machine.release(replace(edit totals, tail))
  }
}

test "feeding a long list to an evaluation that only ends with it doesn't fill memory" {
  var machine = sliced_machine(library(), Options { max_words: 100, min_headroom_words: 100 })
  var input = machine.input()
  total = machine.delay(:global("sum"), [input])
  for n in 1..=2000 {
    expect machine.run_slice(total, budget: 100) == :waiting(input)
    input = feed(edit machine, input, n)
  }

  machine.supply(input, machine.construct("Nil", []))
  expect machine.evaluate(total) == :number(2000 * 2001 / 2)
}

test "inputs that lead only back to themselves are a loop" {
  var machine = sliced_machine(library(), Options { headroom_percent: 0, min_headroom_words: 0 })
  ring = List.filled_by(each(1, 2, 5), _ => machine.input())
  for at, input in ring { machine.supply(input, ring[(at + 1) % ring.size]) }
  _ = machine.input()  // This brings a collection, which has to get round the ring too.
  for input in ring { expect machine.evaluate(input) fails Fault.loop }
}

test "an input that only refers to itself isn't a loop" {
  var machine = sliced_machine(library())
  k = machine.input()
  machine.supply(k, machine.construct("Cons", [:number(1), k]))
  expect machine.show(k, max_parts: 4) == "[1, 1, 1, ...]"
}

test "a cycle that holds an input only needs it when that part is shown" {
  var program = Program.new()
  cycle = [bind("a", cons(name("x"), name("b"))), bind("b", cons(number(2), name("a")))]
  program.function("ring", ["x"], let(cycle, name("a")))
  var machine = machine_in(each(Mode.all), program)

  // The first input's word is also the placeholder that the cycle is built with.
  input = machine.input()
  ring = machine.apply(:global("ring"), [input])
  expect machine.show(input, max_parts: 0) == "..."
  expect machine.show(ring, max_parts: 1) == "[..., ...]"
  expect machine.show(ring, max_parts: 5) fails NeedsInput { input }
  machine.supply(input, :number(1))
  expect machine.show(ring, max_parts: 5) == "[1, 2, 1, 2, ...]"
}

test "supplying an input evaluates nothing, and may leave it waiting for another" {
  var machine = sliced_machine(library())
  (i, j) = (machine.input(), machine.input())
  machine.supply(i, j)
  expect machine.run_slice(i, budget: 0) == :waiting(j)
  expect machine.supply(i, :number(1)) fails ValueError.not_an_open_input
  machine.supply(j, :global("watched"))
  expect machine.take_trace() == []
  expect machine.run_slice(i, budget: 0) == :finished(:number(7))
  expect machine.statistics().thunks_built == 1 and machine.statistics().thunks_evaluated == 1
}

test "needing an input that was released is a fault, which is kept" {
  var machine = sliced_machine(library())
  input = machine.input()
  counted = machine.delay(:global("count"), [input])
  if each(true, false) {
    expect machine.run_slice(counted, budget: 9) == :waiting(input)
  }

  unneeded = machine.delay(:global("f"), [:number(1), :number(2), input])
  machine.release(input)
  expect machine.supply(input, :number(1)) fails ValueError.released
  _ = machine.input()
  for _ in 0..2 { expect machine.evaluate(counted) fails Fault.input_released }
  expect machine.evaluate(unneeded) == :number(3)
}

test "only the handle that an input was made with supplies it or gives it up" {
  var machine = sliced_machine(library())
  input = machine.input()
  pair = machine.construct("Cons", [input, input])
  :data(_, [first, second]) = machine.evaluate(pair) else panic("not a Cons")
  for other in [first, pair, :number(1), :global("watched"), machine.delay(input, [])] {
    expect machine.supply(other, :number(1)) fails ValueError.not_an_open_input
  }

  machine.release(first)
  expect machine.supply(input, first) fails ValueError.released
  expect machine.run_slice(second, budget: 0) == :waiting(input)
  machine.supply(input, :number(2))
  machine.release(input)
  expect machine.evaluate(second) == :number(2)
}

test "a plain evaluation, call or showing that needs an input spoils nothing, even without slices" {
  var machine = machine_in(each(Mode.all), library(), Options { max_calls: each(none, 12) })
  input = machine.input()
  sum = machine.delay(:global("f"), [machine.delay(:global("count"), [:number(9)]), input, input])
  way = each(0..3)
  for _ in 0..3 {
    match way {
      0 => expect machine.evaluate(sum) fails NeedsInput { input }
      1 => expect machine.apply(:global("add"), [sum, :number(1)]) fails NeedsInput { input }
      else => expect machine.show(machine.construct("Cons", [sum, sum]), 9) fails NeedsInput {
        input,
      }
    }
  }

  machine.supply(input, :number(1))
  expect machine.show(sum, max_parts: 1) == "10"
  expect machine.take_trace() == ["f"]
}

test "a plain call that needed an input never goes on by itself" {
  var program = library()
  program.function("after", ["x"], strict_let("y", name("x"), traced("after", number(0))))
  var machine = sliced_machine(program)
  input = machine.input()
  inner = machine.delay(:global("count"), [input])
  expect machine.apply(:global("after"), [inner]) fails NeedsInput { input }
  machine.supply(input, :number(9))
  expect machine.run_slice(inner, budget: 10) == :finished(:number(9))
  expect machine.take_trace() == []
}

test "asking again and again for an input doesn't fill memory" {
  var machine = sliced_machine(library(), Options { max_words: 100, min_headroom_words: 100 })
  input = machine.input()
  counted = machine.delay(:global("count"), [input])
  for _ in 0..500 {
    for value in [input, counted] {
      expect machine.run_slice(value, budget: 1) == :waiting(input)
    }

    expect machine.apply(:global("add"), [counted, input]) fails NeedsInput { input }
  }
}
