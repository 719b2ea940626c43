import ../syntax { arm, bind, case, construct, let, name, number, strict_let }

fn resolve_value(take value: Expr) -> Term {
  var program = Program.new()
  program.value("main", value)
  resolve(program).definitions[0]
}

test "a definition can refer to a later one" {
  var program = Program.new()
  program.value("first", name("second"))
  program.value("second", number(2))
  expect resolve(program).definitions == [:global(1), :constant(word.from_number(2))]
}

test "a name has to be defined exactly once" {
  expect resolve_value(number(1).plus(name("x"))) fails :unknown_name("x")

  var program = Program.new()
  program.value("x", number(1))
  program.value("x", number(2))
  expect resolve(program) fails :duplicate_name("x")
}

test "a number has to fit in 63 bits" {
  expect resolve_value(number(each(-(1 << 62), (1 << 62) - 1))) succeeds
  outside = each(-(1 << 62) - 1, 1 << 62, Int.min_value(), Int.max_value())
  expect resolve_value(number(outside)) fails ProgramError.number_out_of_range(outside)
}

test "an expression that's too deep for the host's stack is refused" {
  var total = number(0)
  for _ in 1..max_nesting { total = total.plus(number(1)) }
  expect resolve_value(total) succeeds
  expect resolve_value(total.plus(number(1))) fails :nested_too_deeply
}

test "a variable can't be used outside its scope, or be bound twice at once" {
  expect resolve_value(let([bind("x", number(1))], name("x")).plus(name("x"))) fails :unknown_name(
    "x"
  )
  expect resolve_value(strict_let("x", name("x"), number(1))) fails :unknown_name("x")
  twice = let([bind("x", number(1)), bind("x", number(2))], name("x"))
  expect resolve_value(twice) fails :duplicate_name("x")
}

test "a constructor has to be declared once, and used with all of its fields" {
  expect resolve_value(construct("Leaf")) fails :unknown_constructor("Leaf")
  expect resolve_value(construct("Cons", [number(1)])) fails :wrong_field_count("Cons", 2, 1)
  expect resolve_value(case(number(1), [arm("Nil", ["x"], number(1))])) fails :wrong_field_count(
    "Nil",
    0,
    1,
  )
  empty = arm("Nil", [], number(1))
  expect resolve_value(case(number(1), [empty, empty])) fails :duplicate_name("Nil")

  var program = Program.new()
  program.constructor("Cons", 2)
  expect resolve(program) fails :duplicate_name("Cons")
}
