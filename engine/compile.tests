import ../syntax { Program, arm, case, name, number }
import ./resolve { Resolved }

const constructor_count = 2000

// Returns how many entries the tables of a `case` have, if it has arms for these constructors.
fn table_size(chosen: [Int]) -> Int {
  var program = Program.new()
  for at in 0..constructor_count { program.constructor("C{at}", 0) }
  program.function("main", ["x"], case(name("x"), chosen.map(at => arm("C{at}", [], number(at)))))
  Resolved { constructors, definitions, .. } = resolve.resolve(program)
  compile(definitions, constructors, limits_calls: false).instructions.sum(instruction => {
    if instruction.op is :select(_, _, distances) { distances.size } else { 0 }
  })
}

const most_for_each_arm = 64

test "a case doesn't pay for the constructors that are declared between its own" {
  expect table_size([0, constructor_count - 1]) <= 2 * most_for_each_arm
}

type Choice = Int where 0 <= it < constructor_count

test "any case's tables are in proportion to its arms" (chosen: Set<Choice>) {
  expect table_size(chosen.map(at => Int(at))) <= chosen.size * most_for_each_arm
}
