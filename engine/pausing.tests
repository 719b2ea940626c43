import ../syntax { Expr, apply, bind, call, case, lambda, let, name, number, strict_let }
import ../tests/helpers { with_count }
import ./compile
import ./resolve { Resolved }

// Evaluates a word, or returns none if that has been paused after this many calls.
fn Processor.run_slice(edit self, edit code: Bytecode, value: Word, calls: Size) -> Word? {
  @pass(0, value)
  @run(edit code, evaluate_label, calls) catch OutOfCalls(_) { return none }
}

test "resuming deep work only brings back the frames that it needs" {
  Resolved { constructors, definitions, .. } = resolve.resolve(with_count())
  var code = compile.compile(definitions, constructors, limits_calls: true)
  var processor = Processor.new(edit code, Options { is_optimized: each(true, false) })
  processor.reserve(code, 3)
  count = copy code.globals[0]
  handle = processor.held.add(processor.new_call(edit code, [count, word.from_number(20_000)]))
  var result: Word? = none
  while result is none {
    result = processor.run_slice(edit code, processor.held.get(handle) else panic("it's held"), 50)
  }

  expect result == word.from_number(20_000)
  expect processor.statistics.peak_words > 10_000 and processor.stack.size < 2 * quick_margin
  expect processor.paused.words_in_use() == 0
}

// Returns a routine of about this many slots, which needs the result of `work`.
fn wide_around(take work: Expr, width: Size) -> Expr {
  names = List.filled_by(width, at => "s{at}")
  (last, result) = (name(names[width - 1]), name("result"))
  body = each(
    last.plus(work),
    work.or_else(last),
    strict_let("result", work, result.plus(last)),
    let([bind("result", work)], result.plus(last)),
    case(work, [], otherwise: last),
  )

  each(
    let(names.map(label => bind(label, number(1))), body),
    apply(Expr.lambda(names, body), List.filled(width, number(1))),
  )
}

test "a slice moves no wide frame that's only waiting for it" {
  set_time_limit(120s)
  var program = with_count()
  wide = wide_around(call("count", [number(100)]), width: each(500, 1100))
  program.value("main", each(wide, apply(lambda(["x"], name("x").plus(number(1))), [wide])))
  Resolved { constructors, definitions, positions } = resolve.resolve(program)
  var code = compile.compile(definitions, constructors, limits_calls: true)
  var processor = Processor.new(edit code, Options { is_optimized: each(true, false) })
  main = copy code.globals[positions["main"]]
  expect processor.run_slice(edit code, main, calls: 3) is none

  // The stack is empty between slices, so whatever is in it afterward was put there by the slice.
  untouched = word.from_number(-7)
  for _ in 0..3 {
    processor.stack.fill(untouched)
    expect processor.run_slice(edit code, main, calls: 1) is none
    expect processor.stack.count(value => value != untouched) < 128
  }
}
