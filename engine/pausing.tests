// Looks at the processor's stack, to see which frames a slice brings back.

import ../syntax { Expr, Program, apply, bind, call, case, lambda, let, name, number, strict_let }
import ../tests/helpers { with_count }
import ./assembly { Assembly, assemble }

// Returns an assembly that allows slices, with the optimizer on and then off.
fn assemble_for_slices(program: Program) -> Assembly {
  assemble(program, Options { allows_slices: true, is_optimized: each(true, false) })
}

// Evaluates a word, or returns none if that has been paused after this many calls.
fn run_slice(edit assembly: Assembly, value: Word, calls: Size) -> Word? {
  assembly.processor.pass(0, value)
  assembly.processor.run(edit assembly.code, evaluate_label, calls) catch OutOfCalls(_) {
    return none
  }
}

test "resuming deep work only brings back the frames that it needs" {
  var assembly = assemble_for_slices(with_count())
  assembly.processor.reserve(assembly.code, 3)
  parts: List<Word> = [assembly.globals["count"], word.from_number(20_000)]
  handle = assembly.processor.held.add(assembly.processor.new_call(edit assembly.code, parts))
  var result: Word? = none
  while result is none {
    value = assembly.processor.held.get(handle) else panic("it's held")
    result = run_slice(edit assembly, value, calls: 50)
  }

  processor = assembly.processor
  expect result == word.from_number(20_000)
  expect processor.statistics.peak_words > 10_000 and processor.stack.size < 2 * quick_margin
  expect processor.paused.words_in_use() == 0
}

// Returns a routine of about this many slots, which needs the result of `work`.
fn wide_around(take work: Expr, width: Size) -> Expr {
  names = List.filled_by(width, at => "s{at}")
  (last, result) = (name(names[width - 1]), name("result"))
  body = each(
    last.plus(work),
    work.or_else(last),
    strict_let("result", work, result.plus(last)),
    let([bind("result", work)], result.plus(last)),
    case(work, [], otherwise: last),
  )

  each(
    let(names.map(label => bind(label, number(1))), body),
    apply(Expr.lambda(names, body), List.filled(width, number(1))),
  )
}

test "a slice moves no wide frame that's only waiting for it" {
  set_time_limit(120s)
  var program = with_count()
  wide = wide_around(call("count", [number(100)]), width: each(500, 1100))
  program.value("main", each(wide, apply(lambda(["x"], name("x").plus(number(1))), [wide])))
  var assembly = assemble_for_slices(program)
  main = copy assembly.globals["main"]
  expect run_slice(edit assembly, main, calls: 3) is none

  // The stack is empty between slices, so whatever is in it afterward was put there by the slice.
  untouched = word.from_number(-7)
  for _ in 0..3 {
    assembly.processor.stack.fill(untouched)
    expect run_slice(edit assembly, main, calls: 1) is none
    expect assembly.processor.stack.count(value => value != untouched) < 128
  }
}
