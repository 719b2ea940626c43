import ../tests/helpers { with_count }
import ./compile
import ./resolve { Resolved }

test "resuming deep work only brings back the frames that it needs" {
  Resolved { constructors, definitions, .. } = resolve.resolve(with_count())
  var code = compile.compile(definitions, constructors, limits_calls: true)
  var processor = Processor.new(edit code, Options { is_optimized: each(true, false) })
  processor.reserve(code, 3)
  count = copy code.globals[0]
  handle = processor.held.add(processor.new_call(edit code, [count, word.from_number(20_000)]))
  var result: Word? = none
  while result is none {
    result = processor.run_slice(edit code, processor.held.get(handle) else panic("it's held"), 50)
  }

  expect result == word.from_number(20_000)
  expect processor.statistics.peak_words > 10_000 and processor.stack.size < 2 * quick_margin
  expect processor.paused.words_in_use() == 0
}
