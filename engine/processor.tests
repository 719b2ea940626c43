// `statistics()` counts the program as it's written. These tests look at the heap itself, to see
// what the machine really builds.

import ../syntax {
  Expr, Program, apply, bind, call, if_else, lambda, let, name, number, strict_let,
}
import ../tests/generate { random_program }
import ../tests/helpers { Mode }
import ../tests/mishaps { with_mishaps }
import ../tests/pipelines { random_pipelines }
import ./assembly { Assembly, assemble, pass_call }

// A machine whose insides can be seen. Its heap is large enough never to be collected.
type Rig {
  code: Bytecode,
  globals: Map<Text, Word>,
  processor: Processor,
  thunks_built: Int = 0,  // This is only counted by `run_slowly`.
}

fn Rig.new(mode: Mode, program: Program, max_calls: Size? = none) -> Rig {
  Assembly { code, globals, processor } =
    assemble(mode.program(program), mode.options(Options { max_calls }))
  Rig { code, globals, processor: with_room(processor, words: 1 << 16) }
}

fn with_room(take processor: Processor, words: Address) -> Processor {
  (processor.limit, processor.full_limit, processor.paused_limit) = (words, words, words)
  processor.heap.grow_to(words + heap_slack, 0)
  processor
}

// Applies a function as the host would, with the quick loop or without it.
fn Rig.apply(edit self, function: Word, arguments: [Word], is_quick: Bool = true) -> Word {
  entry = pass_call(edit @processor, edit @code, function, arguments)
  result = if is_quick { @run_quickly(entry) } else { @run_slowly(entry) }
  expect @processor.statistics.collections == 0
  result
}

fn Rig.run_quickly(edit self, entry: Label) -> Word {
  @processor.run(edit @code, entry, calls: @processor.options.call_budget()) catch OutOfCalls(_) {
    fail Fault.too_many_calls
  }
}

// Does what `Processor.run` does, but with only the general instructions.
fn Rig.run_slowly(edit self, entry: Label) -> Word fails Fault {
  edit processor = @processor
  (processor.next, processor.frame) = (entry, first_frame)
  processor.calls_left = processor.options.max_calls else 0
  processor.stack[host_frame] = frame.for_call(halt_label, 0)
  loop {
    if processor.quick.steps[processor.next].quick is :unseen { processor.prepare_next(edit @code) }
    builds_thunk = @code.instructions[processor.next].op is :build(_, :thunk(_), _)
    processor.step(@code) catch stop {
      match stop {
        :finished => {
          result = copy processor.stack[host_frame]
          processor.resume(@code, processor.resumed else return result, result)
        }
        :needs_stack => processor.grow_stack(@code)
        :needs_heap(_) | :needs_quick_form => panic("the rig's heap is too small")
        :needs_input(_) => panic("the rig has no inputs")
        :needs_call => {
          processor.pause(@code)
          fail Fault.too_many_calls
        }
        :fault(fault) => if not processor.unwind(@code, fault) { fail fault }
      }

      continue
    }

    @thunks_built += Int(builds_thunk)
  }
}

// Returns how many words of the heap a call takes, which has to be the same each time.
fn Rig.words_for(edit self, function: Word, arguments: [Word], answer: Int) -> Int {
  words = [true, true, false].map(is_quick => {
    before = copy @processor.free
    expect @apply(function, arguments, is_quick) == word.from_number(answer)
    @processor.free - before
  })

  expect words.all(each_time => each_time == words[0])
  words[0]
}

// These lie on both sides of the sizes that the quick forms and the optimizer care about.
fn arities() -> Size { each(1, 2, 3, 4, 5, 8, 9, 10, 11, 33, 41, 70, 1100) }

// A function that gives its first argument, plus ten times its last.
fn ends(arity: Size) -> Expr {
  last = name("p{arity - 1}").times(number(10))
  :lambda(List.filled_by(arity, position => "p{position}"), name("p0").plus(last))
}

// The arguments are names and numbers, so they need no thunks themselves. `x` will be 7.
fn arguments_for(arity: Size) -> List<Expr> {
  List.filled_by(arity, position => if position == arity - 1 { name("x") } else { number(7) })
}

fn rig_with(arity: Size, take body: Expr) -> Rig {
  var program = Program.new()
  program.value("known", ends(arity))
  program.function("id", ["f"], name("f"))
  program.function("main", ["x", "unknown"], body)
  Rig.new(each(Mode.all), program)
}

fn Rig.words_for_main(edit self, unknown: Word) -> Int {
  @words_for(@globals["main"], [word.from_number(7), unknown], answer: 77)
}

// Puts a call in each kind of place where its value is needed.
fn needed(take expr: Expr) -> Expr {
  each(
    expr,
    expr.plus(number(0)),
    strict_let("y", expr, name("y")),
    if_else(expr.equals(number(77)), expr, number(0)).plus(number(0)),
  )
}

test "a call with all its arguments, or more, takes nothing from the heap" {
  set_time_limit(120s)
  arity = arities()
  arguments = arguments_for(arity)
  whole = each(
    call("known", arguments),
    call("unknown", arguments),
    call("id", [name("unknown")].list() + arguments),
  )
  var rig = rig_with(arity, needed(whole))
  expect rig.words_for_main(rig.globals["known"]) == 0
}

test "the host's call with all its arguments takes nothing from the heap" {
  arity = arities()
  var rig = rig_with(arity, number(0))
  expect rig.words_for(rig.globals["known"], List.filled(arity, word.from_number(7)), answer: 77)
    == 0
}

test "the call that completes a partial function takes nothing from the heap" {
  arity = arities()
  given = each(arity / 2, arity - 1)
  var rig = rig_with(arity, needed(call("unknown", arguments_for(arity - given))))
  before = copy rig.processor.free
  partial = rig.apply(rig.globals["known"], List.filled(given, word.from_number(7)))
  expect rig.processor.free - before == if given == 0 { 0 } else { 1 + given }
  expect rig.words_for_main(partial) == 0
}

test "calling a top-level partial function doesn't build it again for a later use" {
  var program = Program.new()
  program.value("known", ends(2))
  program.value("partial", call("known", [number(7)]))
  program.function("use", ["f"], call("f", [number(7)]))
  both = strict_let("y", call("f", [name("x")]), call("unknown", [name("f")]))
  program.function("main", ["x", "unknown"], let([bind("f", name("partial"))], both))
  var rig = Rig.new(each(Mode.all), program)
  _ = rig.apply(rig.globals["partial"], [])
  expect rig.words_for_main(rig.globals["use"]) == 0
}

test "a local function takes one word to build, however often it's called" {
  arity = arities()
  whole = call("local", arguments_for(arity))
  body = let([bind("local", ends(arity))], whole.plus(whole).minus(whole))
  var rig = rig_with(arity, body)
  expect rig.words_for_main(0) <= 1
}

test "a function's calls of itself take nothing from the heap" {
  n = name("n")
  step = strict_let("n", n.minus(number(1)), call(each("repeat", "unknown"), [n, name("unknown")]))
  var program = Program.new()
  program.function(
    "repeat",
    ["n", "unknown"],
    if_else(n.equals(number(0)), number(77), each(step, step.plus(number(0)))),
  )
  var rig = Rig.new(each(Mode.all), program)
  expect rig.words_for(
    rig.globals["repeat"],
    [word.from_number(100), rig.globals["repeat"]],
    answer: 77,
  ) == 0
}

test "a local function that calls itself builds at most a copy of itself for each call" {
  n = name("n")
  step = strict_let("n", n.minus(number(1)), call("repeat", [n]))
  repeat = lambda(["n"], if_else(n.equals(number(0)), number(77), step))
  var program = Program.new()
  program.function("main", ["x", "unknown"], let([bind("repeat", repeat)], call("repeat", [
    name("x"),
  ])))
  mode = each(Mode.all)
  var rig = Rig.new(mode, program)

  // It has no captures, so a copy is one word. The `let` builds one, and there are eight calls.
  expect rig.words_for_main(0) == match mode {
    :optimized => 0
    :too_large => 1
    :plain => 1 + 8
  }
}

// Evaluates a word down to some depth, and carries on past a field that fails.
fn Rig.describe(edit self, delayed: Word, depth: Int, is_quick: Bool) -> Text {
  value = @apply(delayed, [], is_quick) catch Fault(fault) { return "<{fault}>" }
  if word.is_number(value) { return "{word.to_number(value)}" }
  if word.tag_of(value) != word.data_tag { return "function" }
  count = if depth == 0 { 0 } else { @code.constructors[word.detail_of(value)].field_count }
  fields = List.filled_by(count, at => @describe(@processor.field(value, at), depth - 1, is_quick))
  "{word.detail_of(value)}{fields}"
}

// Runs a program with the quick loop and without it.
fn check_what_is_built(program: Program) {
  for mode in Mode.all {
    var with_loop = Rig.new(mode, program, max_calls: 200)
    var without = Rig.new(mode, program, max_calls: 200)
    for definition in program.definitions {
      value = with_loop.globals[definition.name]
      expect with_loop.describe(value, depth: 4, is_quick: true)
        == without.describe(value, depth: 4, is_quick: false)
      expect with_loop.processor.traced == without.processor.traced
      expect with_loop.processor.free == without.processor.free
    }

    // The top-level values are counted, though they're never built, and so are hoisted thunks.
    written = with_loop.processor.totals(with_loop.code).thunks_built - with_loop.code.value_count
    expect without.thunks_built <= written
    if mode is :plain and with_loop.code.partials.is_empty() {
      expect without.thunks_built == written
    }
  }
}

test "no program builds more thunks than it's written with, in the quick loop or out of it" (
  seed: u64,
) {
  check_what_is_built(random_program(seed))
  check_what_is_built(random_pipelines(seed))
  check_what_is_built(with_mishaps(random_program(seed), seed))
}

test "many programs build no more thunks than they're written with" {
  set_time_limit(120s)
  for seed in 0..200 { check_what_is_built(random_program(u64(seed))) }
  for seed in 0..50 { check_what_is_built(random_pipelines(u64(seed))) }
}
