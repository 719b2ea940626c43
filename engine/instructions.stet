// Runs one instruction, in every case. These *general* instructions stand in whenever the quick
// loop can't go on.
//
// An instruction that stops for want of memory has changed nothing, so it can simply run again.

part of processor

// Why the processor can't take another step.
type Stop =
  | finished
  | needs_quick_form
  | needs_stack
  | needs_heap(words: Int)
  | needs_call
  | needs_input(handle_position: Size)
  | fault(Fault)

inline fn Processor.step(edit self, code: Bytecode) fails Stop {
  spec op = code.instructions[old @next].op

  // An instruction that's waiting for memory can run again. At most it has staged some arguments.
  claim if fails :needs_heap(_) or fails :needs_stack { has_only_staged(old self, self, code) }

  // So can one that's waiting for a call or an input.
  claim if fails :needs_call or fails :needs_input(_) { identical(self, old self) }

  // Nothing runs above the stack's limit, however much room the widest routine has been given.
  claim (fails :needs_stack) == (old @frame > old @stack_limit)

  // Only `count_call` uses up a call or waits for one, and it only waits when none is left.
  claim @calls_left == old @calls_left - Int(succeeds and op is :count_call)
  claim if not fails :needs_stack {
    (fails :needs_call) == (op is :count_call and old @calls_left == 0)
  }

  // When a fallback's first part returns, its second part isn't started.
  claim if not (fails :needs_stack) and op is :on_fault(_) {
    succeeds and identical(self, Processor { ..old self, next: old @next + 1 })
  }

  // Nothing is built but what a `build` names, and partial functions.
  claim @free == old @free or op is :build(..) | :apply(..) | :tail_apply(..)

  // A comparison of two numbers jumps as it should, and a calculation stores its exact answer.
  claim if succeeds and has_numbers(op, old @stack, old @frame) {
    if op is :jump_unless(..) {
      jumps_by(op, @stack, @frame, @next - old @next) and @stack == old @stack
    } else {
      calculates(op, old @stack, @stack, @frame) and @next == old @next + 1
    }
  }

  // Given room, those only fail if there's no exact answer that fits, and then they say why.
  claim if old @frame <= old @stack_limit and has_numbers(op, old @stack, old @frame) {
    match meaning.fault_of(op, old @stack, old @frame) {
      some(:overflow) => fails :fault(:overflow)
      some(_) => fails :fault(:division_by_zero)
      none => succeeds
    }
  }

  if @frame > @stack_limit { fail Stop.needs_stack }
  match code.instructions[@next].op {
    :constant(target, value) => @put(target, value)
    :move(target, source) => @put(target, @slot(source))
    :force(slot) => if word.is_thunk(@slot(slot)) { @force(code, slot) } else { @next += 1 }
    :build(target, object, parts) => @put(target, @build(code, object, parts))
    :patch(object, offset, source) => {
      @overwrite(word.address_of(@slot(object)) + offset, @slot(source))
      @next += 1
    }
    :calculate(target, operator, left, right) => {
      (a, b) = @numbers(code, left, right) else return
      @put(target, calculate(operator, a, b))
    }
    :jump_unless(relation, left, right, distance) => {
      (a, b) = @numbers(code, left, right) else return
      @next += if bytecode.is_satisfied(bytecode.outcomes_for(relation), a, b) {
        1
      } else {
        distance
      }
    }
    :select(subject, lowest, distances) => {
      value = @slot(subject)
      if word.is_thunk(value) { return @force(code, subject) }
      @next += bytecode.distance_for(value, lowest, distances)
    }
    :unpack(subject, targets) => {
      data = @slot(subject)
      for position, target in targets { @stack[@frame + target] = @field(data, position) }
      @next += 1
    }
    :call(target, routine, arguments) => {
      @stage(code, arguments)
      @enter(code, code.routines[routine].entry, arguments.size, frame.for_call(@next + 1, target))
    }
    :on_fault(_) => @next += 1
    :tail_call(routine, arguments) => {
      @stage(code, arguments)
      @enter(code, code.routines[routine].entry, arguments.size, header: none)
    }
    :apply(_, function, _, remaining) => @apply(code, function, remaining)
    :tail_apply(function, _) => @apply(code, function, remaining: 1)
    :give(slot) => if word.is_thunk(@slot(slot)) {
      @give_thunk(code, slot)
    } else {
      @give(code, @slot(slot))
    }
    :count_call => {
      if @calls_left == 0 { fail Stop.needs_call }
      @calls_left -= 1
      @next += 1
    }
    :no_match => fail Stop.fault(:no_match)
    :raise(message) => fail Stop.fault(:error(code.texts[message]))
    :trace(label) => {
      @traced.push(label)
      @next += 1
    }
    :halt => fail Stop.finished
  }
}

// Stores an instruction's result, and goes on to the next instruction.
inline fn Processor.put(edit self, target: Slot, value: Word) {
  @stack[@frame + target] = value
  @next += 1
}

inline fn Processor.build(edit self, code: Bytecode, object: Object, parts: [Slot]) -> Word {
  first_part = Int(object is not :data(_))
  address = @allocate(first_part + parts.size)
  for position, slot in parts { @heap[address + first_part + position] = @slot(slot) }
  if object is :thunk(routine) | :function(routine, _) {
    @heap[address] = code.routines[routine].code_word(parts.size)
  }

  object.pointer(address)
}

// Returns two operands if they're numbers, or else starts to evaluate one. Anything else is only a
// fault once both have been evaluated.
inline fn Processor.numbers(
  edit self,
  code: Bytecode,
  left: Slot,
  right: Operand,
) -> (NumberWord, NumberWord)? {
  (a, b) = (
    @slot(left),
    match right {
      :slot(slot) => @slot(slot)
      :number(number) => number
    },
  )
  if word.is_number(a | b) { return (a, b) }
  if word.is_thunk(a) {
    @force(code, left)
  } else if word.is_thunk(b) and right is :slot(slot) {
    @force(code, slot)
  } else {
    fail Stop.fault(:not_a_number)
  }

  none
}

inline fn calculate(operator: Operator, left: NumberWord, right: NumberWord) -> NumberWord
    fails Stop {
  spec exact = meaning.exact(operator, word.to_number(left), word.to_number(right))

  claim match exact {
    none => fails :fault(:division_by_zero)
    some(number) if word.min_number <= number <= word.max_number =>
      succeeds and word.to_number(result) == number
    else => fails :fault(:overflow)
  }

  answer = match operator {
    :plus => word.sum(left, right)
    :minus => word.difference(left, right)
    :times => word.product(left, right)
    :divided_by | :remainder if right == word.from_number(0) => fail Stop.fault(:division_by_zero)
    :divided_by => word.quotient(left, right)
    :remainder => word.remainder(left, right)
  }

  answer else fail Stop.fault(:overflow)
}
