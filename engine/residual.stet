// Writes the instructions that the optimizer leaves for the processor.

part of optimize

fn Optimizer.emit(edit self, code: Bytecode, take op: Op) {
  var work = @finished_work
  for frame in @state.frames {
    work = work.plus(code.instructions[frame.label - u32(frame.awaited is not none)].work)
  }

  @draft.instructions.push(Instruction { op, top: 0, work })
}

fn Optimizer.pass_on(edit self, code: Bytecode, take op: Op) {
  @emit(code, op)
  @state.top().label += 1
}

fn Optimizer.end_path(edit self, code: Bytecode, take op: Op) {
  @emit(code, op)
  @state.frames.clear()
}

fn Optimizer.new_register(edit self) -> Register {
  @draft.register_count += 1
  @draft.register_count - 1
}

// Emits an instruction that sets a new register, and returns a symbol for what it holds.
fn Optimizer.produce(
  edit self,
  code: Bytecode,
  is_evaluated: Bool,
  op_for: fn(Register) -> Op,
) -> Symbol {
  register = @new_register()
  @emit(code, op_for(register))
  @state.add(:unknown(register, is_evaluated))
}

fn Optimizer.force(edit self, code: Bytecode, symbol: Symbol) {
  if @state.cells[symbol] is :unknown(register, false) { @emit(code, :force(register)) }
  @note_evaluated(symbol)
}

fn Optimizer.note_evaluated(edit self, symbol: Symbol) {
  if edit @state.cells[symbol] is :unknown(_, is_evaluated) { is_evaluated = true }
}

// Returns the operands for an instruction that's about to evaluate them both.
fn Optimizer.operands(
  edit self,
  code: Bytecode,
  left: Slot,
  right: Operand,
  commutes: Bool,
) -> (Register, Operand) {
  var first = @state.get(left)
  var second = match right {
    :slot(slot) => @state.get(slot)
    :number(value) => @state.add(:constant(value))
  }

  if commutes and @state.cells[first] is :constant(_) { swap(edit first, edit second) }
  @note_evaluated(first)
  @note_evaluated(second)
  register = @register(code, first)
  if @state.cells[second] is :constant(value) and word.is_number(value) {
    return (register, :number(value))
  }

  (register, :slot(@register(code, second)))
}

// Sets aside a branch of the jump that's about to be emitted.
fn Optimizer.add_branch(edit self, code: Bytecode, distance: Distance, arm: Arm?) {
  var state = copy @state
  state.top().label += distance
  @draft.branches.push(Branch {
    foreseen_size: source_left(code, state.frames) + state.virtual_count(),
    state,
    finished_work: @finished_work,
    jump: @draft.instructions.size,
    arm,
  })
}

fn Optimizer.resume(edit self, code: Bytecode, take branch: Branch) {
  distance = Distance(@draft.instructions.size - branch.jump)
  match edit @draft.instructions[branch.jump].op {
    :jump_unless(_, _, _, aim) | :on_fault(aim) => aim = distance
    :select(_, lowest, distances) =>
      distances[(branch.arm else panic("it's an arm")).constructor - lowest] = distance
    else => panic("only a jump has branches")
  }

  (@state, @finished_work) = (take branch.state, branch.finished_work)
  Arm { subject, constructor } = branch.arm else return
  register = @register(code, subject)
  fields = List.filled_by(code.constructors[constructor].field_count, _ => @new_register())
  if not fields.is_empty() { @emit(code, :unpack(register, fields)) }
  parts = fields.map(field => @state.add(:unknown(field, false)))
  @state.cells[subject] = :object(:data(constructor), parts, register, [])
}

// Emits a call that won't be followed, for the current instruction. It's given no register for its
// result if it can be a tail call.
fn Optimizer.hand_over(
  edit self,
  code: Bytecode,
  target: Slot?,
  ops_for: fn(Register?) -> List<Op>,
) {
  if target is some(slot) { return @put(slot, @emit_call(code, ops_for)) }
  @emit_last_call(code, updates: @end_frame(code), ops_for)
}

// Emits a call whose result is that of a frame that has been taken off.
fn Optimizer.emit_last_call(
  edit self,
  code: Bytecode,
  updates: [Symbol],
  ops_for: fn(Register?) -> List<Op>,
) {
  if not @state.frames.is_empty() { return @deliver(@emit_call(code, ops_for), updates) }
  for op in ops_for(none) { @emit(code, op) }
}

fn Optimizer.emit_call(edit self, code: Bytecode, ops_for: fn(Register?) -> List<Op>) -> Symbol {
  register = @new_register()
  for op in ops_for(register) { @emit(code, op) }
  @state.add(:unknown(register, true))
}

fn Optimizer.registers(edit self, code: Bytecode, symbols: [Symbol]) -> List<Register> {
  symbols.map(symbol => @register(code, symbol))
}

// Returns a register that holds a symbol's word, and builds its object if that's still virtual.
// allow(may-not-terminate): an object's parts are older than it, and one routine makes few.
fn Optimizer.register(edit self, code: Bytecode, unresolved: Symbol) -> Register {
  symbol = @state.resolved(unresolved)
  if @global_of(code, symbol) is some(position) { return @load(code, code.globals[position]) }
  match copy @state.cells[symbol] {
    :unknown(register, _) | :object(_, _, some(register), _) => register
    :constant(value) => @load(code, value)
    :object(:data(constructor), parts, none, _) => {
      @emit_build(code, symbol, :data(constructor), @registers(code, parts))
    }
    :object(:function(routine, arity), parts, none, _) => {
      variant = @variant_to_build(code, symbol, routine, arity, parts)
      @emit_build(code, symbol, :function(variant.routine, arity), variant.arguments)
    }
    :object(:thunk(routine), parts, none, _) => {
      variant = @variant_to_build(code, symbol, routine, arity: 0, parts)
      @emit_build(code, symbol, :thunk(variant.routine), variant.arguments)
    }
    :running | :same_as(_) => panic("a virtual thunk can't reach itself")
  }
}

fn Optimizer.emit_build(
  edit self,
  code: Bytecode,
  symbol: Symbol,
  object: Object,
  take parts: List<Register>,
) -> Register {
  // A thunk that has been built is left to the processor, and is never evaluated in place too.
  claim if object is :thunk(_) { @state.cells[symbol] == :unknown(result, false) }

  target = @new_register()
  @emit(code, :build(target, object, parts))
  if object is :thunk(_) { @state.cells[symbol] = :unknown(target, false) }
  if edit @state.cells[symbol] is :object(_, _, register, _) { register = target }
  target
}

// A constant is loaded each time that it's needed, so that it never takes room in a waiting frame.
fn Optimizer.load(edit self, code: Bytecode, value: Word) -> Register {
  register = @new_register()
  @emit(code, :constant(register, value))
  register
}
