// Rewrites each routine when it's first needed, by running it on symbols and writing down only what
// has to be left for the processor. Calls are followed into their routines, and an object is only
// built if it outlives the routine or is passed to unknown code.
//
// Nothing is evaluated sooner, later or more often than it would have been, so the faults, the
// traces and the statistics all stay the same.

part residual, specialize

import ../syntax { Operator, Relation }
import ./allocate
import ./bytecode {
  Bytecode, Distance, Instruction, Label, Object, Op, Operand, Partial, Routine, Slot,
}
import ./liveness { Liveness }
import ./statistics { Work }
import ./symbolic { Contents, Frame, Register, State, Symbol }
import ./word { Word }

// A larger routine is run as it was compiled.
const max_source_size = 200
const max_source_slots = 64

// Once a routine has been given this much, no more calls are followed into it.
const max_instructions = 120
const max_steps = 3000
const max_frames = 16
const max_cells = 200

// Nor are they once it's bound to grow this long, counting the paths that are still to be finished.
const max_foreseen = 600

// A routine that's shorter than this has one level of its recursion written out.
const max_unrolled_size = 12

// A branch that's still to be written, and the jump that has to be aimed at it.
data Branch { state: State, finished_work: Work, jump: Size, arm: Arm?, foreseen_size: Int }

data Arm { subject: Symbol, constructor: Size }

// The routine that's being written.
data Draft {
  instructions: List<Instruction> = [],
  register_count: Register = 0,
  steps: Int = 0,
  branches: List<Branch> = [],
}

pub type Optimizer {
  sources: List<Routine>,        // The routines as they were compiled.
  variants: Set<State> = Set(),  // How each of the routines after those starts.
  prepared: Set<Size> = Set(),
  liveness: Liveness,
  draft: Draft = Draft {},
  state: State = State {},        // It has no frames once the current path has ended.
  finished_work: Work = Work {},  // What the frames that have ended on this path did.
}

pub fn Optimizer.new(code: Bytecode) -> Optimizer {
  Optimizer { sources: code.routines, liveness: Liveness.new() }
}

// Gives a routine its final entry.
pub fn Optimizer.prepare(edit self, edit code: Bytecode, routine: Size) {
  is_variant = routine >= @sources.size
  if not @prepared.add(routine) or not (is_variant or @is_small(routine)) { return }
  @state = if is_variant {
    @variants.key_at(routine - @sources.size)
  } else {
    @plain_start(routine)
  }

  (@draft, @finished_work) = (Draft { register_count: Register(@state.parameter_count) }, Work {})
  loop {
    while not @state.frames.is_empty() { @step(code) }
    @resume(code, @draft.branches.pop() else break)
  }

  code.routines.grow_to(@sources.size + @variants.size, Routine {})
  code.routines[routine].entry =
    code.append(allocate.allocate_slots(@draft.instructions, @draft.register_count))
}

fn Optimizer.is_small(self, routine: Size) -> Bool {
  @sources[routine].size <= max_source_size and @sources[routine].frame_size <= max_source_slots
}

fn Optimizer.has_budget(self, code: Bytecode) -> Bool {
  @draft.instructions.size < max_instructions
    and @draft.steps < max_steps
    and @state.cells.size < max_cells
    and @state.frames.size < max_frames
    and @foreseen_size(code) < max_foreseen
}

// About how long the routine will be, if no more calls are followed.
fn Optimizer.foreseen_size(self, code: Bytecode) -> Int {
  @draft.instructions.size
    + source_left(code, @state.frames)
    + @draft.branches.sum(branch => branch.foreseen_size)
}

fn source_left(code: Bytecode, frames: [Frame]) -> Int {
  frames.sum(frame => liveness.reachable_count(code, frame.label))
}

fn Optimizer.step(edit self, code: Bytecode) {
  @draft.steps += 1
  @forget_dead_slots(code)
  match code.instructions[@state.top().label].op {
    :constant(target, value) => @put(target, @constant(code, value))
    :move(target, source) => @put(target, @state.get(source))
    :force(slot) => if not @starts_thunk(code, slot) {
      @force(code, @state.get(slot))
      @state.top().label += 1
    }
    :build(target, object, parts) => @put(target, @build(code, object, @state.get_all(parts)))
    :patch(object, offset, source) => {
      @pass_on(
        code,
        :patch(@register(code, @state.get(object)), offset, @register(code, @state.get(source))),
      )
    }
    :calculate(target, operator, left, right) => @calculate(code, target, operator, left, right)
    :jump_unless(relation, left, right, distance) => @compare(code, relation, left, right, distance)
    :select(subject, lowest, distances) => @select(code, subject, lowest, distances)
    :unpack(subject, targets) => {
      :object(_, parts, _, _) =
        copy @state.cells[@state.get(subject)] else panic("it has been selected")
      for position, target in targets { @state.set(target, parts[position]) }
      @state.top().label += 1
    }
    :call(target, routine, arguments) => {
      // Nothing may come between a call and its `on_fault`, so that branch is budgeted for now.
      if @has_fallback(code) and @outlines_choice(code, extra_branches: 1) { return }
      @call(code, routine, @state.get_all(arguments), target)
    }
    :on_fault(distance) => {
      @add_branch(code, distance, arm: none)
      @pass_on(code, :on_fault(0))
    }
    :tail_call(routine, arguments) => @call(code, routine, @state.get_all(arguments), target: none)
    :apply(_, function, _, remaining) => @apply(code, function, remaining)
    :tail_apply(function, _) => @apply(code, function, remaining: 1)
    :give(slot) => @give(code, @state.get(slot))
    :count_call => @pass_on(code, :count_call)
    :trace(label) => @pass_on(code, :trace(label))
    :no_match => @end_path(code, :no_match)
    :raise(message) => @end_path(code, :raise(message))
    :halt => panic("no routine halts")
  }
}

fn Optimizer.forget_dead_slots(edit self, code: Bytecode) {
  edit frame = @state.top()
  var slots = List<Symbol>()
  @liveness.visit(code, frame.label, slot => if slot != frame.awaited {
    slots.grow_to(Int(slot) + 1, symbolic.nothing)
    slots[slot] = frame.slots[slot]
  })

  frame.slots = slots
}

fn Optimizer.put(edit self, target: Slot, symbol: Symbol) {
  @state.set(target, symbol)
  @state.top().label += 1
}

fn Optimizer.constant(edit self, code: Bytecode, value: Word) -> Symbol {
  if word.is_thunk(value)
      and code.partials.get(word.global_position(value)) is some(partial)
      and @is_small(partial.routine) {
    return @state.add(:object(:thunk(word.global_position(value)), [], none, []))
  }

  if word.is_thunk(value) {
    return @produce(code, is_evaluated: false, target => :constant(target, value))
  }

  if word.tag_of(value) == word.function_tag and @is_small(word.global_position(value)) {
    function = Object.function(word.global_position(value), word.detail_of(value))
    return @state.add(:object(function, [], none, []))
  }

  @state.add(:constant(value))
}

fn Optimizer.build(edit self, code: Bytecode, object: Object, take parts: List<Symbol>) -> Symbol {
  is_large = object is :thunk(routine) | :function(routine, _) and not @is_small(routine)
  if is_large or parts.any(part => @state.cells[part] == :constant(word.placeholder)) {
    registers = @registers(code, parts)
    return @produce(code, object is not :thunk(_), target => :build(target, object, registers))
  }

  @state.add(:object(object, parts, none, @state.top().ancestry))
}

// If a slot has a virtual thunk, this starts to evaluate it. The instruction then runs again.
fn Optimizer.starts_thunk(edit self, code: Bytecode, slot: Slot) -> Bool {
  symbol = @see_through(code, @state.get(slot))
  if not @state.is_virtual_thunk(symbol) { return false }
  @enter_thunk(code, symbol, updates: [])
  true
}

// If a symbol is a top-level partial function, this returns what it's known to give. Its thunk is a
// real one, and is still evaluated, so that the statistics count it and it needn't be built again.
fn Optimizer.see_through(edit self, code: Bytecode, symbol: Symbol) -> Symbol {
  position = @global_of(code, symbol) else return symbol
  Partial { routine, arity, arguments } = code.partials.get(position) else return symbol
  register = @load(code, code.globals[position])
  @emit(code, :force(register))
  parts = arguments.map(argument => @constant(code, argument))
  function = @state.add(:object(:function(routine, arity), parts, register, []))
  @state.cells[symbol] = :same_as(function)
  function
}

// Returns the position of the top-level definition that a symbol stands for.
fn Optimizer.global_of(self, code: Bytecode, symbol: Symbol) -> Size? {
  :object(:thunk(routine) | :function(routine, _), [], _, _) = @state.cells[symbol] else return none
  if routine < code.globals.size { routine } else { none }
}

fn Optimizer.enter_thunk(edit self, code: Bytecode, thunk: Symbol, take updates: List<Symbol>) {
  :object(:thunk(routine), slots, _, ancestry) =
    replace(edit @state.cells[thunk], :running) else panic("it's a virtual thunk")
  updates.push(thunk)
  @state.frames.push(Frame {
    routine,
    label: @sources[routine].entry,
    slots,
    updates,
    inherited: ancestry.size,
    ancestry,
  })

  if not @has_budget(code) { @outline(code) }
}

// Starts to evaluate the first operand that's a virtual thunk, after any that comes before it.
fn Optimizer.starts_operand(edit self, code: Bytecode, left: Slot, right: Operand) -> Bool {
  if @starts_thunk(code, left) { return true }
  :slot(slot) = right else return false
  if @state.is_virtual_thunk(@state.get(slot)) { @force(code, @state.get(left)) }
  @starts_thunk(code, slot)
}

fn Optimizer.calculate(
  edit self,
  code: Bytecode,
  target: Slot,
  operator: Operator,
  left: Slot,
  right: Operand,
) {
  if @starts_operand(code, left, right) { return }
  (first, second) = @operands(code, left, right, commutes: operator is :plus | :times)
  @put(
    target,
    @produce(code, is_evaluated: true, answer => :calculate(answer, operator, first, second)),
  )
}

// Each extra branch of a choice writes the rest of the frames below again, and may build every
// virtual object again. If that's too much, the frame becomes a call, or the first frame builds its
// objects now.
fn Optimizer.outlines_choice(edit self, code: Bytecode, extra_branches: Int) -> Bool {
  below = @state.frames[..@state.frames.size - 1]
  repeated = source_left(code, below) + @state.virtual_count()
  fits = @foreseen_size(code) + extra_branches * repeated < max_foreseen
  if below.is_empty() {
    if not fits { @hide_objects(code) }
    return false
  }

  if fits and @has_budget(code) { return false }
  @outline(code)
  true
}

fn Optimizer.hide_objects(edit self, code: Bytecode) {
  for slot in 0..@state.top().slots.size {
    symbol = @state.get(Slot(slot))
    if @state.cells[symbol] is :object(..) { @hide(code, symbol) }
  }
}

fn Optimizer.compare(
  edit self,
  code: Bytecode,
  relation: Relation,
  left: Slot,
  right: Operand,
  distance: Distance,
) {
  if @starts_operand(code, left, right) or @outlines_choice(code, extra_branches: 1) { return }
  (first, second) = @operands(code, left, right, commutes: relation is :equals | :differs_from)
  @add_branch(code, distance, arm: none)
  @pass_on(code, :jump_unless(relation, first, second, 0))
}

fn Optimizer.select(edit self, code: Bytecode, slot: Slot, lowest: Size, distances: [Distance]) {
  if @starts_thunk(code, slot) { return }
  subject = @state.get(slot)
  known: Word? = match @state.cells[subject] {
    :constant(value) => value
    :object(object, _, _, _) => object.pointer(0)
    else => none
  }

  if known is some(value) {
    @state.top().label += bytecode.distance_for(value, lowest, distances)
    return
  }

  if @outlines_choice(code, distances.count(distance => distance != 1)) { return }
  register = @register(code, subject)
  @note_evaluated(subject)
  for position, distance in distances {
    if distance != 1 {
      @add_branch(code, distance, Arm { subject, constructor: lowest + position })
    }
  }

  @pass_on(code, :select(register, lowest, List.filled(distances.size, 1)))
}

// How many times a routine may be followed into itself.
fn Optimizer.repeats_allowed(self, routine: Size, is_loop: Bool) -> Int {
  // A helper such as `compose` often turns up inside itself, without any recursion.
  if not @sources[routine].names_itself { return 2 }
  Int(not is_loop and @draft.instructions.size < max_unrolled_size)
}

// Whether the current instruction calls the first part of a fallback. Such a call is never
// followed, since a fault needs a real frame to end, and real thunks to leave itself in.
fn Optimizer.has_fallback(self, code: Bytecode) -> Bool {
  code.instructions[@state.top().label + 1].op is :on_fault(_)
}

// A tail call has no target.
fn Optimizer.call(
  edit self,
  code: Bytecode,
  routine: Size,
  take arguments: List<Symbol>,
  target: Slot?,
) {
  if not @is_small(routine) {
    registers = @registers(code, arguments)
    return @hand_over(code, target, result => match result {
      some(register) => [Op.call(register, routine, registers)]
      none => [Op.tail_call(routine, registers)]
    })
  }

  has_fallback = target is not none and @has_fallback(code)
  var callee = Frame {
    routine,
    label: @sources[routine].entry,
    slots: arguments,
    ancestry: @state.top().ancestry,
  }

  callee.inherited = if target is none { @state.top().inherited } else { callee.ancestry.size }
  is_loop = callee.ancestry[callee.inherited..].has(routine)
  is_recursive =
    callee.ancestry.count(earlier => earlier == routine) > @repeats_allowed(routine, is_loop)
  callee.ancestry.push(routine)
  if target is none {
    callee.updates = @end_frame(code)
  } else {
    @state.top().label += 1
    @state.top().awaited = target
    @forget_dead_slots(code)
  }

  @state.frames.push(callee)
  if is_recursive and is_loop and @can_outline_all(code) {
    @outline(code, frame_count: @state.frames.size)
  } else if is_recursive or has_fallback or not @has_budget(code) {
    @outline(code)
  }
}

fn Optimizer.apply(edit self, code: Bytecode, slot: Slot, remaining: Size) {
  if @starts_thunk(code, slot) { return }
  (function, label) = (@state.get(slot), copy @state.top().label)
  used = if @state.cells[function] is :object(:function(_, arity), _, _, _) {
    min(arity, remaining)
  } else {
    remaining
  }

  arguments =
    List.filled_by(used, offset => @state.get(code.application_at(label + offset).argument))
  target = code.application_at(label + used - 1).target

  :object(:function(routine, arity), captures, _, _) = @state.cells[function] else {
    (callee, registers) = (@register(code, function), @registers(code, arguments))
    spares = List.filled_by(used - 1, _ => @new_register())
    @note_evaluated(function)
    @state.top().label += u32(used - 1)
    return @hand_over(
      code,
      target,
      result => bytecode.application(result, callee, registers, link => spares[link]),
    )
  }

  @state.top().label += u32(used - 1)
  if used == arity { return @call(code, routine, captures + arguments, target) }
  @finished_work.partials_built += 1
  partial = @state.add(:object(:function(routine, arity - used), captures + arguments, none, []))
  if target is some(result) { @put(result, partial) } else { @give(code, partial) }
}

fn Optimizer.give(edit self, code: Bytecode, given: Symbol) {
  symbol = @see_through(code, given)
  if @state.is_virtual_thunk(symbol) {
    return @enter_thunk(code, symbol, updates: @end_frame(code))
  }

  if @state.frames.size == 1 { return @end_path(code, :give(@register(code, symbol))) }
  @force(code, symbol)
  @deliver(symbol, updates: @end_frame(code))
}

// Returns the thunks that were waiting for the frame's result.
fn Optimizer.end_frame(edit self, code: Bytecode) -> List<Symbol> {
  frame = @state.frames.pop() else panic("the path hasn't ended")
  @finished_work = @finished_work.plus(code.instructions[frame.label].work)
  frame.updates
}

// Passes the result of a frame that has ended to the one below it.
fn Optimizer.deliver(edit self, result: Symbol, updates: [Symbol]) {
  for thunk in updates { @state.cells[thunk] = :same_as(result) }
  if @state.top().awaited.take() is some(target) { @state.set(target, result) }
}
