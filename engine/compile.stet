// Compiles terms to bytecode. Slots are handed out like a stack: a term uses those above `top`, and
// gives them back once its value is in place.

import ../syntax { Operator, Relation }
import ./bytecode {
  Bytecode, Choice, Distance, Instruction, JumpTable, Op, Operands, Routine, Slot,
}
import ./demand
import ./resolve { Alternative, Resolved, Term, Variable }
import ./word

// The routine that's being compiled.
type Body {
  instructions: List<Instruction> = [],
  top: Slot = 0,
  slots: Map<Variable, Slot> = Map(),

  // While a `let` is compiled, these are its values that have yet to be built, and the instructions
  // that will fill in the references to them.
  unbuilt: Set<Slot> = Set(),
  patches: List<Op> = [],
}

type Compiler {
  code: Bytecode,
  demands: List<List<Size>>,  // The leading demands of each top-level definition.
  body: Body = Body {},
}

// Where a term's value goes: into a slot, or to the routine's caller.
type Destination = slot(Slot) | caller

pub fn compile(program: Resolved) -> Bytecode {
  demands = program.definitions.map(term => {
    if term is :lambda(parameters, body) { demand.leading_demands(parameters, body) } else { [] }
  })

  globals = List.filled_by(program.definitions.size, position => {
    arity = if program.definitions[position] is :lambda(parameters, _) {
      parameters.size
    } else {
      0
    }

    word.global(position, arity)
  })

  var compiler = Compiler { code: Bytecode.new(program.constructors, globals), demands }
  compiler.code.routines.grow_to(program.definitions.size, Routine {
    entry: 0,
    arity: 0,
    capture_count: 0,
  })

  for position, term in program.definitions {
    compiler.code.routines[position] = match term {
      :lambda(parameters, body) => compiler.routine(parameters, [], body)
      else => compiler.routine([], [], term)
    }
  }

  compiler.code
}

fn Compiler.routine(
  edit self,
  parameters: [Variable],
  captures: [Variable],
  term: Term,
) -> Routine {
  outer = replace(edit @body, Body {})
  for variable in captures + parameters { _ = @bind(variable) }
  @evaluate(term, :caller)
  finished = replace(edit @body, outer)
  Routine {
    entry: @code.append(finished.instructions),
    arity: u32(parameters.size),
    capture_count: u32(captures.size),
  }
}

// Compiles a routine that's inside the current one. Returns its number, and the slots that it
// captures, which are just those that it uses.
fn Compiler.inner_routine(edit self, parameters: [Variable], term: Term) -> (u32, List<Slot>) {
  var mentioned = Set<Variable>()
  term.add_variables(edit mentioned)
  captures = mentioned.keys().filter(variable => @body.slots.has(variable))
  routine = @routine(parameters, captures, term)
  @code.routines.push(routine)
  (u32(@code.routines.size - 1), captures.map(variable => @body.slots[variable]))
}

// Emits the code that evaluates a term now, so that the destination never gets a thunk.
// allow(may-not-terminate): it recurses over a term, whose depth the resolver has limited.
fn Compiler.evaluate(edit self, term: Term, destination: Destination) {
  top = @body.top
  match term {
    :constant(word) => @produce(destination, target => :constant(target, word))
    :local(variable) => @evaluate_slot(@body.slots[variable], destination)
    :global(_) => {
      target = @target(destination)
      @delay_into(term, target)
      @emit(if destination is :caller { :give(target) } else { :force(target) })
    }
    :arithmetic(operator, left, right) => @arithmetic(operator, left, right, destination)
    :branch(relation, left, right, if_true, if_false) => {
      branch = @emit_test(relation, left, right)
      @body.top = top
      @evaluate(if_true, destination)
      exit = @emit_exit(destination)
      @land(branch)
      @evaluate(if_false, destination)
      if exit is some(jump) { @land(jump) }
    }
    :let(variables, values, body) => {
      @delay_together(variables, values)
      @evaluate(body, destination)
    }
    :strict_let(variable, value, body) => {
      @evaluate(value, :slot(@bind(variable)))
      @evaluate(body, destination)
    }
    :call(routine, arguments) => @call(routine, arguments, destination)
    :apply(function, arguments) => @apply(function, arguments, destination)
    :lambda(_, _) | :construct(_, _) => {
      target = @target(destination)
      @delay_into(term, target)
      if destination is :caller { @emit(:give(target)) }
    }
    :case(subject, alternatives, otherwise) => @case(subject, alternatives, otherwise, destination)
    :no_match => @emit(:no_match)
    :error(message) => @emit(:raise(@code.add_text(message)))
    :traced(label, inner) => {
      @emit(:trace(@code.add_text(label)))
      @evaluate(inner, destination)
    }
  }

  @body.top = top
}

fn Compiler.evaluate_slot(edit self, slot: Slot, destination: Destination) {
  :slot(target) = destination else return @emit(:give(slot))
  @emit(:force(slot))
  @emit(:move(target, slot))
}

fn Compiler.call(edit self, routine: Size, arguments: [Term], destination: Destination) {
  demanded = copy @demands[routine]
  var terms = List<read Term>(), evaluated = Map<Size, Slot>()
  for position in demanded { terms.push(arguments[position]) }
  for order, slot in @operands_in_order(terms) { evaluated[demanded[order]] = slot }
  slots = List.filled_by(
    arguments.size,
    position => evaluated.get(position) else @delay(arguments[position]),
  )
  @emit(match destination {
    :slot(target) => :call(target, u32(routine), @code.add_operands(slots))
    :caller => :tail_call(u32(routine), @tail_arguments(slots))
  })
}

// A tail call copies its arguments to the start of its own frame, from first to last. This saves
// any that an earlier one would overwrite. The copies go above every slot that will be written.
fn Compiler.tail_arguments(edit self, take slots: List<Slot>) -> Operands {
  @body.top = max(@body.top, Slot(slots.size))
  for position in 0..slots.size {
    source = copy slots[position]
    if source < position and slots[source] != source {
      slots[position] = @new_slot()
      @emit(:move(slots[position], source))
    }
  }

  @code.add_operands(slots)
}

fn Compiler.apply(edit self, function: Term, arguments: [Term], destination: Destination) {
  target = @target(destination)
  function_slot = @operand(function)
  slots = arguments.map(argument => @delay(argument))
  operands = @code.add_operands(slots)
  is_tail = destination is :caller
  for op in bytecode.application(target, function_slot, operands, is_tail) { @emit(op) }

  // A tail call only gets here if it had too few arguments.
  if is_tail { @emit(:give(target)) }
}

fn Compiler.case(
  edit self,
  subject: Term,
  alternatives: [Alternative],
  otherwise: Term,
  destination: Destination,
) {
  slot = @operand(subject)
  table = @add_jump_table(alternatives.map(alternative => alternative.constructor))
  select = @body.instructions.size
  @emit(:select(slot, table))
  @evaluate(otherwise, destination)

  top = @body.top
  var exits = List<Size>()
  for alternative in alternatives {
    if @emit_exit(destination) is some(exit) { exits.push(exit) }
    @code.choices[table.start + alternative.constructor - table.lowest] = Choice {
      distance: @distance_from(select),
      field_count: u32(alternative.fields.size),
    }

    for field in alternative.fields { _ = @bind(field) }
    @evaluate(alternative.body, destination)
    @body.top = top
  }

  for exit in exits { @land(exit) }
}

// Adds a table that covers these constructors. Each entry starts out going to the next instruction.
fn Compiler.add_jump_table(edit self, constructors: [Size]) -> JumpTable {
  lowest = constructors.min() else 0
  count = if constructors.max() is some(highest) { highest - lowest + 1 } else { 0 }
  start = @code.choices.size
  @code.choices.grow_by(count, Choice { distance: 1, field_count: 0 })
  JumpTable { lowest: u32(lowest), start: u32(start), count: u32(count) }
}

// Ends one branch of a choice with a jump, for `land` to aim. A branch that returns needs none.
fn Compiler.emit_exit(edit self, destination: Destination) -> Size? {
  if destination is :caller { return none }
  @emit(:jump(0))
  @body.instructions.size - 1
}

// Aims a jump at the next instruction to be emitted.
fn Compiler.land(edit self, jump: Size) {
  distance = @distance_from(jump)
  match edit @body.instructions[jump].op {
    :jump(aim) | :jump_unless(_, _, _, aim) | :jump_unless_constant(_, _, _, aim) => aim = distance
    else => panic("only a jump can land")
  }
}

fn Compiler.distance_from(self, position: Size) -> Distance {
  Distance(@body.instructions.size - position)
}

// Emits a jump that's taken unless the relation holds, for `land` to aim.
fn Compiler.emit_test(edit self, relation: Relation, left: Term, right: Term) -> Size {
  outcomes = bytecode.outcomes_for(relation)
  @emit(
    if small_number(right) is some(constant) {
      :jump_unless_constant(outcomes, @operand(left), constant, 0)
    } else {
      (first, second) = @operand_pair(left, right)
      :jump_unless(outcomes, first, second, 0)
    }
  )

  @body.instructions.size - 1
}

fn Compiler.arithmetic(
  edit self,
  operator: Operator,
  left: Term,
  right: Term,
  destination: Destination,
) {
  if operator is :plus | :minus and small_number(right) is some(constant) {
    slot = @operand(left)
    addend = if operator is :plus { Int(constant) } else { -Int(constant) }
    return @produce(destination, target => :add_constant(target, slot, addend))
  }

  (first, second) = @operand_pair(left, right)
  @produce(destination, target => arithmetic_op(operator, target, first, second))
}

// Returns the word for a number that fits in an instruction.
fn small_number(term: Term) -> i32? {
  if term is :constant(value) and word.is_number(value) { i32.of(value) } else { none }
}

fn arithmetic_op(operator: Operator, target: Slot, left: Slot, right: Slot) -> Op {
  match operator {
    :plus => :add(target, left, right)
    :minus => :subtract(target, left, right)
    :times => :multiply(target, left, right)
    :divided_by => :divide(target, left, right)
    :remainder => :remainder(target, left, right)
  }
}

// Returns a slot for an instruction that needs the term's value. A name may be left as a thunk,
// since the instruction will evaluate it.
fn Compiler.operand(edit self, term: Term) -> Slot {
  if is_atom(term) { return @delay(term) }
  slot = @new_slot()
  @evaluate(term, :slot(slot))
  slot
}

// Returns an operand for each term, and keeps their evaluation in order. The instruction or
// function that gets them will evaluate any thunks from first to last, but that's too late for a
// name that comes before a term that's evaluated here.
fn Compiler.operands_in_order(edit self, terms: [read Term]) -> List<Slot> {
  last_evaluated = terms.find_last_where(term => not is_atom(term)) else -1
  var slots = List<Slot>()
  for position, term in terms {
    slot = @operand(term)
    if is_name(term) and position < last_evaluated { @emit(:force(slot)) }
    slots.push(slot)
  }

  slots
}

fn Compiler.operand_pair(edit self, left: Term, right: Term) -> (Slot, Slot) {
  slots = @operands_in_order([left, right])
  (slots[0], slots[1])
}

fn is_name(term: Term) -> Bool { term is :local(_) | :global(_) }

// An atom can be put in a slot without evaluating or building anything.
fn is_atom(term: Term) -> Bool { is_name(term) or term is :constant(_) }

// Returns a slot that stands for the term, without evaluating any of it.
fn Compiler.delay(edit self, term: Term) -> Slot {
  if term is :local(variable) { return @body.slots[variable] }
  slot = @new_slot()
  @delay_into(term, slot)
  slot
}

fn Compiler.delay_into(edit self, term: Term, target: Slot) {
  match term {
    :constant(word) => @emit(:constant(target, word))
    :global(position) => @emit(:constant(target, @code.globals[position]))
    :local(variable) if not @body.unbuilt.has(@body.slots[variable]) => {
      @emit(:move(target, @body.slots[variable]))
    }
    :lambda(parameters, body) => {
      (routine, captures) = @inner_routine(parameters, body)
      @emit(:build_function(target, routine, @contents(target, captures, first_offset: 1)))
    }
    :construct(constructor, fields) => {
      slots = fields.map(field => @delay(field))
      @emit(:build_data(target, u32(constructor), @contents(target, slots)))
    }
    else => {
      (routine, captures) = @inner_routine([], term)
      @emit(:build_thunk(target, routine, @contents(target, captures, first_offset: 1)))
    }
  }
}

// Builds the values of a `let`, which may refer to each other in cycles.
fn Compiler.delay_together(edit self, variables: [Variable], values: [Term]) {
  slots = variables.map(variable => @bind(variable))
  @body.unbuilt.extend(slots)
  for position, value in values {
    @delay_into(value, slots[position])
    @body.unbuilt.swap_remove(slots[position])
  }

  for patch in @body.patches.take() { @emit(patch) }
}

// Returns the operands for building an object. A value that doesn't exist yet is stored as a zero,
// and patched in later.
fn Compiler.contents(edit self, object: Slot, slots: [Slot], first_offset: u32 = 0) -> Operands {
  for position, slot in slots {
    if @body.unbuilt.has(slot) {
      @emit(:constant(slot, 0))
      @body.patches.push(:patch(object, first_offset + u32(position), slot))
    }
  }

  @code.add_operands(slots)
}

// Emits an instruction that writes a value to a slot, and sends that value to the destination.
fn Compiler.produce(edit self, destination: Destination, op_for: fn(Slot) -> Op) {
  target = @target(destination)
  @emit(op_for(target))
  if destination is :caller { @emit(:give(target)) }
}

fn Compiler.target(edit self, destination: Destination) -> Slot {
  match destination {
    :slot(slot) => slot
    :caller => @new_slot()
  }
}

fn Compiler.bind(edit self, variable: Variable) -> Slot {
  slot = @new_slot()
  @body.slots[variable] = slot
  slot
}

fn Compiler.new_slot(edit self) -> Slot {
  @body.top += 1
  @body.top - 1
}

fn Compiler.emit(edit self, op: Op) { @body.instructions.push(Instruction { op, top: @body.top }) }
