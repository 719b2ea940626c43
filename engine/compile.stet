// Compiles terms to bytecode. Slots are handed out like a stack: a term uses those above `top`, and
// gives them back once its value is in place.

import ../syntax { Constructor, Relation }
import ./bytecode { Bytecode, Distance, Instruction, Object, Op, Operand, Partial, Routine, Slot }
import ./demand { Demands }
import ./partials
import ./resolve { Alternative, Term, Variable }
import ./statistics { Work }
import ./word

// The routine that's being compiled.
type Body {
  instructions: List<Instruction> = [],
  top: Slot = 0,
  work: Work = Work {},
  slots: Map<Variable, Slot> = Map(),

  // While a `let` is compiled, these are its values that have yet to be built, and the instructions
  // that will fill in the references to them.
  unbuilt: Set<Slot> = Set(),
  patches: List<Op> = [],
}

type Compiler {
  code: Bytecode,
  demands: List<Demands>,  // Those of each top-level definition.
  limits_calls: Bool,
  named: Set<Size> = Set(),  // The functions that the current definition has mentioned.
  body: Body = Body {},
}

// Why a routine is entered. A choice is just a part of another routine.
type Role = function | thunk | choice

// Where a term's value goes: into a slot, or to the routine's caller.
type Destination = slot(Slot) | caller

pub fn compile(
  take definitions: List<Term>,
  constructors: [Constructor],
  limits_calls: Bool,
) -> Bytecode {
  values = definitions.count(term => term is not :lambda(_, _))
  found = partials.hoist_partials(edit definitions)
  demands = definitions.map(term => {
    if term is :lambda(parameters, body) { demand.demands_of(parameters, body) } else { Demands {} }
  })

  globals = List.filled_by(definitions.size, position => {
    arity = if definitions[position] is :lambda(parameters, _) { parameters.size } else { 0 }
    word.global(position, arity)
  })

  var compiler = Compiler {
    code: Bytecode.new(constructors, globals, values),
    demands,
    limits_calls,
  }

  compiler.code.routines.grow_to(definitions.size, Routine {})

  for position, term in definitions {
    compiler.code.routines[position] = match term {
      :lambda(parameters, body) => compiler.routine(:function, parameters, [], body)
      else => compiler.routine(:thunk, [], [], term)
    }

    compiler.code.routines[position].names_itself = compiler.named.has(position)
    compiler.named.clear()
  }

  for position, partial in found { compiler.add_partial(position, partial) }

  compiler.code
}

fn Compiler.add_partial(edit self, position: Size, partial: partials.Found) {
  arguments = partial.arguments.map(argument => match argument {
    :constant(value) => value
    :global(other) => @code.globals[other]
    else => panic("the others have been hoisted")
  })

  @code.partials[position] = Partial { routine: partial.routine, arity: partial.arity, arguments }

  // The hoisted thunks still count as this value's work.
  Routine { entry, size, .. } = @code.routines[position]
  for edit instruction in @code.instructions[entry..entry + size] {
    instruction.work.thunks_built += partial.hoisted_thunks
  }
}

fn Compiler.routine(
  edit self,
  role: Role,
  parameters: [Variable],
  captures: [Variable],
  term: Term,
  // The name and the number of a local function that's recursive.
  itself: (Variable, Size)? = none,
) -> Routine {
  outer = replace(edit @body, Body {})
  for variable in captures + parameters { _ = @bind(variable) }
  if role is :function and @limits_calls { @emit(:count_call) }
  @body.work = Work { calls: u32(role is :function), thunks_evaluated: u32(role is :thunk) }
  if itself is some((variable, routine)) {
    slots = captures.map(capture => @body.slots[capture])
    @emit(:build(@bind(variable), :function(routine, parameters.size), slots))
  }

  @evaluate(term, :caller)
  finished = replace(edit @body, outer)
  Routine {
    parameter_count: captures.size + parameters.size,
    size: finished.instructions.size,
    frame_size: finished.instructions.map(instruction => instruction.top).max() else 0,
    names_itself: itself is not none,
    entry: @code.append(finished.instructions),
  }
}

// Compiles a routine that's inside the current one. Returns its number, and the slots that it
// captures, which are just those that it uses. A function doesn't capture its own name, but builds
// itself again. The optimizer then knows what it's calling, and has no need to build anything.
fn Compiler.inner_routine(
  edit self,
  role: Role,
  parameters: [Variable],
  term: Term,
  name: Variable? = none,
) -> (Size, List<Slot>) {
  var mentioned = Set<Variable>()
  term.add_variables(edit mentioned)
  captures = mentioned.keys().filter(variable => variable != name and @body.slots.has(variable))
  number = @code.routines.size
  @code.routines.push(Routine {})
  itself = if name is some(variable) and mentioned.has(variable) {
    (variable, number)
  } else {
    none
  }

  @code.routines[number] = @routine(role, parameters, captures, term, itself)
  (number, captures.map(variable => @body.slots[variable]))
}

// Emits the code that evaluates a term now, so that the destination never gets a thunk.
// allow(may-not-terminate): it recurses over a term, whose depth the resolver has limited.
fn Compiler.evaluate(edit self, term: Term, destination: Destination) {
  top = @body.top
  match term {
    :constant(word) => @produce(destination, target => :constant(target, word))
    :local(variable) => @evaluate_slot(@body.slots[variable], destination)
    :global(_) => {
      target = @target(destination)
      @delay_into(term, target)
      @emit(if destination is :caller { :give(target) } else { :force(target) })
    }
    :arithmetic(operator, left, right) => {
      (first, second) = @operand_pair(left, right)
      @produce(destination, target => :calculate(target, operator, first, second))
    }
    // Branches never meet again, so a choice that isn't the routine's last act gets its own.
    :branch(_, _, _, _, _) | :case(_, _, _) | :fallback(_, _) if destination is :slot(target) => {
      (routine, captures) = @inner_routine(:choice, [], term)
      @emit(:call(target, routine, captures))
    }
    :branch(relation, left, right, if_true, if_false) => {
      @branch(relation, left, right, if_true, if_false)
    }
    :let(variables, values, body) => {
      @delay_together(variables, values)
      @evaluate(body, destination)
    }
    :strict_let(variable, value, body) => {
      @evaluate(value, :slot(@bind(variable)))
      @evaluate(body, destination)
    }
    :call(routine, arguments) => @call(routine, arguments, destination)
    :apply(function, arguments) => @apply(function, arguments, destination)
    :lambda(_, _) | :construct(_, _) => {
      target = @target(destination)
      @delay_into(term, target)
      if destination is :caller { @emit(:give(target)) }
    }
    :case(subject, alternatives, otherwise) => @case(subject, alternatives, otherwise)
    :no_match => @emit(:no_match)
    :error(message) => @emit(:raise(@code.add_text(message)))
    :fallback(first, second) => @fallback(first, second)
    :traced(label, inner) => {
      @emit(:trace(@code.add_text(label)))
      @evaluate(inner, destination)
    }
  }

  @body.top = top
}

fn Compiler.evaluate_slot(edit self, slot: Slot, destination: Destination) {
  :slot(target) = destination else return @emit(:give(slot))
  @emit(:force(slot))
  @emit(:move(target, slot))
}

fn Compiler.call(edit self, routine: Size, arguments: [Term], destination: Destination) {
  @named.add(routine)
  Demands { leading, ignored } = copy @demands[routine]
  var terms = List<read Term>(), evaluated = Map<Size, Slot>()
  for position in leading { terms.push(arguments[position]) }

  // The function can't be left to evaluate any of them, unless it will get them all.
  operands = @operands_in_order(terms, evaluates_all: not ignored.is_empty())
  for order, slot in operands { evaluated[leading[order]] = slot }
  slots = List.filled_by(arguments.size, position => {
    if ignored.has(position) { return @delay(:constant(word.from_number(0))) }
    evaluated.get(position) else @delay(arguments[position])
  })

  @emit(match destination {
    :slot(target) => :call(target, routine, slots)
    :caller => :tail_call(routine, slots)
  })
}

fn Compiler.apply(edit self, function: Term, arguments: [Term], destination: Destination) {
  function_slot = @operand(function)
  slots = arguments.map(argument => @delay(argument))
  target: Slot? = if destination is :slot(slot) { slot } else { none }
  spare = @new_slot()
  for op in bytecode.application(target, function_slot, slots, _ => spare) { @emit(op) }
}

fn Compiler.branch(
  edit self,
  relation: Relation,
  left: Term,
  right: Term,
  if_true: Term,
  if_false: Term,
) {
  top = @body.top
  (first, second) = @operand_pair(left, right)
  test = @emit_placeholder()
  @body.top = top
  work = @body.work
  @evaluate(if_true, :caller)
  @body.work = work
  @body.instructions[test].op = :jump_unless(relation, first, second, @distance_from(test))
  @evaluate(if_false, :caller)
}

// The first part gets a frame of its own, so that a fault can end it and leave this one.
fn Compiler.fallback(edit self, first: Term, second: Term) {
  @code.has_fallbacks = true
  (routine, captures) = @inner_routine(:choice, [], first)
  target = @new_slot()
  @emit(:call(target, routine, captures))
  jump = @emit_placeholder()
  @emit(:give(target))
  @body.top = target
  @body.instructions[jump].op = :on_fault(@distance_from(jump))
  @evaluate(second, :caller)
}

// Each group of arms has a `select`, which goes on to the next one for any other value.
fn Compiler.case(edit self, subject: Term, alternatives: [Alternative], otherwise: Term) {
  slot = @operand(subject)
  groups = neighbors(alternatives.map(alternative => alternative.constructor))
  selects = groups.map(_ => @emit_placeholder())
  (top, work) = (@body.top, @body.work)
  @evaluate(otherwise, :caller)

  for number, group in reverse groups {
    lowest = group.map(position => alternatives[position].constructor).min() else 0
    var distances = List<Distance>()
    for position in group {
      alternative = alternatives[position]
      distances.grow_to(alternative.constructor - lowest + 1, 1)
      distances[alternative.constructor - lowest] = @distance_from(selects[number])
      (@body.top, @body.work) = (top, work)
      fields = alternative.fields.map(field => @bind(field))
      if not fields.is_empty() { @emit(:unpack(slot, fields)) }
      @evaluate(alternative.body, :caller)
    }

    @body.instructions[selects[number]].op = :select(slot, lowest, distances)
  }
}

// Constructors that are further apart than this don't share a table, which would be mostly empty.
const max_table_gap = 64

// Returns the positions of the constructors in each table. There's always one, to evaluate the
// subject.
fn neighbors(constructors: [Size]) -> List<List<Int>> {
  var groups = List<List<Int>>(), group = List<Int>()
  for position in List.filled_by(constructors.size, at => at).sorted_by(at => constructors[at]) {
    if group.last() is some(last) and constructors[position] - constructors[last] > max_table_gap {
      groups.push(group.take())
    }

    group.push(position)
  }

  groups.push(group)
  groups
}

// Leaves room for a jump whose distance isn't known yet, and returns its position.
fn Compiler.emit_placeholder(edit self) -> Size {
  @emit(:halt)
  @body.instructions.size - 1
}

fn Compiler.distance_from(self, position: Size) -> Distance {
  Distance(@body.instructions.size - position)
}

// Returns a slot for an instruction that needs the term's value. A name may be left as a thunk,
// since the instruction will evaluate it.
fn Compiler.operand(edit self, term: Term) -> Slot {
  if is_atom(term) { return @delay(term) }
  slot = @new_slot()
  @evaluate(term, :slot(slot))
  slot
}

// Returns an operand for each term, and keeps their evaluation in order. The instruction or
// function that gets them will evaluate any thunks from first to last, but that's too late for a
// name that comes before a term that's evaluated here.
fn Compiler.operands_in_order(
  edit self,
  terms: [read Term],
  evaluates_all: Bool = false,
) -> List<Slot> {
  last_evaluated = terms.find_last_where(term => not is_atom(term)) else -1
  var slots = List<Slot>()
  for position, term in terms {
    slot = @operand(term)
    if is_name(term) and (evaluates_all or position < last_evaluated) { @emit(:force(slot)) }
    slots.push(slot)
  }

  slots
}

fn Compiler.operand_pair(edit self, left: Term, right: Term) -> (Slot, Operand) {
  if right is :constant(value) and word.is_number(value) { return (@operand(left), :number(value)) }
  slots = @operands_in_order([left, right])
  (slots[0], :slot(slots[1]))
}

fn is_name(term: Term) -> Bool { term is :local(_) | :global(_) }

// An atom can be put in a slot without evaluating or building anything.
fn is_atom(term: Term) -> Bool { is_name(term) or term is :constant(_) }

// Returns a slot that stands for the term, without evaluating any of it.
fn Compiler.delay(edit self, term: Term) -> Slot {
  if term is :local(variable) { return @body.slots[variable] }
  slot = @new_slot()
  @delay_into(term, slot)
  slot
}

fn Compiler.delay_into(edit self, term: Term, target: Slot, name: Variable? = none) {
  match term {
    :constant(value) => {
      if word.tag_of(value) == word.function_tag { @named.add(word.global_position(value)) }
      @emit(:constant(target, value))
    }
    :global(position) => @emit(:constant(target, @code.globals[position]))
    :local(variable) if not @body.unbuilt.has(@body.slots[variable]) => {
      @emit(:move(target, @body.slots[variable]))
    }
    :lambda(parameters, body) => {
      (routine, captures) = @inner_routine(:function, parameters, body, name)
      @build(target, :function(routine, parameters.size), captures)
    }
    :construct(constructor, fields) => {
      @build(target, :data(constructor), fields.map(field => @delay(field)))
    }
    else => {
      (routine, captures) = @inner_routine(:thunk, [], term)
      @build(target, :thunk(routine), captures)
    }
  }
}

// Builds the values of a `let`, which may refer to each other in cycles.
fn Compiler.delay_together(edit self, variables: [Variable], values: [Term]) {
  slots = variables.map(variable => @bind(variable))
  @body.unbuilt.extend(slots)
  for position, value in values {
    @delay_into(value, slots[position], name: variables[position])
    @body.unbuilt.swap_remove(slots[position])
  }

  for patch in @body.patches.take() { @emit(patch) }
}

// A part that doesn't exist yet is stored as a placeholder, and patched in later.
fn Compiler.build(edit self, target: Slot, object: Object, take parts: List<Slot>) {
  for position, slot in parts {
    if @body.unbuilt.has(slot) {
      @emit(:constant(slot, word.placeholder))
      @body.patches.push(:patch(target, position + Int(object is not :data(_)), slot))
    }
  }

  @emit(:build(target, object, parts))
  if object is :thunk(_) { @body.work.thunks_built += 1 }
}

// Emits an instruction that writes a value to a slot, and sends that value to the destination.
fn Compiler.produce(edit self, destination: Destination, op_for: fn(Slot) -> Op) {
  target = @target(destination)
  @emit(op_for(target))
  if destination is :caller { @emit(:give(target)) }
}

fn Compiler.target(edit self, destination: Destination) -> Slot {
  match destination {
    :slot(slot) => slot
    :caller => @new_slot()
  }
}

fn Compiler.bind(edit self, variable: Variable) -> Slot {
  slot = @new_slot()
  @body.slots[variable] = slot
  slot
}

fn Compiler.new_slot(edit self) -> Slot {
  @body.top += 1
  @body.top - 1
}

fn Compiler.emit(edit self, take op: Op) {
  @body.instructions.push(Instruction { op, top: @body.top, work: @body.work })
}
