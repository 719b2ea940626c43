// Compiles terms to bytecode. Slots are handed out like a stack: a term uses those above `top`, and
// gives them back once its value is in place.

import ../syntax { Operator }
import ./bytecode { Bytecode, Instruction, Op, Routine, Slot }
import ./resolve { Resolved, Term }

// The routine that's being compiled.
type Body { instructions: List<Instruction> = [], top: Slot = 0 }

type Compiler { code: Bytecode, body: Body = Body {} }

// Where a term's value goes: into a slot, or to the routine's caller.
type Destination = slot(Slot) | caller

pub fn compile(program: Resolved) -> Bytecode {
  var compiler = Compiler { code: Bytecode.new() }
  for term in program.definitions {
    routine = compiler.routine(term)
    compiler.code.routines.push(routine)
  }

  compiler.code
}

fn Compiler.routine(edit self, term: Term) -> Routine {
  outer = replace(edit @body, Body {})
  @evaluate(term, :caller)
  finished = replace(edit @body, outer)
  Routine { entry: @code.append(finished.instructions) }
}

// Emits the code that evaluates a term now, so that the destination never gets a thunk.
fn Compiler.evaluate(edit self, term: Term, destination: Destination) {
  top = @body.top
  match term {
    :constant(word) => @produce(destination, target => :constant(target, word))
    :global(_) => {
      target = @target(destination)
      @delay_into(term, target)
      @emit(if destination is :caller { :give(target) } else { :force(target) })
    }
    :arithmetic(operator, left, right) => {
      (first, second) = @operand_pair(left, right)
      @produce(destination, target => arithmetic_op(operator, target, first, second))
    }
  }

  @body.top = top
}

fn arithmetic_op(operator: Operator, target: Slot, left: Slot, right: Slot) -> Op {
  match operator {
    :plus => :add(target, left, right)
    :minus => :subtract(target, left, right)
    :times => :multiply(target, left, right)
    :divided_by => :divide(target, left, right)
    :remainder => :remainder(target, left, right)
  }
}

// Returns a slot for an instruction that needs the term's value. A name may be left as a thunk,
// since the instruction will evaluate it.
fn Compiler.operand(edit self, term: Term) -> Slot {
  if is_atom(term) { return @delay(term) }
  slot = @new_slot()
  @evaluate(term, :slot(slot))
  slot
}

// Keeps the order of evaluation from left to right.
fn Compiler.operand_pair(edit self, left: Term, right: Term) -> (Slot, Slot) {
  first = @operand(left)
  if is_name(left) and not is_atom(right) { @emit(:force(first)) }
  (first, @operand(right))
}

fn is_name(term: Term) -> Bool { term is :global(_) }

// An atom can be put in a slot without evaluating or building anything.
fn is_atom(term: Term) -> Bool { is_name(term) or term is :constant(_) }

// Returns a slot that stands for the term, without evaluating any of it.
fn Compiler.delay(edit self, term: Term) -> Slot {
  slot = @new_slot()
  @delay_into(term, slot)
  slot
}

fn Compiler.delay_into(edit self, term: Term, target: Slot) {
  match term {
    :constant(word) => @emit(:constant(target, word))
    :global(position) => @emit(:global(target, u32(position)))
    else => panic("only atoms are delayed")
  }
}

// Emits an instruction that writes a value to a slot, and sends that value to the destination.
fn Compiler.produce(edit self, destination: Destination, op_for: fn(Slot) -> Op) {
  target = @target(destination)
  @emit(op_for(target))
  if destination is :caller { @emit(:give(target)) }
}

fn Compiler.target(edit self, destination: Destination) -> Slot {
  match destination {
    :slot(slot) => slot
    :caller => @new_slot()
  }
}

fn Compiler.new_slot(edit self) -> Slot {
  @body.top += 1
  @body.top - 1
}

fn Compiler.emit(edit self, op: Op) { @body.instructions.push(Instruction { op, top: @body.top }) }
