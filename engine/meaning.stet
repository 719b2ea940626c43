// Says what instructions mean: which slots each one uses, and what a comparison and a calculation
// should do, in plain numbers. Other modules are proved against this, and none of it is ever run.

import ../syntax { Operator, Relation }
import ./bytecode { Op, Operand, Slot }
import ./fault { Fault }
import ./word { Word }

pub spec fn relates(relation: Relation, left: Int, right: Int) -> Bool {
  match relation {
    :equals => left == right
    :differs_from => left != right
    :less_than => left < right
    :at_most => left <= right
    :greater_than => left > right
    :at_least => left >= right
  }
}

pub spec fn exact(operator: Operator, left: Int, right: Int) -> Int? {
  match operator {
    :plus => left + right
    :minus => left - right
    :times => left * right
    :divided_by | :remainder if right == 0 => none
    :divided_by => left / right
    :remainder => left % right
  }
}

// The number that an operand stands for, in the frame that begins at `start`.
pub spec fn number_in(stack: [Word], start: Int, operand: Operand) -> Int? {
  value: Word = match operand {
    :slot(slot) => try stack.get(start + slot)
    :number(constant) => constant
  }

  if word.is_number(value) { word.to_number(value) } else { none }
}

// Whether `op` is a comparison or a calculation, and has two numbers to work on.
pub spec fn has_numbers(op: Op, stack: [Word], start: Int) -> Bool {
  op is :jump_unless(_, left, right, _) | :calculate(_, _, left, right)
    and number_in(stack, start, :slot(left)) is not none
    and number_in(stack, start, right) is not none
}

// Whether `op` is a comparison of two numbers that should go on `distance` instructions.
pub spec fn jumps_by(op: Op, stack: [Word], start: Int, distance: Int) -> Bool {
  op is :jump_unless(relation, left, right, otherwise)
    and number_in(stack, start, :slot(left)) is some(a)
    and number_in(stack, start, right) is some(b)
    and distance == if relates(relation, a, b) { 1 } else { otherwise }
}

// Whether `op` is a calculation on two numbers, whose exact answer is in its target afterward.
pub spec fn calculates(op: Op, before: [Word], after: [Word], start: Int) -> Bool {
  op is :calculate(target, operator, left, right)
    and number_in(before, start, :slot(left)) is some(a)
    and number_in(before, start, right) is some(b)
    and exact(operator, a, b) is some(answer)
    and number_in(after, start, :slot(target)) == answer
    and after.size == before.size
    and every position in 0..after.size {
      position == start + target or after[position] == before[position]
    }
}

// The fault that's due, if `op` is a calculation on two numbers.
pub spec fn fault_of(op: Op, stack: [Word], start: Int) -> Fault? {
  :calculate(_, operator, left, right) = op else return none
  (a, b) = (try number_in(stack, start, :slot(left)), try number_in(stack, start, right))
  answer = exact(operator, a, b) else return :division_by_zero
  if word.min_number <= answer <= word.max_number { none } else { :overflow }
}

pub spec fn reads(op: Op, slot: Slot) -> Bool {
  match op {
    :move(_, source)
      | :force(source)
      | :select(source, _, _)
      | :unpack(source, _)
      | :give(source) => slot == source
    :patch(object, _, source) => slot == object or slot == source
    :apply(_, function, argument, _) | :tail_apply(function, argument) =>
      slot == function or slot == argument
    :calculate(_, _, left, right) | :jump_unless(_, left, right, _) =>
      slot == left or right == :slot(slot)
    :build(_, _, sources) | :call(_, _, sources) | :tail_call(_, sources) => sources.has(slot)
    :constant(..) | :on_fault(_) | :count_call | :no_match | :raise(_) | :trace(_) | :halt => false
  }
}

pub spec fn writes(op: Op, slot: Slot) -> Bool {
  match op {
    :constant(target, _) | :move(target, _) | :build(target, _, _) | :calculate(target, _, _, _) =>
      slot == target
    :call(target, _, _) | :apply(target, _, _, _) => slot == target
    :unpack(_, targets) => targets.has(slot)
    else => false
  }
}

// Whether the next instruction to run in the same frame can be this far on.
pub spec fn can_advance(op: Op, distance: Int) -> Bool {
  match op {
    :tail_call(..) | :tail_apply(..) | :give(_) | :no_match | :raise(_) | :halt => false
    :jump_unless(_, _, _, aim) | :on_fault(aim) => distance == 1 or distance == aim
    :select(_, _, aims) => distance == 1 or any aim in aims { distance == aim }
    else => distance == 1
  }
}
