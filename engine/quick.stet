// The quick forms of instructions. Each does only the usual case of its instruction, with small
// operands of a fixed number, and leaves anything else to the general one at the same label. An
// instruction gets its quick form when it's first reached.

import ../syntax { Operator, Relation }
import ./bytecode { Bytecode, Distance, Instruction, Label, Op, Slot }
import ./frame { Header }
import ./word { Word }

// The quick loop keeps this much room above each frame, so it needs no check of these slots.
pub type Near = u16 where it < frame.near_slots

pub data Move { target: Near, source: Near }

// The most slots or moves that fit in a quick form.
pub const max_operands = 10

pub type Quick =
  | unseen
  | general
  | constant(target: Near, Word)
  | move(Move)
  | force(Near)
  | count_call
  | add(target: Near, left: Near, right: Near)
  | subtract(target: Near, left: Near, right: Near)
  | multiply(target: Near, left: Near, right: Near)
  | divide(target: Near, left: Near, right: Near)
  | remainder(target: Near, left: Near, right: Near)
  | add_number(target: Near, left: Near, right: Word)
  | multiply_by_number(target: Near, left: Near, right: Word)
  | divide_by_number(target: Near, left: Near, right: Word)
  | remainder_by_number(target: Near, left: Near, right: Word)
  // These jump unless the relation holds.
  | if_less(left: Near, right: Near, Distance)
  | if_at_most(left: Near, right: Near, Distance)
  | if_greater(left: Near, right: Near, Distance)
  | if_at_least(left: Near, right: Near, Distance)
  | if_equal(left: Near, right: Near, Distance)
  | if_different(left: Near, right: Near, Distance)
  | if_less_than_number(left: Near, right: Word, Distance)
  | if_greater_than_number(left: Near, right: Word, Distance)
  | if_number(left: Near, right: Word, Distance)
  | if_not_number(left: Near, right: Word, Distance)
  // A call moves its arguments into place, in an order that overwrites none too soon.
  | call_0(Label)
  | call_1(Label, [Move; 1])
  | call_2(Label, [Move; 2])
  | call_3(Label, [Move; 3])
  | call_many(Label, [Move; max_operands], count: u8)
  | tail_call_0(Label)
  | tail_call_1(Label, [Move; 1])
  | tail_call_2(Label, [Move; 2])
  | tail_call_3(Label, [Move; 3])
  | tail_call_4(Label, [Move; 4])
  | tail_call_many(Label, [Move; max_operands], count: u8)
  | give(Near)

pub data Step {
  quick: Quick = :unseen,
  needs: [Near; 2] = [0, 0],  // The slots that it may have to evaluate first.
  header: Header = 0,  // For the frame that it starts. A thunk's slot is still to be filled in.
  exits: Int = 0,  // How many times it has ended its routine.
}

pub data QuickCode {
  steps: List<Step> = [],
  // The label of each step that ends a routine, and of the instruction that has its work.
  exits: List<(Label, Label)> = [],
}

// Gives the instruction at a label its quick form.
pub fn QuickCode.quicken(edit self, code: Bytecode, label: Label) {
  Instruction { op, top, .. } = code.instructions[label]

  // The slot at `top` is for a header, or for a value that's being moved.
  if top >= frame.near_slots {
    @steps[label].quick = :general
    return
  }

  header = match op {
    :call(target, _, _) => frame.for_call(label + 1, target)
    else => frame.for_thunk(label, top, slot: 0)
  }

  @steps[label] = Step {
    quick: quick_form(code, label) else :general,
    needs: needs(op) else [0, 0],
    header,
  }

  if op is :give(_) | :tail_call(_, _) | :tail_apply(_, _) { @exits.push((label, label)) }
}

fn needs(op: Op) -> [Near; 2]? {
  match op {
    :calculate(_, _, left, :slot(right)) | :jump_unless(_, left, :slot(right), _) => [
      try near(left),
      try near(right),
    ]
    :calculate(_, _, slot, _) | :jump_unless(_, slot, _, _) | :force(slot) => [try near(slot); 2]
    else => none
  }
}

fn quick_form(code: Bytecode, label: Label) -> Quick? {
  match code.instructions[label].op {
    :constant(target, value) => :constant(try near(target), value)
    :move(target, source) => :move(Move { target: try near(target), source: try near(source) })
    :force(slot) => :force(try near(slot))
    :count_call => :count_call
    :calculate(target, operator, left, :slot(right)) => {
      calculation(operator, try near(target), try near(left), try near(right))
    }
    :calculate(target, operator, left, :number(right)) => {
      calculation_with_number(operator, try near(target), try near(left), right)
    }
    :jump_unless(relation, left, :slot(right), distance) => {
      comparison(relation, try near(left), try near(right), distance)
    }
    :jump_unless(relation, left, :number(right), distance) => {
      comparison_with_number(relation, try near(left), right, distance)
    }
    :call(target, routine, arguments) => {
      call(code.routines[routine].entry, try moves(arguments, start: target + 1))
    }
    :tail_call(routine, arguments) => {
      tail_call(code.routines[routine].entry, try moves(arguments, start: 0))
    }
    :give(slot) => :give(try near(slot))
    else => none
  }
}

fn near(slot: Int) -> Near? {
  if 0 <= slot < frame.near_slots { u16(slot) } else { none }
}

fn calculation(operator: Operator, target: Near, left: Near, right: Near) -> Quick {
  match operator {
    :plus => :add(target, left, right)
    :minus => :subtract(target, left, right)
    :times => :multiply(target, left, right)
    :divided_by => :divide(target, left, right)
    :remainder => :remainder(target, left, right)
  }
}

fn calculation_with_number(operator: Operator, target: Near, left: Near, right: Word) -> Quick? {
  match operator {
    :plus => :add_number(target, left, right)
    :minus => :add_number(target, left, try word.difference(word.from_number(0), right))
    :times => :multiply_by_number(target, left, right)
    :divided_by => :divide_by_number(target, left, right)
    :remainder => :remainder_by_number(target, left, right)
  }
}

fn comparison(relation: Relation, left: Near, right: Near, distance: Distance) -> Quick {
  match relation {
    :less_than => :if_less(left, right, distance)
    :at_most => :if_at_most(left, right, distance)
    :greater_than => :if_greater(left, right, distance)
    :at_least => :if_at_least(left, right, distance)
    :equals => :if_equal(left, right, distance)
    :differs_from => :if_different(left, right, distance)
  }
}

fn comparison_with_number(
  relation: Relation,
  left: Near,
  right: Word,
  distance: Distance,
) -> Quick? {
  match relation {
    :less_than => :if_less_than_number(left, right, distance)
    :at_most => :if_less_than_number(left, right + 1, distance)
    :greater_than => :if_greater_than_number(left, right, distance)
    :at_least => :if_greater_than_number(left, try right.checked_sub(1), distance)
    :equals => :if_number(left, right, distance)
    :differs_from => :if_not_number(left, right, distance)
  }
}

// Returns the moves that put arguments in the slots from `start` on.
fn moves(arguments: [Slot], start: Int) -> List<Move>? {
  if arguments.size > 4 * max_operands { return none }
  spare = try near(max(start + arguments.size, Int(arguments.max() else 0) + 1))
  var waiting = List<Move>(), ordered = List<Move>()
  for position, source in arguments {
    move = Move { target: try near(start + position), source: try near(source) }
    if move.target != move.source { waiting.push(move) }
  }

  while not waiting.is_empty() {
    if waiting.find_where(move => waiting.all(other => other.source != move.target)) is some(safe) {
      ordered.push(waiting.remove(safe))
    } else {
      // What's left goes round in cycles, so one value is put aside.
      source = copy waiting[0].source
      ordered.push(Move { target: spare, source })
      waiting[0].source = spare
    }
  }

  ordered
}

fn call(entry: Label, moves: [Move]) -> Quick? {
  match moves {
    [] => :call_0(entry)
    [a] => :call_1(entry, [a])
    [a, b] => :call_2(entry, [a, b])
    [a, b, c] => :call_3(entry, [a, b, c])
    else => :call_many(entry, try padded(moves), u8(moves.size))
  }
}

fn tail_call(entry: Label, moves: [Move]) -> Quick? {
  match moves {
    [] => :tail_call_0(entry)
    [a] => :tail_call_1(entry, [a])
    [a, b] => :tail_call_2(entry, [a, b])
    [a, b, c] => :tail_call_3(entry, [a, b, c])
    [a, b, c, d] => :tail_call_4(entry, [a, b, c, d])
    else => :tail_call_many(entry, try padded(moves), u8(moves.size))
  }
}

fn padded<T: Plain>(items: [T]) -> [T; max_operands]? {
  var array = [try items.first(); max_operands]
  if items.size > max_operands { return none }
  array[..items.size].copy_from(items)
  array
}
