// The quick forms of instructions. Each does only the usual case of its instruction, with small
// operands of a fixed number, and leaves anything else to the general one at the same label. An
// instruction gets its quick form when it's first reached.

part forms, fuse

import ../syntax { Operator, Relation }
import ./bytecode { Bytecode, Distance, Instruction, Label, Object, Op, Operand, Slot }
import ./frame { Header }
import ./word { NumberWord, Word }

// The quick loop keeps this much room above each frame, so it needs no check of these slots.
pub type Near = u16 where it < frame.near_slots

pub data Move { target: Near, source: Near }

// The most slots or moves that fit in a quick form.
pub const max_operands = 10

// The low half of a pointer, which is its tag and its detail.
pub type Kind = u32

// A `select` with one or two arms. The first one's distance is past its `unpack`.
pub data Fork {
  subject: Near,
  kind: Kind,
  distance: Distance,
  other_kind: Kind,
  other_distance: Distance,
}

// A thunk or a function that's to be built.
pub data Closure { code_word: Word, kind: Kind, target: Near }

pub data Sum { target: Near, left: Near, right: NumberWord }

// A whole chain of `apply` instructions, with the argument and the target of each.
pub data Chain<n> { function: Near, arguments: [Near; n], targets: [Near; n], is_tail: Bool }

pub type Quick =
  | unseen
  | general
  | constant(target: Near, Word)
  | move(Move)
  | force(Near)
  | count_call
  | trace(label: u32)
  | add(target: Near, left: Near, right: Near)
  | subtract(target: Near, left: Near, right: Near)
  | multiply(target: Near, left: Near, right: Near)
  | divide(target: Near, left: Near, right: Near)
  | remainder(target: Near, left: Near, right: Near)
  | add_number(target: Near, left: Near, right: NumberWord)
  | multiply_by_number(target: Near, left: Near, right: NumberWord)
  | divide_by_number(target: Near, left: Near, right: NumberWord)
  | remainder_by_number(target: Near, left: Near, right: NumberWord)
  // These jump unless the relation holds.
  | if_less(left: Near, right: Near, Distance)
  | if_at_most(left: Near, right: Near, Distance)
  | if_greater(left: Near, right: Near, Distance)
  | if_at_least(left: Near, right: Near, Distance)
  | if_equal(left: Near, right: Near, Distance)
  | if_different(left: Near, right: Near, Distance)
  // A limit is compared with a number's word, and may lie between two of those.
  | if_less_than_number(left: Near, limit: Int, Distance)
  | if_greater_than_number(left: Near, limit: Int, Distance)
  | if_number(left: Near, right: NumberWord, Distance)
  | if_not_number(left: Near, right: NumberWord, Distance)
  | select_0(Fork)
  | select_1(Fork, fields: [Near; 1])
  | select_2(Fork, fields: [Near; 2])
  | select_3(Fork, fields: [Near; 3])
  | select_from_table
  | unpack(subject: Near, fields: [Near; max_operands], count: u8)
  | closure_1(Closure, captures: [Near; 1])
  | closure_2(Closure, captures: [Near; 2])
  | closure_3(Closure, captures: [Near; 3])
  | closure_many(Closure, captures: [Near; max_operands], count: u8)
  | data_2(target: Near, Kind, fields: [Near; 2])
  | data_many(target: Near, Kind, fields: [Near; max_operands], count: u8)
  | apply_1(Chain<1>)
  | apply_2(Chain<2>)
  | apply_3(Chain<3>)
  | apply_many(Chain<8>, count: u8)
  // A call moves its arguments into place, in an order that overwrites none too soon.
  | call_0(Label)
  | call_1(Label, [Move; 1])
  | call_2(Label, [Move; 2])
  | call_3(Label, [Move; 3])
  | call_many(Label, [Move; max_operands], count: u8)
  | tail_call_0(Label)
  | tail_call_1(Label, [Move; 1])
  | tail_call_2(Label, [Move; 2])
  | tail_call_3(Label, [Move; 3])
  | tail_call_4(Label, [Move; 4])
  | tail_call_many(Label, [Move; max_operands], count: u8)
  | give(Near)
  // Each of the rest does two or three instructions.
  | if_sum_less(Sum, limit: Int, Distance)
  | if_sum_greater(Sum, limit: Int, Distance)
  | if_sum(Sum, expected: NumberWord, Distance)
  | if_not_sum(Sum, expected: NumberWord, Distance)
  | if_remainder(target: Near, left: Near, right: Near, expected: NumberWord, Distance)
  | if_not_remainder(target: Near, left: Near, right: Near, expected: NumberWord, Distance)
  | add_number_and_call(target: Near, left: Near, right: NumberWord, Label, Header)
  | add_number_and_jump(target: Near, left: Near, right: NumberWord, Label)
  | add_and_jump(target: Near, left: Near, right: Near, Label)
  | give_sum(left: Near, right: Near)
  | give_constant(Word)
  | give_data_2(Kind, fields: [Near; 2])
  | give_data_many(Kind, fields: [Near; max_operands], count: u8)
  // These build a thunk, and return data whose second field it is.
  | give_cell_1(Closure, captures: [Near; 1], Kind, head: Near)
  | give_cell_2(Closure, captures: [Near; 2], Kind, head: Near)
  | give_cell_3(Closure, captures: [Near; 3], Kind, head: Near)
  | give_cell_many(Closure, captures: [Near; max_operands], count: u8, Kind, head: Near)

pub data Step {
  quick: Quick = :unseen,
  needs: [Near; 2] = [0, 0],  // The slots that it may have to evaluate first.
  header: Header = 0,  // For the frame that it starts. A thunk's slot is still to be filled in.
  exits: Int = 0,  // How many times it has ended its routine.
}

pub data QuickCode {
  steps: List<Step> = [],
  // The label of each step that ends a routine, and of the instruction that has its work.
  exits: List<(Label, Label)> = [],
}

// Gives the instruction at a label its quick form.
pub fn QuickCode.quicken(edit self, code: Bytecode, label: Label) {
  claim @steps[label].quick.stands_for(code, label)
  claim if @steps[label].quick.builds() { code.instructions[label].op is :build(..) }

  op = code.instructions[label].op
  (quick, count) = fused_form(code, label) else (quick_form(code, label) else :general, 1)
  @steps[label] = Step { quick, needs: needs(op) else [0, 0], header: header_for(code, label) }
  last = label + (if op is :apply(_, _, _, remaining) { u32(remaining) } else { count }) - 1
  if code.instructions[last].op is :give(_) | :tail_call(_, _) | :tail_apply(_, _) {
    @exits.push((label, last))
  }
}

fn header_for(code: Bytecode, label: Label) -> Header {
  Instruction { op, top, .. } = code.instructions[label]
  if op is :call(target, _, _) { return frame.for_call(label + 1, target) }
  if top < frame.near_slots { frame.for_thunk(label, top, slot: 0) } else { 0 }
}

fn needs(op: Op) -> [Near; 2]? {
  match op {
    :calculate(_, _, left, :slot(right)) | :jump_unless(_, left, :slot(right), _) => [
      try near(left),
      try near(right),
    ]
    :calculate(_, _, slot, _) | :jump_unless(_, slot, _, _) | :force(slot) => [try near(slot); 2]
    :select(slot, _, _) | :apply(_, slot, _, _) | :tail_apply(slot, _) => [try near(slot); 2]
    else => none
  }
}

fn quick_form(code: Bytecode, label: Label) -> Quick? {
  spec op = code.instructions[label].op

  claim if result is some(form) { form.compares_as(op) == (op is :jump_unless(..)) }
  claim if result is some(form) { form.calculates_as(op) == (op is :calculate(..)) }
  claim if result is some(form) and form.builds() { op is :build(..) }
  claim if result is some(form) and op is :on_fault(_) { form.does_nothing() }

  if code.instructions[label].top >= frame.near_slots { return none }
  match code.instructions[label].op {
    :constant(target, value) => :constant(try near(target), value)
    :move(target, source) => :move(Move { target: try near(target), source: try near(source) })
    :force(slot) => :force(try near(slot))
    :on_fault(_) => :move(Move { target: 0, source: 0 })  // There's nothing to do.
    :count_call => :count_call
    :trace(text) => :trace(text)
    :calculate(target, operator, left, :slot(right)) => {
      calculation(operator, try near(target), try near(left), try near(right))
    }
    :calculate(target, operator, left, :number(right)) => {
      calculation_with_number(operator, try near(target), try near(left), right)
    }
    :jump_unless(relation, left, :slot(right), distance) => {
      comparison(relation, try near(left), try near(right), distance)
    }
    :jump_unless(relation, left, :number(right), distance) => {
      comparison_with_number(relation, try near(left), right, distance)
    }
    :call(target, routine, arguments) => {
      call(code.routines[routine].entry, try moves(arguments, start: target + 1))
    }
    :tail_call(routine, arguments) => {
      tail_call(code.routines[routine].entry, try moves(arguments, start: 0))
    }
    :select(subject, lowest, distances) => select(code, label, try near(subject), lowest, distances)
    :unpack(subject, fields) =>
      :unpack(try near(subject), try padded(try all_near(fields)), u8(fields.size))
    :build(target, object, parts) => build(code, try near(target), object, try all_near(parts))
    :apply(_, function, _, remaining) => apply(code, label, try near(function), remaining)
    :tail_apply(function, _) => apply(code, label, try near(function), count: 1)
    :give(slot) => :give(try near(slot))
    :patch(_, _, _) | :no_match | :raise(_) | :halt => none
  }
}

fn near(slot: Int) -> Near? {
  if 0 <= slot < frame.near_slots { u16(slot) } else { none }
}

fn all_near(slots: [Slot]) -> List<Near>? {
  if slots.size > max_operands { return none }
  var found = List<Near>()
  for slot in slots { found.push(try near(slot)) }
  found
}

fn select(
  code: Bytecode,
  label: Label,
  subject: Near,
  lowest: Size,
  distances: [Distance],
) -> Quick {
  // Each arm's kind, its distance and its fields. The one with more fields is likelier.
  var arms = List<(Kind, Distance, List<Slot>)>()
  for position, distance in distances {
    if distance == 1 { continue }
    fields: List<Slot> = if code.instructions[label + distance].op is :unpack(_, slots) {
      slots
    } else {
      []
    }

    arms.push((word.kind_of(word.pack(word.data_tag, lowest + position, 0)), distance, fields))
  }

  if not 1 <= arms.size <= 2 { return :select_from_table }
  arms.sort_by(arm => arm.2.size)
  ((other_kind, other_distance, _), (kind, distance, fields)) = (arms[0], arms[arms.size - 1])
  fork = Fork { subject, kind, distance, other_kind, other_distance }
  unpacking = Fork { ..fork, distance: distance + 1 }
  match all_near(fields) else [] {
    [a] => :select_1(unpacking, [a])
    [a, b] => :select_2(unpacking, [a, b])
    [a, b, c] => :select_3(unpacking, [a, b, c])
    else => :select_0(fork)
  }
}

fn build(code: Bytecode, target: Near, object: Object, parts: [Near]) -> Quick? {
  kind = word.kind_of(object.pointer(0))
  :thunk(routine) | :function(routine, _) = object else {
    if parts is [a, b] { return :data_2(target, kind, [a, b]) }
    return :data_many(target, kind, try padded(parts), u8(parts.size))
  }

  closure = Closure { code_word: code.routines[routine].code_word(parts.size), kind, target }
  match parts {
    [] => :closure_many(closure, [0; max_operands], 0)
    [a] => :closure_1(closure, [a])
    [a, b] => :closure_2(closure, [a, b])
    [a, b, c] => :closure_3(closure, [a, b, c])
    else => :closure_many(closure, try padded(parts), u8(parts.size))
  }
}

fn apply(code: Bytecode, label: Label, function: Near, count: Size) -> Quick? {
  match count {
    1 => :apply_1(try chain<1>(code, label, function, count))
    2 => :apply_2(try chain<2>(code, label, function, count))
    3 => :apply_3(try chain<3>(code, label, function, count))
    4..=8 => :apply_many(try chain<8>(code, label, function, count), u8(count))
    else => none
  }
}

fn chain<n>(code: Bytecode, label: Label, function: Near, count: Size) -> Chain<n>? {
  var found = Chain<n> { function, arguments: [0; n], targets: [0; n], is_tail: false }
  for position in 0..count {
    link = code.application_at(label + position)
    found.arguments[position] = try near(link.argument)
    found.targets[position] = try near(link.target else 0)
    found.is_tail = link.target is none
  }

  found
}

fn calculation(operator: Operator, target: Near, left: Near, right: Near) -> Quick {
  match operator {
    :plus => :add(target, left, right)
    :minus => :subtract(target, left, right)
    :times => :multiply(target, left, right)
    :divided_by => :divide(target, left, right)
    :remainder => :remainder(target, left, right)
  }
}

fn calculation_with_number(
  operator: Operator,
  target: Near,
  left: Near,
  right: NumberWord,
) -> Quick? {
  match operator {
    :plus => :add_number(target, left, right)
    :minus => :add_number(target, left, try word.difference(word.from_number(0), right))
    :times => :multiply_by_number(target, left, right)
    :divided_by => :divide_by_number(target, left, right)
    :remainder => :remainder_by_number(target, left, right)
  }
}

fn comparison(relation: Relation, left: Near, right: Near, distance: Distance) -> Quick {
  match relation {
    :less_than => :if_less(left, right, distance)
    :at_most => :if_at_most(left, right, distance)
    :greater_than => :if_greater(left, right, distance)
    :at_least => :if_at_least(left, right, distance)
    :equals => :if_equal(left, right, distance)
    :differs_from => :if_different(left, right, distance)
  }
}

fn comparison_with_number(
  relation: Relation,
  left: Near,
  right: NumberWord,
  distance: Distance,
) -> Quick? {
  match relation {
    :less_than => :if_less_than_number(left, right, distance)
    :at_most => :if_less_than_number(left, right + 1, distance)
    :greater_than => :if_greater_than_number(left, right, distance)
    :at_least => :if_greater_than_number(left, try right.checked_sub(1), distance)
    :equals => :if_number(left, right, distance)
    :differs_from => :if_not_number(left, right, distance)
  }
}

// Returns the moves that put arguments in the slots from `start` on.
fn moves(arguments: [Slot], start: Int) -> List<Move>? {
  // Each argument arrives, whatever the order or the cycles, and the slots below are left alone.
  claim if result is some(found) {
    (every position, source in arguments { source_of(found, start + position) == source })
      and every slot in 0..start { source_of(found, slot) == slot }
  }

  if arguments.size > 4 * max_operands { return none }
  spare = try near(max(start + arguments.size, Int(arguments.max() else 0) + 1))
  var waiting = List<Move>(), ordered = List<Move>()
  for position, source in arguments {
    invariant every move in waiting {
      start <= move.target < start + position and move.source == arguments[move.target - start]
    }

    invariant has_distinct_targets(waiting)
    invariant every done in 0..position {
      arguments[done] == start + done or any move in waiting { move.target == start + done }
    }

    move = Move { target: try near(start + position), source: try near(source) }
    if move.target != move.source { waiting.push(move) }
  }

  while not waiting.is_empty() {
    // A waiting move's source still has its argument, and every other argument has arrived.
    invariant every move in waiting {
      start <= move.target < start + arguments.size
        and source_of(ordered, move.source) == arguments[move.target - start]
    }

    invariant every position, source in arguments {
      source_of(ordered, start + position) == source
        or any move in waiting { move.target == start + position }
    }

    if waiting.find_where(move => waiting.all(other => other.source != move.target)) is some(safe) {
      ordered.push(waiting.remove(safe))
    } else {
      // What's left goes round in cycles, so one value is put aside.
      proof cycles_leave_spare_free(waiting, spare)
      source = copy waiting[0].source
      ordered.push(Move { target: spare, source })
      waiting[0].source = spare
    }
  }

  ordered
}

fn call(entry: Label, moves: [Move]) -> Quick? {
  match moves {
    [] => :call_0(entry)
    [a] => :call_1(entry, [a])
    [a, b] => :call_2(entry, [a, b])
    [a, b, c] => :call_3(entry, [a, b, c])
    else => :call_many(entry, try padded(moves), u8(moves.size))
  }
}

fn tail_call(entry: Label, moves: [Move]) -> Quick? {
  match moves {
    [] => :tail_call_0(entry)
    [a] => :tail_call_1(entry, [a])
    [a, b] => :tail_call_2(entry, [a, b])
    [a, b, c] => :tail_call_3(entry, [a, b, c])
    [a, b, c, d] => :tail_call_4(entry, [a, b, c, d])
    else => :tail_call_many(entry, try padded(moves), u8(moves.size))
  }
}

fn padded<T: Plain>(items: [T]) -> [T; max_operands]? {
  var array = [try items.first(); max_operands]
  if items.size > max_operands { return none }
  array[..items.size].copy_from(items)
  array
}
