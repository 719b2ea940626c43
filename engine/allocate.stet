// Gives the optimizer's registers their slots. Frames are kept small, since a deep evaluation has
// millions of them, and an argument is put where its call needs it if that slot is free.

import ./bytecode { Instruction, Op, Operand, Slot }
import ./liveness
import ./symbolic { Register }

const max_lookahead = 100

type Allocator {
  instructions: [Instruction],
  live: List<List<Register>>,  // The registers that are needed from each instruction on.
  slots: List<Slot>,           // Each register's slot. A parameter's is its own number.
}

pub fn allocate_slots(instructions: [Instruction], register_count: Size) -> List<Instruction> {
  slots = List.filled_by(register_count, register => Slot(register))
  var allocator = Allocator { instructions, live: live_registers(instructions), slots }
  List.filled_by(instructions.size, position => allocator.assign(position))
}

fn live_registers(instructions: [Instruction]) -> List<List<Register>> {
  var live = List.filled(instructions.size, List<Register>())
  for position, instruction in reverse instructions {
    var needed = List<Register>()
    liveness.visit_successors(instruction.op, distance => {
      for register in live[position + distance] { needed.push_unique(register) }
    })

    liveness.visit_writes(instruction.op, written => needed.retain(register => register != written))
    liveness.visit_reads(instruction.op, register => needed.push_unique(register))
    live[position] = needed
  }

  live
}

// Chooses slots for what an instruction sets, and returns it with slots in place of registers.
fn Allocator.assign(edit self, position: Size) -> Instruction {
  Instruction { op, work, .. } = @instructions[position]
  top = end_of(@live[position].map(register => @slots[register]))
  var written = List<Register>()
  liveness.visit_writes(op, register => written.push(register))
  if not written.is_empty() {
    needed = copy @live[position + 1]
    var taken =
      needed.filter(register => not written.has(register)).map(register => @slots[register])

    // A field that's never read still needs somewhere to go, but it chooses last.
    written.sort_by(register => not needed.has(register))
    for register in written {
      is_call = op is :call(_, _, _) | :apply(_, _, _, _)
      @slots[register] = if is_call { end_of(taken) } else { @free_slot(register, position, taken) }
      taken.push(@slots[register])
    }
  }

  Instruction { op: renamed(op, @slots), top, work }
}

fn end_of(slots: [Slot]) -> Slot { slots.max().map(highest => highest + 1) else 0 }

fn Allocator.free_slot(self, register: Register, position: Size, taken: [Slot]) -> Slot {
  if @wanted_slot(register, position) is some(slot) and not taken.has(slot) { return slot }
  var slot: Slot = 0
  while taken.has(slot) { slot += 1 }
  slot
}

// Returns where a later call will move a register to, if that's known by now.
fn Allocator.wanted_slot(self, register: Register, position: Size) -> Slot? {
  if position + 1 < @instructions.size
      and @instructions[position + 1].op is :call(target, _, arguments)
      and arguments.find(register) is some(place)
      and not @live[position + 2].has(register) {
    kept = @live[position + 2].filter(other => other != target)
    return end_of(kept.map(other => @slots[other])) + 1 + Slot(place)
  }

  for later in @instructions[position..].first_items(max_lookahead) {
    if later.op is :tail_call(_, arguments) and arguments.find(register) is some(place) {
      return Slot(place)
    }
  }

  none
}

fn renamed(op: Op, slots: [Slot]) -> Op {
  match op {
    :constant(target, value) => :constant(slots[target], value)
    :move(target, source) => :move(slots[target], slots[source])
    :force(slot) => :force(slots[slot])
    :build(target, object, parts) => :build(slots[target], object, all_renamed(parts, slots))
    :patch(object, offset, source) => :patch(slots[object], offset, slots[source])
    :calculate(target, operator, left, right) => {
      :calculate(slots[target], operator, slots[left], renamed_operand(right, slots))
    }
    :jump_unless(relation, left, right, distance) => {
      :jump_unless(relation, slots[left], renamed_operand(right, slots), distance)
    }
    :select(subject, lowest, distances) => :select(slots[subject], lowest, distances)
    :unpack(subject, targets) => :unpack(slots[subject], all_renamed(targets, slots))
    :call(target, routine, arguments) =>
      :call(slots[target], routine, all_renamed(arguments, slots))
    :tail_call(routine, arguments) => :tail_call(routine, all_renamed(arguments, slots))
    :apply(target, function, argument, remaining) => {
      :apply(slots[target], slots[function], slots[argument], remaining)
    }
    :tail_apply(function, argument) => :tail_apply(slots[function], slots[argument])
    :give(slot) => :give(slots[slot])
    :count_call | :no_match | :raise(_) | :trace(_) | :halt => op
  }
}

fn all_renamed(registers: [Register], slots: [Slot]) -> List<Slot> {
  registers.map(register => slots[register])
}

fn renamed_operand(operand: Operand, slots: [Slot]) -> Operand {
  if operand is :slot(register) { :slot(slots[register]) } else { operand }
}
