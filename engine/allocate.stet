// Gives the optimizer's registers their slots. Frames are kept small, since a deep evaluation has
// millions of them, and an argument is put where its call needs it if that slot is free.

import ./bytecode { Instruction, Op, Operand, Slot }
import ./liveness
import ./meaning { can_advance, reads, writes }
import ./symbolic { Register }

const max_lookahead = 100

type Allocator {
  instructions: [Instruction],
  live: List<List<Register>>,  // The registers that are needed from each instruction on.
  slots: List<Slot>,           // Each register's slot. A parameter's is its own number.
}

pub fn allocate_slots(instructions: [Instruction], register_count: Size) -> List<Instruction> {
  slots = List.filled_by(register_count, register => Slot(register))
  var allocator = Allocator { instructions, live: live_registers(instructions), slots }
  List.filled_by(instructions.size, position => allocator.assign(position))
}

fn live_registers(instructions: [Instruction]) -> List<List<Register>> {
  claim result.size == instructions.size
  claim every position in 0..instructions.size {
    is_complete(instructions[position].op, result, position)
  }

  var live = List.filled(instructions.size, List<Register>())
  for position, instruction in reverse instructions {
    live[position] = needed_by(instruction.op, live, position)
  }

  live
}

// A register is live if the instruction reads it, or leaves it alone for a later one that needs it.
spec fn is_complete(op: Op, live: [List<Register>], position: Int) -> Bool {
  live.get(position) is some(needed) and has_all_needed(op, live, position, needed)
}

spec fn has_all_needed(op: Op, live: [List<Register>], position: Int, needed: [Register]) -> Bool {
  (every register: Register {
    if reads(op, register) { needed.has(register) }
  })
    and every later in position + 1..live.size {
      if can_advance(op, later - position) {
        every register in live[later] { writes(op, register) or needed.has(register) }
      }
    }
}

fn needed_by(op: Op, live: [List<Register>], position: Size) -> List<Register> {
  claim has_all_needed(op, live, position, result)

  var needed = List<Register>()
  spec var followed = List<Int>()
  liveness.visit_successors(op, distance => {
    invariant every done in followed {
      live.get(position + done) is some(registers)
        and every register in registers { needed.has(register) }
    }

    spec before = needed
    for count, register in live[position + distance] {
      invariant every earlier in before { needed.has(earlier) }
      invariant every earlier in live[position + distance][..count] { needed.has(earlier) }

      needed.push_unique(register)
    }

    spec followed = followed + [distance]
  })

  prove every later in position + 1..live.size {
    if can_advance(op, later - position) {
      every register in live[later] { needed.has(register) }
    }
  }

  spec afterward = needed
  liveness.visit_writes(op, written => needed.retain(register => register != written))
  prove every register in afterward { writes(op, register) or needed.has(register) }
  liveness.visit_reads(op, register => needed.push_unique(register))
  prove every register: Register {
    if reads(op, register) { needed.has(register) }
  }

  needed
}

// Chooses slots for what an instruction sets, and returns it with slots in place of registers.
fn Allocator.assign(edit self, position: Size) -> Instruction {
  spec instruction = old @instructions[position]

  // A thunk's frame goes above all that's needed, and nothing that's set lands on any of that.
  claim every register in @live[position] { (old @slots)[register] < result.top }
  claim every register: Register {
    if writes(instruction.op, register) {
      every other in @live[position + 1] { other == register or @slots[other] != @slots[register] }
    } else {
      @slots.get(register) == (old @slots).get(register)
    }
  }

  Instruction { op, work, .. } = @instructions[position]
  top = end_of(@live[position].map(register => @slots[register]))
  var written = List<Register>()
  liveness.visit_writes(op, register => written.push(register))
  prove every register: Register { written.has(register) == writes(op, register) }
  if not written.is_empty() {
    needed = copy @live[position + 1]
    var taken =
      needed.filter(register => not written.has(register)).map(register => @slots[register])

    // A field that's never read still needs somewhere to go, but it chooses last.
    written.sort_by(register => not needed.has(register))
    for count, register in written {
      invariant @slots.size == old @slots.size
      invariant every other: Register {
        written[..count].has(other) or @slots.get(other) == (old @slots).get(other)
      }

      invariant every other in needed {
        written.has(other) or (@slots.get(other) is some(slot) and taken.has(slot))
      }

      invariant every done in written[..count] {
        @slots.get(done) is some(slot) and taken.has(slot)
      }

      invariant every done in written[..count] {
        every other in needed {
          other == done
            or (written.has(other) and not written[..count].has(other))
            or @slots.get(other) != @slots.get(done)
        }
      }

      is_call = op is :call(_, _, _) | :apply(_, _, _, _)
      @slots[register] = if is_call { end_of(taken) } else { @free_slot(register, position, taken) }
      taken.push(@slots[register])
    }
  }

  Instruction { op: renamed(op, @slots), top, work }
}

fn end_of(slots: [Slot]) -> Slot {
  claim every slot in slots { slot < result }

  slots.max().map(highest => highest + 1) else 0
}

fn Allocator.free_slot(self, register: Register, position: Size, taken: [Slot]) -> Slot {
  claim not taken.has(result)

  if @wanted_slot(register, position) is some(slot) and not taken.has(slot) { return slot }
  var slot: Slot = 0
  while taken.has(slot) { slot += 1 }
  slot
}

// Returns where a later call will move a register to, if that's known by now.
fn Allocator.wanted_slot(self, register: Register, position: Size) -> Slot? {
  if position + 1 < @instructions.size
      and @instructions[position + 1].op is :call(target, _, arguments)
      and arguments.find(register) is some(place)
      and not @live[position + 2].has(register) {
    kept = @live[position + 2].filter(other => other != target)
    return end_of(kept.map(other => @slots[other])) + 1 + Slot(place)
  }

  for later in @instructions[position..].first_items(max_lookahead) {
    if later.op is :tail_call(_, arguments) and arguments.find(register) is some(place) {
      return Slot(place)
    }
  }

  none
}

fn renamed(op: Op, slots: [Slot]) -> Op {
  match op {
    :constant(target, value) => :constant(slots[target], value)
    :move(target, source) => :move(slots[target], slots[source])
    :force(slot) => :force(slots[slot])
    :build(target, object, parts) => :build(slots[target], object, all_renamed(parts, slots))
    :patch(object, offset, source) => :patch(slots[object], offset, slots[source])
    :calculate(target, operator, left, right) => {
      :calculate(slots[target], operator, slots[left], renamed_operand(right, slots))
    }
    :jump_unless(relation, left, right, distance) => {
      :jump_unless(relation, slots[left], renamed_operand(right, slots), distance)
    }
    :select(subject, lowest, distances) => :select(slots[subject], lowest, distances)
    :unpack(subject, targets) => :unpack(slots[subject], all_renamed(targets, slots))
    :call(target, routine, arguments) =>
      :call(slots[target], routine, all_renamed(arguments, slots))
    :tail_call(routine, arguments) => :tail_call(routine, all_renamed(arguments, slots))
    :apply(target, function, argument, remaining) => {
      :apply(slots[target], slots[function], slots[argument], remaining)
    }
    :tail_apply(function, argument) => :tail_apply(slots[function], slots[argument])
    :give(slot) => :give(slots[slot])
    :on_fault(_) | :count_call | :no_match | :raise(_) | :trace(_) | :halt => op
  }
}

fn all_renamed(registers: [Register], slots: [Slot]) -> List<Slot> {
  registers.map(register => slots[register])
}

fn renamed_operand(operand: Operand, slots: [Slot]) -> Operand {
  if operand is :slot(register) { :slot(slots[register]) } else { operand }
}
