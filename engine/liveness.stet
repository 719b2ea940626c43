// Works out which slots of a frame will be read again. The collector keeps only those, which is
// what lets a function walk a list without holding on to its start.

import ./bytecode { Bytecode, Op, Slot }

// Few instructions are ever interrupted by a collection, so each answer is found when it's needed.
pub type Liveness { answers: List<List<Slot>?> = [] }

pub fn Liveness.new() -> Liveness { Liveness {} }

// Visits the slots that are live just before the instruction at `label` runs.
pub fn Liveness.visit(edit self, code: Bytecode, label: Int, visit: fn(Slot)) {
  @answers.grow_to(code.instructions.size, none)
  if @answers[label] is none { @answers[label] = live_slots(code, label) }
  for slot in @answers[label] else panic("it has just been found") { visit(slot) }
}

// A slot is live if some path from `start` reads it before writing it.
fn live_slots(code: Bytecode, start: Int) -> List<Slot> {
  var live = Set<Slot>(), written = Set<Slot>()

  // Each branch that's still to be followed, with how many slots were written on the way to it.
  var waiting: List<(Int, Size)> = [(start, 0)]
  while waiting.pop() is some((label, written_count)) {
    while written.size > written_count { written.swap_remove(written.key_at(written.size - 1)) }
    op = code.instructions[label].op
    visit_reads(op, slot => if not written.has(slot) { live.add(slot) })
    visit_writes(op, slot => written.add(slot))
    visit_successors(op, distance => waiting.push((label + distance, written.size)))
  }

  live.keys()
}

pub fn visit_reads(op: Op, visit: fn(Slot)) {
  match op {
    :constant(_, _) | :on_fault(_) | :count_call | :no_match | :raise(_) | :trace(_) | :halt => {}
    :move(_, slot) | :force(slot) | :select(slot, _, _) | :unpack(slot, _) | :give(slot) =>
      visit(slot)
    :patch(first, _, second) | :apply(_, first, second, _) | :tail_apply(first, second) => {
      visit(first)
      visit(second)
    }
    :calculate(_, _, left, right) | :jump_unless(_, left, right, _) => {
      visit(left)
      if right is :slot(slot) { visit(slot) }
    }
    :build(_, _, slots) | :call(_, _, slots) | :tail_call(_, slots) => for slot in slots {
      visit(slot)
    }
  }
}

pub fn visit_writes(op: Op, visit: fn(Slot)) {
  match op {
    :constant(target, _) | :move(target, _) | :build(target, _, _) | :calculate(target, _, _, _) =>
      visit(target)
    :call(target, _, _) | :apply(target, _, _, _) => visit(target)
    :unpack(_, targets) => for target in targets { visit(target) }
    :force(_) | :patch(_, _, _) | :jump_unless(_, _, _, _) | :select(_, _, _) | :count_call => {}
    :tail_call(_, _)
      | :on_fault(_)
      | :tail_apply(_, _)
      | :give(_)
      | :no_match
      | :raise(_)
      | :trace(_)
      | :halt => {}
  }
}

// Visits the distance to each instruction that can run next in the same frame, once.
pub fn visit_successors(op: Op, visit: fn(Int)) {
  if op is :tail_call(_, _) | :tail_apply(_, _) | :give(_) | :no_match | :raise(_) | :halt {
    return
  }

  visit(1)
  if op is :jump_unless(_, _, _, distance) | :on_fault(distance) { visit(distance) }
  if op is :select(_, _, distances) {
    for distance in distances {
      if distance != 1 { visit(distance) }
    }
  }
}

// How many instructions can run in a frame from this one on. Each branch comes straight after the
// one before it, so they end where the last branch does.
pub fn reachable_count(code: Bytecode, start: Int) -> Int {
  var label = start
  loop {
    var furthest = 0
    visit_successors(code.instructions[label].op, distance => furthest = max(furthest, distance))
    if furthest == 0 { return label + 1 - start }
    label += furthest
  }
}
