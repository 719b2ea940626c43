// Works out which slots of a frame will be read again. The collector keeps only those, which is
// what lets a function walk a list without holding on to its start.

import ./bytecode { Bytecode, Op, Slot }

// Few instructions are ever interrupted by a collection, so each answer is found when it's needed.
pub type Liveness { answers: List<List<Slot>?> = [] }

pub fn Liveness.new() -> Liveness { Liveness {} }

// Visits the slots that are live just before the instruction at `label` runs.
pub fn Liveness.visit(edit self, code: Bytecode, label: Int, visit: fn(Slot)) {
  @answers.grow_to(code.instructions.size, none)
  if @answers[label] is none { @answers[label] = live_slots(code, label) }
  for slot in @answers[label] else panic("it has just been found") { visit(slot) }
}

// One forward pass is enough. Jumps only go forward, and the branches of a choice agree on which
// slots they set, so a slot is live if it's read before it's written or goes out of scope.
fn live_slots(code: Bytecode, start: Int) -> List<Slot> {
  var live = List<Slot>(), decided = Set<Slot>(), scope = code.instructions[start].top
  var waiting = Set.of([start]), label = start
  while not waiting.is_empty() {
    if waiting.swap_remove(label) {
      instruction = code.instructions[label]
      scope = min(scope, instruction.top)
      for slot in slots_read(code, instruction.op) {
        if slot < scope and decided.add(slot) { live.push(slot) }
      }

      if slot_written(instruction.op) is some(slot) { decided.add(slot) }
      for distance in successors(code, instruction.op) { waiting.add(label + distance) }
    }

    label += 1
  }

  live
}

fn slots_read(code: Bytecode, op: Op) -> List<Slot> {
  match op {
    :constant(_, _) | :jump(_) | :no_match | :raise(_) | :trace(_) | :halt => []
    :move(_, slot) | :force(slot) | :select(slot, _) | :give(slot) => [slot]
    :add_constant(_, slot, _) | :jump_unless_constant(_, slot, _, _) => [slot]
    :patch(object, _, source) => [object, source]
    :add(_, left, right) | :subtract(_, left, right) | :multiply(_, left, right) => [left, right]
    :divide(_, left, right) | :remainder(_, left, right) => [left, right]
    :jump_unless(_, left, right, _) => [left, right]
    :build_thunk(_, _, parts) | :build_function(_, _, parts) | :build_data(_, _, parts) => {
      code.slots(parts).list()
    }
    :call(_, _, arguments) | :tail_call(_, arguments) => code.slots(arguments).list()
    // The instructions that follow it account for the other arguments.
    :apply(_, function, arguments, _) => [function, code.slots(arguments)[0]]
  }
}

// The fields that `select` copies aren't listed, since they're out of scope until it has run.
fn slot_written(op: Op) -> Slot? {
  match op {
    :constant(target, _) | :move(target, _) => target
    :add(target, _, _) | :subtract(target, _, _) | :multiply(target, _, _) => target
    :divide(target, _, _) | :remainder(target, _, _) | :add_constant(target, _, _) => target
    :build_thunk(target, _, _) | :build_function(target, _, _) | :build_data(target, _, _) => target
    :call(target, _, _) | :apply(target, _, _, _) => target
    :force(_) | :patch(_, _, _) | :select(_, _) => none
    :jump(_) | :jump_unless(_, _, _, _) | :jump_unless_constant(_, _, _, _) => none
    :tail_call(_, _) | :give(_) | :no_match | :raise(_) | :trace(_) | :halt => none
  }
}

// Returns the distance to each instruction that can run next in the same frame.
fn successors(code: Bytecode, op: Op) -> List<Int> {
  match op {
    :tail_call(_, _) | :give(_) | :no_match | :raise(_) | :halt => []
    :jump(distance) => [distance]
    :jump_unless(_, _, _, distance) | :jump_unless_constant(_, _, _, distance) => [1, distance]
    :select(_, table) => {
      choices = code.choices[table.start..Int(table.start) + table.count]
      choices.map(choice => Int(choice.distance)) + [1]
    }
    else => [1]
  }
}
