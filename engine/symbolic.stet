// What the optimizer knows at one point on a path through the code. It mirrors the processor's
// stack and heap, with symbols in place of words.

import ./bytecode { Label, Object, Slot }
import ./word { Word }

// A position in a state's cells.
pub type Symbol = Size

// Stands for whatever is in a slot that won't be read again.
pub const nothing: Symbol = 0

// A slot of the routine that's being written. Each is set just once.
pub type Register = Slot

// The routines whose calls have led to something. Meeting one of them again is recursion.
pub type Ancestry = List<Size>

pub type Cell =
  | constant(Word)
  | unknown(Register, is_evaluated: Bool)
  // Without a register, an object is *virtual*: the program has built it, but no code that builds
  // it has been written. A thunk that gets a register becomes unknown, since anyone might evaluate
  // it.
  | object(Object, parts: List<Symbol>, Register?, Ancestry)
  // What a virtual thunk turns into, during its evaluation and after it.
  | running
  | same_as(Symbol)

pub data Frame {
  routine: Size,
  label: Label,
  slots: List<Symbol>,
  awaited: Slot? = none,       // Where the result of the call that it's waiting for will go.
  updates: List<Symbol> = [],  // The virtual thunks that will have its result.
  ancestry: Ancestry,
  inherited: Size = 0,  // How much of the ancestry is from before this frame's own tail calls.
}

pub data State {
  frames: List<Frame> = [],
  cells: List<Cell> = [:constant(0)],
  parameter_count: Size = 0,
}

// Its one frame has no slots yet.
pub fn State.starting_at(routine: Size, label: Label) -> State {
  State { frames: [Frame { routine, label, slots: [], ancestry: [routine] }] }
}

pub fn State.add(edit self, take cell: Cell) -> Symbol {
  @cells.push(cell)
  @cells.size - 1
}

pub fn State.top(self) -> edit Frame { @frames[@frames.size - 1] }

// A thunk's value is never another thunk, so one step is enough.
pub fn State.resolved(self, symbol: Symbol) -> Symbol {
  if @cells[symbol] is :same_as(value) { value } else { symbol }
}

pub fn State.get(self, slot: Slot) -> Symbol { @resolved(@top().slots[slot]) }

pub fn State.get_all(self, slots: [Slot]) -> List<Symbol> { slots.map(slot => @get(slot)) }

pub fn State.set(edit self, slot: Slot, symbol: Symbol) {
  @top().slots.grow_to(Int(slot) + 1, nothing)
  @top().slots[slot] = symbol
}

pub fn State.is_virtual_thunk(self, symbol: Symbol) -> Bool {
  @cells[symbol] is :object(:thunk(_), _, _, _)
}

// Gives the top frame another slot, about which nothing is known.
pub fn State.add_parameter(edit self) {
  symbol = @add(:unknown(Register(@parameter_count), false))
  @top().slots.push(symbol)
  @parameter_count += 1
}

// Returns whether each cell can be reached from these frames, other than through the barrier.
pub fn State.reachable(self, frames: [Frame], barrier: Symbol?) -> List<Bool> {
  spec roots = frames.flat_map(frame => frame.slots)

  // Nothing is missed, since a thunk that seemed to have one owner could be evaluated twice.
  claim every root in roots { @is_found(root, result, barrier) }
  claim every symbol in 0..@cells.size {
    if result.get(symbol) == true {
      every part in @parts_of(symbol) { @is_found(part, result, barrier) }
    }
  }

  var is_reached = List.filled(@cells.size, false), waiting = frames.flat_map(frame => frame.slots)
  while waiting.pop() is some(next) {
    invariant every root in roots { @is_found(root, is_reached, barrier) or waiting.has(root) }
    invariant every reached in 0..@cells.size {
      if is_reached[reached] {
        every part in @parts_of(reached) {
          @is_found(part, is_reached, barrier) or waiting.has(part)
        }
      }
    }

    symbol = @resolved(next)
    if symbol == barrier or replace(edit is_reached[symbol], true) { continue }
    if @cells[symbol] is :object(_, parts, _, _) { waiting.extend(parts) }
  }

  is_reached
}

spec fn State.parts_of(self, symbol: Int) -> [Symbol] {
  if @cells.get(symbol) is some(:object(_, parts, _, _)) { parts } else { [] }
}

spec fn State.final(self, symbol: Symbol) -> Symbol {
  if @cells.get(symbol) is some(:same_as(value)) { value } else { symbol }
}

spec fn State.is_found(self, symbol: Symbol, is_reached: [Bool], barrier: Symbol?) -> Bool {
  @final(symbol) == barrier or is_reached.get(@final(symbol)) == true
}

// How many objects may still have to be built.
pub fn State.virtual_count(self) -> Int {
  var count = 0
  for symbol, is_reached in @reachable(@frames, barrier: none) {
    count += Int(is_reached and @cells[symbol] is :object(_, _, none, _))
  }

  count
}

// Whether an object that's still needed holds a thunk that's being evaluated, and so can't be
// built.
pub fn State.has_running_part(self) -> Bool {
  for symbol, is_reached in @reachable(@frames, barrier: none) {
    if is_reached
        and @cells[symbol] is :object(_, parts, _, _)
        and parts.any(part => @cells[part] is :running) {
      return true
    }
  }

  false
}

// The known thunks and functions that some symbols lead to, and the other values that are left.
pub data Contents { objects: List<Symbol> = [], leaves: List<Symbol> = [] }

spec fn State.is_listed(self, symbol: Symbol, contents: Contents) -> Bool {
  @final(symbol) == nothing
    or contents.objects.has(@final(symbol))
    or contents.leaves.has(@final(symbol))
}

// Whether `contents` has the roots, and the parts of each of its objects. No leaf is a virtual
// thunk.
pub spec fn State.covers(self, roots: [Symbol], contents: Contents) -> Bool {
  (every root in roots { @is_listed(root, contents) })
    and (every object in contents.objects {
      every part in @parts_of(object) { @is_listed(part, contents) }
    })
    and every leaf in contents.leaves { @cells.get(leaf) is not some(:object(:thunk(_), _, _, _)) }
}

pub fn State.contents(self, roots: [Symbol]) -> Contents {
  claim @covers(roots, result)

  var contents = Contents {}, waiting = roots.reversed()
  var is_seen = List.filled(@cells.size, false)
  while waiting.pop() is some(next) {
    invariant is_seen.size == @cells.size
    invariant every seen in 0..@cells.size {
      if is_seen[seen] { contents.objects.has(seen) or contents.leaves.has(seen) }
    }

    invariant every root in roots { @is_listed(root, contents) or waiting.has(root) }
    invariant every object in contents.objects {
      every part in @parts_of(object) { @is_listed(part, contents) or waiting.has(part) }
    }

    invariant every leaf in contents.leaves {
      @cells.get(leaf) is not some(:object(:thunk(_), _, _, _))
    }

    symbol = @resolved(next)
    if symbol == nothing or replace(edit is_seen[symbol], true) { continue }
    if @cells[symbol] is :running {
      contents.objects.push(symbol)
    } else if @cells[symbol] is :object(:thunk(_) | :function(_, _), parts, _, _) {
      contents.objects.push(symbol)
      waiting.append(parts.reversed())
    } else {
      contents.leaves.push(symbol)
    }
  }

  contents
}

// Returns the state in which a routine would carry on from these frames, with the leaves as its
// parameters. It has no trace of how they were reached, so two that are alike come out equal.
pub fn State.restarted(self, frames: [Frame], contents: Contents) -> State {
  kept = [nothing] + contents.leaves + contents.objects
  var start = State { parameter_count: contents.leaves.size }
  for position, leaf in contents.leaves {
    _ = start.add(
      :unknown(Register(position), is_evaluated: @cells[leaf] is not :unknown(_, false))
    )
  }

  for symbol in contents.objects {
    _ = start.add(match @cells[symbol] {
      :object(object, parts, _, _) => :object(object, @renumbered(parts, kept), none, [])
      else => :running
    })
  }

  start.frames = frames.map(frame => {
    Frame {
      ..frame,
      slots: @renumbered(frame.slots, kept),
      updates: @renumbered(frame.updates, kept),
      ancestry: [frame.routine],
      inherited: 0,
    }
  })

  start
}

fn State.renumbered(self, symbols: [Symbol], kept: [Symbol]) -> List<Symbol> {
  symbols.filter_map(symbol => kept.find(@resolved(symbol)))
}
