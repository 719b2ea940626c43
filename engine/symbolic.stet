// What the optimizer knows at one point on a path through the code. It mirrors the processor's
// stack and heap, with symbols in place of words.

import ./bytecode { Label, Object, Slot }
import ./word { Word }

// A position in a state's cells.
pub type Symbol = Size

// Stands for whatever is in a slot that won't be read again.
pub const nothing: Symbol = 0

// A slot of the routine that's being written. Each is set just once.
pub type Register = Slot

// The routines whose calls have led to something. Meeting one of them again is recursion.
pub type Ancestry = List<Size>

pub type Cell =
  | constant(Word)
  | unknown(Register, is_evaluated: Bool)
  // Without a register, an object is *virtual*: the program has built it, but no code that builds
  // it has been written. A thunk that gets a register becomes unknown, since anyone might evaluate
  // it.
  | object(Object, parts: List<Symbol>, Register?, Ancestry)
  // What a virtual thunk turns into, during its evaluation and after it.
  | running
  | same_as(Symbol)

pub data Frame {
  routine: Size,
  label: Label,
  slots: List<Symbol>,
  awaited: Slot? = none,       // Where the result of the call that it's waiting for will go.
  updates: List<Symbol> = [],  // The virtual thunks that will have its result.
  ancestry: Ancestry,
}

pub data State { frames: List<Frame> = [], cells: List<Cell> = [:constant(0)] }

pub fn State.add(edit self, take cell: Cell) -> Symbol {
  @cells.push(cell)
  @cells.size - 1
}

pub fn State.top(self) -> edit Frame { @frames[@frames.size - 1] }

// A thunk's value is never another thunk, so one step is enough.
pub fn State.resolved(self, symbol: Symbol) -> Symbol {
  if @cells[symbol] is :same_as(value) { value } else { symbol }
}

pub fn State.get(self, slot: Slot) -> Symbol { @resolved(@top().slots[slot]) }

pub fn State.get_all(self, slots: [Slot]) -> List<Symbol> { slots.map(slot => @get(slot)) }

pub fn State.set(edit self, slot: Slot, symbol: Symbol) {
  @top().slots.grow_to(Int(slot) + 1, nothing)
  @top().slots[slot] = symbol
}

pub fn State.is_virtual_thunk(self, symbol: Symbol) -> Bool {
  @cells[symbol] is :object(:thunk(_), _, _, _)
}

// The state at the start of a routine, about whose parameters nothing is known.
pub fn State.at_start(routine: Size, label: Label, parameter_count: Size) -> State {
  var state = State {}
  slots =
    List.filled_by(parameter_count, position => state.add(:unknown(Register(position), false)))
  state.frames.push(Frame { routine, label, slots, ancestry: [routine] })
  state
}
