// Makes variants of routines, which start out knowing something about their parameters. A variant
// of `map` can know its function, or know that its list is a thunk for a `filter` that nobody else
// can see. It then takes that thunk's captures in its place, and the list between them is never
// built.

part of optimize

// These keep a variant from knowing ever more, as a growing chain of thunks would have it do.
const max_known_objects = 14
const max_known_repeats = 6
const max_variant_parameters = 10

// A routine to call or to build something for, and what to give it.
data Variant { routine: Size, arguments: List<Register> }

// A loop's variant can include the frames that are waiting for it, since they're the same on each
// pass. Then what the loop returns to them needn't be built either.
fn Optimizer.can_outline_all(self, code: Bytecode) -> Bool {
  leaves = @state.contents(@state.frames.flat_map(frame => frame.slots)).leaves
  @has_budget(code)
    and not @has_made_enough()
    and leaves.size <= max_variant_parameters
    and not @state.has_running_part()
}

// Turns the top frames into a call.
fn Optimizer.outline(edit self, code: Bytecode, frame_count: Size = 1) {
  @forget_dead_slots(code)
  first = @state.frames.size - frame_count
  visible = @state.reachable(@state.frames[..first], barrier: none)
  var frames = copy @state.frames[first..]
  updates = frames[0].updates.take()
  Variant { routine, arguments } = @variant(code, frames, visible, arity: 0)
  @state.frames.truncate(first)
  @emit_last_call(code, updates, result => match result {
    some(register) => [Op.call(register, routine, arguments)]
    none => [Op.tail_call(routine, arguments)]
  })
}

// Returns the variant for a virtual thunk or function that has to be built.
fn Optimizer.variant_to_build(
  edit self,
  code: Bytecode,
  symbol: Symbol,
  routine: Size,
  arity: Size,
  parts: [Symbol],
) -> Variant {
  // A function may run many times, so it can't take over the evaluation of any thunk.
  visible = if arity == 0 {
    @state.reachable(@state.frames, barrier: symbol)
  } else {
    List.filled(@state.cells.size, true)
  }

  frame = Frame { routine, label: @sources[routine].entry, slots: parts, ancestry: [] }
  @variant(code, [frame], visible, arity)
}

// Returns a variant that carries on from these frames, after it's given `arity` more arguments. A
// thunk that's `visible` to other code is built first, so that it's still evaluated only once.
fn Optimizer.variant(
  edit self,
  code: Bytecode,
  frames: [Frame],
  visible: [Bool],
  arity: Size,
) -> Variant {
  if @has_made_enough() and frames is [frame] { return @plain_variant(code, frame, arity) }
  contents = @contents_to_take(code, frames.flat_map(frame => frame.slots), visible)
  var start = @state.restarted(frames, contents)
  for _ in 0..arity { start.add_parameter() }
  Variant { routine: @routine_for(start), arguments: @registers(code, contents.leaves) }
}

// This kind knows nothing of its parameters, not even which are evaluated or which are the same. So
// there are only a few for each instruction of the source.
fn Optimizer.plain_variant(edit self, code: Bytecode, frame: Frame, arity: Size) -> Variant {
  var start = State.starting_at(frame.routine, frame.label)
  for symbol in frame.slots {
    if symbol == symbolic.nothing { start.top().slots.push(symbol) } else { start.add_parameter() }
  }

  for _ in 0..arity { start.add_parameter() }
  arguments = @registers(code, frame.slots.filter(symbol => symbol != symbolic.nothing))
  Variant { routine: @routine_for(start), arguments }
}

// Builds what a variant can't take over, and returns what's left.
fn Optimizer.contents_to_take(
  edit self,
  code: Bytecode,
  roots: [Symbol],
  visible: [Bool],
) -> Contents {
  claim @state.covers(roots, result)

  // The variant gets no thunk of its own that other code could evaluate too. A top-level value's
  // thunk is always the real one.
  claim every symbol in result.objects {
    if @state.cells.get(symbol) is some(:object(:thunk(routine), _, _, _)) {
      visible.get(symbol) == false or routine < code.globals.size
    }
  }

  var contents = @state.contents(roots)
  loop {
    if @first_to_build(code, contents, visible) is some(symbol) {
      _ = @register(code, symbol)
    } else if @knows_too_much(contents) {
      largest = roots.max_by(root => @known_objects(@state.contents([root])).size)
      @hide(code, @state.resolved(largest else panic("it knows something")))
    } else {
      return contents
    }

    contents = @state.contents(roots)
  }
}

fn Optimizer.first_to_build(self, code: Bytecode, contents: Contents, visible: [Bool]) -> Symbol? {
  Contents { objects, leaves } = contents
  if objects.first_where(
    symbol => visible[symbol]
      and @state.is_virtual_thunk(symbol)
      and @global_of(code, symbol) is none
  ) is some(thunk) {
    return thunk
  }

  leaves.first_where(symbol => @state.cells[symbol] is :object(_, _, none, _))
}

fn Optimizer.known_objects(self, contents: Contents) -> List<Object> {
  contents.objects.filter_map(symbol => {
    if @state.cells[symbol] is :object(object, _, _, _) { object } else { none }
  })
}

fn Optimizer.knows_too_much(self, contents: Contents) -> Bool {
  kinds = @known_objects(contents)
  if kinds.is_empty() { return false }
  kinds.size > max_known_objects
    or kinds.any(kind => kinds.count(other => other == kind) > max_repeats(kind))
    or contents.leaves.size > max_variant_parameters
}

// Each of a few nested thunks often comes with a function, and so does the frame itself.
fn max_repeats(kind: Object) -> Int { max_known_repeats + Int(kind is :function(_, _)) }

// Some programs could have any number of variants, and each takes time to write.
fn Optimizer.has_made_enough(self) -> Bool { @prepared.size > 256 + 4 * @sources.size }

// Builds an object, and forgets what's in it.
fn Optimizer.hide(edit self, code: Bytecode, symbol: Symbol) {
  is_evaluated = not @state.is_virtual_thunk(symbol)
  register = @register(code, symbol)
  @state.cells[symbol] = :unknown(register, is_evaluated)
}

fn Optimizer.routine_for(edit self, take start: State) -> Size {
  routine = copy start.frames[0].routine
  if start.cells.size == 1 + start.parameter_count and start == @plain_start(routine) {
    return routine
  }

  if @variants.position(start) is some(position) { return @sources.size + position }
  @variants.put(start)
  @sources.size + @variants.size - 1
}

fn Optimizer.plain_start(self, routine: Size) -> State {
  var state = State.starting_at(routine, @sources[routine].entry)
  for _ in 0..@sources[routine].parameter_count { state.add_parameter() }
  state
}
