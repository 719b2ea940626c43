// Runs a routine for the host, and deals with whatever stops its instructions.

part of processor

// The run has entered all the functions that it may, and has been paused.
pub data OutOfCalls {}

// The run needs an input that hasn't been supplied, and has been paused.
pub data Waiting { input: Handle }

// Puts a value in a slot of the frame that the next run starts with.
pub inline fn Processor.pass(edit self, slot: Int, value: Word) {
  @stack[first_frame + slot] = value
}

// Runs the routine at `entry` on what has been passed, and returns its value. It may enter `calls`
// functions. It only fails with a fault that no fallback covers.
pub inline fn Processor.run(edit self, edit code: Bytecode, entry: Label, calls: Int) -> Word
    fails Fault | Waiting | OutOfCalls {
  @start_first_frame()
  (@next, @calls_left) = (entry, calls)

  // A short run usually needs nothing but the quick loop.
  @take_quick_steps(code)
  if @next != halt_label { @finish(edit code) }
  @stack[host_frame]
}

// Takes steps, and deals with each stop, until the host's frame has the result.
fn Processor.finish(edit self, edit code: Bytecode) fails Fault | Waiting | OutOfCalls {
  loop {
    {
      match @step_until_stopped(code) {
        :finished => @resume(code, @resumed else return, result: copy @stack[host_frame])
        :needs_quick_form => @prepare_next(edit code)
        :needs_stack => @grow_stack(code)
        :needs_heap(words) => @make_room(code, words)
        :needs_call => {
          @pause(code)
          fail OutOfCalls {}
        }
        :needs_input(position) => {
          input = @held.at(position)
          @pause(code, input)
          fail Waiting { input }
        }
        :fault(fault) => fail fault
      }
    } catch Fault(fault) {
      // Making room and pausing can run out of memory, which is unwound like any other fault.
      if not @unwind(code, fault) { fail fault }
    }
  }
}

fn Processor.step_until_stopped(edit self, code: Bytecode) -> Stop {
  loop {
    if @quick.steps[@next].quick is not :general { @take_quick_steps(code) }
    if @quick.steps[@next].quick is :unseen { return :needs_quick_form }
    @step(code) catch stop { return stop }
  }
}

// Every instruction comes here once, before it first runs.
fn Processor.prepare_next(edit self, edit code: Bytecode) {
  @note_if_global_starts(code)
  if @options.is_optimized { @optimize_callees(edit code) }
  @quick.quicken(code, Label(@next))
}

// A quick form holds the entries of the routines that it names, so those have to be ready first. It
// may take in the instruction after its own.
fn Processor.optimize_callees(edit self, edit code: Bytecode) {
  count = 1 + Int(quick.can_start_run(code.instructions[@next].op))
  for label in @next..@next + count {
    if code.instructions[label].op.routine() is some(routine) {
      @optimizer.prepare(edit code, routine)
    }
  }

  @fit_to(code)
}
