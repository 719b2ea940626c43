// Joins common runs of instructions into one quick form. The later instructions keep their own
// forms too, for when the first has to be left to the general one.

part of quick

// Returns a form for the instruction at `label` and those after it, and how many it covers.
fn fused_form(code: Bytecode, label: Label) -> (Quick, Label)? {
  if not can_start_run(code.instructions[label].op) { return none }
  (first, second) = (try quick_form(code, label), try quick_form(code, label + 1))
  if first is :closure_1(_, _) | :closure_2(_, _) | :closure_3(_, _) | :closure_many(_, _, _) {
    if second is not :data_2(_, _, _) { return none }
    return (try lazy_data(first, try pair(second, try quick_form(code, label + 2), header: 0)), 3)
  }

  (try pair(first, second, header: header_for(code, label + 1)), 2)
}

// Whether an instruction's quick form may depend on the next one's.
pub fn can_start_run(op: Op) -> Bool {
  op is :constant(_, _) | :calculate(_, _, _, _) | :build(_, _, _)
}

fn pair(first: Quick, second: Quick, header: Header) -> Quick? {
  match (first, second) {
    (:constant(target, value), :give(slot)) if slot == target and not word.is_thunk(value) =>
      :give_constant(value)
    (:data_2(target, kind, fields), :give(slot)) if slot == target => :give_data_2(kind, fields)
    (:data_many(target, kind, fields, count), :give(slot)) if slot == target =>
      :give_data_many(kind, fields, count)
    (:add(target, left, right), :give(slot)) if slot == target => :give_sum(left, right)
    (:add(target, left, right), :tail_call_0(entry)) => :add_and_jump(target, left, right, entry)
    (:add_number(target, left, right), :tail_call_0(entry)) =>
      :add_number_and_jump(target, left, right, entry)
    (:add_number(target, left, right), :call_0(entry)) =>
      :add_number_and_call(target, left, right, entry, header)
    (:add_number(target, left, right), _) => {
      sum = Sum { target, left, right }
      match second {
        :if_less_than_number(slot, limit, distance) if slot == target =>
          :if_sum_less(sum, limit, distance + 1)
        :if_greater_than_number(slot, limit, distance) if slot == target =>
          :if_sum_greater(sum, limit, distance + 1)
        :if_number(slot, limit, distance) if slot == target => :if_sum(sum, limit, distance + 1)
        :if_not_number(slot, limit, distance) if slot == target =>
          :if_not_sum(sum, limit, distance + 1)
        else => none
      }
    }
    (:remainder(target, left, right), :if_number(slot, expected, distance)) if slot == target => {
      :if_remainder(target, left, right, expected, distance + 1)
    }
    (:remainder(target, left, right), :if_not_number(slot, expected, distance))
        if slot == target => {
      :if_not_remainder(target, left, right, expected, distance + 1)
    }
    else => none
  }
}

// A thunk that's built just before the data that's returned, as the rest of a list is.
fn lazy_data(first: Quick, second: Quick) -> Quick? {
  (closure, captures): (Closure, List<Near>) = match first {
    :closure_1(closure, slots) => (closure, slots.list())
    :closure_2(closure, slots) => (closure, slots.list())
    :closure_3(closure, slots) => (closure, slots.list())
    :closure_many(closure, slots, count) => (closure, slots[..count].list())
    else => return none
  }

  match second {
    :give_data_2(kind, [head, tail]) if tail == closure.target and head != tail => match captures {
      [a] => :give_cell_1(closure, [a], kind, head)
      [a, b] => :give_cell_2(closure, [a, b], kind, head)
      [a, b, c] => :give_cell_3(closure, [a, b, c], kind, head)
      else => :give_cell_many(closure, try padded(captures), u8(captures.size), kind, head)
    }
    else => none
  }
}
