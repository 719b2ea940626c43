// Says which instructions each quick comparison and calculation stands for. `quicken` is proved to
// choose a form that does, and the quick loop to run such a form as those instructions mean. So a
// slip here would break one of those proofs.

part of quick

// Whether a form does a `jump_unless`, and nothing more.
pub spec fn Quick.compares_as(self, op: Op) -> Bool {
  :jump_unless(relation, slot, operand, aim) = op else return false
  match self {
    :if_less(left, right, distance)
        | :if_at_most(left, right, distance)
        | :if_greater(left, right, distance)
        | :if_at_least(left, right, distance)
        | :if_equal(left, right, distance)
        | :if_different(left, right, distance) => {
      left == slot and operand == :slot(right) and distance == aim and @relation() == relation
    }
    :if_less_than_number(left, limit, distance)
        | :if_greater_than_number(left, limit, distance) => {
      left == slot and distance == aim and @has_limit(limit, relation, operand)
    }
    :if_number(left, limit, distance) | :if_not_number(left, limit, distance) => {
      left == slot and distance == aim and @has_limit(limit, relation, operand)
    }
    else => false
  }
}

// How a form compares two words.
spec fn Quick.relation(self) -> Relation? {
  match self {
    :if_less(..) | :if_less_than_number(..) | :if_sum_less(..) => :less_than
    :if_at_most(..) => :at_most
    :if_greater(..) | :if_greater_than_number(..) | :if_sum_greater(..) => :greater_than
    :if_at_least(..) => :at_least
    :if_equal(..) | :if_number(..) | :if_sum(..) | :if_remainder(..) => :equals
    :if_different(..) | :if_not_number(..) | :if_not_sum(..) | :if_not_remainder(..) =>
      :differs_from
    else => none
  }
}

spec fn Quick.has_limit(self, limit: Int, relation: Relation, operand: Operand) -> Bool {
  :number(right) = operand else return false
  match relation {
    :at_most => @relation() == :less_than and limit == right + 1
    :at_least => @relation() == :greater_than and limit == right - 1
    else => @relation() == relation and limit == right
  }
}

// Whether a form does a `calculate`, and nothing more.
pub spec fn Quick.calculates_as(self, op: Op) -> Bool {
  match self {
    :add(target, left, right) => op == :calculate(target, :plus, left, :slot(right))
    :subtract(target, left, right) => op == :calculate(target, :minus, left, :slot(right))
    :multiply(target, left, right) => op == :calculate(target, :times, left, :slot(right))
    :divide(target, left, right) => op == :calculate(target, :divided_by, left, :slot(right))
    :remainder(target, left, right) => op == :calculate(target, :remainder, left, :slot(right))
    :add_number(target, left, right) => Sum { target, left, right }.stands_for(op)
    :multiply_by_number(target, left, right) =>
      op == :calculate(target, :times, left, :number(right))
    :divide_by_number(target, left, right) =>
      op == :calculate(target, :divided_by, left, :number(right))
    :remainder_by_number(target, left, right) =>
      op == :calculate(target, :remainder, left, :number(right))
    else => false
  }
}

spec fn Sum.stands_for(self, op: Op) -> Bool {
  op is :calculate(target, operator, left, :number(right))
    and target == @target
    and left == @left
    and (operator == :plus and right == @right or operator == :minus and right == -@right)
}

// Whether a form does a `calculate`, and then a `jump_unless` on its answer.
pub spec fn Quick.does_both(self, first: Op, second: Op) -> Bool {
  :jump_unless(relation, slot, operand, aim) = second else return false
  match self {
    :if_sum_less(sum, limit, distance) | :if_sum_greater(sum, limit, distance) => {
      sum.stands_for(first)
        and slot == sum.target
        and distance == aim + 1
        and @has_limit(limit, relation, operand)
    }
    :if_sum(sum, limit, distance) | :if_not_sum(sum, limit, distance) => {
      sum.stands_for(first)
        and slot == sum.target
        and distance == aim + 1
        and @has_limit(limit, relation, operand)
    }
    :if_remainder(target, left, right, limit, distance)
        | :if_not_remainder(target, left, right, limit, distance) => {
      first == :calculate(target, :remainder, left, :slot(right))
        and slot == target
        and distance == aim + 1
        and @has_limit(limit, relation, operand)
    }
    else => false
  }
}

// These add, and then call or return. They're only tested.
spec fn Quick.adds_and_leaves(self) -> Bool {
  self is :add_number_and_call(..) | :add_number_and_jump(..) | :add_and_jump(..) | :give_sum(..)
}

// Whether a form suits the instruction at a label, if that's a comparison, a calculation or an
// `on_fault`.
pub spec fn Quick.stands_for(self, code: Bytecode, label: Int) -> Bool {
  instruction = code.instructions.get(label) else return false
  match instruction.op {
    :jump_unless(..) => self is :general or @compares_as(instruction.op)
    :calculate(..) => {
      self is :general
        or @calculates_as(instruction.op)
        or @adds_and_leaves()
        or (code.instructions.get(label + 1) is some(next) and @does_both(instruction.op, next.op))
    }
    :on_fault(_) => self is :general or @does_nothing()
    else => true
  }
}

pub spec fn Quick.does_nothing(self) -> Bool { self is :move(move) and move.target == move.source }

pub spec fn Quick.builds(self) -> Bool {
  self is :closure_1(..) | :closure_2(..) | :closure_3(..) | :closure_many(..)
    or self is :data_2(..) | :data_many(..) | :give_data_2(..) | :give_data_many(..)
    or self is :give_cell_1(..) | :give_cell_2(..) | :give_cell_3(..) | :give_cell_many(..)
}

// Returns the slot whose value ends up in this one, once the moves have been made in order.
spec fn source_of(moves: [Move], slot: Int) -> Int {
  last = moves.last() else return slot
  source_of(moves[..moves.size - 1], if slot == last.target { last.source } else { slot })
}

spec fn has_distinct_targets(moves: [Move]) -> Bool {
  every later in 0..moves.size {
    every earlier in 0..later { moves[earlier].target != moves[later].target }
  }
}

// If each move's target is some move's source, there's no source left over to be the spare slot.
proof fn cycles_leave_spare_free(moves: [Move], spare: Int) {
  require has_distinct_targets(moves), every move in moves { move.target != spare }
  require every move in moves {
    any other in moves { other.source == move.target }
  }

  claim every move in moves { move.source != spare }

  pigeonhole(moves, move => Int(move.target), moves.map(move => Int(move.source)))
}
