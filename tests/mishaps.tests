// Scatters faults and fallbacks through any program.

import random
import lazygraph/syntax { Arm, Expr, Program, bind, error, number, strict_let, traced }

type Scatterer { rng: random.Rng, label_count: Int = 0 }

pub fn with_mishaps(program: Program, seed: u64) -> Program {
  var scatterer = Scatterer { rng: random.new(seed) }, changed = Program.new()
  for constructor in program.constructors[changed.constructors.size..] {
    changed.constructor(constructor.name, constructor.field_count)
  }

  for definition in program.definitions {
    changed.value(definition.name, scatterer.inside(definition.value))
  }

  changed
}

// Each second part is traced, with a label that starts with "second".
fn Scatterer.fallback(edit self, take first: Expr, take second: Expr) -> Expr {
  @label_count += 1
  first.or_else(traced("second {@label_count}", second))
}

// When both parts are the same expression, they need the same thunks.
fn Scatterer.around(edit self, expr: Expr) -> Expr {
  changed = @inside(expr)
  match @rng.below(100) {
    0 => error("mishap {@label_count}")
    1..=4 => @fallback(changed, number(@rng.below(9)))
    5..=8 => @fallback(changed, expr)
    9 | 10 => @fallback(strict_let("tried", changed, error("afterward")), expr)
    11 => @fallback(error("at once"), changed)
    else => changed
  }
}

fn Scatterer.around_each(edit self, exprs: [Expr]) -> List<Expr> {
  exprs.map(expr => @around(expr))
}

fn Scatterer.inside(edit self, expr: Expr) -> Expr {
  match expr {
    :number(_) | :name(_) | :error(_) => expr
    :arithmetic(operator, left, right) => :arithmetic(operator, @around(left), @around(right))
    :comparison(relation, left, right) => :comparison(relation, @around(left), @around(right))
    :let(bindings, body) => {
      :let(bindings.map(binding => bind(binding.name, @around(binding.value))), @around(body))
    }
    :strict_let(name, value, body) => :strict_let(name, @around(value), @around(body))
    :lambda(parameters, body) => :lambda(parameters, @around(body))
    :apply(function, arguments) => :apply(@around(function), @around_each(arguments))
    :construct(name, fields) => :construct(name, @around_each(fields))
    :list(items) => :list(@around_each(items))
    :case(subject, arms, otherwise) => {
      changed = arms.map(arm => Arm { ..arm, body: @around(arm.body) })
      :case(@around(subject), changed, otherwise.map(other => @around(other)))
    }
    :fallback(first, second) => :fallback(@around(first), @around(second))
    :traced(label, inner) => :traced(label, @around(inner))
  }
}
