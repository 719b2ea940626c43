// Prints values, on a stack of its own, since data can be nested to any depth.

part of lazygraph

// What's still to be printed. `rest` is the part of a list that follows an item.
type Piece = text(Text) | whole(Value) | rest(Value)

type Printer { output: Text = "", pieces: List<Piece>, parts_left: Size }

// Evaluates a value all the way down, from left to right, and returns text such as
// `[1, Pair(2, True), <function>]`. After `max_parts` numbers, functions and constructors, it
// evaluates nothing more, and prints `...` for what's left. A list is one part, besides its items.
pub fn Machine.show(edit self, value: Value, max_parts: Size) -> Text
    fails ValueError | Fault | NeedsInput {
  // Each piece is released once it's printed, so the first has to be a handle of our own.
  var printer = Printer { pieces: [:whole(@hold(@word_for(value)))], parts_left: max_parts }
  while printer.pieces.pop() is some(piece) {
    @print(edit printer, piece) catch fault {
      for unprinted in printer.pieces + [piece] { @release_piece(unprinted) }
      fail fault
    }

    @release_piece(piece)
  }

  printer.output
}

fn Machine.release_piece(edit self, piece: Piece) {
  if piece is :whole(value) | :rest(value) { @release(value) }
}

fn Machine.print(edit self, edit printer: Printer, piece: Piece) {
  match piece {
    :text(text) => printer.output.add(text)
    :whole(_) if printer.parts_left == 0 => printer.output.add("...")
    :rest(_) if printer.parts_left == 0 => printer.output.add(", ...]")
    :whole(value) => printer.start(@evaluate(value))
    :rest(value) => match @evaluate(value) {
      :data("Nil", _) => printer.output.add("]")
      :data("Cons", [head, tail]) => printer.start_item(", ", head, tail)
      other => {
        printer.output.add(" | ")
        printer.pieces.push(:text("]"))
        printer.start(other)
      }
    }
  }
}

// Prints the start of a value, and leaves its fields for later.
fn Printer.start(edit self, form: Form) {
  @parts_left -= 1
  match form {
    :number(number) => @output.add("{number}")
    :function => @output.add("<function>")
    :data("Nil", _) => @output.add("[]")
    :data("Cons", [head, tail]) => @start_item("[", head, tail)
    :data(name, fields) => {
      @output.add(name)
      if not fields.is_empty() { @pieces.push(:text(")")) }
      for position, field in reverse fields {
        @pieces.push(:whole(field))
        @pieces.push(:text(if position == 0 { "(" } else { ", " }))
      }
    }
  }
}

fn Printer.start_item(edit self, separator: Str, head: Value, tail: Value) {
  @output.add(separator)
  @pieces.push(:rest(tail))
  @pieces.push(:whole(head))
}
