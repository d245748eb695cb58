// The ways in which a call can fail.

// The call that the user made.
pub type Operation =
  | sum
  | difference
  | scaling
  | product
  | application
  | expansion
  | inverse
  | solution
  | determinant
  | reading
  | change

// A step of the operation would have held more numbers than the caller's limit allows. But if the
// step is one of those below, it met a fixed bound, which `needed` and `limit` then refer to.
pub data TooLarge { operation: Operation, step: Text, needed: i128, limit: Size }

pub const nesting_step = "nesting its parts"
pub const growth_step = "writing the matrix out, since a difference would lose the value,"
pub const search_time_step = "the search for an order"
pub const search_room_step = "storing the search for an order"

pub TooLarge is Shown {
  fn text(self) -> Text {
    shortage = if @step == nesting_step {
      "{@needed} levels, and the fixed bound is {@limit}"
    } else if @step == growth_step {
      "{@needed} numbers, and a change may only make it {@limit}"
    } else if @step == search_time_step {
      "more than its fixed bound of {@limit} steps"
    } else if @step == search_room_step {
      "more than its fixed bound of {@limit} bytes"
    } else {
      "{@needed} numbers, and the limit is {@limit}"
    }

    "the {@operation.name} is blocked: {@step} needs {shortage}"
  }
}

internal fn TooLarge.is_of_search(self) -> Bool {
  @step == search_time_step or @step == search_room_step
}

// Says which part of a call a step was for. The step of a fixed bound keeps its name.
internal fn TooLarge.during(self, part: Str) -> TooLarge {
  if @step == nesting_step { self } else { TooLarge { ..self, step: "{@step} for {part}" } }
}

// The sizes of the arguments don't fit together.
pub data BadShape { reason: Text }

pub BadShape is Shown {
  fn text(self) -> Text { @reason }
}

// The matrix has no inverse.
pub data Singular {}

pub Singular is Shown {
  fn text(self) -> Text { "the matrix is singular" }
}

// A determinant is too large or too small for its floating-point type.
pub data OutOfRange {}

pub OutOfRange is Shown {
  fn text(self) -> Text {
    "the determinant doesn't fit in a float, so use log_determinant"
  }
}
