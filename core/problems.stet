// The ways in which a call can fail.

// The call that the user made.
pub type Operation =
  | sum
  | difference
  | scaling
  | product
  | application
  | expansion
  | inverse
  | solution
  | determinant

// A step of the operation would have held more numbers than the caller's limit allows. But if the
// step is one of those below, it met a fixed bound, which `needed` and `limit` then refer to.
pub data TooLarge { operation: Operation, step: Text, needed: i128, limit: Size }

pub const nesting_step = "nesting its parts"

pub TooLarge is Shown {
  fn text(self) -> Text {
    shortage = if @step == nesting_step {
      "{@needed} levels, and the fixed bound is {@limit}"
    } else {
      "{@needed} numbers, and the limit is {@limit}"
    }

    "the {@operation.name} is blocked: {@step} needs {shortage}"
  }
}

// The sizes of the arguments don't fit together.
pub data BadShape { reason: Text }

pub BadShape is Shown {
  fn text(self) -> Text { @reason }
}

// The matrix has no inverse.
pub data Singular {}

pub Singular is Shown {
  fn text(self) -> Text { "the matrix is singular" }
}

// A determinant is too large or too small for its floating-point type.
pub data OutOfRange {}

pub OutOfRange is Shown {
  fn text(self) -> Text {
    "the determinant doesn't fit in a float, so use log_determinant"
  }
}
