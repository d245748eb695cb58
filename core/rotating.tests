import ./apply { expand }

fn numbered(size: Size) -> Form<F64> {
  Form.dense(Grid.of(size, size, List.filled_by(size * size, at => F64(at * at + 1))))
}

test "a rotation is undone in the same way, whether or not the inverse can be cut" {
  var budget = Budget.new(:inverse, 36)
  tiled = Form.kronecker(numbered(2), numbered(3))
  full = Form.dense(expand(tiled, edit budget))
  rotation = Rotation { row: each(0..6), column: each(0..6) }
  found = expand(rotation.undone_in(tiled), edit budget)
  expect found.is_same(expand(rotation.undone_in(full), edit budget))
}
