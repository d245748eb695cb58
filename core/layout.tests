// The identity, with a number added to one entry.
fn block(size: Size, place: Size, number: F64) -> Form<F64> {
  var entries = List.filled_by(size * size, at => if at % (size + 1) == 0 { 1.0 } else { 0.0 })
  entries[place] += number
  Form.dense(Grid.of(size, size, entries))
}

test "blocks that differ in any one entry are packed for the vector code" {
  size = each(5, 16)
  place = each(0..size * size)
  blocks = List.filled_by(32, at => block(size, place, F64(at)))
  expect block_diagonal(blocks).as_batch() is not none
}

test "so are distinct blocks beside repeated ones, and blocks that only appear twice" {
  distinct = List.filled_by(40, at => block(8, 3, F64(at)))
  expect block_diagonal(distinct + distinct).as_batch() is not none

  :blocks(m) =
    block_diagonal(distinct + List.filled(41, distinct[0])).kind() else panic("it has blocks")
  expect m.a.as_batch() is not none and m.d.as_batch() is none
}
