import random { Rng }
import ./grid { Grid }
import ./layout

fn signature(form: Form<F64>) -> List<Mark> {
  var marks = List<Mark>()
  add_signature(form, edit marks)
  marks
}

fn square(size: Size) -> Form<F64> {
  Form.dense(Grid.of(size, size, List.filled(size * size, 1.0)))
}

fn any_form(size: Size, edit rng: Rng) -> Form<F64> {
  match rng.below(if size == 1 { 4 } else { 12 }) {
    0 => Form<F64>.unit(size)
    1..=3 => square(size)
    4 => Form.kronecker(square(1), any_form(size, edit rng))
    5 => Form.product([square(size), any_form(size, edit rng)])
    else => {
      upper = any_form(1 + rng.below(size - 1), edit rng)
      Form.block_diagonal(upper, any_form(size - upper.rows, edit rng))
    }
  }
}

test "signatures are equal exactly if outlines are" (seed: u64) {
  var rng = random.new(seed), by_outline = Map<Text, Int>(), by_signature = Map<List<Mark>, Int>()
  for at in 0..100 {
    form = any_form(1 + rng.below(5), edit rng)
    expect by_outline.get_or_insert(form.outline(99), at)
      == by_signature.get_or_insert(signature(form), at)
  }
}

test "a batch has the signature of the tree that it stands for" {
  batch = layout.block_diagonal(List.filled(37, square(2)))
  halves = [18, 19].map(count => layout.block_diagonal(List.filled(count, square(2))))
  expect batch.as_batch() is not none and halves[1].as_batch() is none
  expect signature(batch) == signature(Form.block_diagonal(halves[0], halves[1]))
  expect signature(batch) != signature(Form.block_diagonal(halves[1], halves[0]))
}
