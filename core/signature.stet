// A form's whole structure as a short list of numbers. Two forms have the same signature exactly if
// they have the same outline, to any depth, and any inverses in them cost the same to apply.

import ../scalar { Scalar }
import ./form { Form }

type Tag =
  | zero
  | identity
  | diagonal
  | dense
  | low_rank
  | blocks
  | kronecker
  | inverse
  | sum
  | product
  | equal_blocks

// `detail` is a rank, a number of parts, the size of each of some equal blocks, or an inverse's
// cost.
pub data Mark { tag: Tag, rows: Size, columns: Size, detail: Size }

pub fn add_signature<T: Scalar>(form: Form<T>, edit marks: List<Mark>) {
  if form.batched_size() is some(size) { return marks.push(mark(form, :equal_blocks, size)) }

  match form.kind() {
    :zero => marks.push(mark(form, :zero))
    :identity(_) => marks.push(mark(form, :identity))
    :diagonal(_) => marks.push(mark(form, :diagonal))
    :dense(_) if form.is_square() => marks.push(mark(form, :equal_blocks, form.rows))
    :dense(_) => marks.push(mark(form, :dense))
    :low_rank(tall, _) => marks.push(mark(form, :low_rank, tall.columns))
    :blocks(m) => {
      start = marks.size
      add_parts(form, :blocks, [m.a, m.b, m.c, m.d], edit marks)
      if as_equal_blocks(marks[start..]) is some(short) {
        marks.truncate(start)
        marks.push(short)
      }
    }
    :kronecker(pattern, tile) => add_parts(form, :kronecker, [pattern, tile], edit marks)
    :inverse(inverse) => {
      marks.push(mark(form, :inverse, Size(inverse.steps.core.cost)))
      for part in [inverse.original(), inverse.steps.after] { add_signature(part, edit marks) }
    }
    :sum => add_parts(form, :sum, form.terms(), edit marks)
    :product => add_parts(form, :product, form.factors(), edit marks)
  }
}

fn mark<T: Scalar>(form: Form<T>, tag: Tag, detail: Size = 0) -> Mark {
  Mark { tag, rows: form.rows, columns: form.columns, detail }
}

fn add_parts<T: Scalar>(form: Form<T>, tag: Tag, parts: [Form<T>], edit marks: List<Mark>) {
  marks.push(mark(form, tag, parts.size))
  for part in parts { add_signature(part, edit marks) }
}

// A tree of blocks that a batch could stand for gets the same one mark as that batch.
fn as_equal_blocks(marks: [Mark]) -> Mark? {
  [whole, a, b, c, d] = marks else return none
  is_block_diagonal = (a.tag, b.tag, c.tag, d.tag) is (:equal_blocks, :zero, :zero, :equal_blocks)
  is_halved = a.detail == d.detail and 0 <= d.rows - a.rows <= a.detail
  if is_block_diagonal and is_halved {
    Mark { ..whole, tag: :equal_blocks, detail: a.detail }
  } else {
    none
  }
}
