// Arithmetic on plain lists, for code that works inside one array and charges for it as a whole.

import ../scalar { Scalar }
import ./fast/entrywise { add_multiples }
import ./fast/machine { Sign, lanes }

pub fn zeros<T: Scalar>(size: Size) -> List<T> { List.filled(size, T.from_int(0)) }

// A vector of zeros with a 1 at that place.
pub fn unit_vector<T: Scalar>(size: Size, at: Size) -> List<T> {
  List.filled_by(size, i => T.from_int(Int(i == at)))
}

pub fn multiple<T: Scalar>(factor: T, source: [T]) -> List<T> { source.map(x => factor.mul(x)) }

pub fn difference<T: Scalar>(a: [T], b: [T]) -> List<T> {
  require a.size == b.size

  List.filled_by(a.size, j => a[j].sub(b[j]))
}

pub simd fn add_multiple<T: Scalar>(edit target: [T], multiplier: T, source: [T]) {
  require target.size == source.size

  for j in 0..target.size { target[j] = target[j].add(multiplier.mul(source[j])) }
}

pub simd fn subtract_multiple<T: Scalar>(edit target: [T], multiplier: T, source: [T]) {
  require target.size == source.size

  for j in 0..target.size { target[j] = target[j].sub(multiplier.mul(source[j])) }
}

// Does one of those to the start of a list, by the vector code if the source is long enough.
pub fn update_start<T: Scalar>(edit target: List<T>, sign: Sign, multiplier: T, source: [T]) {
  if T.has_machine_twin and source.size >= lanes {
    var twins = T.into_machine_twins(target.take())
    factor = T.as_machine_twins([multiplier])[0]
    add_multiples(edit twins[..source.size], sign, factor, T.as_machine_twins(source))
    target = T.from_machine_twins(twins)
  } else if sign is :plus {
    add_multiple(edit target[..source.size], multiplier, source)
  } else {
    subtract_multiple(edit target[..source.size], multiplier, source)
  }
}

pub fn dot_product<T: Scalar>(a: [T], b: [T]) -> T {
  require a.size == b.size > 0

  var total = a[0].mul(b[0])
  for j in 1..a.size { total = total.add(a[j].mul(b[j])) }
  total
}

pub fn transposed<T: Scalar>(rows: [List<T>]) -> List<List<T>> {
  List.filled_by(rows[0].size, j => rows.map(row => row[j]))
}
