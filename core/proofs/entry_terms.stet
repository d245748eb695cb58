// Why taking a term out of a low-rank form only takes away that term's entries.

part of entry_terms

// Whether two products have the same first `count` terms.
spec fn start_alike<T: Scalar>(u: Grid<T>, v: Grid<T>, x: Grid<T>, y: Grid<T>, count: Int) -> Bool {
  (every i in 0..x.rows {
    every k in 0..count { u.entry(i, k) == x.entry(i, k) }
  })
    and (every k in 0..count {
      every j in 0..y.columns { v.entry(k, j) == y.entry(k, j) }
    })
}

proof fn loses_a_term<T: Scalar>(u: Grid<T>, v: Grid<T>, x: Grid<T>, y: Grid<T>, at: Int) {
  require 0 <= at < u.columns, x.rows == u.rows, y.columns == v.columns
  require x.columns == y.rows == u.columns - 1
  require x.has_entries((i, k) => u.entry(i, if k < at { k } else { k + 1 }))
  require y.has_entries((k, j) => v.entry(if k < at { k } else { k + 1 }, j))
  claim every i in 0..u.rows {
    every j in 0..v.columns {
      dot(x, y, i, j, u.columns - 1) == dot(u, v, i, j, u.columns) - u.entry(i, at) * v.entry(at, j)
    }
  } by {
    all_but_one(
      u.columns,
      at,
      k => u.entry(i, k) * v.entry(k, j),
      k => x.entry(i, k) * y.entry(k, j),
    )
  }
}
