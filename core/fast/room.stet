// Where the vector code gets its arrays. A caller first tests that the limit has room for them, and
// takes the general code if it hasn't. So only a wrong test could break a `require` here.

import ./machine { Machine, lanes }

pub inline fn working_array<M: Machine>(count: Size, fill: M, limit: Size) -> List<M> {
  require count <= limit

  List.filled(count, fill)
}

pub inline fn zeros<M: Machine>(count: Size, limit: Size) -> List<M> {
  working_array(count, M.lane_from_int(0), limit)
}

// A number for each lane.
pub type Cell<M> = [M; lanes]

pub inline fn zero_cells<M: Machine>(count: Size, limit: Size) -> List<Cell<M>> {
  require count * lanes <= limit

  List.filled(count, [M.lane_from_int(0); lanes])
}
