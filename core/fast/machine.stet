// Scalars whose arithmetic the processor does itself: floats, and numbers modulo p. The code in
// this folder works on them with vector instructions and several cores.
//
// A user's Scalar may call a port, which a parallel loop can't, so these have a trait of their own.
// Everything here does a float's operations in the order that the general code does, so that both
// give the same bits.

// This many numbers are worked side by side, which is enough to keep the widest vector units busy.
pub const lanes = 32

pub type Sign = plus | minus

pub trait Machine: Plain + Equal {
  const is_modular: Bool = false

  lane_from_int(n: Int) -> Self uses nothing
  lane_add(self, other: Self) -> Self uses nothing
  lane_sub(self, other: Self) -> Self uses nothing
  lane_mul(self, other: Self) -> Self uses nothing
  lane_magnitude(self) -> F64 uses nothing
  lane_bits(self) -> u64 uses nothing

  // Only a float has these.
  as_real(self) -> F64 uses nothing { panic("it isn't a float") }
  from_real(_real: F64) -> Self uses nothing { panic("it isn't a float") }

  // A divisor is prepared once, and can then be used many times. A modular one may be unusable.
  as_divisor(self) -> Self? uses nothing { self }
  lane_div(self, prepared: Self) -> Self uses nothing

  // What a sum starts from. For a float that's -0, since adding 0 would change a -0.
  empty_sum() -> Self uses nothing

  // A sum that products are being added to, or else subtracted from. A modular one is only reduced
  // when it's finished, and then has to be what the plain operations would have given.
  type Running: Plain

  start_sum(self, adds: Bool) -> Self.Running uses nothing
    claim identical(Self.finish_sum(result, adds), self)

  with_product(sum: Self.Running, adds: Bool, a: Self, b: Self) -> Self.Running uses nothing

  with_products(
    sum: Self.Running,
    adds: Bool,
    a: Four<Self>,
    b: Four<Self>,
  ) -> Self.Running uses nothing

  finish_sum(sum: Self.Running, adds: Bool) -> Self uses nothing

  // These are only here for their claims. On the members above, they'd leave guards in the vector
  // loops.
  product_law(sum: Self.Running, adds: Bool, a: Self, b: Self) -> Bool uses nothing
    claim result
      and identical(
        Self.finish_sum(Self.with_product(sum, adds, a, b), adds),
        stepped(Self.finish_sum(sum, adds), adds, a, b),
      )

  products_law(sum: Self.Running, adds: Bool, a: Four<Self>, b: Four<Self>) -> Bool uses nothing
    claim result
      and identical(
        Self.finish_sum(Self.with_products(sum, adds, a, b), adds),
        stepped_four_times(Self.finish_sum(sum, adds), adds, a, b),
      )
}

pub type Four<M> = (M, M, M, M)

pub spec fn stepped<M: Machine>(total: M, adds: Bool, a: M, b: M) -> M {
  opaque

  if adds { total.lane_add(a.lane_mul(b)) } else { total.lane_sub(a.lane_mul(b)) }
}

pub spec fn stepped_four_times<M: Machine>(total: M, adds: Bool, a: Four<M>, b: Four<M>) -> M {
  halfway = stepped(stepped(total, adds, a.0, b.0), adds, a.1, b.1)
  stepped(stepped(halfway, adds, a.2, b.2), adds, a.3, b.3)
}

spec fn agrees<M: Machine>(found: M, expected: M?) -> Bool {
  if expected is some(total) { identical(found, total) } else { true }
}

// A lane's total after `count` products, one at a time. It's none if `a` or `b` would panic.
spec fn in_turn<M: Machine>(
  total: M,
  adds: Bool,
  count: Size,
  lane: Size,
  a: fn(Size, Size) -> M,
  b: fn(Size, Size) -> M,
) -> M? {
  if count == 0 { return total }

  before = try in_turn(total, adds, count - 1, lane, a, b)
  stepped(before, adds, try factor(a, count - 1, lane), try factor(b, count - 1, lane))
}

fn factor<M: Machine>(at: fn(Size, Size) -> M, k: Size, lane: Size) -> M? { at(k, lane) }

// In each lane, adds or subtracts a(k, lane) times b(k, lane), for each k below `count` in turn.
pub inline fn accumulate<M: Machine>(
  edit totals: [M],
  sign: Sign,
  count: Size,
  a: fn(Size, Size) -> M,
  b: fn(Size, Size) -> M,
) {
  require totals.size == lanes
  claim every lane in 0..lanes {
    agrees(totals[lane], in_turn(old totals[lane], sign is :plus, count, lane, a, b))
  }

  adds = sign is :plus
  var sums = [M.empty_sum().start_sum(adds); lanes], k: Size = 0
  for lane in 0..lanes { sums[lane] = totals[lane].start_sum(adds) }
  while k + 4 <= count {
    invariant k <= count
    invariant every lane in 0..lanes {
      agrees(M.finish_sum(sums[lane], adds), in_turn(totals[lane], adds, k, lane, a, b))
    }

    for lane in 0..lanes {
      invariant every each in 0..lanes {
        done = if each < lane { k + 4 } else { k }
        agrees(M.finish_sum(sums[each], adds), in_turn(totals[each], adds, done, each, a, b))
      }

      xs = (a(k, lane), a(k + 1, lane), a(k + 2, lane), a(k + 3, lane))
      ys = (b(k, lane), b(k + 1, lane), b(k + 2, lane), b(k + 3, lane))
      prove M.products_law(sums[lane], adds, xs, ys)
      sums[lane] = M.with_products(sums[lane], adds, xs, ys)
      prove agrees(
        M.finish_sum(sums[lane], adds),
        in_turn(totals[lane], adds, k + 4, lane, a, b),
      ) by {
        unfold in_turn(totals[lane], adds, k + 4, lane, a, b) 4
      }
    }

    k += 4
  }

  for rest in k..count {
    invariant every lane in 0..lanes {
      agrees(M.finish_sum(sums[lane], adds), in_turn(totals[lane], adds, rest, lane, a, b))
    }

    for lane in 0..lanes {
      (x, y) = (a(rest, lane), b(rest, lane))
      prove M.product_law(sums[lane], adds, x, y)
      sums[lane] = M.with_product(sums[lane], adds, x, y)
    }
  }

  for lane in 0..lanes { totals[lane] = M.finish_sum(sums[lane], adds) }
}

pub F64 is Machine {
  fn lane_from_int(n: Int) -> F64 { F64(n) }
  fn lane_add(self, other: F64) -> F64 { self + other }
  fn lane_sub(self, other: F64) -> F64 { self - other }
  fn lane_mul(self, other: F64) -> F64 { self * other }
  fn lane_div(self, prepared: F64) -> F64 { self / prepared }
  fn lane_magnitude(self) -> F64 { @abs() }
  fn lane_bits(self) -> u64 { @bits() }
  fn as_real(self) -> F64 { self }
  fn from_real(real: F64) -> F64 { real }
  fn empty_sum() -> F64 { -0.0 }
  fn start_sum(self, _adds: Bool) -> F64 { self }
  fn finish_sum(sum: F64, _adds: Bool) -> F64 { sum }
  fn product_law(_sum: F64, _adds: Bool, _a: F64, _b: F64) -> Bool { true }
  fn products_law(_sum: F64, _adds: Bool, _a: Four<F64>, _b: Four<F64>) -> Bool { true }

  inline fn with_products(sum: F64, adds: Bool, a: Four<F64>, b: Four<F64>) -> F64 {
    one_by_one(sum, adds, a, b)
  }

  inline fn with_product(sum: F64, adds: Bool, a: F64, b: F64) -> F64 {
    if adds { sum + a * b } else { sum - a * b }
  }
}

pub F32 is Machine {
  fn lane_from_int(n: Int) -> F32 { F32(n) }
  fn lane_add(self, other: F32) -> F32 { self + other }
  fn lane_sub(self, other: F32) -> F32 { self - other }
  fn lane_mul(self, other: F32) -> F32 { self * other }
  fn lane_div(self, prepared: F32) -> F32 { self / prepared }
  fn lane_magnitude(self) -> F64 { F64(@abs()) }
  fn lane_bits(self) -> u64 { u64(@bits()) }
  fn as_real(self) -> F64 { F64(self) }
  fn from_real(real: F64) -> F32 { F32(real) }
  fn empty_sum() -> F32 { -0.0 }
  fn start_sum(self, _adds: Bool) -> F32 { self }
  fn finish_sum(sum: F32, _adds: Bool) -> F32 { sum }
  fn product_law(_sum: F32, _adds: Bool, _a: F32, _b: F32) -> Bool { true }
  fn products_law(_sum: F32, _adds: Bool, _a: Four<F32>, _b: Four<F32>) -> Bool { true }

  inline fn with_products(sum: F32, adds: Bool, a: Four<F32>, b: Four<F32>) -> F32 {
    one_by_one(sum, adds, a, b)
  }

  inline fn with_product(sum: F32, adds: Bool, a: F32, b: F32) -> F32 {
    if adds { sum + a * b } else { sum - a * b }
  }
}

inline fn one_by_one<M: Machine>(sum: M.Running, adds: Bool, a: Four<M>, b: Four<M>) -> M.Running {
  halfway = M.with_product(M.with_product(sum, adds, a.0, b.0), adds, a.1, b.1)
  M.with_product(M.with_product(halfway, adds, a.2, b.2), adds, a.3, b.3)
}
