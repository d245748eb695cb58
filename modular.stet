// Whole numbers modulo a prime. They're exact, and unlike fractions they never grow.

pub module

part proofs/modular

import ./core/fast/machine { Four, Machine, stepped }
import ./core/fast/residues {
  adds_a_term, difference_of, product_of, reciprocal_of, reduced, shortened, signed, sum_of,
  term_of, total_of,
}
import ./scalar { Field, Scalar }

// A number modulo p, as in Modular<1_000_000_007>. Division panics if p isn't prime and the divisor
// shares a factor with it.
pub type Modular<p> { pub readonly value: Int } where 0 <= value < p

Modular is Equal

pub Modular<p> is Shown {
  fn text(self) -> Text { "{@value}" }
}

pub fn Modular.new(n: Int) -> Modular<p> {
  require p >= 2

  Modular { value: n.floor_mod(p) }
}

inline fn modulus<p>() -> Size {
  require p >= 2

  p
}

pub Modular<p> is Scalar, Field {
  has_machine_twin = true
  MachineTwin = Modular<p>

  fn as_machine_twins(numbers: [Modular<p>]) -> [Modular<p>] { numbers }
  fn into_machine_twins(take numbers: List<Modular<p>>) -> List<Modular<p>> { numbers }
  fn from_machine_twins(take numbers: List<Modular<p>>) -> List<Modular<p>> { numbers }
  fn from_int(n: Int) -> Modular<p> { Modular<p>.new(n) }

  fn add(self, other: Modular<p>) -> Modular<p> {
    claim result.value == (@value + other.value) % p

    Modular { value: sum_of(@value, other.value, modulus<p>()) }
  }

  fn sub(self, other: Modular<p>) -> Modular<p> {
    claim (result.value + other.value) % p == @value

    Modular { value: difference_of(@value, other.value, modulus<p>()) }
  }

  fn mul(self, other: Modular<p>) -> Modular<p> {
    claim result.value == @value * other.value % p

    Modular { value: product_of(@value, other.value, modulus<p>()) }
  }

  fn div(self, divisor: Modular<p>) -> Modular<p> {
    claim result.value * divisor.value % p == @value

    @mul(divisor.reciprocal() else panic("the divisor is zero, or the modulus isn't prime"))
  }

  fn is_zero(self) -> Bool { @value == 0 }
}

fn Modular.reciprocal(self) -> Modular<p>? {
  Modular { value: try reciprocal_of(@value, modulus<p>()) }
}

// Only the package's vector code uses this.
pub type Short<p> = residues.Short<p>

// Vector units multiply 32 bits by 32, so a larger modulus goes a number at a time.
pub Modular<p> is Machine {
  is_modular = true

  fn as_divisor(self) -> Modular<p>? { @reciprocal() }
  fn lane_from_int(n: Int) -> Modular<p> { Modular<p>.new(n) }

  fn lane_magnitude(self) -> F64 {
    if @value == 0 { 0.0 } else { 1.0 }
  }

  fn lane_bits(self) -> u64 { u64(@value) }
  fn empty_sum() -> Modular<p> { Modular<p>.new(0) }
  inline fn lane_add(self, other: Modular<p>) -> Modular<p> { @add(other) }
  inline fn lane_sub(self, other: Modular<p>) -> Modular<p> { @sub(other) }
  inline fn lane_div(self, prepared: Modular<p>) -> Modular<p> { @lane_mul(prepared) }

  inline fn lane_mul(self, other: Modular<p>) -> Modular<p> {
    claim result.value == @value * other.value % p

    if 2 <= p < 1 << 31 {
      Modular { value: Int(reduced(@term(other), modulus<p>())) }
    } else {
      @mul(other)
    }
  }

  // Products are always added. To subtract them, the sum is negated before and after.
  inline fn start_sum(self, adds: Bool) -> Short<p> { u64(signed(@value, adds, modulus<p>())) }

  inline fn with_product(sum: Short<p>, _adds: Bool, a: Modular<p>, b: Modular<p>) -> Short<p> {
    shortened(sum + a.term(b), modulus<p>())
  }

  inline fn with_products(
    sum: Short<p>,
    _adds: Bool,
    a: Four<Modular<p>>,
    b: Four<Modular<p>>,
  ) -> Short<p> {
    shortened(a.0.term(b.0) + a.1.term(b.1) + a.2.term(b.2) + a.3.term(b.3) + sum, modulus<p>())
  }

  inline fn finish_sum(sum: Short<p>, adds: Bool) -> Modular<p> {
    Modular { value: signed(Int(reduced(sum, modulus<p>())), adds, modulus<p>()) }
  }

  fn product_law(_sum: Short<p>, _adds: Bool, _a: Modular<p>, _b: Modular<p>) -> Bool {
    _ = modulus<p>()

    // The unreduced sum stands for the same residue as one plain step would give.
    proof {
      is_one_step(_sum, _a.term(_b), Modular<p>.with_product(_sum, _adds, _a, _b), _adds, _a, _b)
    }

    true
  }

  fn products_law(_sum: Short<p>, _adds: Bool, _a: Four<Modular<p>>, _b: Four<Modular<p>>) -> Bool {
    _ = modulus<p>()
    proof {
      (t0, t1, t2, t3) = (_a.0.term(_b.0), _a.1.term(_b.1), _a.2.term(_b.2), _a.3.term(_b.3))
      short = Modular<p>.with_products(_sum, _adds, _a, _b)
      is_one_step(_sum, t0, _sum + t0, _adds, _a.0, _b.0)
      is_one_step(_sum + t0, t1, _sum + t0 + t1, _adds, _a.1, _b.1)
      is_one_step(_sum + t0 + t1, t2, _sum + t0 + t1 + t2, _adds, _a.2, _b.2)
      is_one_step(_sum + t0 + t1 + t2, t3, short, _adds, _a.3, _b.3)
    }

    true
  }
}

inline fn Modular.term(self, other: Modular<p>) -> u64 {
  term_of(@value, other.value, modulus<p>())
}
