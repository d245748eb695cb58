// Arithmetic on remainders modulo p. If p has up to 31 bits, the sums of products take only steps
// that vector units have.
//
// The modulus is an argument and not a type's parameter, so that each claim is proved for every
// modulus. Inlining makes it a constant again.

part proofs/residues

pub inline fn sum_of(a: Int, b: Int, p: Size) -> Int {
  require 0 <= a < p, 0 <= b < p
  claim never panics
  claim 0 <= result < p and result == (a + b) % p

  room = p - b
  if a >= room { a - room } else { a + b }
}

pub inline fn difference_of(a: Int, b: Int, p: Size) -> Int {
  require 0 <= a < p, 0 <= b < p
  claim never panics
  claim 0 <= result < p and (result + b) % p == a

  difference = a - b
  if difference < 0 { difference + p } else { difference }
}

pub inline fn product_of(a: Int, b: Int, p: Size) -> Int {
  require 0 <= a < p, 0 <= b < p
  claim never panics
  claim 0 <= result < p and result == a * b % p

  // The narrow product is several times as fast.
  if p <= 1 << 31 { a * b % p } else { Int(i128(a) * i128(b) % i128(p)) }
}

// This is Euclid's extended algorithm. Each remainder is its multiplier times n, modulo p.
pub inline fn reciprocal_of(n: Int, p: Size) -> Int? {
  require 2 <= p, 0 <= n < p
  claim if result is some(reciprocal) { 0 <= reciprocal < p and reciprocal * n % p == 1 }
  claim (result is none) == (p.gcd(n) != 1)

  var remainder = p, next_remainder = n, multiplier = 0, next_multiplier = 1
  spec var wraps = 1
  spec var next_wraps = 0
  while next_remainder > 0 {
    invariant remainder == multiplier * n + wraps * p
    invariant next_remainder == next_multiplier * n + next_wraps * p
    invariant remainder.gcd(next_remainder) == p.gcd(n)
    decreases next_remainder

    quotient = remainder / next_remainder
    (remainder, next_remainder) = (next_remainder, remainder % next_remainder)
    (multiplier, next_multiplier) = (next_multiplier, multiplier - quotient * next_multiplier)
    spec later_wraps = wraps - quotient * next_wraps
    spec wraps = next_wraps
    spec next_wraps = later_wraps
  }

  proof if remainder == 1 { is_reciprocal(multiplier, n, wraps, p) }
  if remainder == 1 { multiplier.floor_mod(p) } else { none }
}

inline fn product(a: u32, b: u32) -> u64 { u64(a) * u64(b) }

// A small number that has the same remainder as the product.
pub inline fn term_of(a: Int, b: Int, p: Size) -> u64 {
  require 0 <= a < p, 0 <= b < p
  claim never panics
  claim result % p == a * b % p and result <= largest_term(p)

  if p < 1 << 31 { product(u32(a), u32(b)) } else { u64(product_of(a, b, p)) }
}

pub spec fn largest_term(p: Int) -> Int {
  if p < 1 << 31 { (p - 1) * (p - 1) } else { p - 1 }
}

pub inline fn largest_short(p: Size) -> u64 {
  0xffff_ffff * u64(if 2 <= p < 1 << 31 { min(0xffff_ffff % p + 2, p) } else { 1 << 25 })
}

// A sum that has room for four more terms.
pub type Short<p> = u64 where it <= largest_short(p)

pub proof fn short_sums_have_room(p: Size) {
  require p >= 2
  claim largest_short(p) + 4 * largest_term(p) <= u64.max_value()
  claim p - 1 <= largest_short(p) and largest_short(p) >> 32 < p
}

// The number that a sum stands for. To subtract products, it's negated before and after.
pub spec fn total_of(sum: Int, adds: Bool, p: Int) -> Int {
  opaque

  require p >= 2
  claim 0 <= result < p

  (if adds { sum } else { -sum }).floor_mod(p)
}

pub inline fn signed(n: Int, is_positive: Bool, p: Size) -> Int {
  require p >= 2, 0 <= n < p
  claim result == total_of(n, is_positive, p) and total_of(result, is_positive, p) == n

  if is_positive {
    n
  } else {
    if n == 0 { 0 } else { p - n }
  }
}

// Adding a term to a sum adds or subtracts its product, whatever multiple of p is then taken off.
pub proof fn adds_a_term(sum: Int, term: Int, next: Int, adds: Bool, a: Int, b: Int, p: Int) {
  require p >= 2, sum >= 0, term >= 0, next >= 0, a >= 0, b >= 0
  require term % p == a * b % p, next % p == (sum + term) % p
  claim total_of(next, adds, p)
    == (total_of(sum, adds, p) + if adds { a * b % p } else { -(a * b % p) }).floor_mod(p)
}

// Takes off a multiple of p.
pub inline fn shortened(sum: u64, p: Size) -> u64 {
  require p >= 2
  claim never panics
  claim result % p == sum % p
  claim if sum <= largest_short(p) + 4 * largest_term(p) { result <= largest_short(p) }

  if p < 1 << 31 { sum - product(u32(sum >> 32), u32(0xffff_ffff / p * p)) } else { sum % u64(p) }
}

// Returns the remainder of a term or a shortened sum. This is Barrett's method, whose guess at the
// quotient is at most 2 too small.
pub inline fn reduced(n: u64, p: Size) -> u64 {
  require p >= 2, n >> 32 < u64(p)
  claim never panics
  claim result == n % p

  if p >= 1 << 31 { return n % u64(p) }

  shift = u64(p - 1).bit_width() - 1
  small = less_once(n, u64(p) << 31)
  quotient = product(u32(small >> shift), u32((1 << (32 + shift)) / p)) >> 32
  proof quotient_is_close(small, p, 1 << shift, quotient)
  proof same_remainder(n, small, if small == n { 0 } else { 1 << 31 }, p)
  less_once(less_once(small - product(u32(quotient), u32(p)), u64(p)), u64(p))
}

// Subtracts the step if it can. Otherwise the difference wraps, and so is the larger.
inline fn less_once(n: u64, step: u64) -> u64 { min(n, n -% step) }
