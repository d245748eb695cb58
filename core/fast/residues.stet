// Remainders modulo p. If p has up to 31 bits, they take only steps that vector units have.

pub inline fn product(a: u32, b: u32) -> u64 { u64(a) * u64(b) }

// A sum that has room for four more products of remainders.
pub type Short<p> = u64
  where it <= 0xffff_ffff * u64(if 2 <= p < 1 << 31 { 0xffff_ffff % p + 2 } else { 1 << 25 })

// Takes off a multiple of p.
pub inline fn shortened<p>(sum: u64) -> Short<p> {
  require p >= 2
  claim result % u64(p) == sum % u64(p)

  if p < 1 << 31 { sum - product(u32(sum >> 32), u32(0xffff_ffff / p * p)) } else { sum % u64(p) }
}

// Returns the remainder of a product or a shortened sum. This is Barrett's method, whose guess at
// the quotient is at most 2 too small.
pub inline fn reduced<p>(n: u64) -> u64 {
  require p >= 2, n >> 32 < u64(p)
  claim result == n % u64(p)

  if p >= 1 << 31 { return n % u64(p) }

  shift = u64(p - 1).bit_width() - 1
  small = less_once(n, u64(p) << 31)
  quotient = product(u32(small >> shift), u32((1 << (32 + shift)) / p)) >> 32
  less_once(less_once(small - product(u32(quotient), u32(p)), u64(p)), u64(p))
}

// Subtracts the step if it can. Otherwise the difference wraps, and so is the larger.
inline fn less_once(n: u64, step: u64) -> u64 { min(n, n -% step) }
