// The lemmas behind residues.stet's claims.

part of residues

proof fn is_reciprocal(multiplier: Int, n: Size, wraps: Int, p: Size) {
  require p >= 2, multiplier * n + wraps * p == 1
  claim multiplier.floor_mod(p) * n % p == 1

  division_is_unique(multiplier.floor_mod(p) * n, p, -wraps - multiplier.floor_div(p) * n, 1)
}

proof fn quotient_is_close(n: Int, p: Int, scale: Int, quotient: Int) {
  require 0 < scale < p <= 2 * scale, 0 <= n < p * (1 << 31)
  require quotient == n / scale * ((1 << 32) * scale / p) / (1 << 32)
  claim quotient * p <= n < (quotient + 3) * p

  (top, reciprocal) = (n / scale, (1 << 32) * scale / p)
  prove top * ((1 << 32) * scale - p) <= top * reciprocal * p <= top * (1 << 32) * scale
}

proof fn same_remainder(larger: Int, smaller: Int, multiple: Int, p: Int) {
  require p > 0, smaller >= 0, multiple >= 0, larger == smaller + multiple * p
  claim larger % p == smaller % p
}
