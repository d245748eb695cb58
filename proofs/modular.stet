// Ties a running sum to modular.stet's plain operations.

part of modular

proof fn is_one_step<p>(sum: Int, term: Int, next: Int, adds: Bool, a: Modular<p>, b: Modular<p>) {
  require p >= 2, sum >= 0, term >= 0, next >= 0
  require term % p == a.value * b.value % p, next % p == (sum + term) % p
  claim stepped(Modular<p> { value: total_of(sum, adds, p) }, adds, a, b).value
    == total_of(next, adds, p)

  // That's the same fact about plain remainders.
  adds_a_term(sum, term, next, adds, a.value, b.value, p)
}
