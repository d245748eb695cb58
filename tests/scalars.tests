import big { Integer }
import ../modular { Modular }
import ../rational { Rational }
import ../scalar { Field, Scalar }

fn obeys_field_laws<T: Field>(a: T, b: T, c: T) -> Bool {
  a.add(b) == b.add(a)
    and a.add(b).sub(b) == a
    and a.mul(T.from_int(1)) == a
    and a.sub(a).is_zero()
    and a.mul(b.add(c)) == a.mul(b).add(a.mul(c))
    and (b.is_zero() or a.div(b).mul(b) == a)
}

test "fractions obey the laws of a field" (a: Int, b: Int, c: Int, under: Int) {
  denominator = if under == 0 { 1 } else { under }
  expect obeys_field_laws(Rational(a, denominator), Rational(b, 6), Rational(c, -35))
}

test "a fraction is kept in lowest terms" {
  expect "{Rational(6, -4)} {Rational(0, -7)} {Rational(-8, -2)}" == "-3/2 0 4"
  expect Rational(1, 6).add(Rational(1, 3)) == Rational(1, 2)
  expect Rational(1, 4).to_float() == 0.25
  expect Rational.of(Integer.from_int(2), Integer.from_int(4)) == Rational(1, 2)
  expect Rational.of(Integer.from_int(1), Integer.from_int(0)) is none
}

fn obeys_laws_modulo<p>(a: Int, b: Int, c: Int) -> Bool {
  obeys_field_laws(Modular<p>.new(a), Modular<p>.new(b), Modular<p>.new(c))
}

test "numbers modulo a prime obey the laws of a field" (a: Int, b: Int, c: Int) {
  expect obeys_laws_modulo<2>(a, b, c)
  expect obeys_laws_modulo<2_147_483_647>(a, b, c)
  expect obeys_laws_modulo<281_474_976_710_597>(a, b, c)
}

test "a negative number wraps around the modulus" { expect "{Modular<7>.new(-1)}" == "6" }

test "big integers are scalars" {
  two = Integer.from_int(2)
  expect Scalar.sub(Scalar.mul(two, Scalar.add(two, two)), two) == Integer.from_int(6)
}
