// What the large programs share. They're built and run by scripts, so they fail in place of
// `expect`.

import ../modular { Modular }

pub type Exact = Modular<2_147_483_647>

pub data Wrong { what: Text }

pub fn check(is_right: Bool, what: Str) {
  if not is_right { fail Wrong { what } }
}

pub fn check_digits(found: F64, expected: F64) {
  check((found - expected).abs() <= 5e-8 * expected.abs(), "{found} should be {expected}")
}

// Prints how long the call took.
pub fn timed<R, E>(name: Str, call: fn() -> R fails E) -> R fails E {
  start = Clock.monotonic()
  result = call()
  Console.print("{name}: {Clock.monotonic() - start}")
  result
}

// A call is only held to its time if TIMED is set, since that needs the machine to itself.
pub fn in_time<R, E>(name: Str, allowed: Duration, call: fn() -> R fails E) -> R fails E | Wrong {
  start = Clock.monotonic()
  result = timed(name, call)
  taken = Clock.monotonic() - start
  check(taken <= allowed or Env.get("TIMED") is none, "{name} took {taken}")
  result
}
