// Curves for things that move.

// Goes from 0 to 1 as `time` goes from `start` to `end`.
pub fn ramp(time: F64, start: F64, end: F64) -> F64 {
  ((time - start) / (end - start)).clamp(0.0, 1.0)
}

// The same, but it starts and stops gently.
pub fn ease(time: F64, start: F64, end: F64) -> F64 {
  part = ramp(time, start, end)
  part * part * (3.0 - 2.0 * part)
}

// Rises to 1 and falls again, as something thrown does.
pub fn hop(time: F64, start: F64, end: F64) -> F64 {
  part = ramp(time, start, end)
  4.0 * part * (1.0 - part)
}

// A number from 0 to 1 that looks random, and is always the same for the same arguments.
pub fn scatter(index: Int, salt: Int) -> F64 {
  ((F64(index) * 12.9898 + F64(salt) * 78.233).sin() * 43758.5453).floor_mod(1.0)
}

expect ramp(1.0, 2.0, 6.0) == 0.0 and ramp(3.0, 2.0, 6.0) == 0.25 and ramp(7.0, 2.0, 6.0) == 1.0
expect ease(4.0, 2.0, 6.0) == 0.5 and hop(4.0, 2.0, 6.0) == 1.0 and hop(7.0, 2.0, 6.0) == 0.0
