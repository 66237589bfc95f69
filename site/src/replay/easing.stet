// How one value turns into another over time.

// This is 0 up to `from`, and rises steadily to 1 at `to`.
pub fn ramp(value: F64, from: F64, to: F64) -> F64 {
  ((value - from) / (to - from)).clamp(0.0, 1.0)
}

// A ramp that starts and stops gently.
pub fn ease(value: F64, from: F64, to: F64) -> F64 {
  part = ramp(value, from, to)
  part * part * (3.0 - 2.0 * part)
}

// The whole number that's `part` of the way from one to the other.
pub fn mix(from: Int, to: Int, part: F64) -> Int {
  from + (F64(to - from) * part).round().to_int_clamped()
}
