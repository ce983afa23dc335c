// A simulated radio link, for the other tests.

import random
import ./confidence { Polarity }

pub const strength: i8 = 40

// Returns what the radio reports when nothing goes wrong.
pub fn clean(bits: [Bool], polarity: Polarity = :upright) -> List<i8> {
  bits.map(bit => if bit == (polarity is :upright) { strength } else { -strength })
}

// Adds Gaussian noise, whose standard deviation is given as a share of the signal's strength.
pub fn add_noise(edit values: [i8], deviation: F64, edit rng: random.Rng) {
  for edit value in values {
    noisy = F64(value) + rng.normal() * deviation * F64(strength)
    value = i8(noisy.round().to_int_clamped(-128, 127))
  }
}

// Returns what the radio reports when nobody is sending.
pub fn static(size: Size, edit rng: random.Rng) -> List<i8> {
  rng.bytes(size).map(byte => i8.wrap(byte))
}

// Returns a frame with its marker and one stretch of its body, and zeros for the rest.
pub fn keeping(values: [i8], start: Size, end: Size) -> List<i8> {
  List.filled_by(values.size, at => if at < 64 or start <= at < end { values[at] } else { 0 })
}
