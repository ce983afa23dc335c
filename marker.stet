// The 64 bits that begin every frame, and how to recognize them through noise.

import masks
import ./confidence { Polarity, is_clean }

pub const size = 64

// CCSDS's marker 034776C7272895B0, which looks little like itself when shifted. It's reversed here,
// so that the first bit to be sent is the lowest.
const pattern: u64 = 0x0da9_14e4_e36e_e2c0

pub const bits: List<Bool> = List.filled_by(size, i => (pattern >> i) & 1 == 1)

// How many standard deviations of noise a match has to stand above. Noise does that at about one
// position in a million, whatever its volume, and then only costs a decoding that fails.
const threshold = 5

// Returns the polarity in which these values are a marker, or none if they aren't one.
//
// They're weighed by confidence, which sees through a fade over part of the marker, and also
// counted as equal votes, so that a few loud wrong values can't drown out the rest.
pub simd fn recognize(values: [i8]) -> Polarity? {
  require values.size == size

  claim every polarity: Polarity {
    if is_clean(values, bits, polarity) { result == polarity }
  }

  ones = masks.bitmask_x64(i => values[i] > 0)
  zeros = masks.bitmask_x64(i => values[i] < 0)
  prove if is_clean(values, bits, :upright) { ones == pattern and zeros == ~pattern }
  prove if is_clean(values, bits, :inverted) { ones == ~pattern and zeros == pattern }
  ayes = ((ones & pattern) | (zeros & ~pattern)).count_ones()
  voters = (ones | zeros).count_ones()

  var weight: i16 = 0, energy: i32 = 0
  for i in 0..size {
    value = i16(values[i])
    weight += if bits[i] { value } else { -value }
    energy += i32(value * value)
  }

  verdict(i32(2 * ayes - voters), i32(voters)) else verdict(weight, energy)
}

// For values with random signs, the variance of their sum is the sum of their squares.
fn verdict(sum: i32, sum_of_squares: i32) -> Polarity? {
  if sum == 0 or Int(sum) * sum < threshold * threshold * Int(sum_of_squares) { return none }
  if sum > 0 { :upright } else { :inverted }
}
