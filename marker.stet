// The 64 bits that begin every frame, and how to recognize them through noise.

import masks
import ./confidence { Polarity, agrees, is_clean, wrong_count }

part proofs/marker

pub const size = 64

// CCSDS's marker 034776C7272895B0, which looks little like itself when shifted. It's reversed here,
// so that the first bit to be sent is the lowest.
const pattern: u64 = 0x0da9_14e4_e36e_e2c0

pub const bits: List<Bool> = List.filled_by(size, i => (pattern >> i) & 1 == 1)

// How many standard deviations of noise a match has to stand above. Noise does that at about one
// position in a million, whatever its volume. Such a false marker costs decodings that fail, and
// unless its frame is a stray, that may be held and push out a real copy.
const threshold = 5

// Whether enough of the marker arrived. Up to 12 bits may be wrong, however loudly, and two missing
// bits count as one wrong one. If none is wrong, 25 are enough.
pub spec fn is_legible(values: [i8], polarity: Polarity) -> Bool {
  wrong = wrong_count(values, bits, polarity, size)
  missing = values.count(value => value == 0)
  values.size == size and (2 * wrong + missing <= 24 or (wrong == 0 and size - missing >= 25))
}

// Returns the polarity in which these values are a marker, or none if they aren't one.
//
// They're weighed by confidence, which sees through a fade over part of the marker, and also
// counted as equal votes, so that a few loud wrong values can't drown out the rest.
pub simd fn recognize(values: [i8]) -> Polarity? {
  require values.size == size

  claim every polarity: Polarity {
    if is_clean(values, bits, polarity) { result == polarity }
  }

  claim every polarity: Polarity {
    if is_legible(values, polarity) { result == polarity }
  }

  ones = masks.bitmask_x64(i => values[i] > 0)
  zeros = masks.bitmask_x64(i => values[i] < 0)
  ayes = ((ones & pattern) | (zeros & ~pattern)).count_ones()
  voters = (ones | zeros).count_ones()
  prove every polarity: Polarity {
    if is_clean(values, bits, polarity) or is_legible(values, polarity) {
      verdict(i32(2 * ayes - voters), i32(voters)) == polarity
    }
  } by {
    legible_marker_wins_the_vote(values, ones, zeros, polarity)
  }

  var weight: i16 = 0, energy: i32 = 0
  for i in 0..size {
    value = i16(values[i])
    weight += if bits[i] { value } else { -value }
    energy += i32(value * value)
  }

  verdict(i32(2 * ayes - voters), i32(voters)) else verdict(weight, energy)
}

// A marker's number of right signs, less its number of wrong ones.
pub type Clarity = i8 where -size <= it <= size

// A marker that was recognized.
pub data Marker { polarity: Polarity, clarity: Clarity }

pub fn clarity(values: [i8], polarity: Polarity) -> Clarity {
  require values.size == size

  claim result
    == wrong_count(values, bits, polarity.opposite(), size)
      - wrong_count(values, bits, polarity, size)

  var lead = 0
  for at, value in values {
    lead += Int(agrees(value, bits[at], polarity)) - Int(agrees(value, not bits[at], polarity))
  }

  i8(lead)
}

// For values with random signs, the variance of their sum is the sum of their squares.
fn verdict(sum: i32, sum_of_squares: i32) -> Polarity? {
  if sum == 0 or Int(sum) * sum < threshold * threshold * Int(sum_of_squares) { return none }
  if sum > 0 { :upright } else { :inverted }
}
