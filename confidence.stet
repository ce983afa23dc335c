// A received bit's confidence is an i8: above zero for a 1, below zero for a 0, and further from
// zero the surer the radio is. Zero means that it has no idea.

part proofs/confidence

// Whether the link leaves each bit as it was sent, or turns it into its opposite.
pub type Polarity = upright | inverted

pub fn Polarity.opposite(self) -> Polarity {
  if self is :upright { :inverted } else { :upright }
}

// There's room for the confidences of four frames, added up.
pub type Level = i16 where -512 <= it <= 512

// What a bit can be decoded from. A single frame stays as i8s, which take half the memory of Sums.
pub trait Confidence {
  level(self) -> Level
    claim terminates
    claim never panics

  // Returns the same confidence in the other bit, or for an i8's -128 the nearest that it has.
  negated(self) -> Self
    claim terminates
    claim never panics
    claim result.level() == -@level() or (@level() == -128 and result.level() == 127)
}

pub i8 is Confidence {
  fn level(self) -> Level { self }
  fn negated(self) -> i8 { -max(self, -127) }
}

// The total of several frames' confidences in one bit.
pub data Sum { total: Level }

pub Sum is Confidence {
  fn level(self) -> Level { @total }
  fn negated(self) -> Sum { Sum { total: -@total } }
}

// Whether the value is on the bit's side of zero.
pub fn agrees(value: Level, bit: Bool, polarity: Polarity) -> Bool {
  if bit == (polarity is :upright) { value > 0 } else { value < 0 }
}

// Whether every bit arrived as it was sent, or every bit as its opposite, however weakly.
pub spec fn is_clean(received: [any Confidence], sent: [Bool], polarity: Polarity) -> Bool {
  received.size == sent.size and every at in 0..sent.size {
    received[at].level() != 0 and ((received[at].level() > 0) == sent[at]) == (polarity is :upright)
  }
}

// How many of the first `size` bits arrived as their opposites.
pub spec fn wrong_count(received: [i8], sent: [Bool], polarity: Polarity, size: Int) -> Int {
  if not 0 < size <= min(received.size, sent.size) { return 0 }
  heard_one = (received[size - 1] > 0) != (polarity is :inverted)
  is_wrong = received[size - 1] != 0 and heard_one != sent[size - 1]
  wrong_count(received, sent, polarity, size - 1) + Int(is_wrong)
}

// A confidence to measure damage against, such as the one that the radio gives an undamaged bit.
pub type Strength = Int where 1 <= it <= 127

// How far a value is from favoring the bit with this strength. That's nothing if it's right and at
// least as strong, `strength` if it's missing, and twice that if it's wrong and just as strong.
pub spec fn shortfall(value: Level, bit: Bool, polarity: Polarity, strength: Strength) -> Int {
  support = if bit == (polarity is :upright) { Int(value) } else { -Int(value) }
  max(strength - support, 0)
}

pub spec fn shortfalls(
  received: [any Confidence],
  sent: [Bool],
  polarity: Polarity,
  strength: Strength,
) -> [Int] {
  claim result.size == min(received.size, sent.size)
  claim every at in 0..result.size {
    result[at] == shortfall(received[at].level(), sent[at], polarity, strength)
  }

  size = min(received.size, sent.size)
  if size == 0 { return [] }
  shortfalls(received[..size - 1], sent[..size - 1], polarity, strength)
    + [shortfall(received[size - 1].level(), sent[size - 1], polarity, strength)]
}

// Whether the bits' shortfalls add up to less than those of ten missing bits.
pub spec fn is_lightly_damaged(
  received: [any Confidence],
  sent: [Bool],
  polarity: Polarity,
  strength: Strength,
) -> Bool {
  received.size == sent.size
    and shortfalls(received, sent, polarity, strength).sum() < 10 * strength
}

// That covers any nine missing bits, any four wrong ones, or a mix in which a wrong bit counts as
// two, as long as no wrong bit is stronger than a right one.
pub proof fn few_errors_are_light(
  received: [i8],
  sent: [Bool],
  polarity: Polarity,
  strength: Strength,
) {
  require received.size == sent.size
  require every at, value in received {
    if agrees(value, sent[at], polarity) {
      Int(value).abs() >= strength
    } else {
      Int(value).abs() <= strength
    }
  }

  claim if 2 * wrong_count(received, sent, polarity, sent.size)
        + received.count(value => value == 0)
      <= 9 {
    is_lightly_damaged(received, sent, polarity, strength)
  }

  errors_limit_shortfalls(received, sent, polarity, strength, sent.size)
}
