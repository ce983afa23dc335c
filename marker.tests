import random

type Strength = i8 where it > 0

fn heard(polarity: Polarity, strength_at: fn(Int) -> i8) -> List<i8> {
  List.filled_by(size, i => if bits[i] == (polarity is :upright) {
    strength_at(i)
  } else {
    -strength_at(i)
  })
}

test "a clean marker is recognized, however uneven" (
  polarity: Polarity,
  strengths: [Strength; size],
) {
  expect recognize(heard(polarity, i => strengths[i])) == polarity
}

test "12 of a marker's bits may be wrong, even loudly, but not 13" {
  polarity = each(Polarity.all)
  expect recognize(heard(polarity, i => if i < 12 { -127 } else { 1 })) == polarity
  expect recognize(heard(polarity, i => if i < 13 { -50 } else { 50 })) is none
}

test "26 of a marker's bits are enough when the rest have faded, but not 24" {
  faded = each(i8(0), -1)
  expect recognize(heard(:upright, i => if i < 26 { 100 } else { faded })) == :upright
  expect recognize(heard(:upright, i => if i < 24 { 100 } else { faded })) is none
}

test "25 of a marker's bits are enough when the rest are zero" {
  expect recognize(heard(:inverted, i => if i < 25 { 100 } else { 0 })) == :inverted
}

test "a marker's wrong and missing bits may fall anywhere" (seed: u32, polarity: Polarity) {
  var rng = random.new(seed), values = heard(polarity, _ => 1)
  (wrong, missing) = each((12, 0), (6, 12), (0, 39))
  places = rng.sample(List.filled_by(size, at => at), wrong + missing)
  for at in places[..wrong] { values[at] *= -127 }
  for at in places[wrong..] { values[at] = 0 }
  expect recognize(values) == polarity
}

test "clarity counts signs, however strong they are, and can be below zero" {
  polarity = each(Polarity.all)
  expect clarity(heard(polarity, _ => 1), polarity) == 64
  expect clarity(heard(polarity, i => if i < 3 { -127 } else if i < 8 { 0 } else { 1 }), polarity)
    == 53

  faded = heard(polarity, i => if i < 26 { 100 } else { -1 })
  expect recognize(faded) == polarity and clarity(faded, polarity) == -12
}

test "silence and a steady carrier aren't markers" {
  expect recognize(List.filled(size, each(i8(0), 127, -128))) is none
}

test "a shifted marker isn't recognized" {
  padding = List.filled(size, each(i8(0), 100, -100))
  stream = padding + heard(:upright, _ => 100) + padding
  for at in 0..=2 * size {
    expect (recognize(stream[at..at + size]) is none) == (at != size)
  }
}

test "noise is seldom taken for a marker" {
  var rng = random.new(2)
  noise = rng.bytes(100_000).map(byte => i8.wrap(byte))
  for at in 0..noise.size - size { expect recognize(noise[at..at + size]) is none }
}

test "the marker's bits are CCSDS's" {
  for i in 0..size {
    expect bits[i] == ((0x0347_76c7_2728_95b0 >> (63 - i)) & 1 == 1)
  }
}

// Follows the description of `recognize`, one value at a time.
fn plain_recognize(values: [i8]) -> Polarity? {
  weighed = List.filled_by(size, i => F64(values[i]) * if bits[i] { 1.0 } else { -1.0 })
  counted = weighed.map(x => if x == 0.0 { 0.0 } else { x / x.abs() })
  for support in [counted, weighed] {
    deviation = support.sum(x => x * x).sqrt()
    if deviation > 0.0 and support.sum() >= 5.0 * deviation { return :upright }
    if deviation > 0.0 and support.sum() <= -5.0 * deviation { return :inverted }
  }

  none
}

test "a noisy marker gets the plain version's answer" (seed: u32, polarity: Polarity) {
  var rng = random.new(seed)
  for level in 0..64 {
    values = heard(polarity, _ => i8(level + rng.between(-60, 60)))
    expect recognize(values) == plain_recognize(values)
  }
}
