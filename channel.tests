// A simulated radio link, and all that the other tests use to send, damage and receive frames. A
// function that damages values takes them first, and returns a changed copy.

import random
import ./marker
import ./radiolink { Decoder, Message, Polarity, Repairs }

// ---- Sending

// This leaves room for noise.
pub const strength: i8 = 40

// Returns what the radio reports when nothing goes wrong.
pub fn clean(bits: [Bool], polarity: Polarity = :upright, level: i8 = strength) -> List<i8> {
  bits.map(bit => if bit == (polarity is :upright) { level } else { -level })
}

// A link's capacity, and the confidence that its radio gives an undamaged bit.
pub data Link { capacity: Int, level: i8 = strength }

// Most tests of holding use this link, whose frames have 688 values, and these two messages.
pub const link = Link { capacity: 32, level: 100 }
pub const a = "The bridge is out"
pub const b = "Send rice"

pub fn Link.clean(self, message: [u8], polarity: Polarity = :upright) -> List<i8> {
  clean(radiolink.encode(message, @capacity), polarity, @level)
}

// A frame's front and its back each keep the marker and a little under half of the body, which is
// too little. At a capacity of 32, that's values 64 to 363, or 388 to 687.
pub fn Link.front(self, message: [u8], polarity: Polarity = :upright) -> List<i8> {
  values = @clean(message, polarity)
  keeping(values, marker.size, marker.size + under_half_of_body(values))
}

pub fn Link.back(self, message: [u8], polarity: Polarity = :upright) -> List<i8> {
  values = @clean(message, polarity)
  keeping(values, values.size - under_half_of_body(values), values.size)
}

fn under_half_of_body(values: [i8]) -> Size {
  body_size = values.size - marker.size
  body_size / 2 - body_size / 50
}

// ---- What the radio reports when nobody is sending

pub fn zeros(size: Size) -> List<i8> { List.filled(size, i8(0)) }
pub fn hiss(size: Size) -> List<i8> { List.filled_by(size, at => i8(3 - at % 2 * 6)) }

pub fn static(size: Size, edit rng: random.Rng) -> List<i8> {
  rng.bytes(size).map(byte => i8.wrap(byte))
}

// ---- Damage

pub fn inverted(values: [i8]) -> List<i8> { values.map(value => -value) }
pub fn weak(values: [i8]) -> List<i8> { values.map(value => value / 3) }

// Puts zeros in one stretch.
pub fn faded(values: [i8], start: Size, end: Size) -> List<i8> {
  values[..start] + zeros(end - start) + values[end..]
}

// Keeps a frame's marker and one stretch of its body, and puts zeros in the rest.
pub fn keeping(values: [i8], start: Size, end: Size) -> List<i8> {
  List.filled_by(values.size, at => if at < 64 or start <= at < end { values[at] } else { 0 })
}

// Changes the signs in one stretch.
pub fn flipped(values: [i8], start: Size, end: Size) -> List<i8> {
  values[..start] + inverted(values[start..end]) + values[end..]
}

// Returns three copies of one of `link`'s frames, each with a different third of its body wrong.
pub fn with_wrong_thirds(values: [i8]) -> List<List<i8>> {
  [64, 272, 480].map(start => flipped(values, start, start + 208))
}

// Puts zeros in place of a frame's marker.
pub fn unmarked(values: [i8]) -> List<i8> { faded(values, 0, marker.size) }

// Drowns a frame's marker in a steady carrier.
pub fn drowned(values: [i8]) -> List<i8> {
  List.filled(marker.size, strength) + values[marker.size..]
}

// Writes a clean marker, as strong as `link`'s, over 64 of the values.
pub fn with_marker_at(values: [i8], start: Size) -> List<i8> {
  values[..start] + clean(marker.bits, level: link.level) + values[start + marker.size..]
}

// Adds Gaussian noise, whose standard deviation is given as a share of `strength`.
pub fn noisy(values: [i8], deviation: F64, edit rng: random.Rng) -> List<i8> {
  values.map(value => {
    sum = F64(value) + rng.normal() * deviation * F64(strength)
    i8(sum.round().to_int_clamped(-128, 127))
  })
}

// ---- Receiving

// A message, after the number of the push that gave it. Pushes are counted from 1.
pub type Delivery = (Int, Message)

pub fn push_all(edit decoder: Decoder, stream: [i8]) -> List<Delivery> {
  var found = List<Delivery>()
  for at, value in stream {
    if decoder.push(value) is some(message) { found.push((at + 1, message)) }
  }

  found
}

// Pushes a stream into a new decoder. A frame's worth of zeros follows, which has to give nothing.
pub fn Link.deliveries(self, hold: Int, stream: [i8]) -> List<Delivery> {
  var decoder = Decoder.with_hold(@capacity, hold)
  found = push_all(edit decoder, stream)
  expect push_all(edit decoder, zeros(radiolink.frame_size(@capacity))).is_empty()
  found
}

pub fn messages(found: [Delivery]) -> List<Message> { found.map(((_, message)) => message) }

pub fn texts(found: [Delivery]) -> List<Text> {
  found.map(((_, message)) => message.bytes.utf8_lossy())
}

// Returns the message that a test expects.
pub fn made(
  bytes: [u8],
  frame_count: Int = 1,
  filled: Size = 0,
  corrected: Size = 0,
  polarity: Polarity = :upright,
  is_repeat: Bool = false,
) -> Message {
  Message { bytes, polarity, repairs: Repairs { corrected, filled }, frame_count, is_repeat }
}
