// The proofs would say nothing if no real input could meet their conditions.

import codec
import random
import ./channel { Link, keeping, made, messages, push_all, static, unmarked, zeros }

const link = Link { capacity: 4 }

test "real frames meet the conditions of the proofs about clean frames, markers and holding" {
  polarity = each(Polarity.all)
  received = link.clean("yak", polarity)
  var decoder = Decoder.new(4)
  expect delivers_a_clean_frame(edit decoder, "yak", received, polarity)
  expect outlasts_a_damaged_marker(edit decoder, zeros(received.size), received)

  halves = keeping(received, 64, 140) + keeping(received, 164, 240)
  expect holding_costs_nothing(4, each(0..=3), halves + received)
}

test "static between two copies meets the conditions of the proof about pauses" {
  received = link.clean("yak")
  (first, second) = (keeping(received, 64, 140), keeping(received, 164, 240))
  var rng = random.new(7), decoder = Decoder.with_hold(4, 1)
  pause = static(each(0, 1, 176), edit rng)
  stream = first + pause + second
  for start in 1..240 + pause.size { expect marker.recognize(stream[start..start + 64]) is none }

  _ = push_all(edit decoder, first)
  expect outlasts_a_pause(edit decoder, pause, second) == 0
  expect decoder.push(second[239])?.frame_count == 2
}

test "a copy with a stray in it meets the conditions of the proof about pauses" {
  received = link.clean("yak")
  var first = keeping(received, 64, 140), decoder = Decoder.with_hold(4, 1)
  first[176..].copy_from(received[..64].map(value => value.sign()))
  first[176] = 0
  second = keeping(received, 164, 240)
  stream = first + second
  for start in 1..240 {
    expect (marker.recognize(stream[start..start + 64]) is not none) == (start == 176)
  }

  _ = push_all(edit decoder, first)
  expect outlasts_a_pause(edit decoder, [], second) == 0
  expect decoder.push(second[239])?.frame_count == 2
}

test "frames with the most light damage meet the conditions of the proofs about repairs" (
  seed: u32,
  polarity: Polarity,
) {
  (corrected, filled) = each((0, 9), (1, 0), (2, 5), (4, 1))
  var rng = random.new(seed), received = link.clean("yak", polarity)

  // Damage does the most harm when it's close together in the code, and so in a few columns.
  column_count = (received.size - marker.size) / 16
  first = rng.below(column_count - 1)
  columns = List.filled_by(32, i => marker.size + i / 2 * column_count + first + i % 2)
  places = rng.sample(columns, corrected + filled)
  for at in places[..corrected] { received[at] *= -1 }
  for at in places[corrected..] { received[at] = 0 }

  var decoder = Decoder.new(4)
  expect repairs_a_damaged_frame(edit decoder, "yak", received, polarity, link.level)
    == made("yak", 1, filled, corrected, polarity)
  expect repairs_an_unmarked_frame(edit decoder, "yak", unmarked(received), polarity, link.level)
    == made("yak", 1, filled + 64, corrected, polarity, is_repeat: true)
}

test "a run of real frames hides no other, even if they're equal or empty" {
  sent = ["yak", "yak", "", "", "salt"].map(text => copy text.bytes)
  polarities: List<Polarity> = [:upright, :upright, :inverted, :inverted, :upright]
  frames = List.filled_by(5, i => link.clean(sent[i], polarities[i]))

  size = frame.size(4)
  stream = zeros(size) + frames.join([])
  for start in 0..stream.size - size {
    if start % size == 0 { continue }
    expect Polarity.all.all(way => frame.decode(stream[start..start + size], 4, way) is none)
  }

  var decoder = Decoder.new(4)
  delivered = receives_a_clean_run(edit decoder, sent, frames, polarities)
  expect delivered.map(message => message.bytes) == sent
}

// This shows that the condition is needed. Every stage of encoding is linear, so these messages
// came from solving for a third frame at bit 308. See rule 1 in NOTES.md.
test "two crafted frames can hide a third, which is delivered between them" {
  [first, hidden, second] = [
    "a8a73654e2f809e1d23e7f04be2785e7eb0fd0284ef8151d4de1a6a25a2419b8",
    "636e40b808010905010109080103002842160bab64d6a58033fee9b29d22912d",
    "06d01d88974bc08991cb108a51589850cb5dcb84d0fb43538fd4dd3dd4ba0926",
  ].map(hex => codec.from_hex(hex) else panic("not hex")) else panic("three messages")
  bits = radiolink.encode(first, 32) + radiolink.encode(second, 32)
  expect bits[308..308 + frame.size(32)] == radiolink.encode(hidden, 32)

  var decoder = Decoder.new(32)
  delivered = messages(push_all(edit decoder, channel.clean(bits)))
  expect delivered.map(message => message.bytes) == [first, hidden, second]
}

// A hidden frame can be repaired like any other, so silence will do for its last 300 bits.
test "one crafted line of plain ASCII can hide a second message, if silence follows" {
  typed = "XXPxVMwgc`kHrOznnKSkgOgTgvvJw\{iY"
  hidden = codec.from_hex("fe9bc4abc1142e29a254d0471f3f220081ff3356d283076cfe3655881bd04c85")
    else panic("not hex")
  stream = Link { capacity: 32 }.clean(typed) + zeros(300)

  var decoder = Decoder.new(32)
  delivered = messages(push_all(edit decoder, stream))
  expect delivered.map(message => message.bytes) == [copy typed.bytes, hidden]
}
