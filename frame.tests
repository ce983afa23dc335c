import codec
import random
import ./channel
import ./confidence { Sum }

const text = "पहिरोले बाटो बन्द छ"
const capacity = 57
const body_size = size(capacity) - marker.size

// Both ends of a link aren't updated at once, so the format mustn't drift.
test "a frame's bits are those that a separate encoder gave" {
  bytes =
    codec.from_hex("034776c7272895b0c73a3ae95e3a701fde75b59c1df681c1afa3db7a") else panic("not hex")
  expect encode("hi", 3)
    == List.filled_by(8 * bytes.size, i => (bytes[i / 8] >> (7 - i % 8)) & 1 == 1)
}

test "a clean frame comes back" (message: List<u8>, spare: u8, polarity: Polarity) {
  room = max(message.size + spare, 1)
  received = channel.clean(encode(message, room), polarity)
  expect decode(received, room, polarity) == message
  expect decode(received, room, polarity.opposite()) is none
}

test "a frame is read from sums too, however weak or strong" (polarity: Polarity) {
  one = each(i16(1), 512) * if polarity is :upright { 1 } else { -1 }
  sums = encode(text, capacity).map(bit => Sum { total: if bit { one } else { -one } })
  expect decode(sums, capacity, polarity) == text.bytes
}

test "a blackout of 7/16 of the body is repaired, wherever it falls" {
  fade = 7 * body_size / 16
  for start in marker.size..=size(capacity) - fade by 3 {
    var received = channel.clean(encode(text, capacity))
    received[start..start + fade].fill(0)
    expect decode(received, capacity, :upright) == text.bytes
  }
}

test "a burst of wrong bits over 1/16 of the body is repaired, wherever it falls" {
  for start in marker.size..=size(capacity) - body_size / 16 by 5 {
    var received = channel.clean(encode(text, capacity))
    for edit value in received[start..start + body_size / 16] { value = -value }
    expect decode(received, capacity, :upright) == text.bytes
  }
}

// A deviation of 0.63 is an Eb/N0 of 4 dB, where one bit in 18 arrives wrong.
test "noise is repaired up to a point, and never gives a wrong message" {
  var rng = random.new(3)
  (deviation, fewest, most) = each((0.63, 49, 50), (0.85, 5, 45), (1.3, 0, 0))
  var delivered = 0
  for _ in 0..50 {
    received = channel.noisy(channel.clean(encode(text, capacity)), deviation, edit rng)
    message = decode(received, capacity, :upright) else continue
    expect message == text.bytes
    delivered += 1
  }

  expect fewest <= delivered <= most
}

test "a perfectly coded packet with a wrong checksum is refused" {
  var damaged = packet.pack("flood", 5)
  damaged[each(0..damaged.size)] ^= 4
  bits = marker.bits + interleaver.spread(convolution.encode(damaged))
  expect decode(channel.clean(bits), 5, :upright) is none
}

test "silence and a steady carrier hold no message" {
  received = List.filled(size(4), each(i8(0), 127, -128))
  expect decode(received, 4, each(Polarity.all)) is none
}

// Returns a frame whose coded bits, in their order before interleaving, arrived with this much
// support for what was sent. README.md gives the order of the rows.
fn supported(sent: [Bool], polarity: Polarity, support: fn(Int) -> Int) -> List<i8> {
  var received = List.filled(marker.size, i8(0))
  for row in [0, 3, 6, 9, 12, 15, 2, 5, 8, 11, 14, 1, 4, 7, 10, 13] {
    for index in row..sent.size - marker.size by 16 {
      sign = if sent[received.size] == (polarity is :upright) { 1 } else { -1 }
      received.push(i8(sign * support(index)))
    }
  }

  received
}

// At a capacity of 3, there are nine bytes and the closing zero.
test "two bytes are weighed together if they're among any four in a row" {
  (sent, polarity) = (encode("hi", 3), each(Polarity.all))
  (bad, good) = (each(0..10), each(0..10))
  received = supported(sent, polarity, index => {
    if index == 16 * bad + 15 { -3 } else if index == 16 * good { 5 } else { 0 }
  })

  // Every four that have the bad byte need the good one too.
  expect fits(received, sent, polarity) == (min(bad, 6) <= good <= max(bad, 3))
}

test "the wrong signs may carry 3/8 of the confidence, and no more" {
  (sent, polarity) = (encode("hi", 3), each(Polarity.all))
  (wrong, right, is_enough) = each((0, 0, true), (1, 0, false), (75, 125, true), (76, 126, false))
  received = supported(sent, polarity, index => [-wrong, right, 0, 0][index % 4])
  expect fits(received, sent, polarity) == is_enough
}

test "the marker doesn't count toward a fit, and -128 counts in full" {
  sent = List.filled(size(1), true)
  var received = List.filled(marker.size, i8(-128)) + List.filled(128, i8(0))
  (received[64], received[72], received[80]) = (-128, 107, 107)
  expect fits(received, sent, :upright)
  received[80] = 106
  expect not fits(received, sent, :upright)
}

test "repairs are counted by kind" {
  sent = [true, true, true, false, false, false]
  expect count_repairs([9, -1, 0, -128, 127, 5], sent, :upright)
    == Repairs { corrected: 3, filled: 1 }
  expect count_repairs([9, -1, 0, -128, 127, 5], sent, :inverted)
    == Repairs { corrected: 2, filled: 1 }
}
