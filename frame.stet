// A frame is the marker and then a packet, coded and interleaved. All frames of a link have the
// same size.

import ./confidence {
  Confidence, Polarity, Strength, agrees, is_clean, is_lightly_damaged, wrong_count,
}
import ./convolution
import ./interleaver
import ./marker { Marker }
import ./packet { Capacity }
import ./viterbi

// Returns the number of bits in a frame. The convolutional code adds one byte to the packet.
pub fn size(capacity: Capacity) -> Size { marker.size + 16 * (capacity + packet.overhead + 1) }

pub fn encode(message: [u8], capacity: Capacity) -> List<Bool> {
  require message.size <= capacity

  claim result.size == size(capacity)

  var bits = copy marker.bits
  bits.append(interleaver.spread(convolution.encode(packet.pack(message, capacity))))
  bits
}

// Returns the marker that a frame begins with, if it's recognized.
pub fn own_marker(received: [i8]) -> Marker? {
  require received.size >= marker.size

  claim result?.polarity == marker_polarity(received)
  claim result?.clarity == marker_clarity(received)

  values = received[..marker.size]
  polarity = try marker.recognize(values)
  Marker { polarity, clarity: marker.clarity(values, polarity) }
}

// Claims speak of a frame's own marker through these three, and not through the code above.
pub spec fn marker_polarity(received: [i8]) -> Polarity? {
  if received.size < marker.size { return none }
  marker.recognize(received[..marker.size])
}

pub spec fn has_marker(received: [i8]) -> Bool { marker_polarity(received) is not none }

pub spec fn marker_clarity(received: [i8]) -> marker.Clarity? {
  polarity = try marker_polarity(received)
  marker.clarity(received[..marker.size], polarity)
}

// Whether a marker is recognized in some 64 of these values other than the first 64.
pub fn has_later_marker(received: [i8]) -> Bool {
  claim result == any start in 1..received.size { has_marker(received[start..]) }

  for start in 1..=received.size - marker.size {
    if marker.recognize(received[start..start + marker.size]) is not none { return true }
  }

  false
}

// Returns the message in a frame that was received with this polarity, or none if it's beyond
// repair. It doesn't look at the marker.
pub fn decode(
  received: [any Confidence + Plain],
  capacity: Capacity,
  polarity: Polarity,
) -> List<u8>? {
  require received.size == size(capacity)

  claim if result is some(message) {
    packet.carries(likeliest_packet(received, polarity), message)
  }

  packet.unpack(likeliest_packet(received, polarity))
}

// Returns the frame's packet as Viterbi decoding repaired it, before its checksum is tested.
pub fn likeliest_packet(received: [any Confidence + Plain], polarity: Polarity) -> List<u8> {
  require received.size >= marker.size + 16, received.size % 16 == 0

  claim result.size == (received.size - marker.size) / 16 - 1

  viterbi.decode(interleaver.gather(received[marker.size..], polarity))
}

// How many of a frame's bits, including its marker's, didn't arrive as they were sent.
pub data Repairs {
  // Those whose confidence had the wrong sign.
  corrected: Size,
  // Those whose confidence was zero.
  filled: Size,
}

// Whether these are the numbers of bits that arrived as their opposites, and that didn't arrive.
pub spec fn Repairs.counts(self, received: [i8], sent: [Bool], polarity: Polarity) -> Bool {
  received.size == sent.size
    and @corrected == wrong_count(received, sent, polarity, sent.size)
    and @filled == received.count(value => value == 0)
}

pub fn count_repairs(received: [i8], sent: [Bool], polarity: Polarity) -> Repairs {
  require received.size == sent.size

  claim result.counts(received, sent, polarity)

  var corrected: Size = 0, filled: Size = 0
  for at, value in received {
    corrected += Int(agrees(value, not sent[at], polarity))
    filled += Int(value == 0)
  }

  Repairs { corrected, filled }
}

// Whether what arrived could be a copy of the frame that was sent. In the 64 coded bits of any four
// bytes in a row, the values with the wrong sign may carry at most 3/8 of the confidence. Another
// message's frame has about half of them wrong, in the bytes where it differs.
pub fn fits(received: [i8], sent: [Bool], polarity: Polarity) -> Bool {
  require received.size == sent.size, received.size >= marker.size

  // No fade is held against a copy, however deep or uneven it is.
  claim if every at in marker.size..sent.size { not agrees(received[at], not sent[at], polarity) } {
    result
  }

  byte_count = (received.size - marker.size) / 16
  for first in 0..=byte_count - 4 {
    var wrong = 0, total = 0
    for index in 16 * first..16 * (first + 4) {
      at = marker.size + interleaver.air_position(index, byte_count)
      weight = Int(received[at]).abs()
      total += weight
      if agrees(received[at], not sent[at], polarity) { wrong += weight }
    }

    if 8 * wrong > 3 * total { return false }
  }

  true
}

pub proof fn clean_bits_need_no_repairs(received: [i8], sent: [Bool], polarity: Polarity) {
  require is_clean(received, sent, polarity)

  claim every repairs: Repairs {
    if repairs.counts(received, sent, polarity) { repairs.corrected == 0 and repairs.filled == 0 }
  }
}

// A clean frame's marker gives its polarity, and its body gives its message.
pub proof fn clean_frame_is_read(
  message: [u8],
  capacity: Capacity,
  received: [i8],
  polarity: Polarity,
) {
  require message.size <= capacity
  require is_clean(received, encode(message, capacity), polarity)

  claim marker_polarity(received) == polarity
  claim decode(received, capacity, polarity) is some(bytes) and bytes == message

  packed = packet.pack(message, capacity)
  coded = convolution.encode(packed)
  prove is_clean(received[..marker.size], marker.bits, polarity)

  // Each stage of decoding undoes one of encoding.
  interleaver.gather_undoes_spread(coded, received[marker.size..], polarity)

  // So the packet is exact, and passes its checksum.
  prove likeliest_packet(received, polarity) == packed
}

// A lightly damaged body gives its message, whatever has become of its marker.
pub proof fn damaged_body_is_read(
  message: [u8],
  capacity: Capacity,
  received: [any Confidence + Plain],
  polarity: Polarity,
  strength: Strength,
) {
  require message.size <= capacity, received.size == size(capacity)
  require is_lightly_damaged(
    received[marker.size..],
    encode(message, capacity)[marker.size..],
    polarity,
    strength,
  )

  claim decode(received, capacity, polarity) is some(bytes) and bytes == message

  packed = packet.pack(message, capacity)
  coded = convolution.encode(packed)
  body = received[marker.size..]
  interleaver.gather_adds_no_damage(coded, body, polarity, strength)
  viterbi.light_damage_is_repairable(interleaver.gather(body, polarity), packed, strength)

  // So the packet is exact, and passes its checksum.
  prove likeliest_packet(received, polarity) == packed
}
