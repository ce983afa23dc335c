// Rules that span many calls. Each function here makes the real calls, and is proved for all
// inputs. The rules' numbers are those in NOTES.md.

import ./combine
import ./confidence { Strength, is_clean, is_lightly_damaged, wrong_count }
import ./frame
import ./marker
import ./radiolink { Capacity, Decoder, Message, Polarity }

// One damaged marker doesn't end synchronization if the following marker arrives where expected
// (rule 3). The first of the two frames can be anything at all, and so can the second's body.
pub fn outlasts_a_damaged_marker(edit decoder: Decoder, damaged: [i8], following: [i8]) -> Bool {
  spec period = frame.size(old decoder.capacity)

  proved require decoder.was_sighted(0)
  proved require damaged.size == period and following.size == period
  proved require frame.has_marker(following)

  claim result

  values = damaged + following
  for at, value in values {
    invariant decoder.heard() == ((old decoder).heard() + values)[at..at + period]
    invariant decoder.was_sighted(if at < 2 * period { at } else { 0 })

    _ = decoder.push(value)
    if decoder.lock() is :searching { return false }
  }

  decoder.lock() is :locked
}

// A clean transmission comes back byte for byte, whether inverted or not (rule 1). The decoder can
// be in any state, so no earlier slip, inversion or false marker can cost this frame.
pub fn delivers_a_clean_frame(
  edit decoder: Decoder,
  bytes: [u8],
  received: [i8],
  polarity: Polarity,
) -> Bool {
  proved require bytes.size <= decoder.capacity
  proved require is_clean(received, radiolink.encode(bytes, decoder.capacity), polarity)

  claim result

  var latest: Message? = none
  for at, value in received {
    invariant decoder.heard() == ((old decoder).heard() + received)[at..at + received.size]
    invariant if at == received.size {
      latest is some(message) and message.bytes == bytes and message.polarity == polarity
    }

    latest = decoder.push(value)
    proof frame.clean_frame_is_read(bytes, decoder.capacity, received, polarity)
  }

  latest is some(message) and message.bytes == bytes and message.polarity == polarity
}

// A frame with a legible marker and a lightly damaged body comes back byte for byte, from any state
// of the decoder, and its repair counts are the damage that was really done.
pub fn repairs_a_damaged_frame(
  edit decoder: Decoder,
  bytes: [u8],
  received: [i8],
  polarity: Polarity,
  strength: Strength,
) -> Message? {
  spec sent = frame.encode(bytes, old decoder.capacity)

  proved require bytes.size <= decoder.capacity and received.size == sent.size
  proved require marker.is_legible(received[..marker.size], polarity)
  proved require is_lightly_damaged(
    received[marker.size..],
    sent[marker.size..],
    polarity,
    strength,
  )

  claim result is some(message)
    and message.bytes == bytes
    and message.polarity == polarity
    and message.repairs.counts(received, sent, polarity)

  proof frame.damaged_body_is_read(bytes, decoder.capacity, received, polarity, strength)
  var latest: Message? = none
  for at, value in received {
    invariant decoder.heard() == ((old decoder).heard() + received)[at..at + received.size]
    invariant if at == received.size {
      latest is some(message)
        and message.bytes == bytes
        and message.polarity == polarity
        and message.repairs.counts(received, sent, polarity)
    }

    latest = decoder.push(value)
  }

  latest
}

// A frame that's due needs no marker at all (rule 4). With nothing to show its polarity, another
// message can only come out if that passes its checksum too, and needs no more corrections than the
// one that was sent.
pub fn repairs_an_unmarked_frame(
  edit decoder: Decoder,
  bytes: [u8],
  received: [i8],
  polarity: Polarity,
  strength: Strength,
) -> Message? {
  spec sent = frame.encode(bytes, old decoder.capacity)

  proved require bytes.size <= decoder.capacity and received.size == sent.size
  proved require decoder.was_sighted(0) or decoder.was_sighted(received.size)
  proved require is_lightly_damaged(
    received[marker.size..],
    sent[marker.size..],
    polarity,
    strength,
  )

  claim result is not none
  claim if frame.decode(received, old decoder.capacity, polarity.opposite()) is none {
    result is some(message) and message.bytes == bytes and message.polarity == polarity
  }

  claim if result is some(message) and not frame.has_marker(received) {
    message.repairs.corrected <= wrong_count(received, sent, polarity, sent.size)
  }

  proof frame.damaged_body_is_read(bytes, decoder.capacity, received, polarity, strength)
  var latest: Message? = none
  for at, value in received {
    invariant decoder.heard() == ((old decoder).heard() + received)[at..at + received.size]
    invariant if at < received.size {
      decoder.was_sighted(at) or decoder.was_sighted(received.size + at)
    } else {
      latest is some(message)
        and frame.decode(received, decoder.capacity, message.polarity) == message.bytes
        and (frame.has_marker(received)
          or message.repairs.corrected <= wrong_count(received, sent, polarity, sent.size))
    }

    latest = decoder.push(value)
  }

  latest
}

// Holding frames never costs a message (rule 8). Whatever comes out at hold 0 comes out at every
// hold, on the same push, with the same bytes, polarity and repair counts.
pub fn holding_costs_nothing(capacity: Capacity, hold: Int, stream: [i8]) -> Bool {
  proved require 0 <= hold <= 3

  claim succeeds and result

  var plain = Decoder.new(capacity), holding = Decoder.with_hold(capacity, hold)
  for value in stream {
    invariant plain.heard() == holding.heard()

    // Combining only adds sightings, so every frame that's due without it is due with it.
    invariant every age in 0..2 * frame.size(capacity) {
      if plain.was_sighted(age) { holding.was_sighted(age) }
    }

    found = holding.push(value)
    expected = plain.push(value) else continue
    message = found else return false
    if message.bytes != expected.bytes
        or message.polarity != expected.polarity
        or message.repairs != expected.repairs {
      return false
    }
  }

  true
}

// A short pause never pushes out a copy, whatever the radio gives for it. It follows a frame that
// was sighted, and every frame that was held then is still there for the next frame's last value,
// unless it has gone into a message. This returns how many have.
pub fn outlasts_a_pause(edit decoder: Decoder, pause: [i8], following: [i8]) -> Int {
  spec period = frame.size(old decoder.capacity)
  spec held = (old decoder).held_frames()
  spec stream = (old decoder).heard() + pause + following

  proved require decoder.was_sighted(0)
  proved require pause.size <= period - 64
  proved require following.size == period and frame.has_marker(following)

  // Any marker between the two frames' own is wholly inside the first, and less clear than its own.
  proved require every start in 1..period + pause.size {
    if frame.marker_clarity(stream[start..start + period]) is some(stray) {
      start <= period - 64 and decoder.clarity_at(0) is some(own) and own > stray
    }
  }

  // No held frame is about to expire.
  proved require every entry in held { entry.age <= 14 * period }

  claim decoder.held_frames().size == held.size - result
  claim if result == 0 {
    every i, entry in decoder.held_frames() { entry.items == held[i].items }
  }

  var used = 0
  for at, value in pause + following[..following.size - 1] {
    invariant if at < period {
      decoder.was_sighted(at) and decoder.clarity_at(at) == (old decoder).clarity_at(0)
    }

    invariant 0 <= used and decoder.held_frames().size == held.size - used
    invariant every entry in decoder.held_frames() { entry.age <= 14 * period + at }

    // Each stretch overlaps the frame before the pause, or has the next one's marker inside it.
    spec next = stream[at + 1..at + 1 + period]
    prove decoder.heard()[1..] + [value] == next
    prove if at + 1 >= period { frame.has_later_marker(next) }
    used += hears_an_overlap(edit decoder, value)
  }

  used
}

// A push that ends a stray, or a stretch with no marker that overlaps a frame, only ages the held
// frames, but for those that go into a message. This returns how many do.
fn hears_an_overlap(edit decoder: Decoder, value: i8) -> Int {
  spec period = frame.size(old decoder.capacity)
  spec held = (old decoder).held_frames()
  spec next = (old decoder).heard()[1..] + [value]

  proved require if frame.has_marker(next) {
    decoder.takes_for_stray(next)
  } else {
    frame.has_later_marker(next) or any age in 0..period - 1 { decoder.was_sighted(age) }
  }

  proved require every entry in held { entry.age < 16 * period }

  claim decoder.capacity == old decoder.capacity and decoder.heard() == next
  claim every age in 1..period {
    decoder.was_sighted(age) == (old decoder).was_sighted(age - 1)
      and decoder.clarity_at(age) == (old decoder).clarity_at(age - 1)
  }

  claim 0 <= result and decoder.held_frames().size == held.size - result
  claim every entry in decoder.held_frames() {
    any earlier in held { entry.age == earlier.age + 1 }
  }

  claim if result == 0 {
    every i, entry in decoder.held_frames() { entry.items == held[i].items }
  }

  message = decoder.push(value) else return 0

  // The frames that a reading leaves out aren't about to expire either.
  prove if message.frame_count > 1
      and combine.best_reading(next, held, decoder.capacity) is some(reading) {
    spec others = reading.selection.others(held)
    others.size == held.size - (message.frame_count - 1)
      and if others.size > 0 { others[0].age < 16 * period }
  }

  message.frame_count - 1
}

// At hold 0, a run of clean frames gives its messages and no others, once each, in order and with
// no repairs.
//
// That needs one condition: no stretch of a frame's size that straddles two frames, or the first
// frame and what came before it, passes its checksum. Messages can be crafted to break that, and
// NOTES.md says why the decoder can't refuse them.
pub fn receives_a_clean_run(
  edit decoder: Decoder,
  messages: [List<u8>],
  frames: [List<i8>],
  polarities: [Polarity],
) -> List<Message> {
  spec capacity = old decoder.capacity

  proved require decoder.hold() == 0
  proved require frames.size == messages.size and polarities.size == messages.size
  proved require every number, bytes in messages {
    bytes.size <= capacity
      and is_clean(frames[number], frame.encode(bytes, capacity), polarities[number])
  }

  proved require every number, received in frames {
    hides_no_frame(
      if number == 0 { decoder.heard() } else { frames[number - 1] },
      received,
      capacity,
    )
  }

  claim result.size == messages.size
  claim every number, message in result { is_intact(message, messages[number], polarities[number]) }

  var delivered = List<Message>()
  for number, received in frames {
    delivered.append(
      receives_a_clean_frame(edit decoder, messages[number], received, polarities[number])
    )
  }

  delivered
}

// Each frame of such a run gives exactly one message.
fn receives_a_clean_frame(
  edit decoder: Decoder,
  bytes: [u8],
  received: [i8],
  polarity: Polarity,
) -> List<Message> {
  proved require bytes.size <= decoder.capacity and decoder.hold() == 0
  proved require is_clean(received, frame.encode(bytes, decoder.capacity), polarity)
  proved require hides_no_frame(decoder.heard(), received, decoder.capacity)

  claim decoder.capacity == old decoder.capacity and decoder.heard() == received
  claim decoder.hold() == 0
  claim result.size == 1 and is_intact(result[0], bytes, polarity)

  proof frame.clean_frame_is_read(bytes, decoder.capacity, received, polarity)
  proof frame.clean_bits_need_no_repairs(received, frame.encode(bytes, decoder.capacity), polarity)
  var delivered = List<Message>()
  for at, value in received {
    invariant decoder.heard() == ((old decoder).heard() + received)[at..at + received.size]
    invariant if at < received.size {
      delivered.is_empty()
    } else {
      delivered.size == 1 and is_intact(delivered[0], bytes, polarity)
    }

    if decoder.push(value) is some(message) {
      prove decoder.heard() == ((old decoder).heard() + received)[at + 1..at + 1 + received.size]
      delivered.push(message)
    }
  }

  delivered
}

// Whether every stretch that begins in the first frame and ends in the second fails its checksum.
pub spec fn hides_no_frame(first: [i8], second: [i8], capacity: Capacity) -> Bool {
  size = frame.size(capacity)
  first.size == size and second.size == size and every start in 1..size {
    every polarity: Polarity {
      frame.decode((first + second)[start..start + size], capacity, polarity) is none
    }
  }
}

pub spec fn is_intact(message: Message, bytes: [u8], polarity: Polarity) -> Bool {
  message.bytes == bytes
    and message.polarity == polarity
    and message.repairs.corrected == 0
    and message.repairs.filled == 0
}
