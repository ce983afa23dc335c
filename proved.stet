// Rules that span many calls. Each function here makes the real calls, and is proved for all
// inputs.

import ./confidence { Strength, is_clean, is_lightly_damaged }
import ./frame
import ./marker
import ./radiolink { Decoder, Message, Polarity }

// One damaged marker doesn't end synchronization if the following marker arrives where expected.
// The first of the two frames can be anything at all, and so can the second's body.
pub fn outlasts_a_damaged_marker(edit decoder: Decoder, damaged: [i8], following: [i8]) -> Bool {
  spec period = frame.size(old decoder.capacity)

  proved require decoder.was_sighted(0)
  proved require damaged.size == period and following.size == period
  proved require frame.has_marker(following)

  claim result

  values = damaged + following
  for at, value in values {
    invariant decoder.heard() == ((old decoder).heard() + values)[at..at + period]
    invariant decoder.was_sighted(if at < 2 * period { at } else { 0 })

    _ = decoder.push(value)
    if decoder.lock() is :searching { return false }
  }

  decoder.lock() is :locked
}

// A clean transmission comes back byte for byte, whether inverted or not. The decoder can be in any
// state, so no earlier slip, inversion or false marker can cost this frame.
pub fn delivers_a_clean_frame(
  edit decoder: Decoder,
  bytes: [u8],
  received: [i8],
  polarity: Polarity,
) -> Bool {
  proved require bytes.size <= decoder.capacity
  proved require is_clean(received, radiolink.encode(bytes, decoder.capacity), polarity)

  claim result

  var latest: Message? = none
  for at, value in received {
    invariant decoder.heard() == ((old decoder).heard() + received)[at..at + received.size]
    invariant if at == received.size {
      latest is some(message) and message.bytes == bytes and message.polarity == polarity
    }

    latest = decoder.push(value)
    proof frame.clean_frame_is_read(bytes, decoder.capacity, received, polarity)
  }

  latest is some(message) and message.bytes == bytes and message.polarity == polarity
}

// A frame with a legible marker and a lightly damaged body comes back byte for byte, from any state
// of the decoder, and its repair counts are the damage that was really done.
pub fn repairs_a_damaged_frame(
  edit decoder: Decoder,
  bytes: [u8],
  received: [i8],
  polarity: Polarity,
  strength: Strength,
) -> Message? {
  spec sent = frame.encode(bytes, old decoder.capacity)

  proved require bytes.size <= decoder.capacity and received.size == sent.size
  proved require marker.is_legible(received[..marker.size], polarity)
  proved require is_lightly_damaged(
    received[marker.size..],
    sent[marker.size..],
    polarity,
    strength,
  )

  claim result is some(message)
    and message.bytes == bytes
    and message.polarity == polarity
    and message.repairs.counts(received, sent, polarity)

  proof frame.damaged_body_is_read(bytes, decoder.capacity, received, polarity, strength)
  var latest: Message? = none
  for at, value in received {
    invariant decoder.heard() == ((old decoder).heard() + received)[at..at + received.size]
    invariant if at == received.size {
      latest is some(message)
        and message.bytes == bytes
        and message.polarity == polarity
        and message.repairs.counts(received, sent, polarity)
    }

    latest = decoder.push(value)
  }

  latest
}

// A frame that's due needs no marker at all. With nothing to show its polarity, the decoder may try
// the wrong one first, so that reading has to fail its checksum for this message to be the one.
pub fn repairs_an_unmarked_frame(
  edit decoder: Decoder,
  bytes: [u8],
  received: [i8],
  polarity: Polarity,
  strength: Strength,
) -> Message? {
  spec sent = frame.encode(bytes, old decoder.capacity)

  proved require bytes.size <= decoder.capacity and received.size == sent.size
  proved require decoder.was_sighted(0) or decoder.was_sighted(received.size)
  proved require is_lightly_damaged(
    received[marker.size..],
    sent[marker.size..],
    polarity,
    strength,
  )

  claim result is not none
  claim if frame.decode(received, old decoder.capacity, polarity.opposite()) is none {
    result is some(message) and message.bytes == bytes and message.polarity == polarity
  }

  proof frame.damaged_body_is_read(bytes, decoder.capacity, received, polarity, strength)
  var latest: Message? = none
  for at, value in received {
    invariant decoder.heard() == ((old decoder).heard() + received)[at..at + received.size]
    invariant if at < received.size {
      decoder.was_sighted(at) or decoder.was_sighted(received.size + at)
    } else {
      latest is some(message)
        and frame.decode(received, decoder.capacity, message.polarity) == message.bytes
    }

    latest = decoder.push(value)
  }

  latest
}
