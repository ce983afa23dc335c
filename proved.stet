// Rules that span many calls. Each function here makes the real calls, and is proved for all
// inputs.

import ./confidence { is_clean }
import ./frame
import ./radiolink { Decoder, Message, Polarity }

// One damaged marker doesn't end synchronization if the following marker arrives where expected.
// The first of the two frames can be anything at all, and so can the second's body.
pub fn outlasts_a_damaged_marker(edit decoder: Decoder, damaged: [i8], following: [i8]) -> Bool {
  spec period = frame.size(old decoder.capacity)

  proved require decoder.was_sighted(0)
  proved require damaged.size == period and following.size == period
  proved require frame.has_marker(following)

  claim result

  values = damaged + following
  for at, value in values {
    invariant decoder.heard() == ((old decoder).heard() + values)[at..at + period]
    invariant decoder.was_sighted(if at < 2 * period { at } else { 0 })

    _ = decoder.push(value)
    if decoder.lock() is :searching { return false }
  }

  decoder.lock() is :locked
}

// A clean transmission comes back byte for byte, whether inverted or not. The decoder can be in any
// state, so no earlier slip, inversion or false marker can cost this frame.
pub fn delivers_a_clean_frame(
  edit decoder: Decoder,
  bytes: [u8],
  received: [i8],
  polarity: Polarity,
) -> Bool {
  proved require bytes.size <= decoder.capacity
  proved require is_clean(received, radiolink.encode(bytes, decoder.capacity), polarity)

  claim result

  var latest: Message? = none
  for at, value in received {
    invariant decoder.heard() == ((old decoder).heard() + received)[at..at + received.size]
    invariant if at == received.size {
      latest is some(message) and message.bytes == bytes and message.polarity == polarity
    }

    latest = decoder.push(value)
    proof frame.clean_frame_is_read(bytes, decoder.capacity, received, polarity)
  }

  latest is some(message) and message.bytes == bytes and message.polarity == polarity
}
