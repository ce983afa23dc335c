// Rules that span many calls. Each function here makes the real calls, and is proved for all
// inputs.

import ./frame
import ./radiolink { Decoder }

// One damaged marker doesn't end synchronization if the following marker arrives where expected.
// The first of the two frames can be anything at all, and so can the second's body.
pub fn outlasts_a_damaged_marker(edit decoder: Decoder, damaged: [i8], following: [i8]) -> Bool {
  spec period = frame.size(old decoder.capacity)

  proved require decoder.was_sighted(0)
  proved require damaged.size == period and following.size == period
  proved require frame.has_marker(following)

  claim result

  values = damaged + following
  for at, value in values {
    invariant decoder.capacity == old decoder.capacity
    invariant decoder.heard() == ((old decoder).heard() + values)[at..at + period]
    invariant decoder.was_sighted(if at < 2 * period { at } else { 0 })

    _ = decoder.push(value)
    if decoder.lock() is :searching { return false }
  }

  decoder.lock() is :locked
}
