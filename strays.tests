// A stray is a frame whose marker lies wholly inside an earlier frame with a clearer one. It's
// tried and sighted like any other frame, but never held.

import codec
import random
import ./channel {
  Link, a, b, faded, flipped, keeping, link, made, unmarked, with_marker_at, zeros,
}

// ---- Which frames are strays

test "a marker inside a copy only makes a stray if it's less clear" {
  var stream = with_marker_at(link.front(a), 200) + link.back(a)
  expect link.deliveries(1, stream).is_empty()
  expect link.deliveries(each(2, 3), stream) == [(1376, made(a, 2, 324))]

  stream[200] *= -1
  expect link.deliveries(each(1..=3), stream) == [(1376, made(a, 2, 324))]
}

test "a copy is a stray, and isn't held, if its marker is wholly inside a clearer frame" {
  var copies = link.front(a) + link.back(a)
  copies[0] *= -1
  hold = each(1..=3)
  expect link.deliveries(hold, link.clean(b)[..688 - 63] + copies)
    == [(688, made(b, corrected: 26)), (2001, made(a, 2, 324))]
  expect link.deliveries(hold, link.clean(b)[..688 - 64] + copies)
    == [(688, made(b, corrected: 33))]
}

test "a less clear marker inside a stray makes a stray too, and one that's as clear doesn't" {
  before = link.clean(b)[..400] + flipped(link.clean(b)[..400], 0, 1)
  less_clear = before + flipped(link.front(a), 0, 2) + link.back(a)
  expect link.deliveries(each(0..=3), less_clear).is_empty()

  as_clear = before + flipped(link.front(a), 0, 1) + link.back(a)
  expect link.deliveries(each(1..=3), as_clear) == [(2176, made(a, 2, 324))]
  expect link.deliveries(0, as_clear).is_empty()
}

// ---- What becomes of them

test "a stray is tried alone and with the held frames" {
  (before, sent, frame_count, filled) =
    each((zeros(688), link.clean(a), 1, 0), (link.front(a), link.back(a), 2, 324))
  stream = before + link.clean(b)[..100] + flipped(sent, 0, 1)
  expect link.deliveries(each(2, 3), stream) == [(1476, made(a, frame_count, filled, 1))]
}

test "a stray is sighted, so the next frame is due" {
  stream = link.clean(b)[..100] + flipped(link.front(a), 0, 1) + unmarked(link.clean(a))
  expect link.deliveries(each(0..=3), stream) == [(1476, made(a, 1, 64))]
}

// At this capacity, the message's own bits pass for a marker at value 833.
test "a copy isn't pushed out by a marker in its own bits" {
  (order, wide) = ("Send 8 sacks", Link { ..link, capacity: 195 })
  sent = wide.clean(order)
  stream = keeping(sent, 64, 1356) + keeping(sent, 2004, 3296)
  expect wide.deliveries(each(1..=3), stream) == [(6592, made(order, 2, 1940))]
}

test "two faded copies give their message, even at capacities where many have a marker in them" (
  seed: u32,
) {
  var rng = random.new(seed)
  text = codec.hex(rng.bytes(rng.between(1, 15)))
  wide = Link { ..link, capacity: each(195, 449, 706) }
  sent = wide.clean(text)
  lost = (sent.size - 64) * 3 / 5
  stream = faded(sent, sent.size - lost, sent.size) + faded(sent, 64, 64 + lost)
  expect wide.deliveries(1, stream) == [(stream.size, made(text, 2, lost))]
}

test "no number of less clear markers inside a copy pushes it out" (seed: u32) {
  // The markers fall in the first copy's fade, so that they cost it no values.
  var rng = random.new(seed)
  (lost, other_lost) = each((64, 314), (314, 64))
  var first = faded(link.clean(a), lost, lost + 374)
  for _ in 0..rng.between(1, 3) {
    var stray = Link { ..link, level: [i8(1), -1][rng.below(2)] }.clean(a)
    for at in rng.sample(List.filled_by(64, i => i), rng.between(1, 12)) { stray[at] *= -1 }
    start = lost + [0, 310, rng.below(310)][rng.below(3)]
    first[start..start + 64].copy_from(stray[..64])
  }

  stream = first + zeros(each(0, 100, 624)) + faded(link.clean(a), other_lost, other_lost + 374)
  expect link.deliveries(each(1..=3), stream) == [(stream.size, made(a, 2, 374))]
}
