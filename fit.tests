// No frame goes into a combined message that it doesn't fit. frame.tests has the edges of that
// measure, and mixing.tests has a recording that only fit can refuse.

import codec
import random
import ./channel {
  Delivery, Link, a, faded, hiss, link, made, noisy, static, weak, with_wrong_thirds,
}
import ./frame
import ./radiolink

test "three copies that only just fit give nothing if the wrong values of any are stronger" {
  var frames = with_wrong_thirds(link.clean(a))
  expect link.deliveries(each(2, 3), frames.join([])) == [(2064, made(a, 3, corrected: 208))]

  which = each(0..3)
  for edit value in frames[which][64 + 208 * which..][..208] { value += value.sign() }
  expect link.deliveries(each(0..=3), frames.join([])).is_empty()
}

test "a frame that's repaired alone needn't fit" {
  // The closing zero byte is the last of 39 in each row, and value 297 is its last coded bit.
  var values = Link { ..link, level: 2 }.clean(a)
  for at in 64 + 38..688 by 39 { values[at] /= 2 }
  values[297] *= -100
  expect not frame.fits(values, radiolink.encode(a, 32), :upright)
  expect link.deliveries(each(0..=3), values) == [(688, made(a, corrected: 1))]
}

test "a failed order doesn't take its correction's place" {
  correction = "Send 8 sacks"
  stream = link.front("Send 5 sacks") + weak(link.back(correction)) + weak(link.front(correction))
  expect link.deliveries(each(1..=3), stream) == [(2064, made(correction, 2, 324))]
}

test "a copy that only just failed doesn't come out again on hiss" {
  clear = "All clear, come up"
  stream = faded(link.clean(a), 368, 688) + link.clean(a) + link.clean(clear).repeat(4) + hiss(688)
  expect link.deliveries(each(1..=3), stream) == [
    (1376, made(a)),
    (2064, made(clear)),
    (2752, made(clear, is_repeat: true)),
    (3440, made(clear, is_repeat: true)),
    (4128, made(clear, is_repeat: true)),
  ]
}

test "a copy that only just failed doesn't take the place of a weaker message" {
  call = "We need a doctor"
  stream =
    faded(link.clean(a), 80, 400) + link.clean(a) + weak(link.back(call)) + weak(link.front(call))
  expect link.deliveries(each(1..=3), stream) == [(1376, made(a)), (2752, made(call, 2, 324))]
}

// Returns a copy with noise added a little at a time, until it's beyond repair.
fn only_just_failed(text: Str, edit rng: random.Rng) -> List<i8> {
  var values = Link { capacity: 32 }.clean(text)
  while frame.decode(values, 32, :upright) is not none {
    values = values[..64] + noisy(values[64..], 0.2, edit rng)
  }

  values
}

test "a copy that only just failed doesn't combine with hiss, static or an unlike message" (
  seed: u32,
) {
  var rng = random.new(seed)
  (older, newer) = (codec.hex(rng.bytes(8)), codec.hex(rng.bytes(8)))
  failed = only_just_failed(older, edit rng)

  // A front or a back is so near to enough that some messages come from it alone.
  copies = faded(link.clean(newer), 64, 438) + faded(link.clean(newer), 314, 688)
  divisor = i8(rng.between(1, 40))
  (following, expected) = each<(List<i8>, List<Delivery>)>(
    (hiss(688), []),
    (static(688, edit rng), []),
    (copies, [(2064, made(newer, 2, 374))]),
  )
  expect link.deliveries(each(1..=3), failed + following.map(value => value / divisor)) == expected
}
