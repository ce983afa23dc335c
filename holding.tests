// What a decoder with a hold gives, push by push.

import codec
import random
import ./channel {
  Delivery, Link, a, b, faded, flipped, hiss, inverted, keeping, link, made, noisy, push_all,
  static, texts, unmarked, weak, with_marker_at, zeros,
}
import ./frame
import ./radiolink { Decoder }

// Three copies, each of which has a different third of its body wrong.
fn with_wrong_thirds(values: [i8]) -> List<List<i8>> {
  [64, 272, 480].map(start => flipped(values, start, start + 208))
}

test "a bad hold is refused, but a bad capacity first" {
  hold = each(-1, 4, Int.min_value(), Int.max_value())
  expect Decoder.with_hold(32, hold) fails :bad_hold
  expect Decoder.with_hold(each(0, 65_536), hold) fails :bad_capacity
}

test "two halves make a message if there's a hold, and the held one is then forgotten" {
  stream = link.front(a) + link.back(a) + link.back(a)
  expect link.deliveries(each(1, 3), stream) == [(1376, made(a, 2, 324))]
  expect link.deliveries(0, stream).is_empty()

  var decoder = Decoder.new(32)
  expect push_all(edit decoder, stream).is_empty()
}

test "a frame with no marker counts in either polarity, whether it's the newest or held" {
  expect link.deliveries(1, link.front(a) + inverted(unmarked(link.back(a))))
    == [(1376, made(a, 2, 388, polarity: :inverted))]
  expect link.deliveries(1, link.clean(b) + inverted(unmarked(link.front(a))) + link.back(a))
    == [(688, made(b)), (2064, made(a, 2, 324))]
}

test "a good frame may come between copies, and a combined message may be repeated" {
  stream = link.front(a) + link.clean(b) + link.back(a) + link.clean(a)
  expect link.deliveries(1, stream)
    == [(1376, made(b)), (2064, made(a, 2, 324)), (2752, made(a, is_repeat: true))]
  expect link.deliveries(0, stream) == [(1376, made(b)), (2752, made(a))]
}

test "the copies of two messages may take turns, if there's room for both" {
  stream = link.front(a) + link.front(b) + link.back(a) + link.back(b)
  expect link.deliveries(each(2, 3), stream) == [(2064, made(a, 2, 324)), (2752, made(b, 2, 324))]
  expect link.deliveries(1, stream).is_empty()
}

test "four frames can make one message" {
  stream = [64, 164, 264, 364].flat_map(start => keeping(link.clean(a), start, start + 100))
  expect link.deliveries(3, stream) == [(2752, made(a, 4, 524))]
  expect link.deliveries(2, stream).is_empty()
}

test "two copies outvote a third, however strong or weak they all are" {
  level = each(i8(127), 1)
  stream = with_wrong_thirds(Link { ..link, level }.clean(a)).join([])
  expect link.deliveries(2, stream) == [(2064, made(a, 3, corrected: 208))]
  expect link.deliveries(1, stream).is_empty()
}

test "three copies that only just fit give nothing if any one's wrong values are a little stronger" {
  var frames = with_wrong_thirds(link.clean(a))
  expect link.deliveries(each(2, 3), frames.join([])) == [(2064, made(a, 3, corrected: 208))]

  which = each(0..3)
  for edit value in frames[which][64 + 208 * which..][..208] { value += value.sign() }
  expect link.deliveries(each(0..=3), frames.join([])).is_empty()
}

test "a frame that's repaired alone needn't fit" {
  // The closing zero byte is the last of 39 in each row, and value 297 is its last coded bit.
  var values = Link { ..link, level: 2 }.clean(a)
  for at in 64 + 38..688 by 39 { values[at] /= 2 }
  values[297] *= -100
  expect not frame.fits(values, radiolink.encode(a, 32), :upright)
  expect link.deliveries(each(0..=3), values) == [(688, made(a, corrected: 1))]
}

test "a copy that only just failed doesn't come out again on hiss" {
  clear = "All clear, come up"
  stream = faded(link.clean(a), 368, 688) + link.clean(a) + link.clean(clear).repeat(4) + hiss(688)
  expect link.deliveries(each(1..=3), stream) == [
    (1376, made(a)),
    (2064, made(clear)),
    (2752, made(clear, is_repeat: true)),
    (3440, made(clear, is_repeat: true)),
    (4128, made(clear, is_repeat: true)),
  ]
}

test "a copy that only just failed doesn't take the place of a weaker message" {
  call = "We need a doctor"
  stream =
    faded(link.clean(a), 80, 400) + link.clean(a) + weak(link.back(call)) + weak(link.front(call))
  expect link.deliveries(each(1..=3), stream) == [(1376, made(a)), (2752, made(call, 2, 324))]
}

test "a failed order doesn't take its correction's place" {
  correction = "Send 8 sacks"
  stream = link.front("Send 5 sacks") + weak(link.back(correction)) + weak(link.front(correction))
  expect link.deliveries(each(1..=3), stream) == [(2064, made(correction, 2, 324))]
}

// Returns a copy with noise added a little at a time, until it's beyond repair.
fn only_just_failed(text: Str, edit rng: random.Rng) -> List<i8> {
  var values = Link { capacity: 32 }.clean(text)
  while frame.decode(values, 32, :upright) is not none {
    values = values[..64] + noisy(values[64..], 0.2, edit rng)
  }

  values
}

test "a copy that only just failed doesn't combine with hiss, static or an unlike message" (
  seed: u32,
) {
  var rng = random.new(seed)
  (older, newer) = (codec.hex(rng.bytes(8)), codec.hex(rng.bytes(8)))
  failed = only_just_failed(older, edit rng)

  // A front or a back is so near to enough that some messages come from it alone.
  copies = faded(link.clean(newer), 64, 438) + faded(link.clean(newer), 314, 688)
  divisor = i8(rng.between(1, 40))
  (following, expected) = each<(List<i8>, List<Delivery>)>(
    (hiss(688), []),
    (static(688, edit rng), []),
    (copies, [(2064, made(newer, 2, 374))]),
  )
  expect link.deliveries(each(1..=3), failed + following.map(value => value / divisor)) == expected
}

test "a frame is held for 16 frames' time, and no longer" {
  expect link.deliveries(1, link.front(a) + zeros(10_320) + link.back(a))
    == [(11_696, made(a, 2, 324))]
  expect link.deliveries(1, link.front(a) + zeros(10_321) + link.back(a)).is_empty()
}

test "a delivery is remembered for 16 frames' time and no longer, whatever the hold" {
  (capacity, size, longest_gap) = each((32, 688, 10_320), (12, 368, 5520))
  (late, is_repeat) = each((0, true), (1, false))
  sized = Link { ..link, capacity }
  stream = sized.clean(b) + zeros(longest_gap + late) + sized.clean(b)
  expect sized.deliveries(each(0, 1), stream)
    == [(size, made(b)), (17 * size + late, made(b, is_repeat: is_repeat))]
}

test "a marker with no body doesn't push out a held frame" {
  expect link.deliveries(1, link.front(a) + keeping(link.clean(b), 0, 0) + link.back(a))
    == [(2064, made(a, 2, 324))]
}

test "a frame that gives a combined message is sighted, so the next is due" {
  stream =
    link.front(a) + zeros(688) + inverted(unmarked(link.back(a))) + zeros(64) + link.clean(b)[64..]
  expect link.deliveries(1, stream).map(((push, _)) => push) == [2064, 2752]
  expect link.deliveries(0, stream).is_empty()
}

test "a short pause of zeros doesn't push out a copy" {
  (pause, push) = each((1, 1377), (100, 1476), (624, 2000))
  stream = link.front(a) + zeros(pause) + link.back(a)
  expect link.deliveries(each(1..=3), stream) == [(push, made(a, 2, 324))]
  expect link.deliveries(0, stream).is_empty()
}

test "a short pause of hiss doesn't push out a copy, even if the next is inverted" {
  stream = link.front(a) + hiss(100) + inverted(link.back(a))
  expect link.deliveries(1, stream) == [(1476, made(a, 2, 324, polarity: :inverted))]
  expect link.deliveries(0, stream).is_empty()
}

test "a marker has to be wholly inside a frame to make a phantom of it" {
  stream = link.front(a) + zeros(625) + link.back(a)
  expect link.deliveries(each(0, 1), stream).is_empty()
  expect link.deliveries(2, stream) == [(2001, made(a, 2, 324))]
}

test "three copies may each have a pause after them" {
  stream = with_wrong_thirds(link.clean(a)).join(zeros(400))
  expect link.deliveries(each(2, 3), stream) == [(2864, made(a, 3, corrected: 208))]
  expect link.deliveries(each(0, 1), stream).is_empty()
}

test "a phantom that's really a copy is combined, but isn't held" {
  expect link.deliveries(1, link.front(a) + unmarked(link.back(a))) == [(1376, made(a, 2, 388))]
  expect link.deliveries(0, link.front(a) + unmarked(link.back(a))).is_empty()

  (phantom, hold) = (with_marker_at(unmarked(link.back(a)), 200), each(1..=3))
  expect link.deliveries(hold, link.front(a) + phantom) == [(1376, made(a, 2, 324, 36))]
  expect link.deliveries(0, link.front(a) + phantom).is_empty()
  expect link.deliveries(hold, link.clean(b) + phantom + link.front(a)) == [(688, made(b))]
}

test "a frame with its own marker isn't a phantom, whatever it overlaps" {
  stream = link.front(a) + with_marker_at(link.back(a), 200)
  expect link.deliveries(1, stream) == [(1376, made(a, 2, 260, 36))]
  expect link.deliveries(0, stream).is_empty()

  // Here the second copy begins before the first has ended.
  expect link.deliveries(1, link.front(a)[..687] + link.back(a)) == [(1375, made(a, 2, 324))]
}

// Rules 4 and 8 in NOTES.md. The false marker is inside the unmarked frame, or the one before it.
test "a phantom that's repaired alone is delivered, whichever frame has the false marker" {
  stream = with_marker_at(link.clean(b) + unmarked(link.clean(a)), each(888, 200))
  found = link.deliveries(0, stream)
  expect found.map(((push, _)) => push) == [688, 1376] and texts(found) == [b, a]
  expect link.deliveries(each(1..=3), stream) == found
}

test "a phantom that's repaired alone is delivered, if a combined message made it due" {
  (hold, between) = (each(1..=3), each(0..=2))
  markerless = unmarked(link.clean(b))
  before = link.front(a) + zeros(688) + unmarked(link.back(a)) + markerless.repeat(between)
  earlier = link.deliveries(hold, before)
  expect earlier.size == 1 + between and earlier[0] == (2064, made(a, 2, 388))

  phantom = with_marker_at(markerless, 200)
  expect link.deliveries(hold, before + phantom)
    == earlier + [(before.size + 688, made(b, 1, 64, 40, is_repeat: between > 0))]
  expect link.deliveries(hold, before + markerless).last()?.0 == before.size + 688

  // With no hold there's no combined message, so nothing is due.
  expect link.deliveries(0, before + phantom).is_empty()
}

// At this capacity, the message's own bits pass for a marker at value 833.
test "a copy isn't pushed out by a marker in its own bits" {
  (order, wide) = ("Send 8 sacks", Link { ..link, capacity: 195 })
  sent = wide.clean(order)
  stream = keeping(sent, 64, 1356) + keeping(sent, 2004, 3296)
  expect wide.deliveries(each(1..=3), stream) == [(6592, made(order, 2, 1940))]
}

test "a copy that has lost its marker is combined, though its own bits make a phantom of it" {
  (order, wide) = ("Send 8 sacks", Link { ..link, capacity: 195 })
  sent = wide.clean(order)
  stream = keeping(sent, 2004, 3296) + unmarked(keeping(sent, 64, 1356))
  expect wide.deliveries(each(1..=3), stream) == [(6592, made(order, 2, 2004))]
}

test "a marker inside a copy only makes a stray if it's less clear" {
  var stream = with_marker_at(link.front(a), 200) + link.back(a)
  expect link.deliveries(1, stream).is_empty()
  expect link.deliveries(each(2, 3), stream) == [(1376, made(a, 2, 324))]

  stream[200] *= -1
  expect link.deliveries(each(1..=3), stream) == [(1376, made(a, 2, 324))]
}

test "a copy is a stray, and isn't held, if its marker is wholly inside a clearer frame" {
  var copies = link.front(a) + link.back(a)
  copies[0] *= -1
  hold = each(1..=3)
  expect link.deliveries(hold, link.clean(b)[..688 - 63] + copies)
    == [(688, made(b, corrected: 26)), (2001, made(a, 2, 324))]
  expect link.deliveries(hold, link.clean(b)[..688 - 64] + copies)
    == [(688, made(b, corrected: 33))]
}

test "a stray is tried alone and with the held frames" {
  (before, sent, frame_count, filled) =
    each((zeros(688), link.clean(a), 1, 0), (link.front(a), link.back(a), 2, 324))
  stream = before + link.clean(b)[..100] + flipped(sent, 0, 1)
  expect link.deliveries(each(2, 3), stream) == [(1476, made(a, frame_count, filled, 1))]
}

test "a stray is sighted, so the next frame is due" {
  stream = link.clean(b)[..100] + flipped(link.front(a), 0, 1) + unmarked(link.clean(a))
  expect link.deliveries(each(0..=3), stream) == [(1476, made(a, 1, 64))]
}

test "two faded copies give their message, even at capacities where many have a marker in them" (
  seed: u32,
) {
  var rng = random.new(seed)
  text = codec.hex(rng.bytes(rng.between(1, 15)))
  wide = Link { ..link, capacity: each(195, 449, 706) }
  sent = wide.clean(text)
  lost = (sent.size - 64) * 3 / 5
  stream = faded(sent, sent.size - lost, sent.size) + faded(sent, 64, 64 + lost)
  expect wide.deliveries(1, stream) == [(stream.size, made(text, 2, lost))]
}

test "no number of less clear markers inside a copy pushes it out" (seed: u32) {
  // The markers fall in the first copy's fade, so that they cost it no values.
  var rng = random.new(seed)
  (lost, other_lost) = each((64, 314), (314, 64))
  var first = faded(link.clean(a), lost, lost + 374)
  for _ in 0..rng.between(1, 3) {
    var stray = Link { ..link, level: [i8(1), -1][rng.below(2)] }.clean(a)
    for at in rng.sample(List.filled_by(64, i => i), rng.between(1, 12)) { stray[at] *= -1 }
    start = lost + [0, 310, rng.below(310)][rng.below(3)]
    first[start..start + 64].copy_from(stray[..64])
  }

  stream = first + zeros(each(0, 100, 624)) + faded(link.clean(a), other_lost, other_lost + 374)
  expect link.deliveries(each(1..=3), stream) == [(stream.size, made(a, 2, 374))]
}

// A deviation of 0.9 flips two bits in fifteen.
test "noise that loses nearly every frame loses few that are sent twice" {
  (hold, fewest, most) = each((0, 0, 1), (1, 19, 20))
  pause = each(0, 100)
  var rng = random.new(5), decoder = Decoder.with_hold(160, hold), arrived = 0
  for number in 0..20 {
    text = "message {number}"
    var values = List<i8>()
    for _ in 0..2 {
      values += noisy(Link { capacity: 160 }.clean(text), 0.9, edit rng) + zeros(pause)
    }

    arrived += Int(texts(push_all(edit decoder, values)).has(text))
  }

  expect fewest <= arrived <= most
}

// These are the limits that README.md gives.
test "similar messages may combine, and give the older one again with the newer one's counts" {
  older = "Send 10 sacks"
  stream = link.clean(older) + link.front(older) + weak(link.back("Send 67 sacks"))
  expect link.deliveries(1, stream)
    == [(688, made(older)), (2064, made(older, 2, 324, 23, is_repeat: true))]
}

test "a frame that's nearly all zeros may fit by chance, and give an old message again" {
  stream = faded(link.clean(a), 368, 688) + link.clean(a) + keeping(link.clean(b), 400, 408)
  expect link.deliveries(1, stream) == [(1376, made(a)), (2064, made(a, 2, 616, is_repeat: true))]
}

test "each kind of pause needs the hold that README.md gives" {
  (size, for_zeros, for_static) = each(
    (1, 1, 1),
    (624, 1, 1),
    (625, 2, 2),
    (687, 2, 2),
    (688, 1, 2),
    (689, 1, 2),
    (1312, 1, 2),
    (1313, 2, 3),
    (1375, 2, 3),
    (1376, 1, 3),
    (10_320, 1, 3),
  )
  (pause, hold) = each((zeros(size), for_zeros), (hiss(size), for_static))
  stream = link.front(a) + pause + link.back(a)
  expect link.deliveries(hold, stream) == [(stream.size, made(a, 2, 324))]
  expect link.deliveries(each(0..hold), stream).is_empty()
}

test "static in a gap fails as two frames, since they're due, and can push out a copy" {
  var rng = random.new(6)
  stream = link.front(a) + static(5 * 688, edit rng) + link.back(a)
  expect link.deliveries(2, stream).is_empty()
  expect link.deliveries(3, stream) == [(7 * 688, made(a, 2, 324))]
}

test "static after a stray fails as two more frames, and can push out a copy even at hold 3" {
  first = link.front(a)[..400] + zeros(1) + link.clean(a)[1..64] + zeros(224)
  expect link.deliveries(1, first + zeros(2800) + link.back(a)) == [(4176, made(a, 2, 324))]
  expect link.deliveries(3, first + hiss(2800) + link.back(a)).is_empty()
}
