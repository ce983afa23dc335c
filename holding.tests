// What a decoder with a hold gives, push by push.

import codec
import random
import ./channel
import ./frame
import ./radiolink { Decoder, Message, Polarity, Repairs }

const a = "The bridge is out"
const b = "Send rice"

fn clean(text: Str, level: i8 = 100, capacity: Int = 32) -> List<i8> {
  radiolink.encode(text, capacity).map(bit => if bit { level } else { -level })
}

fn front(text: Str) -> List<i8> { channel.keeping(clean(text), 64, 364) }
fn back(text: Str) -> List<i8> { channel.keeping(clean(text), 388, 688) }
fn zeros(count: Size) -> List<i8> { List.filled(count, i8(0)) }
fn inverted_and_unmarked(values: [i8]) -> List<i8> { inverted(unmarked(values)) }
fn inverted(values: [i8]) -> List<i8> { values.map(value => -value) }
fn unmarked(values: [i8]) -> List<i8> { zeros(64) + values[64..] }
fn hiss(count: Size) -> List<i8> { List.filled_by(count, at => i8(3 - at % 2 * 6)) }
fn weak(values: [i8]) -> List<i8> { values.map(value => value / 3) }

fn faded(start: Size, end: Size, values: [i8]) -> List<i8> {
  values[..start] + zeros(end - start) + values[end..]
}

fn with_marker_at(start: Size, values: [i8]) -> List<i8> {
  values[..start] + clean(a)[..64] + values[start + 64..]
}

fn with_wrong_signs(start: Size, values: [i8]) -> List<i8> {
  values[..start] + inverted(values[start..start + 208]) + values[start + 208..]
}

// Returns each message with the number of its push, counted from 1.
fn deliveries(hold: Int, stream: [i8], capacity: Int = 32) -> List<(Int, Message)> {
  var decoder = Decoder.with_hold(capacity, hold), found = List<(Int, Message)>()
  for at, value in stream + zeros(radiolink.frame_size(capacity)) {
    if decoder.push(value) is some(message) { found.push((at + 1, message)) }
  }

  found
}

fn made(text: Str, frame_count: Int = 1, filled: Size = 0, corrected: Size = 0) -> Message {
  repairs = Repairs { corrected, filled }
  Message { bytes: copy text.bytes, polarity: :upright, repairs, frame_count }
}

fn repeated(text: Str) -> Message { Message { ..made(text), is_repeat: true } }

test "a bad hold is refused, but a bad capacity first" {
  hold = each(-1, 4, Int.min_value(), Int.max_value())
  expect Decoder.with_hold(32, hold) fails :bad_hold
  expect Decoder.with_hold(each(0, 65_536), hold) fails :bad_capacity
}

test "two halves make a message, and are then forgotten" {
  stream = front(a) + back(a) + back(a)
  expect deliveries(each(1, 3), stream) == [(1376, made(a, 2, 324))]
  expect deliveries(0, stream).is_empty()

  var decoder = Decoder.new(32)
  expect stream.filter_map(value => decoder.push(value)).is_empty()
}

test "a frame with no marker counts in either polarity, whether it's the newest or held" {
  expect deliveries(1, front(a) + inverted_and_unmarked(back(a)))
    == [(1376, Message { ..made(a, 2, 388), polarity: :inverted })]
  expect deliveries(1, clean(b) + inverted_and_unmarked(front(a)) + back(a))
    == [(688, made(b)), (2064, made(a, 2, 324))]
}

test "a good frame may come between copies, and a combined message may be repeated" {
  stream = front(a) + clean(b) + back(a) + clean(a)
  expect deliveries(1, stream) == [(1376, made(b)), (2064, made(a, 2, 324)), (2752, repeated(a))]
  expect deliveries(0, stream) == [(1376, made(b)), (2752, made(a))]
}

test "the copies of two messages may take turns, if there's room for both" {
  stream = front(a) + front(b) + back(a) + back(b)
  expect deliveries(each(2, 3), stream) == [(2064, made(a, 2, 324)), (2752, made(b, 2, 324))]
  expect deliveries(1, stream).is_empty()
}

test "four frames can make one message" {
  stream = [64, 164, 264, 364].flat_map(start => channel.keeping(clean(a), start, start + 100))
  expect deliveries(3, stream) == [(2752, made(a, 4, 524))]
  expect deliveries(2, stream).is_empty()
}

test "two frames outvote a third, however strong or weak they all are" {
  level = each(i8(127), 1)
  stream = [64, 272, 480].flat_map(start => with_wrong_signs(start, clean(a, level)))
  expect deliveries(2, stream) == [(2064, made(a, 3, corrected: 208))]
  expect deliveries(1, stream).is_empty()
}

test "those only just fit, so they give nothing if any one's wrong values are a little stronger" {
  var frames = [64, 272, 480].map(start => with_wrong_signs(start, clean(a)))
  expect deliveries(each(2, 3), frames.flat_map(values => copy values))
    == [(2064, made(a, 3, corrected: 208))]

  which = each(0..3)
  for edit value in frames[which][64 + 208 * which..][..208] { value += value.sign() }
  expect deliveries(each(0..=3), frames.flat_map(values => copy values)).is_empty()
}

test "a frame that's repaired alone needn't fit" {
  // The closing zero byte is the last of 39 in each row, and value 297 is its last coded bit.
  var values = clean(a, 2)
  for at in 64 + 38..688 by 39 { values[at] /= 2 }
  values[297] *= -100
  expect not frame.fits(values, radiolink.encode(a, 32), :upright)
  expect deliveries(each(0..=3), values) == [(688, made(a, corrected: 1))]
}

test "a copy that only just failed doesn't come out again on hiss" {
  clear = "All clear, come up"
  stream = faded(368, 688, clean(a)) + clean(a) + clean(clear).repeat(4) + hiss(688)
  expect deliveries(each(1..=3), stream) == [
    (1376, made(a)),
    (2064, made(clear)),
    (2752, repeated(clear)),
    (3440, repeated(clear)),
    (4128, repeated(clear)),
  ]
}

test "nor does it take the place of a weaker message" {
  call = "We need a doctor"
  stream = faded(80, 400, clean(a)) + clean(a) + weak(back(call)) + weak(front(call))
  expect deliveries(each(1..=3), stream) == [(1376, made(a)), (2752, made(call, 2, 324))]
}

test "a failed order doesn't take its correction's place" {
  correction = "Send 8 sacks"
  stream = front("Send 5 sacks") + weak(back(correction)) + weak(front(correction))
  expect deliveries(each(1..=3), stream) == [(2064, made(correction, 2, 324))]
}

// Returns a copy with noise added a little at a time, until it's beyond repair.
fn only_just_failed(text: Str, edit rng: random.Rng) -> List<i8> {
  var values = channel.clean(radiolink.encode(text, 32))
  while frame.decode(values, 32, :upright) is not none {
    channel.add_noise(edit values[64..], 0.2, edit rng)
  }

  values
}

test "whatever follows a copy that only just failed, only its own message comes out" (seed: u32) {
  var rng = random.new(seed)
  (older, newer) = (codec.hex(rng.bytes(8)), codec.hex(rng.bytes(8)))
  failed = only_just_failed(older, edit rng)

  // A front or a back is so near to enough that some messages come from it alone.
  copies = faded(64, 438, clean(newer)) + faded(314, 688, clean(newer))
  divisor = i8(rng.between(1, 40))
  (following, expected) = each<(List<i8>, List<(Int, Message)>)>(
    (hiss(688), []),
    (channel.static(688, edit rng), []),
    (copies, [(2064, made(newer, 2, 374))]),
  )
  expect deliveries(each(1..=3), failed + following.map(value => value / divisor)) == expected
}

test "a frame is held for 16 frames' time, and no longer" {
  expect deliveries(1, front(a) + zeros(10_320) + back(a)) == [(11_696, made(a, 2, 324))]
  expect deliveries(1, front(a) + zeros(10_321) + back(a)).is_empty()
}

test "so is a delivery, whatever the hold" {
  hold = each(0, 1)
  expect deliveries(hold, clean(a) + zeros(10_320) + clean(a))
    == [(688, made(a)), (11_696, repeated(a))]
  expect deliveries(hold, clean(a) + zeros(10_321) + clean(a))
    == [(688, made(a)), (11_697, made(a))]
}

test "a marker with no body doesn't push out a held frame" {
  expect deliveries(1, front(a) + channel.keeping(clean(b), 0, 0) + back(a))
    == [(2064, made(a, 2, 324))]
}

test "a combined frame is sighted, so the next is due" {
  stream = front(a) + zeros(688) + inverted_and_unmarked(back(a)) + zeros(64) + clean(b)[64..]
  expect deliveries(1, stream).map(((push, _)) => push) == [2064, 2752]
  expect deliveries(0, stream).is_empty()
}

test "a short pause doesn't push out a copy" {
  (pause, push) = each((1, 1377), (100, 1476), (624, 2000))
  stream = front(a) + zeros(pause) + back(a)
  expect deliveries(each(1..=3), stream) == [(push, made(a, 2, 324))]
  expect deliveries(0, stream).is_empty()
}

test "nor does hiss, before a copy of the other polarity" {
  stream = front(a) + hiss(100) + inverted(back(a))
  expect deliveries(1, stream) == [(1476, Message { ..made(a, 2, 324), polarity: :inverted })]
  expect deliveries(0, stream).is_empty()
}

test "a marker has to be wholly inside a frame to make a phantom of it" {
  stream = front(a) + zeros(625) + back(a)
  expect deliveries(each(0, 1), stream).is_empty()
  expect deliveries(2, stream) == [(2001, made(a, 2, 324))]
}

test "three copies may each have a pause after them" {
  stream = [64, 272, 480].map(start => with_wrong_signs(start, clean(a))).join(zeros(400))
  expect deliveries(each(2, 3), stream) == [(2864, made(a, 3, corrected: 208))]
  expect deliveries(each(0, 1), stream).is_empty()
}

test "a phantom that's really a copy is combined, but isn't held" {
  expect deliveries(1, front(a) + unmarked(back(a))) == [(1376, made(a, 2, 388))]
  expect deliveries(0, front(a) + unmarked(back(a))).is_empty()

  (phantom, hold) = (with_marker_at(200, unmarked(back(a))), each(1..=3))
  expect deliveries(hold, front(a) + phantom) == [(1376, made(a, 2, 324, 36))]
  expect deliveries(0, front(a) + phantom).is_empty()
  expect deliveries(hold, clean(b) + phantom + front(a)) == [(688, made(b))]
}

test "a frame with its own marker isn't a phantom, whatever it overlaps" {
  stream = front(a) + with_marker_at(200, back(a))
  expect deliveries(1, stream) == [(1376, made(a, 2, 260, 36))]
  expect deliveries(0, stream).is_empty()

  // Here the second copy begins before the first has ended.
  expect deliveries(1, front(a)[..687] + back(a)) == [(1375, made(a, 2, 324))]
}

test "a whole frame of hiss still pushes out a copy" {
  stream = front(a) + hiss(688) + back(a)
  expect deliveries(each(0, 1), stream).is_empty()
  expect deliveries(2, stream) == [(2064, made(a, 2, 324))]
}

// Rule 8 in NOTES.md. The stray marker is inside the unmarked frame, or inside the one before it.
test "a phantom that hold 0 delivers comes out at every hold" {
  stream = with_marker_at(each(888, 200), clean(b) + unmarked(clean(a)))
  expect deliveries(0, stream).map(((push, message)) => (push, message.bytes.utf8_lossy()))
    == [(688, b), (1376, a)]
  expect deliveries(each(1..=3), stream) == deliveries(0, stream)
}

// Here the phantom is only due thanks to a combined message, so hold 0 doesn't read it.
test "so does any other that passes its checksum" {
  hold = each(1..=3)
  between = each(0..=2)
  before = front(a) + zeros(688) + unmarked(back(a)) + unmarked(clean(b)).repeat(between)
  phantom = with_marker_at(200, unmarked(clean(b)))
  expect deliveries(hold, before + phantom)
    == deliveries(hold, before)
      + [(before.size + 688, Message { ..made(b, 1, 64, 40), is_repeat: between > 0 })]
  expect deliveries(hold, before + unmarked(clean(b))).last()?.0 == before.size + 688
  expect deliveries(0, before + phantom).is_empty()
}

test "a phantom that passes its checksum alone comes out after a combined frame too" {
  stream = front(a) + zeros(688) + unmarked(back(a)) + with_marker_at(200, unmarked(clean(b)))
  expect deliveries(each(1..=3), stream) == [(2064, made(a, 2, 388)), (2752, made(b, 1, 64, 40))]
}

// At this capacity, the message's own bits pass for a marker at value 833.
test "a copy isn't pushed out by a marker in its own bits" {
  order = "Send 8 sacks"
  sent = clean(order, capacity: 195)
  stream = channel.keeping(sent, 64, 1356) + channel.keeping(sent, 2004, 3296)
  expect deliveries(each(1..=3), stream, 195) == [(6592, made(order, 2, 1940))]
}

test "a copy that has lost its marker is combined, though its own bits make a phantom of it" {
  order = "Send 8 sacks"
  sent = clean(order, capacity: 195)
  stream = channel.keeping(sent, 2004, 3296) + unmarked(channel.keeping(sent, 64, 1356))
  expect deliveries(each(1..=3), stream, 195) == [(6592, made(order, 2, 2004))]
}

test "a marker inside a copy only makes a stray if it's less clear" {
  var stream = with_marker_at(200, front(a)) + back(a)
  expect deliveries(1, stream).is_empty()
  expect deliveries(each(2, 3), stream) == [(1376, made(a, 2, 324))]

  stream[200] *= -1
  expect deliveries(each(1..=3), stream) == [(1376, made(a, 2, 324))]
}

test "a copy is a stray, and isn't held, if its marker is wholly inside a clearer frame" {
  var copies = front(a) + back(a)
  copies[0] *= -1
  hold = each(1..=3)
  expect deliveries(hold, clean(b)[..688 - 63] + copies)
    == [(688, made(b, corrected: 26)), (2001, made(a, 2, 324))]
  expect deliveries(hold, clean(b)[..688 - 64] + copies) == [(688, made(b, corrected: 33))]
}

test "a stray is still tried alone and with the held frames" {
  (before, sent, frame_count, filled) =
    each((zeros(688), clean(a), 1, 0), (front(a), back(a), 2, 324))
  stream = before + clean(b)[..100] + inverted(sent[..1]) + sent[1..]
  expect deliveries(each(2, 3), stream) == [(1476, made(a, frame_count, filled, 1))]
}

test "and it's still sighted, so the next frame is due" {
  stream = clean(b)[..100] + inverted(front(a)[..1]) + front(a)[1..] + unmarked(clean(a))
  expect deliveries(each(0..=3), stream) == [(1476, made(a, 1, 64))]
}

// At these capacities, many messages have a marker in their own bits.
test "two faded copies give their message, whatever its bytes are" (seed: u32) {
  var rng = random.new(seed)
  (text, capacity) = (codec.hex(rng.bytes(rng.between(1, 15))), each(195, 449, 706))
  sent = clean(text, capacity: capacity)
  lost = (sent.size - 64) * 3 / 5
  stream = faded(sent.size - lost, sent.size, sent) + faded(64, 64 + lost, sent)
  expect deliveries(1, stream, capacity) == [(stream.size, made(text, 2, lost))]
}

test "no number of less clear markers inside a copy pushes it out" (seed: u32) {
  // The markers fall in the first copy's fade, so that they cost it no values.
  var rng = random.new(seed)
  (lost, other_lost) = each((64, 314), (314, 64))
  var first = faded(lost, lost + 374, clean(a))
  for _ in 0..rng.between(1, 3) {
    var stray = clean(a, [i8(1), -1][rng.below(2)])
    for at in rng.sample(List.filled_by(64, i => i), rng.between(1, 12)) { stray[at] *= -1 }
    start = lost + [0, 310, rng.below(310)][rng.below(3)]
    first[start..start + 64].copy_from(stray[..64])
  }

  stream = first + zeros(each(0, 100, 624)) + faded(other_lost, other_lost + 374, clean(a))
  expect deliveries(each(1..=3), stream) == [(stream.size, made(a, 2, 374))]
}

// A deviation of 0.9 flips two bits in fifteen.
test "noise that loses nearly every frame loses few that are sent twice" {
  (hold, fewest, most) = each((0, 0, 1), (1, 19, 20))
  pause = each(0, 100)
  var rng = random.new(5), decoder = Decoder.with_hold(160, hold), arrived = 0
  for number in 0..20 {
    text = "message {number}"
    var values = List<i8>()
    for _ in 0..2 {
      var sent = channel.clean(radiolink.encode(text, 160))
      channel.add_noise(edit sent, 0.9, edit rng)
      values += sent + zeros(pause)
    }

    arrived += Int(
      values.filter_map(value => decoder.push(value)).any(it => it.bytes == text.bytes)
    )
  }

  expect fewest <= arrived <= most
}

// These are the limits that README.md gives.
test "similar messages may combine, and give the older one again with the newer one's counts" {
  older = "Send 10 sacks"
  stream = clean(older) + front(older) + weak(back("Send 67 sacks"))
  expect deliveries(1, stream)
    == [(688, made(older)), (2064, Message { ..made(older, 2, 324, 23), is_repeat: true })]
}

test "a frame that's nearly all zeros may fit by chance, and give an old message again" {
  stream = faded(368, 688, clean(a)) + clean(a) + channel.keeping(clean(b), 400, 408)
  expect deliveries(1, stream)
    == [(1376, made(a)), (2064, Message { ..made(a, 2, 616), is_repeat: true })]
}

test "each kind of pause needs the hold that README.md gives" {
  (size, for_zeros, for_static) = each(
    (1, 1, 1),
    (624, 1, 1),
    (625, 2, 2),
    (687, 2, 2),
    (688, 1, 2),
    (689, 1, 2),
    (1312, 1, 2),
    (1313, 2, 3),
    (1375, 2, 3),
    (1376, 1, 3),
    (10_320, 1, 3),
  )
  (pause, hold) = each((zeros(size), for_zeros), (hiss(size), for_static))
  stream = front(a) + pause + back(a)
  expect deliveries(hold, stream) == [(stream.size, made(a, 2, 324))]
  expect deliveries(hold - 1, stream).is_empty()
}

test "static in a gap fails as two frames, since they're due, and can push out a copy" {
  var rng = random.new(6)
  stream = front(a) + channel.static(5 * 688, edit rng) + back(a)
  expect deliveries(2, stream).is_empty()
  expect deliveries(3, stream) == [(7 * 688, made(a, 2, 324))]
}

test "so can the two that are due after a stray" {
  first = front(a)[..400] + zeros(1) + clean(a)[1..64] + zeros(224)
  expect deliveries(1, first + zeros(2800) + back(a)) == [(4176, made(a, 2, 324))]
  expect deliveries(3, first + hiss(2800) + back(a)).is_empty()
}
