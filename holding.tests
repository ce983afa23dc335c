// Which failed frames a decoder holds, for how long, and what they give with later copies.
// combine.tests has the choice among selections.

import random
import ./channel {
  Link, a, b, inverted, keeping, link, made, noisy, push_all, texts, unmarked, with_wrong_thirds,
  zeros,
}
import ./radiolink { Decoder, Lock }

// ---- What's held

test "a bad hold is refused, but a bad capacity first" {
  hold = each(-1, 4, Int.min_value(), Int.max_value())
  expect Decoder.with_hold(32, hold) fails :bad_hold
  expect Decoder.with_hold(each(0, 65_536), hold) fails :bad_capacity
}

test "a frame is held for 16 frames' time, and no longer" {
  expect link.deliveries(1, link.front(a) + zeros(10_320) + link.back(a))
    == [(11_696, made(a, 2, 324))]
  expect link.deliveries(1, link.front(a) + zeros(10_321) + link.back(a)).is_empty()
}

test "the copies of two messages may take turns, if there's room for both" {
  stream = link.front(a) + link.front(b) + link.back(a) + link.back(b)
  expect link.deliveries(each(2, 3), stream) == [(2064, made(a, 2, 324)), (2752, made(b, 2, 324))]
  expect link.deliveries(1, stream).is_empty()
}

test "a good frame may come between copies, and a combined message may be repeated" {
  stream = link.front(a) + link.clean(b) + link.back(a) + link.clean(a)
  expect link.deliveries(1, stream)
    == [(1376, made(b)), (2064, made(a, 2, 324)), (2752, made(a, is_repeat: true))]
  expect link.deliveries(0, stream) == [(1376, made(b)), (2752, made(a))]
}

test "a clean copy doesn't use up a held one, which can then give a repeat" {
  stream = link.front(a) + link.clean(a) + link.back(a)
  expect link.deliveries(0, stream) == [(1376, made(a))]
  expect link.deliveries(each(1..=3), stream)
    == [(1376, made(a)), (2064, made(a, 2, 324, is_repeat: true))]
}

test "a full hold pushes out its oldest frame" {
  fronts = [a, b, "We need a doctor", "All clear, come up"].flat_map(text => link.front(text))
  stream = fronts + link.back(b) + link.back(a)
  expect link.deliveries(3, stream) == [(3440, made(b, 2, 324))]
  expect link.deliveries(each(0..=2), stream).is_empty()
}

test "a marker with no body doesn't push out a held frame" {
  expect link.deliveries(1, link.front(a) + keeping(link.clean(b), 0, 0) + link.back(a))
    == [(2064, made(a, 2, 324))]
}

// ---- What copies give together

test "two halves make a message if there's a hold, and the held one is then forgotten" {
  stream = link.front(a) + link.back(a) + link.back(a)
  expect link.deliveries(each(1, 3), stream) == [(1376, made(a, 2, 324))]
  expect link.deliveries(0, stream).is_empty()

  var decoder = Decoder.new(32)
  expect push_all(edit decoder, stream).is_empty()
}

test "four frames can make one message" {
  stream = [64, 164, 264, 364].flat_map(start => keeping(link.clean(a), start, start + 100))
  expect link.deliveries(3, stream) == [(2752, made(a, 4, 524))]
  expect link.deliveries(2, stream).is_empty()
}

test "two copies outvote a third, however strong or weak they all are" {
  level = each(i8(127), 1)
  stream = with_wrong_thirds(Link { ..link, level }.clean(a)).join([])
  expect link.deliveries(2, stream) == [(2064, made(a, 3, corrected: 208))]
  expect link.deliveries(1, stream).is_empty()
}

test "a frame with no marker counts in either polarity, whether it's the newest or held" {
  expect link.deliveries(1, link.front(a) + inverted(unmarked(link.back(a))))
    == [(1376, made(a, 2, 388, polarity: :inverted))]
  expect link.deliveries(1, link.clean(b) + inverted(unmarked(link.front(a))) + link.back(a))
    == [(688, made(b)), (2064, made(a, 2, 324))]
}

test "two copies of the empty message combine, though their markers have opposite polarities" {
  stream = keeping(link.clean(""), 64, 314) + keeping(link.clean("", :inverted), 438, 688)
  expect link.deliveries(each(1..=3), stream) == [(1376, made("", 2, 374, polarity: :inverted))]
  expect link.deliveries(0, stream).is_empty()
}

test "a frame that gives a combined message is sighted, so the next is due" {
  stream =
    link.front(a) + zeros(688) + inverted(unmarked(link.back(a))) + zeros(64) + link.clean(b)[64..]
  expect link.deliveries(1, stream).map(((push, _)) => push) == [2064, 2752]
  expect link.deliveries(0, stream).is_empty()
}

// Returns each push that changes the lock, with what it becomes.
fn lock_changes(hold: Int, stream: [i8]) -> List<(Int, Lock)> {
  var decoder = Decoder.with_hold(link.capacity, hold), changes = List<(Int, Lock)>()
  for at, value in stream {
    before = decoder.lock()
    _ = decoder.push(value)
    if decoder.lock() != before { changes.push((at + 1, decoder.lock())) }
  }

  changes
}

test "a combined message restores the lock, though its frame has no marker" {
  stream = link.front(a) + zeros(688) + unmarked(link.back(a)) + zeros(688)
  expect link.deliveries(0, stream).is_empty()
  expect lock_changes(0, stream + zeros(688))
    == [(688, :locked), (1376, :coasting), (2064, :searching)]

  hold = each(1..=3)
  expect link.deliveries(hold, stream) == [(2064, made(a, 2, 388))]
  expect lock_changes(hold, stream + zeros(688))
    == [(688, :locked), (1376, :coasting), (2064, :locked), (2752, :coasting), (3440, :searching)]
}

// A deviation of 0.9 flips two bits in fifteen.
test "noise that loses nearly every frame loses few that are sent twice" {
  (hold, fewest, most) = each((0, 0, 1), (1, 19, 20))
  pause = each(0, 100)
  var rng = random.new(5), decoder = Decoder.with_hold(160, hold), arrived = 0
  for number in 0..20 {
    text = "message {number}"
    var values = List<i8>()
    for _ in 0..2 {
      values += noisy(Link { capacity: 160 }.clean(text), 0.9, edit rng) + zeros(pause)
    }

    arrived += Int(texts(push_all(edit decoder, values)).has(text))
  }

  expect fewest <= arrived <= most
}
