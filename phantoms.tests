// A phantom is a frame that's due, has no marker of its own, and overlaps another. It's tried like
// any other frame, but never held.

import ./channel { Link, a, b, keeping, link, made, texts, unmarked, with_marker_at, zeros }

// ---- Which frames are phantoms

test "a marker has to be wholly inside a frame to make a phantom of it" {
  stream = link.front(a) + zeros(625) + link.back(a)
  expect link.deliveries(each(0, 1), stream).is_empty()
  expect link.deliveries(2, stream) == [(2001, made(a, 2, 324))]
}

test "a frame with its own marker isn't a phantom, whatever it overlaps" {
  stream = link.front(a) + with_marker_at(link.back(a), 200)
  expect link.deliveries(1, stream) == [(1376, made(a, 2, 260, 36))]
  expect link.deliveries(0, stream).is_empty()

  // Here the second copy begins before the first has ended.
  expect link.deliveries(1, link.front(a)[..687] + link.back(a)) == [(1375, made(a, 2, 324))]
}

// ---- What becomes of them

// Rules 4 and 8 in NOTES.md. The false marker is inside the unmarked frame, or the one before it.
test "a phantom that's repaired alone is delivered, whichever frame has the false marker" {
  stream = with_marker_at(link.clean(b) + unmarked(link.clean(a)), each(888, 200))
  found = link.deliveries(0, stream)
  expect found.map(((push, _)) => push) == [688, 1376] and texts(found) == [b, a]
  expect link.deliveries(each(1..=3), stream) == found
}

test "a phantom that's repaired alone is delivered, if a combined message made it due" {
  (hold, between) = (each(1..=3), each(0..=2))
  markerless = unmarked(link.clean(b))
  before = link.front(a) + zeros(688) + unmarked(link.back(a)) + markerless.repeat(between)
  earlier = link.deliveries(hold, before)
  expect earlier.size == 1 + between and earlier[0] == (2064, made(a, 2, 388))

  phantom = with_marker_at(markerless, 200)
  expect link.deliveries(hold, before + phantom)
    == earlier + [(before.size + 688, made(b, 1, 64, 40, is_repeat: between > 0))]
  expect link.deliveries(hold, before + markerless).last()?.0 == before.size + 688

  // With no hold there's no combined message, so nothing is due.
  expect link.deliveries(0, before + phantom).is_empty()
}

test "a phantom that's really a copy is combined, but isn't held" {
  expect link.deliveries(1, link.front(a) + unmarked(link.back(a))) == [(1376, made(a, 2, 388))]
  expect link.deliveries(0, link.front(a) + unmarked(link.back(a))).is_empty()

  (phantom, hold) = (with_marker_at(unmarked(link.back(a)), 200), each(1..=3))
  expect link.deliveries(hold, link.front(a) + phantom) == [(1376, made(a, 2, 324, 36))]
  expect link.deliveries(0, link.front(a) + phantom).is_empty()
  expect link.deliveries(hold, link.clean(b) + phantom + link.front(a)) == [(688, made(b))]
}

test "a copy that has lost its marker is combined, though its own bits make a phantom of it" {
  (order, wide) = ("Send 8 sacks", Link { ..link, capacity: 195 })
  sent = wide.clean(order)
  stream = keeping(sent, 2004, 3296) + unmarked(keeping(sent, 64, 1356))
  expect wide.deliveries(each(1..=3), stream) == [(6592, made(order, 2, 2004))]
}
