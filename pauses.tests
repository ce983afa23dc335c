// How much of the hold a pause between copies uses up.

import random
import ./channel { a, hiss, inverted, link, made, static, with_wrong_thirds, zeros }

test "a short pause of zeros doesn't push out a copy" {
  (pause, push) = each((1, 1377), (100, 1476), (624, 2000))
  stream = link.front(a) + zeros(pause) + link.back(a)
  expect link.deliveries(each(1..=3), stream) == [(push, made(a, 2, 324))]
  expect link.deliveries(0, stream).is_empty()
}

test "a short pause of hiss doesn't push out a copy, even if the next is inverted" {
  stream = link.front(a) + hiss(100) + inverted(link.back(a))
  expect link.deliveries(1, stream) == [(1476, made(a, 2, 324, polarity: :inverted))]
  expect link.deliveries(0, stream).is_empty()
}

test "three copies may each have a pause after them" {
  stream = with_wrong_thirds(link.clean(a)).join(zeros(400))
  expect link.deliveries(each(2, 3), stream) == [(2864, made(a, 3, corrected: 208))]
  expect link.deliveries(each(0, 1), stream).is_empty()
}

test "each kind of pause needs the hold that README.md gives" {
  (size, for_zeros, for_static) = each(
    (1, 1, 1),
    (624, 1, 1),
    (625, 2, 2),
    (687, 2, 2),
    (688, 1, 2),
    (689, 1, 2),
    (1312, 1, 2),
    (1313, 2, 3),
    (1375, 2, 3),
    (1376, 1, 3),
    (10_320, 1, 3),
  )
  (pause, hold) = each((zeros(size), for_zeros), (hiss(size), for_static))
  stream = link.front(a) + pause + link.back(a)
  expect link.deliveries(hold, stream) == [(stream.size, made(a, 2, 324))]
  expect link.deliveries(each(0..hold), stream).is_empty()
}

test "static in a gap fails as two frames, since they're due, and can push out a copy" {
  var rng = random.new(6)
  stream = link.front(a) + static(5 * 688, edit rng) + link.back(a)
  expect link.deliveries(2, stream).is_empty()
  expect link.deliveries(3, stream) == [(7 * 688, made(a, 2, 324))]
}
