// Which messages are marked as repeats.

import ./channel { Link, a, b, link, made, messages, zeros }

const small = Link { capacity: 12 }

// Each letter is a message, and a capital is one that should be called a repeat.
test "a repeat is one of the last four deliveries, which may be a repeat too" {
  letters = each("aAA", "abcdA", "abcdea", "abBBBa", "abcdAefgA")
  stream = letters.lower_ascii().bytes.flat_map(letter => small.clean([letter]))
  expect messages(small.deliveries(0, stream)).map(message => message.is_repeat)
    == letters.bytes.map(c => c < 'a')
}

test "a repeat has just the same bytes, whatever its polarity" {
  stream = ["", "\0", "a\0", "a"].flat_map(text => small.clean(text)) + small.clean("", :inverted)
  expect messages(small.deliveries(0, stream)).map(message => message.is_repeat)
    == [false, false, false, false, true]
}

test "a delivery is remembered for 16 frames' time and no longer, whatever the hold" {
  (capacity, size, longest_gap) = each((32, 688, 10_320), (12, 368, 5520))
  (late, is_repeat) = each((0, true), (1, false))
  sized = Link { ..link, capacity }
  stream = sized.clean(b) + zeros(longest_gap + late) + sized.clean(b)
  expect sized.deliveries(each(0, 1), stream)
    == [(size, made(b)), (17 * size + late, made(b, is_repeat: is_repeat))]
}

test "a frame with a frame's worth of zeros in its middle comes out twice, and then as a repeat" {
  stream = link.clean(a)[..376] + zeros(688) + link.clean(a)[376..]
  expect link.deliveries(each(0..=3), stream)
    == [(688, made(a, filled: 312)), (1376, made(a, filled: 376, is_repeat: true))]
}
