import random
import ./channel

const capacity = 12
const frame_bits = 368

fn sent(text: Str, polarity: Polarity = :upright) -> List<i8> {
  channel.clean(encode(text, capacity), polarity)
}

fn Decoder.push_all(edit self, values: [i8]) -> List<Message> {
  var messages = List<Message>()
  for value in values {
    if @push(value) is some(message) { messages.push(message) }
  }

  messages
}

fn messages_in(stream: [i8]) -> List<Message> {
  var decoder = Decoder.new(capacity)
  decoder.push_all(stream)
}

fn texts_in(stream: [i8]) -> List<Text> {
  messages_in(stream).map(message => message.bytes.utf8_lossy())
}

test "a capacity or a message that doesn't fit the format is refused" {
  bad = each(0, -1, 65_536, Int.min_value())
  expect frame_size(bad) fails :bad_capacity
  expect encode("", bad) fails :bad_capacity
  expect Decoder.new(bad) fails :bad_capacity
  expect encode("thirteen long", capacity) fails :message_too_long
  expect encode("twelve bytes", capacity).size == frame_bits and frame_size(capacity) == frame_bits
}

type Short = List<u8> where it.size <= capacity
type Few<Item> = List<Item> where it.size <= 6

test "a clean transmission comes back byte for byte" (messages: Few<Short>, polarity: Polarity) {
  stream = messages.flat_map(bytes => channel.clean(encode(bytes, capacity), polarity))
  repairs = Repairs { corrected: 0, filled: 0 }
  expect messages_in(stream) == messages.map(bytes => Message { bytes, polarity, repairs })
}

test "the weakest and the strongest confidences both work" {
  (one, zero) = each((i8(1), i8(-1)), (127, -128), (-128, 127), (1, -128))
  expect texts_in(encode("tea", capacity).map(bit => if bit { one } else { zero })) == ["tea"]
}

test "a message comes out with its frame's last bit" {
  var decoder = Decoder.new(capacity)
  values = sent("now")
  expect decoder.push_all(values[..frame_bits - 1]).is_empty()
  expect decoder.push(values[frame_bits - 1]) is not none
}

test "the repair counts are the damage that was done" (seed: u32, polarity: Polarity) {
  var rng = random.new(seed), values = sent("salt", polarity)
  places = rng.sample(List.filled_by(frame_bits, at => at), 9)
  corrected = rng.below(4)
  for at in places[..corrected] { values[at] /= -10 }
  for at in places[corrected..] { values[at] = 0 }
  expect messages_in(values).map(message => message.repairs)
    == [Repairs { corrected, filled: 9 - corrected }]
}

test "frames are found again after a slip" {
  var rng = random.new(4), slipped = sent("lost")
  slip = each(-100, -2, -1, 1, 2, 100, frame_bits)
  if slip < 0 { slipped.remove_range(200, 200 - slip) }
  if slip > 0 {
    slipped = slipped[..200] + channel.static(slip, edit rng) + slipped[200..]
  }

  expect texts_in(sent("a") + slipped + sent("b") + sent("c")) == ["a", "b", "c"]
}

test "a frame that loses its last bits is repaired, and the next is found early" {
  expect texts_in(sent("a")[..frame_bits - 5] + sent("b")) == ["a", "b"]
}

test "frames are found again after an inversion" {
  (at, expected) = each((0, "a,b,c"), (64, "a,b,c"), (216, "a,c"), (frame_bits, "a,b,c"))
  turned = sent("b")[..at] + sent("b", :inverted)[at..]
  stream = sent("a") + turned + sent("c", :inverted)
  expect texts_in(stream).join(",") == expected
  expect messages_in(stream).last()?.polarity == :inverted
}

test "false markers don't hide a frame" {
  false_markers = sent("")[..64] + sent("", :inverted)[..64]
  expect texts_in(false_markers + sent("a") + false_markers + sent("b")) == ["a", "b"]
}

test "a clean frame is delivered whatever came before it" (before: List<i8>, polarity: Polarity) {
  expect texts_in(before + sent("a", polarity)) == ["a"]
}

test "a decoder with another capacity delivers nothing" {
  var decoder = Decoder.new(each(capacity - 1, capacity + 1))
  expect decoder.push_all(sent("a") + sent("b") + sent("c")).is_empty()
}
