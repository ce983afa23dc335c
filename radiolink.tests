import random
import ./channel

const capacity = 12
const frame_bits = 368

fn sent(text: Str, polarity: Polarity = :upright) -> List<i8> {
  channel.clean(encode(text, capacity), polarity)
}

fn Decoder.push_all(edit self, values: [i8]) -> List<Message> {
  var messages = List<Message>()
  for value in values {
    if @push(value) is some(message) { messages.push(message) }
  }

  messages
}

fn messages_in(stream: [i8]) -> List<Message> {
  var decoder = Decoder.new(capacity)
  decoder.push_all(stream)
}

fn texts_in(stream: [i8]) -> List<Text> {
  messages_in(stream).map(message => message.bytes.utf8_lossy())
}

test "a capacity or a message that doesn't fit the format is refused" {
  bad = each(0, -1, 65_536, Int.min_value())
  expect frame_size(bad) fails :bad_capacity
  expect encode("", bad) fails :bad_capacity
  expect Decoder.new(bad) fails :bad_capacity
  expect encode("thirteen long", capacity) fails :message_too_long
  expect encode("twelve bytes", capacity).size == frame_bits and frame_size(capacity) == frame_bits
}

type Short = List<u8> where it.size <= capacity
type Few<Item> = List<Item> where it.size <= 6

test "a clean transmission comes back byte for byte" (messages: Few<Short>, polarity: Polarity) {
  stream = messages.flat_map(bytes => channel.clean(encode(bytes, capacity), polarity))
  repairs = Repairs { corrected: 0, filled: 0 }
  expect messages_in(stream) == List.filled_by(messages.size, i => {
    is_repeat = messages[..i].last_items(4).has(messages[i])
    Message { bytes: messages[i], polarity, repairs, is_repeat }
  })
}

// Each letter is a message, and a capital is one that should be called a repeat.
test "a repeat is one of the last four deliveries, which may be a repeat too" {
  letters = each("aAA", "abcdA", "abcdea", "abBBBa", "abcdAefgA")
  stream = letters.lower_ascii().bytes.flat_map(letter => channel.clean(encode([letter], capacity)))
  expect messages_in(stream).map(message => message.is_repeat) == letters.bytes.map(c => c < 'a')
}

test "a repeat has just the same bytes, whatever its polarity" {
  stream = sent("") + sent("\0") + sent("a\0") + sent("a") + sent("", :inverted)
  expect messages_in(stream).map(message => message.is_repeat) == [false, false, false, false, true]
}

test "a delivery is remembered for 16 frames' time, and no longer" {
  (late, is_repeat) = each((0, true), (1, false))
  stream = sent("a") + List.filled(15 * frame_bits + late, i8(0)) + sent("a")
  expect messages_in(stream).map(message => message.is_repeat) == [false, is_repeat]
}

test "the weakest and the strongest confidences both work" {
  (one, zero) = each((i8(1), i8(-1)), (127, -128), (-128, 127), (1, -128))
  expect texts_in(encode("tea", capacity).map(bit => if bit { one } else { zero })) == ["tea"]
}

test "a message comes out with its frame's last bit" {
  var decoder = Decoder.new(capacity)
  values = sent("now")
  expect decoder.push_all(values[..frame_bits - 1]).is_empty()
  expect decoder.push(values[frame_bits - 1]) is not none
}

test "the repair counts are the damage that was done" (seed: u32, polarity: Polarity) {
  var rng = random.new(seed), values = sent("salt", polarity)
  places = rng.sample(List.filled_by(frame_bits, at => at), 9)
  corrected = rng.below(4)
  for at in places[..corrected] { values[at] /= -10 }
  for at in places[corrected..] { values[at] = 0 }
  expect messages_in(values).map(message => message.repairs)
    == [Repairs { corrected, filled: 9 - corrected }]
}

test "bits that were sent before the decoder began count as filled" {
  missed = each(1, 20, 39)
  expect messages_in(sent("late")[missed..]).map(message => message.repairs)
    == [Repairs { corrected: 0, filled: missed }]
}

test "frames are found again after a slip" {
  var rng = random.new(4), slipped = sent("lost")
  slip = each(-100, -2, -1, 1, 2, 100, frame_bits)
  if slip < 0 { slipped.remove_range(200, 200 - slip) }
  if slip > 0 {
    slipped = slipped[..200] + channel.static(slip, edit rng) + slipped[200..]
  }

  expect texts_in(sent("a") + slipped + sent("b") + sent("c")) == ["a", "b", "c"]
}

test "a frame that loses its last bits is repaired, and the next is found early" {
  expect texts_in(sent("a")[..frame_bits - 5] + sent("b")) == ["a", "b"]
}

test "frames are found again after an inversion" {
  (at, expected) = each((0, "a,b,c"), (64, "a,b,c"), (216, "a,c"), (frame_bits, "a,b,c"))
  turned = sent("b")[..at] + sent("b", :inverted)[at..]
  stream = sent("a") + turned + sent("c", :inverted)
  expect texts_in(stream).join(",") == expected
  expect messages_in(stream).last()?.polarity == :inverted
}

test "a marker that was inverted without its body counts as corrected" {
  [message] = messages_in(sent("a", :inverted)[..64] + sent("a")[64..]) else panic("one message")
  expect message.polarity == :upright and message.repairs == Repairs { corrected: 64, filled: 0 }
}

test "false markers don't hide a frame" {
  false_markers = sent("")[..64] + sent("", :inverted)[..64]
  expect texts_in(false_markers + sent("a") + false_markers + sent("b")) == ["a", "b"]
}

test "a clean frame is delivered whatever came before it" (before: List<i8>, polarity: Polarity) {
  expect texts_in(before + sent("a", polarity)) == ["a"]
}

test "a decoder with another capacity delivers nothing" {
  var decoder = Decoder.new(each(capacity - 1, capacity + 1))
  expect decoder.push_all(sent("a") + sent("b") + sent("c")).is_empty()
}

fn unmarked(text: Str, polarity: Polarity = :upright) -> List<i8> {
  var values = sent(text, polarity)
  values[..64].fill(channel.strength)
  values
}

fn bodiless() -> List<i8> { sent("")[..64] + List.filled(frame_bits - 64, i8(0)) }
fn blackout() -> List<i8> { List.filled(frame_bits, i8(0)) }

test "a frame with a damaged marker is delivered when it's due, even if the signal has turned" {
  turned = each(Polarity.all)
  expect texts_in(sent("a") + unmarked("b", turned) + sent("c", turned)) == ["a", "b", "c"]
  expect texts_in(unmarked("b", turned) + sent("c")) == ["c"]
}

// An inverted code is almost another message's. These two frames, one of them inverted, differ in
// only 66 bits of their bodies, and the radio is made to be unsure of just those.
test "an unmarked frame isn't taken for a look-alike of the other polarity" {
  polarity = each(Polarity.all)
  bytes = List.filled(1023, u8('A')) + [4]
  bits = encode(bytes, 1024)
  look_alike = encode(List.filled(1023, u8(0xbe)), 1024)

  var values = channel.clean(bits, polarity)
  for at in 64..values.size {
    values[at] = values[at].sign() * if bits[at] == look_alike[at] { 1 } else { 127 }
  }

  values[..64].fill(0)

  var decoder = Decoder.new(1024)
  expect decoder.push_all(channel.clean(encode("", 1024))).size == 1
  [message] = decoder.push_all(values) else panic("one message")
  expect message.polarity == polarity and message.repairs == Repairs { corrected: 0, filled: 64 }
  expect message.bytes == bytes
}

test "a marker alone is enough to say when the next frame is due" {
  expect texts_in(bodiless() + unmarked("a")) == ["a"]
}

test "frames that pass their checksums keep the lock without any markers" {
  expect texts_in(sent("a") + unmarked("b") + unmarked("c") + unmarked("d")) == ["a", "b", "c", "d"]
}

test "one lost marker doesn't end synchronization, and two in a row do" {
  var decoder = Decoder.new(capacity)
  expect decoder.lock() == :searching
  _ = decoder.push_all(sent("a"))
  for value in blackout() + bodiless() + blackout() + bodiless() + blackout() {
    expect decoder.push(value) is none and decoder.lock() != :searching
  }

  expect decoder.lock() == :coasting
  expect decoder.push_all(blackout() + unmarked("b")).is_empty() and decoder.lock() == :searching
}

test "a false marker doesn't move the frame that's due" {
  var faded = blackout()
  faded[100..164].copy_from(sent("")[..64])
  expect texts_in(sent("a") + faded + unmarked("b")) == ["a", "b"]
}

test "after a slip, the old alignment doesn't block the new one" {
  expect texts_in(sent("a") + [0, 0, 0] + bodiless() + unmarked("b")) == ["a", "b"]
}

type Fate = intact | no_marker | no_body | nothing
data Slot { fate: Fate, polarity: Polarity, slip: u8? }

// The model works a frame at a time, and knows what became of each.
test "any run of fades, slips and inversions loses only what it has to" (slots: Few<Slot>) {
  var decoder = Decoder.new(capacity), missed = 2
  for number, slot in slots {
    if slot.slip is some(size) {
      // These are too short to add up to a frame, which would restore an old alignment.
      expect decoder.push_all(List.filled(1 + size % 50, i8(0))).is_empty()
      missed = 2
    }

    values = match slot.fate {
      :intact => sent("{number}", slot.polarity)
      :no_marker => unmarked("{number}", slot.polarity)
      :no_body => bodiless()
      :nothing => blackout()
    }

    is_delivered = slot.fate is :intact or (slot.fate is :no_marker and missed < 2)
    missed = if is_delivered or slot.fate is :no_body { 0 } else { missed + 1 }
    texts = decoder.push_all(values).map(message => message.bytes.utf8_lossy())
    expect texts == if is_delivered { ["{number}"] } else { [] }
    expect (decoder.lock() == :locked) == (missed == 0)
  }
}
