// The public calls, and how a decoder with no hold finds and repairs frames.

import random
import ./channel {
  Link, drowned, keeping, made, messages, push_all, static, texts, unmarked, zeros,
}

const capacity = 12
const frame_bits = 368
const link = Link { capacity }

test "a bad capacity, or a message that's too long, is refused" {
  bad = each(0, -1, 65_536, Int.min_value())
  expect frame_size(bad) fails :bad_capacity
  expect encode("", bad) fails :bad_capacity
  expect Decoder.new(bad) fails :bad_capacity
  expect encode("thirteen long", capacity) fails :message_too_long
  expect encode("twelve bytes", capacity).size == frame_bits and frame_size(capacity) == frame_bits
}

type Short = List<u8> where it.size <= capacity
type Few<Item> = List<Item> where it.size <= 6

test "a clean transmission comes back byte for byte" (sent: Few<Short>, polarity: Polarity) {
  stream = sent.flat_map(bytes => link.clean(bytes, polarity))
  expect messages(link.deliveries(0, stream)) == List.filled_by(sent.size, i => {
    made(sent[i], polarity: polarity, is_repeat: sent[..i].last_items(4).has(sent[i]))
  })
}

test "the weakest and the strongest confidences both work" {
  (one, zero) = each((i8(1), i8(-1)), (127, -128), (-128, 127), (1, -128))
  stream = encode("tea", capacity).map(bit => if bit { one } else { zero })
  expect texts(link.deliveries(0, stream)) == ["tea"]
}

test "a message comes out with its frame's last bit" {
  var decoder = Decoder.new(capacity)
  values = link.clean("now")
  expect push_all(edit decoder, values[..frame_bits - 1]).is_empty()
  expect decoder.push(values[frame_bits - 1]) is not none
}

test "the repair counts are the damage that was done" (seed: u32, polarity: Polarity) {
  var rng = random.new(seed), values = link.clean("salt", polarity)
  places = rng.sample(List.filled_by(frame_bits, at => at), 9)
  corrected = rng.below(4)
  for at in places[..corrected] { values[at] /= -10 }
  for at in places[corrected..] { values[at] = 0 }
  expect messages(link.deliveries(0, values))
    == [made("salt", 1, 9 - corrected, corrected, polarity)]
}

test "bits that were sent before the decoder began count as filled" {
  missed = each(1, 20, 39)
  expect messages(link.deliveries(0, link.clean("late")[missed..]))
    == [made("late", filled: missed)]
}

test "frames are found again after a slip" {
  var rng = random.new(4), slipped = link.clean("lost")
  slip = each(-100, -2, -1, 1, 2, 100, frame_bits)
  if slip < 0 { slipped.remove_range(200, 200 - slip) }
  if slip > 0 {
    slipped = slipped[..200] + static(slip, edit rng) + slipped[200..]
  }

  stream = link.clean("a") + slipped + link.clean("b") + link.clean("c")
  expect texts(link.deliveries(0, stream)) == ["a", "b", "c"]
}

test "a frame that loses its last bits is repaired, and the next is found early" {
  stream = link.clean("a")[..frame_bits - 5] + link.clean("b")
  expect texts(link.deliveries(0, stream)) == ["a", "b"]
}

test "frames are found again after an inversion" {
  (at, expected) = each((0, "a,b,c"), (64, "a,b,c"), (216, "a,c"), (frame_bits, "a,b,c"))
  turned = link.clean("b")[..at] + link.clean("b", :inverted)[at..]
  stream = link.clean("a") + turned + link.clean("c", :inverted)
  expect texts(link.deliveries(0, stream)).join(",") == expected
  expect messages(link.deliveries(0, stream)).last()?.polarity == :inverted
}

test "a marker that was inverted without its body counts as corrected" {
  stream = link.clean("a", :inverted)[..64] + link.clean("a")[64..]
  expect messages(link.deliveries(0, stream)) == [made("a", corrected: 64)]
}

test "false markers don't hide a frame" {
  false_markers = link.clean("")[..64] + link.clean("", :inverted)[..64]
  stream = false_markers + link.clean("a") + false_markers + link.clean("b")
  expect texts(link.deliveries(0, stream)) == ["a", "b"]
}

test "a clean frame is delivered whatever came before it" (before: List<i8>, polarity: Polarity) {
  expect texts(link.deliveries(0, before + link.clean("a", polarity))) == ["a"]
}

test "a decoder with another capacity delivers nothing" {
  var decoder = Decoder.new(each(capacity - 1, capacity + 1))
  expect push_all(edit decoder, link.clean("a") + link.clean("b") + link.clean("c")).is_empty()
}

fn bodiless() -> List<i8> { keeping(link.clean(""), 0, 0) }
fn blackout() -> List<i8> { zeros(frame_bits) }

test "a frame with a damaged marker is delivered when it's due, even if the signal has turned" {
  turned = each(Polarity.all)
  damaged = drowned(link.clean("b", turned))
  stream = link.clean("a") + damaged + link.clean("c", turned)
  expect texts(link.deliveries(0, stream)) == ["a", "b", "c"]
  expect texts(link.deliveries(0, damaged + link.clean("c"))) == ["c"]
}

// An inverted code is almost another message's. These two frames, one of them inverted, differ in
// only 66 bits of their bodies, and the radio is made to be unsure of just those.
test "an unmarked frame isn't taken for a look-alike of the other polarity" {
  polarity = each(Polarity.all)
  bytes = List.filled(1023, u8('A')) + [4]
  bits = encode(bytes, 1024)
  look_alike = encode(List.filled(1023, u8(0xbe)), 1024)

  var values = channel.clean(bits, polarity)
  for at in 64..values.size {
    values[at] = values[at].sign() * if bits[at] == look_alike[at] { 1 } else { 127 }
  }

  var decoder = Decoder.new(1024)
  expect push_all(edit decoder, channel.clean(encode("", 1024))).size == 1
  expect messages(push_all(edit decoder, unmarked(values)))
    == [made(bytes, 1, 64, polarity: polarity)]
}

test "a marker alone is enough to say when the next frame is due" {
  expect texts(link.deliveries(0, bodiless() + drowned(link.clean("a")))) == ["a"]
}

test "frames that pass their checksums keep the lock without any markers" {
  stream = link.clean("a") + ["b", "c", "d"].flat_map(text => drowned(link.clean(text)))
  expect texts(link.deliveries(0, stream)) == ["a", "b", "c", "d"]
}

test "one lost marker doesn't end synchronization, and two in a row do" {
  var decoder = Decoder.new(capacity)
  expect decoder.lock() == :searching
  _ = push_all(edit decoder, link.clean("a"))
  for value in blackout() + bodiless() + blackout() + bodiless() + blackout() {
    expect decoder.push(value) is none and decoder.lock() != :searching
  }

  expect decoder.lock() == :coasting
  expect push_all(edit decoder, blackout() + drowned(link.clean("b"))).is_empty()
    and decoder.lock() == :searching
}

test "a false marker doesn't move the frame that's due" {
  var faded = blackout()
  faded[100..164].copy_from(link.clean("")[..64])
  stream = link.clean("a") + faded + drowned(link.clean("b"))
  expect texts(link.deliveries(0, stream)) == ["a", "b"]
}

test "after a slip, the old alignment doesn't block the new one" {
  stream = link.clean("a") + zeros(3) + bodiless() + drowned(link.clean("b"))
  expect texts(link.deliveries(0, stream)) == ["a", "b"]
}

type Fate = intact | no_marker | no_body | nothing
data Slot { fate: Fate, polarity: Polarity, slip: u8? }

// The model works a frame at a time, and knows what became of each.
test "any run of fades, slips and inversions loses only what it has to" (slots: Few<Slot>) {
  var decoder = Decoder.new(capacity), missed = 2
  for number, slot in slots {
    if slot.slip is some(size) {
      // These are too short to add up to a frame, which would restore an old alignment.
      expect push_all(edit decoder, zeros(1 + size % 50)).is_empty()
      missed = 2
    }

    values = match slot.fate {
      :intact => link.clean("{number}", slot.polarity)
      :no_marker => drowned(link.clean("{number}", slot.polarity))
      :no_body => bodiless()
      :nothing => blackout()
    }

    is_delivered = slot.fate is :intact or (slot.fate is :no_marker and missed < 2)
    missed = if is_delivered or slot.fate is :no_body { 0 } else { missed + 1 }
    expect texts(push_all(edit decoder, values)) == if is_delivered { ["{number}"] } else { [] }
    expect (decoder.lock() == :locked) == (missed == 0)
  }
}
