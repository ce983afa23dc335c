// Compares the decoder with a plain one that follows README.md and NOTES.md. That shares the
// recognizing and the decoding of one frame, which have plain versions of their own, and nothing
// else.

import random
import ./channel
import ./confidence { Sum }
import ./frame
import ./marker
import ./radiolink { Decoder, Message, Polarity, Repairs }

const capacity = 1
const period = 192

data Heard { values: List<i8>, ended: Int }
data Part { heard: Heard, polarity: Polarity }

type Model {
  hold: Size,
  stream: List<i8> = List.filled(period, i8(0)),
  sighted: Set<Int> = Set(),
  marked: List<Heard> = [],
  held: List<Heard> = [],
  delivered: List<(List<u8>, Int)> = [],
}

fn Heard.marked(self) -> Polarity? { marker.recognize(@values[..64]) }

fn Heard.clarity(self) -> Int? {
  polarity = try @marked()
  signs =
    List.filled_by(64, at => sign(polarity) * @values[at] * if marker.bits[at] { 1 } else { -1 })
  signs.count(it => it > 0) - signs.count(it => it < 0)
}

fn Heard.parts(self) -> List<Part> {
  Polarity.all
    .filter(way => @marked() is none or @marked() == way)
    .map(polarity => Part { heard: self, polarity })
}

fn sign(polarity: Polarity) -> Int {
  if polarity is :upright { 1 } else { -1 }
}

// The newest frame is the first part.
fn message_from(parts: [Part], bytes: [u8]) -> Message {
  Part { heard, polarity } = parts[0]
  sent = frame.encode(bytes, capacity).map(bit => sign(polarity) * if bit { 1 } else { -1 })
  repairs = Repairs {
    corrected: List.filled_by(period, at => sent[at] * heard.values[at]).count(it => it < 0),
    filled: heard.values.count(value => value == 0),
  }

  Message { bytes, polarity, repairs, frame_count: parts.size }
}

fn alone(heard: Heard) -> Message? {
  passing = Polarity.all.filter_map(polarity => {
    message_from([Part { heard, polarity }], try frame.decode(heard.values, capacity, polarity))
  })

  if heard.marked() is some(way) { return passing.min_by(message => message.polarity != way) }
  passing.min_by(message => message.repairs.corrected)
}

// A body is sent in 16 rows, each of which has one coded bit of each of the eight bytes in turn.
fn Part.fits(self, bytes: [u8]) -> Bool {
  sent = frame.encode(bytes, capacity)
  support = List.filled_by(period, at => {
    sign(@polarity) * @heard.values[at] * if sent[at] { 1 } else { -1 }
  })

  [0, 1, 2, 3, 4].all(first => {
    four = List.filled_by(64, i => support[64 + 8 * (i / 4) + first + i % 4])
    F64(four.sum(it => max(-it, 0))) <= 0.375 * F64(four.sum(it => it.abs()))
  })
}

fn Model.combined(edit self, newest: Heard) -> Message? {
  var selections = newest.parts().map(part => List.filled(1, part))
  for heard in reverse @held {
    selections += selections.flat_map(parts => heard.parts().map(part => parts + [part]))
  }

  passing = selections.filter(parts => parts.size > 1).filter_map(parts => {
    sums = List.filled_by(period, at => Sum {
      total: i16(parts.sum(part => sign(part.polarity) * part.heard.values[at])),
    })

    bytes = try frame.decode(sums, capacity, :upright)
    if not parts.all(part => part.fits(bytes)) { return none }
    (message_from(parts, bytes), copy parts)
  })

  best = passing.min_by(
    ((message, parts)) => (
      message.repairs.corrected,
      parts.size,
      parts.map(part => -part.heard.ended),
      parts.map(part => part.polarity is :inverted),
    )
  )

  (message, parts) = best else {
    if not @is_phantom(newest) and not @is_stray(newest) {
      @held = copy (@held + [newest]).last_items(@hold)
    }

    return none
  }

  @held.retain(heard => not parts.any(part => part.heard == heard))
  message
}

fn Model.is_phantom(self, heard: Heard) -> Bool {
  later =
    List.filled_by(period - 64, skipped => marker.recognize(heard.values[1 + skipped..][..64]))
  heard.marked() is none
    and (later.any(found => found is not none)
      or @sighted.any(ended => 0 < heard.ended - ended < period))
}

fn Model.is_stray(self, heard: Heard) -> Bool {
  own = heard.clarity() else return false
  start = heard.ended - period
  @marked.any(earlier => {
    earlier.ended < heard.ended
      and start + 64 <= earlier.ended
      and earlier.clarity() is some(other)
      and other > own
  })
}

fn Model.push(edit self, value: i8) -> Message? {
  @stream.push(value)
  now = @stream.size
  heard = Heard { values: @stream.last_items(period), ended: now }
  if heard.marked() is not none {
    @sighted.add(now)
    @marked.push(heard)
  } else if not @sighted.has(now - period) and not @sighted.has(now - 2 * period) {
    return none
  }

  @held.retain(old_one => now - old_one.ended <= 16 * period)
  has_body = heard.values[64..].any(it => it != 0)
  message = try (alone(heard) else if has_body { @combined(heard) } else { none })
  @sighted.add(now)
  is_repeat = @delivered.last_items(4)
    .any(((bytes, made)) => bytes == message.bytes and now - made <= 16 * period)
  @delivered.push((message.bytes, now))
  Message { ..message, is_repeat }
}

// Sometimes makes a marker less clear, by a few values that are missing or wrong.
fn blur(edit values: [i8], edit rng: random.Rng) {
  for _ in 0..[0, 0, 1, 2, 8][rng.below(5)] {
    edit value = values[rng.below(64)]
    value = i8(rng.below(2)) * -value.sign()
  }
}

// A few messages are sent over and over, with every kind of damage, and sometimes a gap, a pause,
// a slip or a stray marker.
fn bad_night(seed: u32) -> List<i8> {
  var rng = random.new(seed), stream = List<i8>(), text = 0

  // Four frames are seldom held together and all fit, so some nights have nothing but fades.
  only_fades = rng.below(4) == 0
  usually_kept = if only_fades { rng.between(15, 25) } else { rng.between(15, 40) }
  for _ in 0..24 {
    if rng.below(6) == 0 { text = rng.below(3) }
    level = [1, 40, 128][rng.below(3)] * [1, -1][rng.below(2)]
    kept = if rng.below(4) == 0 { 100 * rng.below(2) } else { usually_kept }
    wrong = if only_fades { 0 } else { [0, 0, 0, 10, 25][rng.below(5)] }
    marker_sign = [1, 1, 1, 1, 0, 0, -1][rng.below(7)]
    for at, bit in frame.encode([u8(text)], capacity) {
      body_sign = if rng.below(100) >= kept { 0 } else if rng.below(100) < wrong { -1 } else { 1 }
      value = level * (if bit { 1 } else { -1 }) * if at < 64 { marker_sign } else { body_sign }
      stream.push(i8(min(value, 127)))
    }

    if only_fades { continue }

    blur(edit stream[stream.size - period..][..64], edit rng)
    if rng.below(6) == 0 {
      start = stream.size - [64, 65, 100, period - 1][rng.below(4)]
      stray = channel.clean(marker.bits, Polarity.all[rng.below(2)])
      stream[start..start + 64].copy_from(stray)
      blur(edit stream[start..start + 64], edit rng)
    }

    // The next frame begins early, with its marker just inside this one or just not.
    if rng.below(16) == 0 { stream.truncate(stream.size - rng.between(63, 64)) }

    if rng.below(6) == 0 {
      stream.grow_by([1, period, 13 * period, 15 * period][rng.below(4)], 0)
    } else if rng.below(8) == 0 {
      pause = [1, period - 64, period - 63, period - 1, rng.below(3 * period)][rng.below(5)]
      stream += if rng.below(2) == 0 {
        List.filled(pause, i8(0))
      } else {
        channel.static(pause, edit rng)
      }
    }
  }

  stream
}

test "at every hold, the decoder gives what the plain one does" (seed: u32) {
  hold = each(0..=3)
  var decoder = Decoder.with_hold(capacity, hold), model = Model { hold }
  for value in bad_night(seed) { expect decoder.push(value) == model.push(value) }
}

test "holding frames never costs a message" (seed: u32) {
  var plain = Decoder.new(capacity), holding = Decoder.with_hold(capacity, each(1..=3))
  for value in bad_night(seed) {
    found = holding.push(value)
    message = plain.push(value) else continue
    expect found.map(it => Message { ..it, is_repeat: message.is_repeat }) == message
  }
}

test "the generated nights have messages from every number of frames, and some are repeats" {
  var seen = Set<(Int, Bool)>()
  for seed in 0..60 {
    var decoder = Decoder.with_hold(capacity, 3)
    for value in bad_night(u32(seed)) {
      if decoder.push(value) is some(message) { seen.add((message.frame_count, message.is_repeat)) }
    }
  }

  expect seen.size == 8
}
