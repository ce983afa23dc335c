// Reads the message in one frame, alone or together with held ones.

import ./combine { FrameCount, max_hold }
import ./confidence { Polarity }
import ./frame { Repairs }
import ./marker
import ./packet { Capacity }
import ./shelf { Shelf }

// A message that passed its checksum. If several frames made it, its polarity and its repairs are
// those of the newest alone.
pub data Message {
  bytes: List<u8>,
  polarity: Polarity,
  repairs: Repairs,
  // How many frames made it, from 1 to 4.
  frame_count: FrameCount = 1,
  // Whether one of the last four deliveries had these bytes, at most 16 frames' time before.
  is_repeat: Bool = false,
}

// Whether a frame can't be repaired alone, and has a body that isn't all zeros.
internal spec fn is_beyond_repair(received: [i8], capacity: Capacity) -> Bool {
  received.size == frame.size(capacity)
    and frame.decode(received, capacity, :upright) is none
    and frame.decode(received, capacity, :inverted) is none
    and received[marker.size..].any(value => value != 0)
}

// Whether two messages have the same bytes, polarity, repairs and number of frames.
internal spec fn Message.is_like(self, other: Message) -> Bool {
  @bytes == other.bytes
    and @polarity == other.polarity
    and @repairs == other.repairs
    and @frame_count == other.frame_count
}

// Whether it's the message of this reading.
internal spec fn Message.is_from(self, reading: combine.Reading) -> Bool {
  @bytes == reading.bytes
    and @polarity == reading.selection.newest_polarity
    and @repairs == reading.repairs
    and @frame_count == 1 + reading.selection.held_polarities.count(part => part is not none)
}

// Returns the message that a frame gives by itself. `marked` is its marker's polarity, if that was
// recognized.
internal fn read_alone(received: [i8], capacity: Capacity, marked: Polarity?) -> Message? {
  require received.size == frame.size(capacity)

  // It gives a message if it can be repaired in either polarity, and just as that was decoded.
  claim (result is none)
    == (frame.decode(received, capacity, :upright) is none
      and frame.decode(received, capacity, :inverted) is none)
  claim if result is some(message) {
    frame.decode(received, capacity, message.polarity) == message.bytes
      and packet.carries(frame.likeliest_packet(received, message.polarity), message.bytes)
      and message.bytes.size <= capacity
      and message.frame_count == 1
      and message.repairs.counts(received, frame.encode(message.bytes, capacity), message.polarity)
  }

  // If it passes its checksum in both polarities, its marker decides.
  claim if marked is some(polarity) and frame.decode(received, capacity, polarity) is some(bytes) {
    result is some(message) and message.bytes == bytes and message.polarity == polarity
  }

  // With no marker to go by, no other reading needs fewer corrections.
  claim if result is some(message) and marked is none {
    every polarity: Polarity {
      if frame.decode(received, capacity, polarity) is some(bytes) {
        message.repairs.corrected <= confidence.wrong_count(
          received,
          frame.encode(bytes, capacity),
          polarity,
          received.size,
        )
      }
    }
  }

  polarity = marked else return read_unmarked(received, capacity)
  read_marked(received, capacity, polarity)
}

// The signal may have inverted just after the marker, so its polarity is only a first guess.
fn read_marked(received: [i8], capacity: Capacity, guess: Polarity) -> Message? {
  require received.size == frame.size(capacity)

  read_message(received, capacity, guess) else read_message(received, capacity, guess.opposite())
}

// An inverted code is almost another message's, so a body can pass its checksum both ways.
fn read_unmarked(received: [i8], capacity: Capacity) -> Message? {
  require received.size == frame.size(capacity)

  upright = read_message(received, capacity, :upright)
  inverted = read_message(received, capacity, :inverted) else return upright
  if upright is some(rival) and rival.repairs.corrected <= inverted.repairs.corrected {
    return upright
  }

  inverted
}

fn read_message(received: [i8], capacity: Capacity, polarity: Polarity) -> Message? {
  require received.size == frame.size(capacity)

  bytes = try frame.decode(received, capacity, polarity)
  repairs = frame.count_repairs(received, frame.encode(bytes, capacity), polarity)
  Message { bytes, polarity, repairs }
}

// Returns the message that a frame beyond repair makes with held ones, and forgets those.
internal fn read_combined(edit held: Shelf<i8>, received: [i8], capacity: Capacity) -> Message? {
  spec before = (old held).entries()

  require received.size == frame.size(capacity), held.width == received.size
  require held.room() <= max_hold

  claim held.width == old held.width and held.lifetime == old held.lifetime
  claim held.room() == (old held).room()
  claim if result is some(message) {
    1 < message.frame_count <= 1 + held.room()
      and message.bytes.size <= capacity
      and message.repairs.counts(received, frame.encode(message.bytes, capacity), message.polarity)
  }

  claim if combine.best_reading(received, before, capacity) is some(reading) {
    result is some(message)
      and message.is_from(reading)
      and identical(held.entries(), reading.selection.others(before))
  } else {
    result is none and identical(held.entries(), before)
  }

  reading = try combine.best_reading(received, held.entries(), capacity)
  for index in reverse 0..max_hold {
    if reading.selection.has(index) { held.remove(index) }
  }

  Message {
    bytes: reading.bytes,
    polarity: reading.selection.newest_polarity,
    repairs: reading.repairs,
    frame_count: reading.selection.frame_count(),
  }
}
