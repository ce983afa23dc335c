// Sends short messages over a radio link that fades, slips and inverts. `encode` turns a message
// into a frame of bits, and a Decoder turns the radio's confidence in each bit back into messages.

pub module

// A panic would abort the daemon.
must not panic

import ./combine
import ./confidence
import ./frame
import ./marker { Marker }
import ./packet
import ./reader { is_beyond_repair, read_alone, read_combined }
import ./shelf { Entry, Shelf }
import ./sync { Sync }
import ./window { Window }

pub type FrameCount = combine.FrameCount
pub type Lock = sync.Lock
pub type Message = reader.Message
pub type Polarity = confidence.Polarity
pub type Repairs = frame.Repairs

// The size in bytes of a link's longest message. Both ends have to use the same one.
pub type Capacity = packet.Capacity

// A capacity is from 1 to this.
export const max_capacity = packet.max_capacity

// A hold is from 0 to this.
export const max_hold = combine.max_hold

// A message is compared with this many earlier deliveries, to see if it's a repeat.
const compared_deliveries = 4

// A held frame or a delivery is remembered for this many frames' time.
const lifetime_in_frames = 16

// Why a call was refused.
pub type Problem = bad_capacity | message_too_long | bad_hold

fn checked_capacity(capacity: Int) -> Capacity fails Problem {
  Capacity.of(capacity) else fail :bad_capacity
}

// Returns the number of bits in each of a link's frames.
export fn frame_size(capacity: Int) -> Int fails Problem {
  claim succeeds == (1 <= capacity <= 65_535)
  claim if succeeds { result == 16 * capacity + 176 }

  frame.size(checked_capacity(capacity))
}

// Returns the bits to send for a message, in order. Frames may follow each other with no gap.
export fn encode(message: [u8], capacity: Int) -> List<Bool> fails Problem {
  claim succeeds == (1 <= capacity <= 65_535 and message.size <= capacity)
  claim if succeeds { result == frame.encode(message, capacity) }
  claim if succeeds { result.size == 16 * capacity + 176 }

  room = checked_capacity(capacity)
  if message.size > room { fail :message_too_long }
  frame.encode(message, room)
}

// The receiving end of a link.
pub type Decoder {
  pub readonly capacity: Capacity,
  recent: Window<i8>,
  sync: Sync,
  // Frames that failed, in case more copies of them come.
  held: Shelf<i8>,
  // The latest messages, as packets, since those all have one size.
  delivered: Shelf<u8>,
}
  where recent.size == frame.size(capacity)
    and sync.period == recent.size
    and held.width == recent.size
    and held.room() <= max_hold
    and held.lifetime == 16 * recent.size
    and delivered.width == capacity + packet.overhead
    and delivered.room() == 4

// The last frame's worth of values that were pushed, oldest first.
pub spec fn Decoder.heard(self) -> [i8] { @recent.items() }

// Whether a frame ended `age` values ago, and had a recognized marker or gave a message.
pub spec fn Decoder.was_sighted(self, age: Int) -> Bool { @sync.was_sighted(age) }

// How clear that frame's marker was, if it was recognized.
internal spec fn Decoder.clarity_at(self, age: Int) -> marker.Clarity? { @sync.clarity_at(age) }

// How many failed frames it keeps.
pub spec fn Decoder.hold(self) -> Int { @held.room() }

// The failed frames that the next push can use, oldest first.
internal spec fn Decoder.held_frames(self) -> [Entry<i8>] { @held.entries() }

// Whether it holds just those of these frames that ended less than 16 frames' time ago.
spec fn Decoder.still_holds(self, frames: [Entry<i8>]) -> Bool {
  @held.has_aged(frames, @held.entries())
}

// Whether these values, as the frame that the next push ends, would be marked or due.
spec fn Decoder.is_marked_or_due(self, received: [i8]) -> Bool {
  period = frame.size(@capacity)
  frame.has_marker(received) or @was_sighted(period - 1) or @was_sighted(2 * period - 1)
}

// Whether they'd be a failed frame.
spec fn Decoder.has_failed(self, received: [i8]) -> Bool {
  @is_marked_or_due(received) and is_beyond_repair(received, @capacity)
}

// Whether they'd be a phantom, which is due, has no marker, and overlaps another frame.
spec fn Decoder.takes_for_phantom(self, received: [i8]) -> Bool {
  period = frame.size(@capacity)
  @is_marked_or_due(received)
    and not frame.has_marker(received)
    and (frame.has_later_marker(received) or any age in 0..period - 1 { @was_sighted(age) })
}

// Whether they'd be a stray, whose marker lies wholly inside an earlier frame with a clearer one.
internal spec fn Decoder.takes_for_stray(self, received: [i8]) -> Bool {
  frame.marker_clarity(received) is some(clarity) and any age in 0..frame.size(@capacity) - 64 {
    @clarity_at(age) is some(earlier) and earlier > clarity
  }
}

// Returns a decoder that has heard nothing yet, and that holds no failed frames.
export fn Decoder.new(capacity: Int) -> Decoder fails Problem {
  claim fails == not 1 <= capacity <= 65_535
  claim if succeeds { result.capacity == capacity and result.lock() is :searching }
  claim if succeeds {
    result.heard().all(value => value == 0) and result.hold() == 0
  }

  Decoder.with_hold(capacity, 0)
}

// Returns a decoder that keeps up to `hold` failed frames, and combines them with later copies.
export fn Decoder.with_hold(capacity: Int, hold: Int) -> Decoder fails Problem {
  claim succeeds == (1 <= capacity <= 65_535 and 0 <= hold <= 3)
  claim if fails {
    if 1 <= capacity <= 65_535 { fails :bad_hold } else { fails :bad_capacity }
  }

  claim if succeeds { result.hold() == hold and result.held_frames().is_empty() }
  claim if succeeds { result.capacity == capacity and result.lock() is :searching }
  claim if succeeds { result.heard().all(value => value == 0) }

  room = checked_capacity(capacity)
  if not 0 <= hold <= max_hold { fail :bad_hold }

  size = frame.size(room)
  lifetime = lifetime_in_frames * size
  Decoder {
    capacity: room,
    recent: Window.new(size, i8(0)),
    sync: Sync.new(size),
    held: Shelf.new(hold, size, lifetime, i8(0)),
    delivered: Shelf.new(compared_deliveries, room + packet.overhead, lifetime, u8(0)),
  }
}

// Takes the radio's confidence in the next bit: above zero for a 1, below zero for a 0, and zero if
// it has no idea. If that was the last bit of a frame that could be repaired, alone or with
// held ones, returns its message.
export fn Decoder.push(edit self, value: i8) -> Message? {
  spec period = frame.size(old @capacity)
  spec held = (old self).held_frames()

  // What comes out. A frame that's marked or due is never ignored (rule 4 in NOTES.md), and what it
  // gives alone doesn't depend on what's held (rule 8). `read_alone` claims which message that is.
  claim if (old self).is_marked_or_due(@heard())
      and read_alone(@heard(), @capacity, frame.marker_polarity(@heard())) is some(alone) {
    result is some(message) and message.is_like(alone)
  } else if (old self).has_failed(@heard())
      and combine.best_reading(@heard(), held, @capacity) is some(reading) {
    result is some(message) and message.is_from(reading) and message.frame_count <= 1 + @hold()
  } else {
    result is none
  }

  // What's held afterwards. The frames in a message are forgotten (rule 9), and a phantom or a
  // stray never pushes one out (rule 10).
  claim if not (old self).has_failed(@heard()) {
    @still_holds(held)
  } else if combine.best_reading(@heard(), held, @capacity) is some(reading) {
    @still_holds(reading.selection.others(held))
  } else if (old self).takes_for_phantom(@heard()) or (old self).takes_for_stray(@heard()) {
    @still_holds(held)
  } else {
    @still_holds(@held.adding(held, @heard()))
  }

  // Nothing is delivered unless it passes its checksum, alone or combined (rule 2).
  claim if result is some(message) {
    if message.frame_count == 1 {
      packet.carries(frame.likeliest_packet(@heard(), message.polarity), message.bytes)
    } else {
      combine.best_reading(@heard(), held, @capacity) is some(reading)
        and packet.carries(
          frame.likeliest_packet(combine.add_up(reading.selection, @heard(), held), :upright),
          message.bytes,
        )
    }
  }

  // The repair counts are the bits that really were wrong or missing (rule 5).
  claim if result is some(message) {
    message.repairs.counts(@heard(), frame.encode(message.bytes, @capacity), message.polarity)
  }

  // No frame goes into a combined message that it doesn't fit (rule 11).
  claim if result is some(message) and message.frame_count > 1 {
    combine.best_reading(@heard(), held, @capacity) is some(reading)
      and reading.selection.fits(@heard(), held, frame.encode(message.bytes, @capacity))
  }

  // Every push ends, and nothing piles up, since these fields have fixed sizes (rule 6).
  claim terminates
  claim identical(self, Decoder {
    ..old self,
    recent: @recent,
    sync: @sync,
    held: @held,
    delivered: @delivered,
  })

  // What the next push goes by. proved.stet builds on this for the rules that span many pushes.
  claim @hold() == (old self).hold() and @heard() == (old self).heard()[1..] + [value]
  claim @was_sighted(0) == (frame.has_marker(@heard()) or result is not none)
  claim @clarity_at(0) == frame.marker_clarity(@heard())
  claim every age in 1..2 * period { @was_sighted(age) == (old self).was_sighted(age - 1) }
  claim every age in 1..2 * period { @clarity_at(age) == (old self).clarity_at(age - 1) }

  @recent.push(value)
  received = @recent.items()

  // Every position is searched, even when locked, so nothing earlier can hide a frame.
  own_marker = frame.own_marker(received)

  var message: Message? = none
  if own_marker is not none or @sync.is_frame_due() {
    // A frame is read alone first, so that nothing that's held can change what it gives.
    message = read_alone(received, @capacity, own_marker?.polarity)
    if message is none and @held.room() > 0 and received[marker.size..].any(heard => heard != 0) {
      message = read_combined(edit @held, received, @capacity)
      if message is none and not @is_phantom(own_marker) and not @is_stray(own_marker) {
        @held.add(received)
      }
    }
  }

  if edit message is some(found) {
    found.is_repeat = remember(edit @delivered, found.bytes, @capacity)
  }

  @sync.advance(own_marker?.clarity, gave_message: message is not none)
  @held.advance()
  @delivered.advance()
  message
}

// Says whether the decoder knows where frames are. That changes as a frame ends, or should have.
export fn Decoder.lock(self) -> Lock {
  spec period = frame.size(@capacity)

  claim (result is :locked) == any age in 0..period { @was_sighted(age) }
  claim (result is :searching) == every age in 0..2 * period { not @was_sighted(age) }

  @sync.lock()
}

// Whether the frame that's just been heard, which is marked or due, has no marker and overlaps
// another frame. Two can't be on the air at once, and the other is likelier to be real.
fn Decoder.is_phantom(self, own_marker: Marker?) -> Bool {
  own_marker is none and (@sync.would_overlap() or frame.has_later_marker(@recent.items()))
}

// Whether the frame that's just been heard has its marker wholly inside an earlier frame, whose own
// marker is clearer and so likelier to be real.
fn Decoder.is_stray(self, own_marker: Marker?) -> Bool {
  own_marker is some(own) and @sync.is_inside_clearer(own.clarity)
}

// Records a delivery, and returns whether it's a repeat.
fn remember(edit delivered: Shelf<u8>, bytes: [u8], capacity: Capacity) -> Bool {
  require bytes.size <= capacity, delivered.width == capacity + packet.overhead

  claim delivered.width == old delivered.width and delivered.room() == (old delivered).room()

  packed = packet.pack(bytes, capacity)
  is_repeat = delivered.entries().any(earlier => earlier.items == packed)
  delivered.add(packed)
  is_repeat
}
