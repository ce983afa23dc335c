// Remembers where frames were sighted, to say where the next one is due even if its marker is lost.
//
// Every sighting of the last two frames' time is kept, and not just one alignment. So a false
// marker can't displace the true alignment, and after a slip the old alignment can't block the new
// one.

import ./marker { Clarity }
import ./window { Window }

// How recently a frame was sighted, which takes a recognized marker or a message.
pub type Lock =
  // Not for two frames' time, so only a marker can show where a frame is.
  | searching
  // Within the last frame's time.
  | locked
  // The last frame was missed, but not the one before it.
  | coasting

// What's remembered of the frame that ended with one bit: its marker's clarity if that was
// recognized, and otherwise `unmarked` or `missed`. Those are below any clarity, so that neither is
// ever taken for a clearer marker. A variant would take twice the memory.
type Sighting = i8 where missed <= it <= marker.size

const unmarked = -marker.size - 1  // It had no marker, but gave a message.
const missed = unmarked - 1

fn sighting_of(clarity: Clarity?, gave_message: Bool) -> Sighting {
  if clarity is some(own) { return own }
  if gave_message { unmarked } else { missed }
}

pub type Sync {
  // The number of bits in a frame.
  pub readonly period: Size,
  // For each bit of the last two frames' time, oldest first, whether it ended a frame that was
  // sighted, and how clear that frame's marker was.
  sightings: Window<Sighting>,
  // How many more bits it will take for the latest sighting to be forgotten.
  patience: Size = 0,
} where sightings.size == 2 * period
  claim @patience <= 2 * @period
  claim if @patience > 0 { @sightings.items()[@patience - 1] != missed }
  claim every i in @patience..2 * @period { @sightings.items()[i] == missed }

// Whether a frame that was sighted ended this many bits before the latest one.
pub spec fn Sync.was_sighted(self, age: Int) -> Bool {
  0 <= age < 2 * @period and @sightings.items()[2 * @period - 1 - age] != missed
}

// How clear that frame's marker was, if it was recognized.
pub spec fn Sync.clarity_at(self, age: Int) -> Clarity? {
  if not 0 <= age < 2 * @period { return none }
  Clarity.of(@sightings.items()[2 * @period - 1 - age])
}

pub fn Sync.new(period: Size) -> Sync {
  require 0 < period <= 1 << 54

  claim result.period == period
  claim every age: Int { not result.was_sighted(age) }

  Sync { period, sightings: Window.new(2 * period, Sighting(missed)) }
}

// Whether the next bit should be the last of a frame, since one ended one or two frames before it.
pub fn Sync.is_frame_due(self) -> Bool {
  claim result == (@was_sighted(@period - 1) or @was_sighted(2 * @period - 1))

  @sightings.items()[@period] != missed or @sightings.items()[0] != missed
}

// Whether a frame that ends with the next bit would overlap one that was sighted.
pub fn Sync.would_overlap(self) -> Bool {
  claim result == any age in 0..@period - 1 { @was_sighted(age) }

  // The latest sighting will be `2 * period - patience + 1` bits old after the next one, and the
  // frames overlap if that's less than a period.
  @patience > @period + 1
}

// Whether a frame that ends with the next bit has its marker wholly inside an earlier frame, whose
// own marker is clearer than this.
pub fn Sync.is_inside_clearer(self, clarity: Clarity) -> Bool {
  require @period >= marker.size

  claim result
    == any age in 0..@period - 64 { @clarity_at(age) is some(earlier) and earlier > clarity }

  // The sighting at `period` is of the bit just before this frame began. So one that's at least a
  // marker's size later is of a frame that had all of this one's marker inside it.
  @sightings.items()[@period + marker.size..].any(earlier => earlier > clarity)
}

// Moves on by one bit, which ends a frame that had a marker of this clarity, or none.
pub fn Sync.advance(edit self, clarity: Clarity?, gave_message: Bool) {
  claim never allocates
  claim @period == old @period
  claim @was_sighted(0) == (clarity is not none or gave_message)
  claim @clarity_at(0) == clarity
  claim every age in 1..2 * @period { @was_sighted(age) == (old self).was_sighted(age - 1) }
  claim every age in 1..2 * @period { @clarity_at(age) == (old self).clarity_at(age - 1) }

  sighting = sighting_of(clarity, gave_message)
  @sightings.push(sighting)
  if sighting != missed { @patience = 2 * @period } else if @patience > 0 { @patience -= 1 }
}

pub fn Sync.lock(self) -> Lock {
  claim (result is :locked) == any age in 0..@period { @was_sighted(age) }
  claim (result is :searching) == every age in 0..2 * @period { not @was_sighted(age) }

  if @patience > @period { :locked } else if @patience > 0 { :coasting } else { :searching }
}
