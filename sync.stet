// Remembers where frames were sighted, to say where the next one is due even if its marker is lost.
//
// Every sighting of the last two frames' time is kept, and not just one alignment. So a false
// marker can't displace the true alignment, and after a slip the old alignment can't block the new
// one.

import ./marker { Clarity }
import ./window { Window }

// How recently a frame was sighted, by its marker or by its checksum.
pub type Lock =
  // Not for two frames' time, so only a marker can show where a frame is.
  | searching
  // Within the last frame's time.
  | locked
  // The last frame was missed, but not the one before it.
  | coasting

// How well a frame was seen: its marker's clarity if that was recognized, and otherwise `unmarked`
// or `missed`, which are lower than any clarity. A variant would take twice the memory.
pub type Sighting = i8 where missed <= it <= marker.size

pub const unmarked = -65  // Only its checksum showed it.
pub const missed = -66

pub type Sync {
  // The number of bits in a frame.
  pub readonly period: Size,
  // For each recent bit, whether it was the last of a frame that was sighted.
  sightings: Window<Sighting>,
  // How many more bits it will take for the latest sighting to be forgotten.
  patience: Size = 0,
} where sightings.size == 2 * period
  claim @patience <= 2 * @period
  claim if @patience > 0 { @sightings.items()[@patience - 1] != missed }
  claim every i in @patience..2 * @period { @sightings.items()[i] == missed }

// Whether a frame that was sighted ended this many bits before the latest one.
pub spec fn Sync.was_sighted(self, age: Int) -> Bool {
  0 <= age < 2 * @period and @sightings.items()[2 * @period - 1 - age] != missed
}

// How clear that frame's marker was, if it was recognized.
pub spec fn Sync.clarity_at(self, age: Int) -> Clarity? {
  if not 0 <= age < 2 * @period { return none }
  Clarity.of(@sightings.items()[2 * @period - 1 - age])
}

pub fn Sync.new(period: Size) -> Sync {
  require 0 < period <= 1 << 54

  claim result.period == period
  claim every age: Int { not result.was_sighted(age) }

  Sync { period, sightings: Window.new(2 * period, Sighting(missed)) }
}

// Whether the next bit should be the last of a frame, since one ended one or two frames before it.
pub fn Sync.is_frame_due(self) -> Bool {
  claim result == (@was_sighted(@period - 1) or @was_sighted(2 * @period - 1))

  @sightings.items()[@period] != missed or @sightings.items()[0] != missed
}

// Whether a frame that ends with the next bit would overlap one that was sighted.
pub fn Sync.would_overlap(self) -> Bool {
  claim result == any age in 0..@period - 1 { @was_sighted(age) }

  @patience > @period + 1
}

// Whether a frame that ends with the next bit has its marker wholly inside an earlier frame, whose
// own marker is clearer than this.
pub fn Sync.is_inside_clearer(self, clarity: Clarity) -> Bool {
  require @period >= marker.size

  claim result
    == any age in 0..@period - 64 { @clarity_at(age) is some(earlier) and earlier > clarity }

  @sightings.items()[@period + marker.size..].any(earlier => earlier > clarity)
}

// Moves on by one bit.
pub fn Sync.advance(edit self, sighting: Sighting) {
  claim never allocates
  claim @period == old @period
  claim @was_sighted(0) == (sighting != missed)
  claim @clarity_at(0) == Clarity.of(sighting)
  claim every age in 1..2 * @period { @was_sighted(age) == (old self).was_sighted(age - 1) }
  claim every age in 1..2 * @period { @clarity_at(age) == (old self).clarity_at(age - 1) }

  @sightings.push(sighting)
  if sighting != missed { @patience = 2 * @period } else if @patience > 0 { @patience -= 1 }
}

pub fn Sync.lock(self) -> Lock {
  claim (result is :locked) == any age in 0..@period { @was_sighted(age) }
  claim (result is :searching) == every age in 0..2 * @period { not @was_sighted(age) }

  if @patience > @period { :locked } else if @patience > 0 { :coasting } else { :searching }
}
