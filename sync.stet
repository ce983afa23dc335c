// Remembers where frames were sighted, to say where the next one is due even if its marker is lost.
//
// Every sighting of the last two frames' time is kept, and not just one alignment. So a false
// marker can't displace the true alignment, and after a slip the old alignment can't block the new
// one.

import ./window { Window }

// How recently a frame was sighted, by its marker or by its checksum.
pub type Lock =
  // Not for two frames' time, so only a marker can show where a frame is.
  | searching
  // Within the last frame's time.
  | locked
  // The last frame was missed, but not the one before it.
  | coasting

pub type Sync {
  // The number of bits in a frame.
  pub readonly period: Size,
  // For each recent bit, whether it was the last of a frame that was sighted.
  sightings: Window<Bool>,
  // How many more bits it will take for the latest sighting to be forgotten.
  patience: Size = 0,
} where sightings.size == 2 * period
  claim @patience <= 2 * @period
  claim if @patience > 0 { @sightings.items()[@patience - 1] }
  claim every i in @patience..2 * @period { not @sightings.items()[i] }

// Whether a frame that was sighted ended this many bits before the latest one.
pub spec fn Sync.was_sighted(self, age: Int) -> Bool {
  0 <= age < 2 * @period and @sightings.items()[2 * @period - 1 - age]
}

pub fn Sync.new(period: Size) -> Sync {
  require 0 < period <= 1 << 54

  claim result.period == period
  claim every age: Int { not result.was_sighted(age) }

  Sync { period, sightings: Window.new(2 * period, false) }
}

// Whether the next bit should be the last of a frame, since one ended one or two frames before it.
pub fn Sync.is_frame_due(self) -> Bool {
  claim result == (@was_sighted(@period - 1) or @was_sighted(2 * @period - 1))

  @sightings.items()[@period] or @sightings.items()[0]
}

// Whether a frame that ends with the next bit would overlap one that was sighted.
pub fn Sync.would_overlap(self) -> Bool {
  claim result == any age in 0..@period - 1 { @was_sighted(age) }

  @patience > @period + 1
}

// Moves on by one bit.
pub fn Sync.advance(edit self, is_sighted: Bool) {
  claim never allocates
  claim @period == old @period
  claim @was_sighted(0) == is_sighted
  claim every age in 1..2 * @period { @was_sighted(age) == (old self).was_sighted(age - 1) }

  @sightings.push(is_sighted)
  if is_sighted { @patience = 2 * @period } else if @patience > 0 { @patience -= 1 }
}

pub fn Sync.lock(self) -> Lock {
  claim (result is :locked) == any age in 0..@period { @was_sighted(age) }
  claim (result is :searching) == every age in 0..2 * @period { not @was_sighted(age) }

  if @patience > @period { :locked } else if @patience > 0 { :coasting } else { :searching }
}
