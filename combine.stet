// Reads a frame that's beyond repair together with earlier ones, in case they're copies of it. The
// copies' noise partly cancels when their confidences are added up, and one may have what another
// lost.

import ./confidence { Polarity, Sum }
import ./frame { Repairs }
import ./marker
import ./packet { Capacity }
import ./shelf { Entry }

pub const max_hold = 3

// The number of frames in a selection, including the newest.
pub type FrameCount = Int where 1 <= it <= max_hold + 1

// Which frames to add up, and the polarity that each is taken to have arrived in.
pub data Selection {
  newest: Polarity,
  // These are oldest first, as the held frames are. One that's left out has none.
  held: [Polarity?; max_hold],
}

pub fn Selection.has(self, index: Size) -> Bool { index < max_hold and @held[index] is not none }

pub fn Selection.frame_count(self) -> FrameCount { 1 + Int(@has(0)) + Int(@has(1)) + Int(@has(2)) }

// Of two selections that tie on all else, the one that's earlier here is taken.
const selections: List<Selection> = all_selections()

fn all_selections() -> List<Selection> {
  ways: [Polarity?; 3] = [none, :upright, :inverted]
  var all = List<Selection>()
  for newest in Polarity.all {
    for third in ways {
      for second in ways {
        for first in ways { all.push(Selection { newest, held: [first, second, third] }) }
      }
    }
  }

  all
}

// A selection that passed its checksum.
pub data Reading {
  selection: Selection,
  bytes: List<u8>,
  // Those of the newest frame alone.
  repairs: Repairs,
}

// The lowest is best: the fewest corrections, the fewest frames, the most recent ones, and upright.
fn Reading.rank(self) -> (Size, FrameCount, Bool, Bool, Bool) {
  (
    @repairs.corrected,
    @selection.frame_count(),
    not @selection.has(2),
    not @selection.has(1),
    @selection.newest is :inverted,
  )
}

// Tries the newest frame with every selection of the held ones, and returns the best that passes.
pub fn best_reading(newest: [i8], held: [Entry<i8>], capacity: Capacity) -> Reading? {
  require newest.size == frame.size(capacity)
  require every entry in held { entry.items.size == newest.size }

  var best: Reading? = none
  for selection in selections {
    if not is_allowed(selection, newest, held) { continue }
    bytes = frame.decode(add_up(selection, newest, held), capacity, :upright) else continue
    repairs = frame.count_repairs(newest, frame.encode(bytes, capacity), selection.newest)
    reading = Reading { selection, bytes, repairs }
    if best is some(rival) and rival.rank() <= reading.rank() { continue }
    best = reading
  }

  best
}

// Whether it selects some frames that are held, and no marker contradicts it.
fn is_allowed(selection: Selection, newest: [i8], held: [Entry<i8>]) -> Bool {
  for index, part in selection.held {
    polarity = part else continue
    if index >= held.size or not may_have(held[index].items, polarity) { return false }
  }

  selection.frame_count() > 1 and may_have(newest, selection.newest)
}

// A frame counts in its marker's polarity, or in either if its marker isn't recognized.
fn may_have(received: [i8], polarity: Polarity) -> Bool {
  marker.recognize(received[..marker.size]) != polarity.opposite()
}

// Returns each bit's total confidence, as if every frame had arrived upright.
fn add_up(selection: Selection, newest: [i8], held: [Entry<i8>]) -> List<Sum> {
  var sums = newest.map(value => Sum { total: as_upright(value, selection.newest) })
  for index, part in selection.held {
    polarity = part else continue
    for at, value in held[index].items { sums[at].total += as_upright(value, polarity) }
  }

  sums
}

fn as_upright(value: i8, polarity: Polarity) -> i16 {
  if polarity is :upright { i16(value) } else { -i16(value) }
}
