// Reads a frame that's beyond repair together with earlier ones, in case they're copies of it. The
// copies' noise partly cancels when their confidences are added up, and one may have what another
// lost.

import ./confidence { Polarity, Sum }
import ./frame { Repairs }
import ./marker
import ./packet { Capacity }
import ./shelf { Entry }

part proofs/combine

// Whatever lists a selection's places one by one, here and in the proofs, has to change with this.
pub const max_hold = 3

// The number of frames in a selection, including the newest.
pub type FrameCount = Int where 1 <= it <= max_hold + 1

// Which frames to add up, and the polarity that each is taken to have arrived in.
pub data Selection {
  newest_polarity: Polarity,
  // These are oldest first, as the held frames are. One that's left out has none.
  held_polarities: [Polarity?; max_hold],
}

pub fn Selection.has(self, index: Size) -> Bool {
  index < max_hold and @held_polarities[index] is not none
}

pub fn Selection.frame_count(self) -> FrameCount { 1 + Int(@has(0)) + Int(@has(1)) + Int(@has(2)) }

// Whether it takes at least one held frame, and takes every marked frame in its marker's polarity.
pub spec fn Selection.suits(self, newest: [i8], held: [Entry<i8>]) -> Bool {
  follows_marker(newest, @newest_polarity)
    and @held_polarities.any(part => part is not none)
    and every index in 0..max_hold {
      if @held_polarities[index] is some(polarity) {
        index < held.size and follows_marker(held[index].items, polarity)
      }
    }
}

pub spec fn follows_marker(received: [i8], polarity: Polarity) -> Bool {
  received.size >= marker.size
    and if frame.marker_polarity(received) is some(marked) { marked == polarity }
}

// Whether each of its frames fits the one that was sent, in the polarity that it's added in.
pub spec fn Selection.fits(self, newest: [i8], held: [Entry<i8>], sent: [Bool]) -> Bool {
  newest.size == sent.size
    and sent.size >= marker.size
    and frame.fits(newest, sent, @newest_polarity)
    and every index in 0..max_hold {
      if @held_polarities[index] is some(polarity) {
        index < held.size
          and held[index].items.size == sent.size
          and frame.fits(held[index].items, sent, polarity)
      }
    }
}

// Returns the held frames that it leaves out.
pub spec fn Selection.others(self, held: [Entry<i8>]) -> [Entry<i8>] {
  @unless_taken(held, 0) + @unless_taken(held, 1) + @unless_taken(held, 2)
}

pub spec fn Selection.unless_taken(self, held: [Entry<i8>], index: Size) -> [Entry<i8>] {
  if index < min(held.size, max_hold) and @held_polarities[index] is none {
    held[index..index + 1]
  } else {
    []
  }
}

// Of two selections that tie on all else, the one that's earlier here is taken.
const selections: List<Selection> = all_selections()

fn all_selections() -> List<Selection> {
  ways: [Polarity?; 3] = [none, :upright, :inverted]
  var all = List<Selection>()
  for newest in Polarity.all {
    for third in ways {
      for second in ways {
        for first in ways {
          all.push(Selection { newest_polarity: newest, held_polarities: [first, second, third] })
        }
      }
    }
  }

  all
}

// A selection that passed its checksum, and whose frames all fit the message.
pub data Reading {
  selection: Selection,
  bytes: List<u8>,
  // Those of the newest frame alone.
  repairs: Repairs,
}

// The lowest is best: the fewest corrections, the fewest frames, the most recent ones, and upright.
// It needn't ask `has(0)`, which follows from the number of frames and the other two places.
fn Reading.rank(self) -> (Size, FrameCount, Bool, Bool, Bool) {
  (
    @repairs.corrected,
    @selection.frame_count(),
    not @selection.has(2),
    not @selection.has(1),
    @selection.newest_polarity is :inverted,
  )
}

// Whether the first reading has to be taken in preference to the second.
pub spec fn beats(first: Reading, second: Reading) -> Bool {
  (a, b) = (first.selection, second.selection)
  if first.repairs.corrected != second.repairs.corrected {
    return first.repairs.corrected < second.repairs.corrected
  }

  if a.frame_count() != b.frame_count() { return a.frame_count() < b.frame_count() }
  if recency(a) != recency(b) { return recency(a) > recency(b) }
  a.newest_polarity is :upright and b.newest_polarity is :inverted
}

// A frame counts for more than all of the older ones together.
pub spec fn recency(selection: Selection) -> Int {
  Int(selection.has(0)) + 2 * Int(selection.has(1)) + 4 * Int(selection.has(2))
}

pub spec fn are_frames(newest: [i8], held: [Entry<i8>], capacity: Capacity) -> Bool {
  newest.size == frame.size(capacity) and every entry in held { entry.items.size == newest.size }
}

// Tries the newest frame with every selection of the held ones, and returns the best that passes.
pub fn best_reading(newest: [i8], held: [Entry<i8>], capacity: Capacity) -> Reading? {
  proved require are_frames(newest, held, capacity)

  claim if result is some(best) {
    try_selection(best.selection, newest, held, capacity) == best
  }

  claim every selection: Selection {
    if try_selection(selection, newest, held, capacity) is some(other) {
      result is some(best) and not beats(other, best)
    }
  }

  var best: Reading? = none
  for done, selection in selections {
    invariant every i in 0..done {
      if try_selection(selections[i], newest, held, capacity) is some(other) {
        best is some(rival) and not beats(other, rival)
      }
    }

    reading = try_selection(selection, newest, held, capacity) else continue
    if best is some(rival) and rival.rank() <= reading.rank() { continue }
    best = reading
  }

  prove every selection: Selection { selections[position(selection)] == selection } by {
    is_listed(selection)
  }

  best
}

pub fn try_selection(
  selection: Selection,
  newest: [i8],
  held: [Entry<i8>],
  capacity: Capacity,
) -> Reading? {
  proved require are_frames(newest, held, capacity)

  claim (result is not none)
    == (selection.suits(newest, held)
      and frame.decode(add_up(selection, newest, held), capacity, :upright) is some(bytes)
      and selection.fits(newest, held, frame.encode(bytes, capacity)))
  claim if result is some(reading) {
    reading.selection == selection
      and reading.bytes.size <= capacity
      and packet.carries(
        frame.likeliest_packet(add_up(selection, newest, held), :upright),
        reading.bytes,
      )
      and selection.fits(newest, held, frame.encode(reading.bytes, capacity))
      and reading.repairs.counts(
        newest,
        frame.encode(reading.bytes, capacity),
        selection.newest_polarity,
      )
  }

  if not is_allowed(selection, newest, held) { return none }
  bytes = try frame.decode(add_up(selection, newest, held), capacity, :upright)

  // A sum can pass its checksum when one frame outvotes another that carried something else.
  sent = frame.encode(bytes, capacity)
  if not frame.fits(newest, sent, selection.newest_polarity) { return none }
  for index, part in selection.held_polarities {
    if part is some(polarity) and not frame.fits(held[index].items, sent, polarity) { return none }
  }

  Reading {
    selection,
    bytes,
    repairs: frame.count_repairs(newest, sent, selection.newest_polarity),
  }
}

fn is_allowed(selection: Selection, newest: [i8], held: [Entry<i8>]) -> Bool {
  proved require newest.size >= marker.size
    and every entry in held { entry.items.size == newest.size }

  claim result == selection.suits(newest, held)

  for index, part in selection.held_polarities {
    polarity = part else continue
    if index >= held.size or not may_have(held[index].items, polarity) { return false }
  }

  selection.frame_count() > 1 and may_have(newest, selection.newest_polarity)
}

// A frame counts in its marker's polarity, or in either if its marker isn't recognized.
fn may_have(received: [i8], polarity: Polarity) -> Bool {
  require received.size >= marker.size

  frame.own_marker(received)?.polarity != polarity.opposite()
}

// Returns each bit's total confidence, as if every frame had arrived upright.
pub fn add_up(selection: Selection, newest: [i8], held: [Entry<i8>]) -> List<Sum> {
  proved require every entry in held { entry.items.size == newest.size }
  proved require every index in 0..max_hold {
    if selection.has(index) { index < held.size }
  }

  claim result.size == newest.size
  claim every at, sum in result { sum.total == total(selection, newest, held, at, max_hold) }

  var sums = newest.map(value => Sum { total: as_upright(value, selection.newest_polarity) })
  for index, part in selection.held_polarities {
    polarity = part else continue
    for at, value in held[index].items { sums[at].total += as_upright(value, polarity) }
  }

  sums
}

// One bit's confidence in the newest frame, and in those of the first few held that are selected.
pub spec fn total(
  selection: Selection,
  newest: [i8],
  held: [Entry<i8>],
  at: Size,
  count: Int,
) -> Int {
  claim result.abs() <= 128 * (max(count, 0) + 1)

  if not 0 < count <= max_hold { return support(newest, at, selection.newest_polarity) }
  before = total(selection, newest, held, at, count - 1)
  polarity = selection.held_polarities[count - 1] else return before
  before + if count <= held.size { support(held[count - 1].items, at, polarity) } else { 0 }
}

// How strongly a frame says that a 1 was sent.
pub spec fn support(received: [i8], at: Size, polarity: Polarity) -> Int {
  if at >= received.size { return 0 }
  Int(received[at]) * if polarity is :inverted { -1 } else { 1 }
}

fn as_upright(value: i8, polarity: Polarity) -> i16 {
  if polarity is :upright { i16(value) } else { -i16(value) }
}
