test "the lock, the due frames and the overlaps follow from the sightings" (steps: List<Sighting>) {
  period = each(1, 2, 3, 7)
  var sync = Sync.new(period), sighted_at = List<Int>(), unaided_at = List<Int>()
  for now, sighting in steps + List.filled(3 * period, Sighting.missed) {
    expect sync.is_frame_due() == (sighted_at.has(now - period) or sighted_at.has(now - 2 * period))
    expect sync.is_frame_due_unaided()
      == (unaided_at.has(now - period) or unaided_at.has(now - 2 * period))
    expect sync.would_overlap() == sighted_at.any(at => now - at < period)
    sync.advance(sighting)
    if sighting is not :missed { sighted_at.push(now) }
    if sighting is :unaided { unaided_at.push(now) }
    expect sync.lock() == match sighted_at.last().map(at => (now - at) / period) {
      some(0) => Lock.locked
      some(1) => :coasting
      else => :searching
    }
  }
}
