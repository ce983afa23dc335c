test "the lock, the due frames and the overlaps follow from the sightings" (
  steps: List<Sighting?>,
) {
  period = each(1, 2, 3, 7)
  var sync = Sync.new(period), sighted_at = List<Int>()
  for now, step in steps + List<Sighting?>.filled(3 * period, none) {
    sighting = step else missed
    expect sync.is_frame_due() == (sighted_at.has(now - period) or sighted_at.has(now - 2 * period))
    expect sync.would_overlap() == sighted_at.any(at => now - at < period)
    sync.advance(sighting)
    if sighting != missed { sighted_at.push(now) }
    expect sync.lock() == match sighted_at.last().map(at => (now - at) / period) {
      some(0) => Lock.locked
      some(1) => :coasting
      else => :searching
    }
  }
}
