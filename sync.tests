test "the lock, the due frames and the overlaps follow from the sightings" (steps: List<Bool>) {
  period = each(1, 2, 3, 7)
  var sync = Sync.new(period), sighted_at = List<Int>()
  for now, is_sighted in steps + List.filled(3 * period, false) {
    expect sync.is_frame_due() == (sighted_at.has(now - period) or sighted_at.has(now - 2 * period))
    expect sync.would_overlap() == sighted_at.any(at => now - at < period)
    sync.advance(is_sighted)
    if is_sighted { sighted_at.push(now) }
    expect sync.lock() == match sighted_at.last().map(at => (now - at) / period) {
      some(0) => Lock.locked
      some(1) => :coasting
      else => :searching
    }
  }
}
