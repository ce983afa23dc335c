// What a bit ends: a frame with a marker of some clarity or none, which may have given a message.
data Step { clarity: Clarity? = none, gave_message: Bool = false }

test "the lock, the due frames and the overlaps follow from the sightings" (steps: List<Step>) {
  period = each(1, 2, 3, 7)
  var sync = Sync.new(period), sighted_at = List<Int>()
  for now, step in steps + List.filled(3 * period, Step {}) {
    expect sync.is_frame_due() == (sighted_at.has(now - period) or sighted_at.has(now - 2 * period))
    expect sync.would_overlap() == sighted_at.any(at => now - at < period)
    sync.advance(step.clarity, step.gave_message)
    if step.clarity is not none or step.gave_message { sighted_at.push(now) }
    expect sync.lock() == match sighted_at.last().map(at => (now - at) / period) {
      some(0) => Lock.locked
      some(1) => :coasting
      else => :searching
    }
  }
}
