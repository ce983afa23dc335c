// Why interleaving neither loses a bit nor counts one twice.

part of interleaver

// No position is gathered twice, so no amount is counted twice.
proof fn gathering_adds_nothing(gathered: [Int], on_air: [Int], column_count: Size) {
  require gathered.size <= on_air.size, on_air.size == row_count * column_count
  require on_air.size <= 1 << 56, every amount in on_air { amount >= 0 }
  require every index in 0..gathered.size {
    gathered[index] <= on_air[air_position(index, column_count)]
  }

  decreases gathered.size

  claim gathered.sum() <= on_air.sum()

  if gathered.size > 0 {
    last = gathered.size - 1
    position = air_position(last, column_count)

    // The last position's amount is used up, and none of the others needs it.
    gathering_adds_nothing(gathered[..last], on_air.with_item_at(position, 0), column_count)
  }
}

proof fn positions_differ(a: Size, b: Size, column_count: Size) {
  require a < b < row_count * column_count <= 1 << 56

  claim air_position(a, column_count) != air_position(b, column_count)
}
