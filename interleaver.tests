test "the whitening is the usual PN9" {
  for i in 0..32 { expect is_whitened(i) == ((0x9a1d_e1ff >> i) & 1 == 1) }
}

test "rows are sent in steps of three" {
  sent_first = [0, 16, 3, 19, 6, 22, 9, 25, 12, 28, 15, 31, 2, 18]
  for position, index in sent_first { expect air_position(index, 2) == position }
}

test "gathering undoes spreading" (columns: List<[Bool; 16]>, polarity: Polarity) {
  coded = columns.flat_map(column => copy column[..])
  received = spread(coded).map(bit => if bit == (polarity is :upright) { i8(127) } else { -128 })
  expect gather(received, polarity).map(value => value > 0) == coded
}

test "zeros aren't sent as a long run" {
  sent = spread(List.filled(16 * each(8, 71, 263, 511), false))
  for at in 0..sent.size - 20 {
    expect sent[at..at + 20].has(true) and sent[at..at + 20].has(false)
  }
}
