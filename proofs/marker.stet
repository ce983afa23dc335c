// Why a legible marker is recognized: the masks count its right and wrong bits, and the right ones
// are far enough ahead.

part of marker

spec fn ones_below(mask: u64, count: Int) -> Int {
  if not 0 < count <= size { return 0 }
  ones_below(mask, count - 1) + Int(has_bit(mask, count - 1))
}

spec fn are_signs(values: [i8], ones: u64, zeros: u64) -> Bool {
  values.size == size and every i in 0..size {
    has_bit(ones, i) == (values[i] > 0) and has_bit(zeros, i) == (values[i] < 0)
  }
}

proof fn ones_are_counted(mask: u64) { claim mask.count_ones() == ones_below(mask, size) }

proof fn votes_are_counted(values: [i8], ones: u64, zeros: u64, count: Size) {
  spec ayes = ones_below((ones & pattern) | (zeros & ~pattern), count)
  spec voters = ones_below(ones | zeros, count)

  require are_signs(values, ones, zeros), count <= size

  claim wrong_count(values, bits, :inverted, count) == ayes
  claim wrong_count(values, bits, :upright, count) == voters - ayes
  claim values[..count].count(value => value == 0) == count - voters
  claim 0 <= ayes <= voters <= count

  if count > 0 {
    i = count - 1
    votes_are_counted(values, ones, zeros, i)
    prove bits[i] == has_bit(pattern, i)
  }
}

proof fn clean_marker_is_legible(values: [i8], polarity: Polarity) {
  require is_clean(values, bits, polarity)

  claim is_legible(values, polarity)

  prove every count in 0..=size { wrong_count(values, bits, polarity, count) == 0 }
}

proof fn lead_is_enough(right: Int, wrong: Int) {
  require 0 <= right, 0 <= wrong, right + wrong <= size
  require right - wrong >= 40 or (wrong == 0 and right >= 25)

  claim verdict(i32(right - wrong), i32(right + wrong)) == :upright
  claim verdict(i32(wrong - right), i32(right + wrong)) == :inverted
}

proof fn legible_marker_wins_the_vote(values: [i8], ones: u64, zeros: u64, polarity: Polarity) {
  spec ayes = ((ones & pattern) | (zeros & ~pattern)).count_ones()
  spec voters = (ones | zeros).count_ones()

  require are_signs(values, ones, zeros)
  require is_clean(values, bits, polarity) or is_legible(values, polarity)

  claim verdict(i32(2 * ayes - voters), i32(voters)) == polarity

  if is_clean(values, bits, polarity) { clean_marker_is_legible(values, polarity) }
  ones_are_counted((ones & pattern) | (zeros & ~pattern))
  ones_are_counted(ones | zeros)
  votes_are_counted(values, ones, zeros, size)
  if polarity is :upright {
    lead_is_enough(ayes, voters - ayes)
  } else {
    lead_is_enough(voters - ayes, ayes)
  }
}
