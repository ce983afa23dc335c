// The last few items of a stream, which can be read as one slice.

// Each item is stored twice, `size` apart, so that the slice never has to wrap around.
pub type Window<Item: Plain> { pub readonly size: Size, slots: List<Item>, oldest: Size }
  where slots.size == 2 * size and oldest < size
  claim every i in 0..@size { identical(@slots[i], @slots[i + @size]) }

// Returns a window on a stream that has had nothing but `blank` so far.
pub fn Window.new(size: Size, blank: Item) -> Window<Item> {
  require size > 0

  claim result.size == size
  claim every item in result.items() { identical(item, blank) }

  Window { size, slots: List.filled(2 * size, blank), oldest: 0 }
}

// Returns the items, oldest first.
pub fn Window.items(self) -> [Item] { @slots[@oldest..@oldest + @size] }

// Adds an item, and forgets the oldest.
pub fn Window.push(edit self, item: Item) {
  claim never allocates
  claim @size == old @size
  claim identical(@items(), (old self).items()[1..] + [item])

  @slots[@oldest] = item
  @slots[@oldest + @size] = item
  @oldest = if @oldest + 1 < @size { @oldest + 1 } else { 0 }
}
