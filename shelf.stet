// Keeps the last few things that were put on it, each for a limited time. They all have one size,
// and their memory is set aside at the start.

pub data Entry<Item: Plain> {
  items: List<Item>,
  // How many times the shelf has advanced since this was added.
  age: Size,
}

pub type Shelf<Item: Plain> {
  // The number of items in each entry.
  pub readonly width: Size,
  // The greatest age at which an entry is still kept.
  pub readonly lifetime: Size,
  // The entries, and then the buffers that are spare.
  slots: List<Entry<Item>>,
  count: Size = 0,
} where count <= slots.size
  claim every slot in @slots { slot.items.size == @width }

// Returns an empty shelf. Its spare buffers are filled with `blank`.
pub fn Shelf.new(room: Size, width: Size, lifetime: Size, blank: Item) -> Shelf<Item> {
  slots = List.filled_by(room, _ => Entry { items: List.filled(width, blank), age: 0 })
  Shelf { width, lifetime, slots }
}

// Returns how many entries it can keep.
pub fn Shelf.room(self) -> Size { @slots.size }

// Returns the entries, oldest first.
pub fn Shelf.entries(self) -> [Entry<Item>] { @slots[..@count] }

// Adds an entry, and pushes out the oldest if there's no room.
pub fn Shelf.add(edit self, items: [Item]) {
  require items.size == @width

  claim never allocates

  if @slots.is_empty() { return }
  if @count == @slots.size { @remove(0) }
  @slots[@count].items.copy_from(items)
  @slots[@count].age = 0
  @count += 1
}

pub fn Shelf.remove(edit self, index: Size) {
  require index < @count

  claim never allocates

  @slots[index..@count].rotate_left(1)
  @count -= 1
}

// Moves on by one unit of time, and forgets the entries that are then too old.
pub fn Shelf.advance(edit self) {
  claim never allocates

  while @count > 0 and @slots[0].age == @lifetime { @remove(0) }
  for index in 0..@count { @slots[index].age += 1 }
}
