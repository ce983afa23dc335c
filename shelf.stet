// Keeps the last few things that were put on it, each for a limited time. They all have one size,
// and their memory is set aside at the start.

internal data Entry<Item: Plain> {
  items: List<Item>,
  // How many times the shelf has advanced since this was added.
  age: Size,
}

internal type Shelf<Item: Plain> {
  // The number of items in each entry.
  pub readonly width: Size,
  // The greatest age at which an entry is still kept.
  pub readonly lifetime: Size,
  // The entries, and then the buffers that are spare.
  slots: List<Entry<Item>>,
  count: Size = 0,
} where count <= slots.size
  claim every slot in @slots { slot.items.size == @width }
  claim every i in 0..@count { @slots[i].age <= @lifetime }
  claim every i in 0..@count {
    every j in i..@count { @slots[j].age <= @slots[i].age }
  }
  claim every method {
    @width == old @width and @lifetime == old @lifetime and @room() == (old self).room()
  }

// Returns an empty shelf. Its spare buffers are filled with `blank`.
internal fn Shelf.new(room: Size, width: Size, lifetime: Size, blank: Item) -> Shelf<Item> {
  claim result.room() == room and result.width == width and result.lifetime == lifetime
  claim result.entries().is_empty()

  slots = List.filled_by(room, _ => Entry { items: List.filled(width, blank), age: 0 })
  Shelf { width, lifetime, slots }
}

// Returns how many entries it can keep.
internal fn Shelf.room(self) -> Size { @slots.size }

// Returns the entries, oldest first.
internal fn Shelf.entries(self) -> [Entry<Item>] { @slots[..@count] }

// Returns the latest that there's room for, of these entries and a new one.
internal spec fn Shelf.adding(self, before: [Entry<Item>], items: [Item]) -> [Entry<Item>] {
  all = before + [Entry { items, age: 0 }]
  all[max(all.size - @room(), 0)..]
}

// Adds an entry, and pushes out the oldest if there's no room.
internal fn Shelf.add(edit self, items: [Item]) {
  require items.size == @width

  claim never allocates
  claim identical(@entries(), @adding((old self).entries(), items))

  if @slots.is_empty() { return }
  if @count == @slots.size { @remove(0) }
  @slots[@count].items.copy_from(items)
  @slots[@count].age = 0
  @count += 1
}

internal fn Shelf.remove(edit self, index: Size) {
  require index < @count

  spec before = (old self).entries()

  claim never allocates
  claim identical(@entries(), before[..index] + before[index + 1..])

  @slots[index..@count].rotate_left(1)
  @count -= 1
}

// Whether the entries that had reached their lifetime are gone, and the others are one older.
internal spec fn Shelf.has_aged(self, before: [Entry<Item>], after: [Entry<Item>]) -> Bool {
  gone = before.size - after.size
  gone >= 0 and every i, entry in before {
    if entry.age == @lifetime {
      i < gone
    } else {
      i >= gone
        and identical(after[i - gone].items, entry.items)
        and after[i - gone].age == entry.age + 1
    }
  }
}

// Moves on by one unit of time, and forgets the entries that are then too old.
internal fn Shelf.advance(edit self) {
  spec before = (old self).entries()

  claim never allocates
  claim terminates
  claim @has_aged(before, @entries())

  while @count > 0 and @slots[0].age == @lifetime {
    invariant @count <= before.size and identical(@entries(), before[before.size - @count..])
    invariant every i in 0..before.size - @count { before[i].age == @lifetime }
    decreases @count

    @remove(0)
  }

  for index in 0..@count { @slots[index].age += 1 }
}
