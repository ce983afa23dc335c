type Step = add(u8) | remove(u8) | advance

test "a shelf agrees with a plain list of what was added, and when" (steps: List<Step>) {
  room = each(0, 1, 3)
  lifetime = each(0, 2)
  var shelf = Shelf<u8>.new(room, 2, lifetime, 7), added = List<(u8, Int)>(), now = 0
  for step in steps {
    match step {
      :add(item) => {
        shelf.add([item, 1])
        added.push((item, now))
      }
      :remove(index) => if not added.is_empty() {
        shelf.remove(index % added.size)
        added.remove(index % added.size)
      }
      :advance => {
        shelf.advance()
        now += 1
      }
    }

    added = added.last_items(room).filter(((_, at)) => now - at <= lifetime)
    expect shelf.entries() == added.map(((item, at)) => Entry { items: [item, 1], age: now - at })
  }
}
