test "a window holds the end of its stream" (items: List<u8>) {
  size = each(1, 2, 5)
  var window = Window<u8>.new(size, 7), stream = List.filled(size, u8(7))
  for item in items {
    window.push(item)
    stream.push(item)
    expect window.items() == stream.last_items(size)
  }
}
