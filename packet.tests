test "a packet has its size, its message, zeros and the checksum that zlib gives" {
  expect pack("hi", 3) == [0, 2, 'h', 'i', 0, 0x9e, 0xd0, 0x75, 0xe0]
}

test "unpacking undoes packing" (message: List<u8>, spare: u8) {
  expect unpack(pack(message, max(message.size + spare, 1))) == message
}

test "a packet with any one or two bits wrong is refused" {
  intact = pack("rice", 6)
  for first in 0..8 * intact.size {
    for second in first..8 * intact.size {
      var packet = copy intact
      packet[first / 8] ^= u8(1) << (first % 8)
      if second != first { packet[second / 8] ^= u8(1) << (second % 8) }
      expect unpack(packet) is none
    }
  }
}

fn with_checksum(contents: [u8]) -> List<u8> {
  concat([contents, crc.crc32(0, contents).be_bytes()])
}

test "a right checksum doesn't excuse an impossible size or padding" {
  expect unpack(with_checksum([0, 2, 7, 8])) == some([7, 8])
  expect unpack(with_checksum([0, 3, 7, 8])) is none
  expect unpack(with_checksum([0, 1, 7, 8])) is none
}
