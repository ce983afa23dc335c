// Wraps a message in a packet of fixed size, so that damage can be detected.
//
//   2 bytes         the message's size, high byte first
//   capacity bytes  the message, and then zeros
//   4 bytes         the CRC-32 of all that, high byte first

import crc

const header_size = 2
const checksum_size = 4

// How many more bytes a packet has than its capacity.
pub const overhead = header_size + checksum_size

// The largest size that the header can hold.
pub const max_capacity = 65_535

// The size in bytes of the longest message that a link can carry.
pub type Capacity = Int where 1 <= it <= max_capacity

pub fn pack(message: [u8], capacity: Capacity) -> List<u8> {
  require message.size <= capacity

  claim result.size == capacity + overhead
  claim carries(result, message)

  var packet = List<u8>()
  packet.put_be16(u16(message.size))
  packet.extend(message)
  packet.grow_to(header_size + capacity, 0)
  packet.put_be32(crc.crc32(0, packet))
  packet
}

// Returns the packet's message, or none if `pack` couldn't have made this packet.
pub fn unpack(packet: [u8]) -> List<u8>? {
  require packet.size >= overhead

  claim if result is some(message) { carries(packet, message) }
  claim every message: List<u8> {
    if carries(packet, message) { result == some(message) }
  }

  checksum_at = packet.size - checksum_size
  if packet.load_be32(checksum_at) != crc.crc32(0, packet[..checksum_at]) { return none }

  end = header_size + Int(packet.load_be16(0))
  if end > checksum_at or packet[end..checksum_at].any(byte => byte != 0) { return none }
  copy packet[header_size..end]
}

// Whether this is an intact packet that holds the message.
pub spec fn carries(packet: [u8], message: [u8]) -> Bool {
  packet.size >= message.size + 6
    and packet.load_be16(0) == message.size
    and packet[2..2 + message.size] == message
    and (every i in 2 + message.size..packet.size - 4 { packet[i] == 0 })
    and packet.load_be32(packet.size - 4) == crc.crc32_of(0, packet[..packet.size - 4])
}

// Damage to any one byte of a packet, in any of its bits, is always caught.
pub proof fn damaged_byte_is_refused(packet: [u8], at: Size, byte: u8) {
  require packet.size >= overhead, at < packet.size, byte != packet[at]
  require unpack(packet) is not none

  claim unpack(packet.with_item_at(at, byte)) is none

  contents = packet[..packet.size - checksum_size]
  if at < contents.size { crc.crc32_shows_change(0, contents, at, byte) }
}
