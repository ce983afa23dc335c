// Both ends of a link aren't updated at once, so the bits on the air mustn't drift. The recorded
// values here came from a separate encoder. If one has to change, older ends can't read this one.

import codec
import crc
import ./channel { Link, made }
import ./radiolink { Polarity }

// High bits go first.
fn bits_of(bytes: [u8]) -> List<Bool> {
  List.filled_by(8 * bytes.size, i => (bytes[i / 8] >> (7 - i % 8)) & 1 == 1)
}

fn bytes_of(bits: [Bool]) -> List<u8> {
  bits.chunks(8).map(chunk => {
    var byte = 0
    for bit in chunk { byte = 2 * byte + Int(bit) }
    u8(byte)
  })
}

// Builds a frame as README.md describes it, with none of the library's code or constants.
fn plain_encode(message: [u8], capacity: Size) -> List<Bool> {
  contents =
    concat([u16(message.size).be_bytes(), message]) + List.filled(capacity - message.size, u8(0))

  var register = 0, pn9 = 0x1ff, coded = List<Bool>()
  for bit in bits_of(concat([contents, crc.crc32(0, contents).be_bytes(), [0]])) {
    register = (register >> 1) | (Int(bit) << 6)
    for generator in [0o171, 0o133] {
      coded.push((u8(register & generator).count_ones() + pn9) % 2 == 1)
      pn9 = (pn9 >> 1) | (((pn9 ^ (pn9 >> 5)) & 1) << 8)
    }
  }

  var sent = bits_of([0x03, 0x47, 0x76, 0xc7, 0x27, 0x28, 0x95, 0xb0])
  for row in [0, 3, 6, 9, 12, 15, 2, 5, 8, 11, 14, 1, 4, 7, 10, 13] {
    for at in row..coded.size by 16 { sent.push(coded[at]) }
  }

  sent
}

test "any frame has the plain encoder's bits" (message: List<u8>, spare: u8) {
  capacity = max(message.size + spare, 1)
  expect radiolink.encode(message, capacity) == plain_encode(message, capacity)
}

const recorded_text = "पहिरोले बाटो बन्द छ"
const recorded_frame = """
  034776c7272895b0fcda0b3d1cbdb03fe1ee166de8730915d792e7038bd8c7072b17290e0774
  f528155f5a0ddb582ef8f37e0cbd3934849f51e69ae345fd2c53180ccac9fb49f8eecfca44c7
  cf36926fcb50a2765ec354e43108051637902dc4910810088c8ead8e2546cf9e2dca4130bc6a
  2f3ba97a1c826747de0ff87b859b7a1cc24573f7a4488002c6354575e4b9c0ee9ea502abeb41
  bb666ba703977b4dc376d60bbe3cd35c68bfa58a63019091c13d303959520332b27ed24df96a
  144ecbd86a8afc4838fb5b0818d5390c42011191d5b1c4a8d9f3fef848401ed28d53e78b7290
  4ce8fbc1ff0f70b36f14854f504bc256f36f439848aebc97381dd3d4a054a9700af837678fc0
  aafad06edac177c79a6b8d17f53b6f4004818e79afe96298c066564fda49bf2d42894dec1d98
  321b438513b2f61aa721884022323ab632c3e7caa4dd40fd6c712a367cf16e52099d1f783fed
  """

test "a recorded frame of capacity 160 is still what's sent, and is still understood" {
  bits = bits_of(codec.from_hex(recorded_frame.replace("\n", "")) else panic("not hex"))
  expect radiolink.encode(recorded_text, 160) == bits

  polarity = each(Polarity.all)
  expect Link { capacity: 160 }.deliveries(0, channel.clean(bits, polarity))
    == [(bits.size, made(recorded_text, polarity: polarity))]
}

// These reach the size's high byte, and more columns than the whitening's period.
test "frames from the smallest to the largest have their recorded checksums" {
  (capacity, size, checksum) = each(
    (1, 0, 0x0eca_f343),
    (1, 1, 0x3487_7aab),
    (160, 160, 0x0c12_ee31),
    (300, 257, 0xf70f_a6c0),
    (4096, 1000, 0x1cb7_fa60),
    (65_535, 65_535, 0x97d9_c77d),
  )
  message = List.filled_by(size, i => u8(i % 251))
  expect crc.crc32(0, bytes_of(radiolink.encode(message, capacity))) == checksum
}
