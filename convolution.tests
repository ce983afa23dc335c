fn digits(bits: [Bool]) -> Text {
  bits.map(bit => if bit { "1" } else { "0" }).join("")
}

test "a single 1 gives the two generators, interleaved" {
  // 171 and 133 in octal are 1111001 and 1011011.
  expect digits(encode([0x80])) == "11101111000111" + "0".repeat(18)
}

test "the encoder matches the textbook's delay line" (data: List<u8>) {
  var delayed = [0; 7], expected = List<Bool>()
  for byte in data + [0] {
    for shift in reverse 0..8 {
      for tap in reverse 1..7 { delayed[tap] = delayed[tap - 1] }
      delayed[0] = Int(byte >> shift) % 2
      expected.push([0, 1, 2, 3, 6].sum(tap => delayed[tap]) % 2 == 1)
      expected.push([0, 2, 3, 5, 6].sum(tap => delayed[tap]) % 2 == 1)
    }
  }

  expect encode(data) == expected
}
