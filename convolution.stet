// The convolutional code of CCSDS and Voyager: rate 1/2, constraint length 7, generators 171 and
// 133 in octal. Each data bit is shifted into a register of seven, which then gives two coded bits.
// A byte of zeros follows the data, to bring the register back to where it began.

// The last seven data bits. The newest is the lowest.
pub type Register = u8 where it < 128

// The generators, with their bits reversed to match the register.
const first_taps: u8 = 0b100_1111
const second_taps: u8 = 0b110_1101

pub fn first_output(register: Register) -> Bool { has_odd_ones(register & first_taps) }
pub fn second_output(register: Register) -> Bool { has_odd_ones(register & second_taps) }

fn has_odd_ones(bits: u8) -> Bool {
  nibble = bits ^ (bits >> 4)
  pair = nibble ^ (nibble >> 2)
  (pair ^ (pair >> 1)) & 1 == 1
}

// Returns 16 coded bits for each byte of data, and 16 more for the zeros that follow.
pub fn encode(data: [u8]) -> List<Bool> {
  claim result.size == 16 * (data.size + 1)
  claim every step in 0..8 * (data.size + 1) {
    result[2 * step] == first_output(register_at(data, step))
      and result[2 * step + 1] == second_output(register_at(data, step))
  }

  var coded = List.filled(16 * (data.size + 1), false)
  for step in 0..8 * (data.size + 1) {
    register = register_at(data, step)
    coded[2 * step] = first_output(register)
    coded[2 * step + 1] = second_output(register)
  }

  coded
}

// Returns the register just after the data's bit number `step` went in. High bits go first.
pub fn register_at(data: [u8], step: Size) -> Register {
  two_bytes = (u16(byte_at(data, step / 8 - 1)) << 8) | u16(byte_at(data, step / 8))
  u8((two_bytes >> (7 - step % 8)) & 127)
}

// The data has zeros before and after it.
pub fn byte_at(data: [u8], index: Int) -> u8 {
  if 0 <= index < data.size { data[index] } else { 0 }
}
