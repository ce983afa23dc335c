// Orders coded bits for the air. Viterbi decoding repairs scattered errors but not runs of them, so
// neighboring bits are sent far apart, and a fade only takes a few from each part of the message.
//
// The bits are written in columns of 16 and sent in rows. They're also whitened, or a packet's
// padding would be a long run of equal bits, in which a radio loses its clock and slips.

import ./confidence { Confidence, Polarity, Strength, is_clean, is_lightly_damaged, shortfalls }

part proofs/interleaver

const row_count = 16

// The PN9 sequence, from x^9 + x^5 + 1.
const whitening_period = 511
const whitening: [Bool; whitening_period] = pn9()

fn pn9() -> [Bool; whitening_period] {
  var bits = [true; whitening_period]
  for i in 9..whitening_period { bits[i] = bits[i - 9] != bits[i - 4] }
  bits
}

fn is_whitened(index: Size) -> Bool { whitening[index % whitening_period] }

// Returns where the coded bit with this index is sent. The rows go in the order 0, 3, 6 and so on,
// modulo 16. No other stride leaves the code stronger when a fade takes several rows in turn.
pub fn air_position(index: Size, column_count: Size) -> Size {
  require index < row_count * column_count <= 1 << 56

  turn = 11 * (index % row_count) % row_count  // 11 is the inverse of 3, modulo 16.
  turn * column_count + index / row_count
}

pub fn spread(coded: [Bool]) -> List<Bool> {
  require coded.size % row_count == 0

  claim result.size == coded.size
  claim every index in 0..coded.size {
    result[air_position(index, coded.size / row_count)] == (coded[index] != is_whitened(index))
  }

  var sent = List.filled(coded.size, false)
  for index, bit in coded {
    prove every done in 0..index {
      air_position(done, coded.size / row_count) != air_position(index, coded.size / row_count)
    } by {
      positions_differ(done, index, coded.size / row_count)
    }

    sent[air_position(index, coded.size / row_count)] = bit != is_whitened(index)
  }

  sent
}

// Undoes `spread` and the link's polarity, and returns a confidence for each coded bit.
pub fn gather<C: Confidence + Plain>(received: [C], polarity: Polarity) -> List<C> {
  require received.size % row_count == 0

  claim result.size == received.size

  List.filled_by(received.size, index => {
    value = received[air_position(index, received.size / row_count)]
    if is_whitened(index) == (polarity is :upright) { value.negated() } else { value }
  })
}

pub proof fn gather_undoes_spread(
  coded: [Bool],
  received: [any Confidence + Plain],
  polarity: Polarity,
) {
  require coded.size % row_count == 0
  require is_clean(received, spread(coded), polarity)

  claim is_clean(gather(received, polarity), coded, :upright)
}

pub proof fn gather_adds_no_damage(
  coded: [Bool],
  received: [any Confidence + Plain],
  polarity: Polarity,
  strength: Strength,
) {
  require coded.size % row_count == 0
  require is_lightly_damaged(received, spread(coded), polarity, strength)

  claim is_lightly_damaged(gather(received, polarity), coded, :upright, strength)

  gathered = shortfalls(gather(received, polarity), coded, :upright, strength)
  on_air = shortfalls(received, spread(coded), polarity, strength)
  gathering_adds_nothing(gathered, on_air, coded.size / row_count)
}
