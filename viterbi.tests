import random
import ./confidence { Sum }

data Survivor { cost: Int, bits: List<Int> }

// The textbook algorithm, which keeps each state's whole path and never rescales a cost. On a tie
// it keeps the path from the lower state, as `decode` does.
fn plain_decode(received: [any Confidence]) -> List<u8> {
  var survivors: List<Survivor?> = List.filled_by(64, _ => none)
  survivors[0] = Survivor { cost: 0, bits: [] }
  for pair in received.chunks(2) {
    var next: List<Survivor?> = List.filled_by(64, _ => none)
    for register in 0..128 {
      before = survivors[register / 2] else continue
      cost = before.cost
        + disagreement(pair[0].level(), register, [0, 1, 2, 3, 6])
        + disagreement(pair[1].level(), register, [0, 2, 3, 5, 6])
      if next[register % 64] is some(rival) and rival.cost <= cost { continue }
      next[register % 64] = Survivor { cost, bits: before.bits + [register % 2] }
    }

    survivors = next
  }

  best = survivors[0] else panic("state 0 can always be reached")
  List.filled_by(best.bits.size / 8 - 1, at => {
    var byte = 0
    for bit in best.bits[8 * at..8 * at + 8] { byte = 2 * byte + bit }
    u8(byte)
  })
}

fn disagreement(value: Level, register: Int, taps: [Int]) -> Int {
  is_one = taps.sum(tap => (register >> tap) % 2) % 2 == 1
  if is_one == (value > 0) { 0 } else { Int(value).abs() }
}

fn cleanly_received(data: [u8]) -> List<i8> {
  convolution.encode(data).map(bit => if bit { i8(100) } else { -100 })
}

type Bytes8 = List<[i8; 16]> where 1 <= it.size <= 8

test "any values decode as they do in the plain Viterbi decoder" (bytes: Bytes8) {
  received = bytes.flat_map(values => copy values[..])
  expect decode(received) == plain_decode(received)
}

test "noise that would overflow costs that weren't rebased decodes as in the plain decoder" {
  var rng = random.new(1)
  levels: List<i8> = each([-128, 127], [-1, 0, 1], List.filled_by(256, i => i8(i - 128)))
  received = List.filled_by(16 * 160, _ => levels[rng.below(levels.size)])
  expect decode(received) == plain_decode(received)
}

test "sums up to the largest that four frames can make decode as in the plain decoder" (seed: u32) {
  var rng = random.new(seed)
  totals: List<Int> = each([-512, 512], [-512, -1, 1, 512], List.filled_by(1025, i => i - 512))
  received = List.filled_by(16 * 8, _ => Sum { total: i16(totals[rng.below(totals.size)]) })
  expect decode(received) == plain_decode(received)
}

// Clean bits leave the other paths furthest behind, and so nearest to `unreachable`.
test "data comes back from the loudest sums" (data: List<u8>) {
  expect decode(convolution.encode(data).map(bit => Sum { total: if bit { 512 } else { -512 } }))
    == data
}

test "clean data comes back" (data: List<u8>) { expect decode(cleanly_received(data)) == data }

// The code's free distance is 10.
test "any four wrong bits are repaired" (data: [u8; 3], wrong: [u8; 4]) {
  var received = cleanly_received(data)
  for at in wrong { received[at % 64] *= -1 }
  expect decode(received) == data[..]
}

test "ten missing bits can be too many, so the proved limit is the best there is" {
  erased = cleanly_received([0x80]).map(value => min(value, 0))
  expect erased.count(value => value == 0) == 10 and decode(erased) == [0]
}

test "a few confident bits outvote many doubtful ones" {
  var received = cleanly_received("namaste")
  for at in 0..received.size by 3 { received[at] /= -50 }
  expect decode(received) == "namaste".bytes
}
