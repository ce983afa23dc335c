// The proofs would say nothing if no real input could meet their conditions.

import random
import ./channel
import ./radiolink { Repairs }

test "real frames meet the conditions of the proved rules" {
  polarity = each(Polarity.all)
  received = channel.clean(radiolink.encode("yak", 4), polarity)
  var decoder = Decoder.new(4)
  expect delivers_a_clean_frame(edit decoder, "yak", received, polarity)
  expect outlasts_a_damaged_marker(edit decoder, List.filled(received.size, i8(0)), received)
}

test "so do frames with as much damage as is proved" (seed: u32, polarity: Polarity) {
  (corrected, filled) = each((0, 9), (1, 0), (2, 5), (4, 1))
  var rng = random.new(seed), received = channel.clean(radiolink.encode("yak", 4), polarity)

  // Damage does the most harm when it's close together in the code, and so in a few columns.
  column_count = (received.size - marker.size) / 16
  first = rng.below(column_count - 1)
  columns = List.filled_by(32, i => marker.size + i / 2 * column_count + first + i % 2)
  places = rng.sample(columns, corrected + filled)
  for at in places[..corrected] { received[at] *= -1 }
  for at in places[corrected..] { received[at] = 0 }

  var decoder = Decoder.new(4)
  expect repairs_a_damaged_frame(edit decoder, "yak", received, polarity, channel.strength)
    == Message { bytes: copy "yak".bytes, polarity, repairs: Repairs { corrected, filled } }

  received[..marker.size].fill(0)
  expect repairs_an_unmarked_frame(edit decoder, "yak", received, polarity, channel.strength)
    == Message {
      bytes: copy "yak".bytes,
      polarity,
      repairs: Repairs { corrected, filled: filled + 64 },
    }
}
