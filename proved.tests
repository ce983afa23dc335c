// The proofs would say nothing if no real input could meet their conditions.

import ./channel

test "real frames meet the conditions of the proved rules" {
  polarity = each(Polarity.all)
  received = channel.clean(radiolink.encode("yak", 4), polarity)
  var decoder = Decoder.new(4)
  expect delivers_a_clean_frame(edit decoder, "yak", received, polarity)
  expect outlasts_a_damaged_marker(edit decoder, List.filled(received.size, i8(0)), received)
}
