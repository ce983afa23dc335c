# Notes

## Open questions about the spec
- **Can someone who isn't trusted choose a message's bytes?** One message can be crafted, even in
  printable ASCII, so that the end of its frame is the start of another. If silence follows, both
  are delivered, against rule 1. With two crafted messages the hidden frame is whole, and the
  decoder can't refuse it, since the same bits could be a frame that came after a slip, which rule 4
  protects. proved.tests has an example of each. Senders are taken to be trusted. If they aren't,
  the daemon should put a keyed checksum in each message, and drop those that lack it. That needs no
  new format, and also stops forgeries from another radio.
- **Does the other end already have a format?** SPEC.md names no code, marker or checksum, and asks
  for a matching encoder, so the format is this library's own. It won't talk to other modems.
- **How long is a short message?** The caller chooses a capacity for the link, and both ends have to
  use the same one. Every frame of a link has the same size, so that the next marker's place is
  known even when a whole frame has faded. A short message therefore takes as long as a full one.
  Capacities up to 65,535 are accepted, but large ones work poorly: noise loses more frames, a
  jammer can outrun the decoder (see README.md), and the lock says little. At the largest, static
  alone shows as `locked` or `coasting` about half of the time, against 0.2% at 160. Should the
  limit be lower?
- **What is a confidence value?** It's taken to be a signed byte: above zero for a 1, below zero for
  a 0, and zero for "no idea".

## Rules that must always hold
1. A clean transmission comes back byte for byte, whether it's inverted or not.
2. A frame that fails its checksum is never delivered.
3. One damaged marker doesn't end synchronization if the following marker arrives where expected.
4. A slip, an inversion or a false marker never costs me a clean frame that comes after it.
5. The repair counts are the numbers of bits that really were wrong or missing.
6. Nothing that the radio hears can crash the daemon, or make the decoder's memory grow.
7. The bits on the air don't change, so that an updated end still understands an old one.

## Other rules
- A message comes out with the push that completes its frame. If a slip has shortened the last frame
  of a transmission, that takes a few more pushes, and zeros will do. The relay takes the end of its
  input for silence.
- A frame is *sighted* if its marker is recognized or its checksum passes. Two frames in a row that
  aren't sighted end synchronization. The lock changes as a frame ends, and not at its marker.
- A frame with an unrecognizable marker is lost unless one was sighted exactly one or two frames
  before it. So the first frame after a slip, or after a gap, needs its marker.
- Noise looks like a marker about once in a million bits, and the decoder then reports a lock for
  two frames' time. That never hides a real frame.
- A frame that can't be repaired is dropped without a report.
- Repeats aren't removed. If exactly one frame's worth of zeros is inserted halfway through a body,
  each half may be repaired, and the message then comes out twice.
- If a body passes its checksum in both polarities, its marker decides. With no marker, the reading
  that needs fewer corrections is delivered, or on a tie the upright one.
- Repair counts include the marker. If the signal inverts between a marker and its body, the message
  has the body's polarity, and the marker's bits count as corrected. Bits that were sent before the
  decoder began count as filled.
- A message may be empty, and may hold any bytes. One that's too long is refused, not split. The
  relay prints the bytes as they are, so a message that holds a newline looks like two.
- The relay stops, and exits with 1, as soon as its input or its output fails.
