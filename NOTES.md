# Notes

## Open questions about the spec
None.

## Rules that must always hold
1. A clean transmission comes back byte for byte, whether it's inverted or not, and whatever slip,
   inversion or false marker came before it. Senders are trusted, though: a crafted message may hide
   another, which is then delivered too, since the same bits could be a clean frame after a slip.
2. Nothing is delivered unless it passes its checksum, alone or combined.
3. One damaged marker doesn't end synchronization if the following marker arrives where expected.
4. A frame that's marked or due is never ignored, whatever it overlaps. So a due frame with a
   lightly damaged body needs no marker, at every hold and with no exception.
5. The repair counts are the numbers of bits that really were wrong or missing. For a combined
   message they're those of the newest frame alone, compared with the delivered message's frame,
   even if the newest was really a similar message's.
6. Nothing that the radio hears can crash the daemon, or make the decoder's memory grow, however
   many frames fail.
7. The bits on the air don't change, so that an updated end still understands an old one.
8. Holding frames never costs me a message. Whatever comes out at hold 0 comes out at every hold, on
   the same push, with the same bytes, polarity and repair counts.
9. A held frame goes into one message at most.
10. A phantom or a stray never pushes out a held frame.
11. No frame goes into a combined message that it doesn't fit.

## Other rules
- A message comes out with the push that completes its frame. If a slip has shortened the last frame
  of a transmission, that takes a few more pushes, and zeros will do. The relay takes the end of its
  input for silence.
- A frame is *sighted* if its marker is recognized or it gives a message, alone or combined. Two
  frames in a row that aren't sighted end synchronization. The lock changes as a frame ends, and not
  at its marker.
- A frame is *due* if one was sighted exactly one or two frames before it. One that's neither marked
  nor due is lost. So the first frame after a slip, or after a gap, needs its marker.
- Noise looks like a marker about once in a million bits, and the decoder then reports a lock for
  two frames' time. That can keep a real frame from being held, but never from being tried.
- A decoder's *hold*, from 0 to 3, is how many failed frames it keeps. Any other is refused as a bad
  hold, but a bad capacity is reported first.
- A *phantom* is a frame that's due, whose own marker isn't recognized, and that overlaps another.
  Either a marker is recognized, in either polarity, in some later 64 values that lie wholly inside
  it, or a frame was sighted that ended before it by less than one frame's time.
- A recognized marker's *clarity* is its number of right signs less its number of wrong ones, in its
  recognized polarity. A frame is a *stray* if its marker lies wholly inside an earlier frame whose
  own marker was recognized and is clearer. The earlier frame may be a stray too. A stray is still
  sighted.
- A *failed* frame is marked or due, can't be repaired alone, and has a body that isn't all zeros.
  It isn't reported. It's tried with every selection of the held frames, by adding up their
  confidences exactly. Each counts in its marker's polarity, or in either if that wasn't recognized.
- A frame *fits* a message if, for every four bytes in a row of the packet and its closing zero
  byte, the values with the wrong sign carry at most 3/8 of the total confidence, by size, of those
  bytes' 64 values. All zeros fit, and the marker doesn't count. A frame that's repaired alone
  needn't fit.
- A selection *passes* if it passes its checksum and every frame in it, the newest too, fits the
  message in the polarity in which it was added.
- If several selections pass, the reading that's delivered has the fewest corrections in the newest
  frame, then the fewest frames, then the most recent ones, then the newest frame upright. After
  that it has the held frames upright, the most recent first.
- Frames that gave a message are forgotten, and the others stay. If nothing passes, the failed frame
  is held, unless it's a phantom or a stray, and pushes out the oldest if there's no room. A held
  frame can be used by one that ends at most 16 frames' time after it did.
- Every message says how many frames made it, and whether it's a *repeat*: the same bytes as one of
  the last four deliveries, repeats included, made at most 16 frames' time before. Repeats are still
  delivered. If exactly one frame's worth of zeros is inserted halfway through a body, each half may
  be repaired, and the message then comes out twice.
- If a body passes its checksum alone in both polarities, its marker decides. With no marker, the
  reading that needs fewer corrections is delivered, or on a tie the upright one.
- Repair counts include the marker. If the signal inverts between a marker and its body, the message
  has the body's polarity, and the marker's bits count as corrected. Bits that were sent before the
  decoder began count as filled.
- A message may be empty, and may hold any bytes. One that's too long is refused, not split. The
  relay prints the bytes as they are, so a message that holds a newline looks like two.
- The relay sends each frame from 1 to 4 times in a row, and once unless it's told. It only logs
  ", 2 frames" and ", repeat" if it's given a hold, which may be 0. Any other number is a usage
  error.
- The relay stops, and exits with 1, as soon as its input or its output fails.
