# Notes

## Open questions about the spec
None.

## Rules that must always hold
README.md defines the terms. Claims and tests cite these rules by number.

1. A clean transmission comes back byte for byte, whether it's inverted or not, and whatever slip,
   inversion or false marker came before it. Senders are trusted, though: a crafted message may hide
   another, which is then delivered too, since the same bits could be a clean frame after a slip.
2. Nothing is delivered unless it passes its checksum, alone or combined.
3. One damaged marker doesn't end synchronization if the following marker arrives where expected.
4. A frame that's marked or due is never ignored, whatever it overlaps. So a due frame with a
   lightly damaged body needs no marker, at every hold and with no exception.
5. The repair counts are the numbers of bits that really were wrong or missing. For a combined
   message they're those of the newest frame alone, compared with the delivered message's frame,
   even if the newest was really a similar message's.
6. Nothing that the radio hears can crash the daemon, or make the decoder's memory grow, however
   many frames fail.
7. The bits on the air don't change, so that an updated end still understands an old one.
8. Holding frames never costs me a message. Whatever comes out at hold 0 comes out at every hold, on
   the same push, with the same bytes, polarity and repair counts.
9. A held frame goes into one message at most.
10. A phantom or a stray never pushes out a held frame.
11. No frame goes into a combined message that it doesn't fit.

## Other rules
- A message comes out with the push that completes its frame, and a failed frame isn't reported.
- Two frames in a row that aren't sighted end synchronization. The lock changes as a frame ends, and
  not at its marker, so a false marker in noise gives a lock for two frames' time.
- A frame that's repaired alone needn't fit its message, and doesn't use up its held copies.
- If exactly one frame's worth of zeros is inserted halfway through a body, each half may be
  repaired, and the message then comes out twice.
- If a body passes its checksum alone in both polarities, its marker decides. With no marker, the
  reading that needs fewer corrections is delivered, or on a tie the upright one.
- Repair counts include the marker. If the signal inverts between a marker and its body, the message
  has the body's polarity, and the marker's bits count as corrected. Bits that were sent before the
  decoder began count as filled.
- A message may be empty, and may hold any bytes. One that's too long is refused, not split. The
  relay logs such a line, sends the others, and then exits with 1. It prints a message's bytes as
  they are, so one that holds a newline looks like two.
- The relay sends each frame from 1 to 4 times in a row, and once unless it's told. It only logs
  ", 2 frames" and ", repeat" if it's given a hold, which may be 0. Any other number is a usage
  error.
- The relay stops, and exits with 1, as soon as its input or its output fails.
