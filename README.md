# radiolink

This library carries short messages over a radio link that fades, drops or adds bits, and sometimes
inverts them. It's written in Stet, for a relay daemon in C that keeps the radio.

The sender turns each message into a *frame* of bits, which is a fixed 64-bit *marker* and then a
coded *body*. The receiver pushes the radio's *confidence* in each bit into a decoder. A confidence
is above zero for a 1, below zero for a 0, and zero for "no idea". The decoder finds the frames,
works out whether the signal is inverted, repairs errors by Viterbi decoding, and returns each
message that passes its checksum, with counts of the repairs. If a frame is sent more than once, the
decoder can also combine copies that are each too damaged to read.

## Try it
Build the library and the small relay, which uses standard input and output in place of a radio:

```sh
stet release radiolink.stet --lib c -o out
cc -O2 -iquote out hosts/c/relay.c out/libradiolink.a -pthread -o out/relay
```

Both ends are given a *capacity*, which is the size of the longest message, and here is 32 bytes.
Send a message, blank 150 of its bits, and invert the rest:

```sh
echo 'The bridge is out' | out/relay send 32 > out/air
{ head -c 200 out/air; head -c 150 /dev/zero; tail -c +351 out/air; } |
  LC_ALL=C tr '\144\234' '\234\144' | out/relay receive 32
```
```text
The bridge is out
  inverted, 0 bits corrected, 150 filled
```

Now send it twice, and blank too much of each copy. The receiver's second number is its *hold*,
which is how many unreadable frames it keeps. With a hold of 1, it adds the first copy to the
second:

```sh
echo 'The bridge is out' | out/relay send 32 2 > out/air
{ head -c 364 out/air; head -c 324 /dev/zero; head -c 64 out/air; head -c 324 /dev/zero
  tail -c 300 out/air; } | out/relay receive 32 1
```
```text
The bridge is out
  upright, 0 bits corrected, 324 filled, 2 frames
```

## Set up a link
Start with the smallest capacity that takes your longest message, two copies of each frame, and a
hold of 1. The figures on this page were measured by hand, with simulated noise.

### The capacity
Both ends need the same capacity, from 1 to 65,535 bytes. A frame has 16 × capacity + 176 bits,
however short its message is, and a longer frame is lost more often. Pass on the radio's real
confidences too. This is how many single frames arrive, in steady noise that flips one bit in 18:

| Capacity | With real confidences | If every bit is given the same confidence |
|-|-|-|
| 32 | 99.9% | 80% |
| 160 | 99.5% | 37% |
| 4,096 | 88% | none |
| 65,535 | 15% | none |

Those messages filled their frames. Shorter ones do better in the last column.

### The copies and the hold
Send each frame from one to four times. The hold can be from 0 to 3, and should be at least one less
than the number of copies, so that all of them can be combined. This is how many short messages
arrive at a capacity of 160, with no pause between frames:

| Copies | Hold | One bit in 18 flipped | Two bits in 15 | One bit in five |
|-|-|-|-|-|
| 1 | 0 | 99.5% | 0.5% | none |
| 2 | 0 | over 99.9% | 1% | none |
| 2 | 1 | over 99.9% | 99% | 11% |
| 3 | 2 or 3 | over 99.9% | over 99.9% | 92% |
| 4 | 3 | over 99.9% | over 99.9% | 98% |

A hold never loses a message that would have arrived without one. It does take more memory and time,
and it lets messages mix, as "What can still go wrong" describes.

Every copy that can be read is delivered, so a message may come out more than once. It's marked as a
*repeat* if it has the same bytes as one of the last four deliveries, repeats included, made at most
16 frames' time before.

### Pauses between copies
Send the copies back to back if you can. **A pause is safe if it's at least 64 bits shorter than a
frame,** whatever the radio gives for it, short of a marker. A longer one can be taken for damaged
frames, and each of those needs a place in the hold. This is the hold that two copies need, if a
frame has F bits:

| Pause, in bits | That at a capacity of 32 | If it's zeros | If it's static |
|-|-|-|-|
| Up to F − 64 | Up to 624 | 1 | 1 |
| F − 63 to F − 1 | 625 to 687 | 2 | 2 |
| F to 2F − 64 | 688 to 1,312 | 1 | 2 |
| 2F − 63 to 2F − 1 | 1,313 to 1,375 | 2 | 3 |
| 2F to 15F | 1,376 to 10,320 | 1 | 3 |

After a longer pause, the first copy has been forgotten.

A copy that follows a pause needs its marker, unless the pause is exactly one frame long. So with
100 zeros after each of two copies, in noise that flips two bits in 15, about 97% of messages arrive
at hold 1, and not 99%.

## What can still go wrong
### At any hold
**Too much damage loses a frame.** A fade that the radio reports as zeros can take 7/16 of a frame's
body. A *slip*, in which bits are dropped or added, loses the frame that it's in the middle of, and
so does an inversion. Neither loses the next frame, though after a slip that needs its marker.

**The checksum catches accidents, and not forgeries.** It misses about one bad decoding in four
billion. Whoever chooses the bytes of a message can hide another in it, and both are delivered.

**A jammer can slow the decoder down,** since every marker costs decodings of a whole frame. At a
capacity of 160, one server core decodes 15 million bits a second or more. If someone sends a marker
every 25 bits, that can fall to about 200,000 at hold 0, and much further at a larger capacity or
hold. "Memory and speed" has the figures.

### With a hold
**Similar messages can mix,** since frames have no serial number, and a frame may pass for a copy of
a message that's nearly its own. Either one may then come out, late or again, with counts from the
other's frame, and it uses up the other's copy. "Send 10 sacks" may come out when "Send 67 sacks"
has just been lost. In noise that flips two bits in 15, that happened to about 1 pair in 150 that
differed in one byte, and to none of 30,000 that differed in eight. With the first half of one such
order and a weaker second half of another, at a capacity of 32, it happened to about 1 pair in 20.

**Messages that hold their own CRC-32 can mix into one that nobody sent.** That takes a record
that's followed by its CRC-32, low byte first, and two messages that differ in the record and
somewhere else too. "Ward 1: send 5 sacks" and "Ward 2: send 8 sacks" can give "Ward 1: send 8
sacks", and the record's CRC-32 is then right too. The checksum's usual odds don't hold for such
messages. These figures are for orders like those, at a capacity of 160 and hold 1:

| Copies of each | Bits flipped | Pairs | Messages that nobody sent | That's 1 pair in |
|-|-|-|-|-|
| 1 | 13% | 1,500,000 | 93 | 16,000 |
| 2 | 11% | 600,000 | 22 | 27,000 |
| 3 | 13% | 350,000 | 17 | 21,000 |

**A frame that's nearly all zeros can bring out an old message.** Its few values may by chance be
enough for a held copy that was only just unreadable, whose message then comes out late or again.

**Some real copies aren't combined.** The test that keeps different messages apart also turns away
some copies in the worst noise. With three copies at hold 3, and one bit in five flipped, about 275
of 300 messages arrive, where the checksum alone would let through 10 to 15 more.

**Some real copies aren't held,** because the decoder can't tell them from frames that were never
sent. Such a copy is still tried, alone and with the held frames, but it's no help to a later one.
That happens in two cases:
- The copy has lost its marker, and either overlaps a frame that the decoder has found or has a
  marker in its own bits.
- The copy's marker lies wholly inside a frame with a clearer one, as it can if a slip has taken 64
  bits or more from the frame before.

**A false marker can push out a held copy.** Noise looks like a marker about once in a million bits,
which matters at the largest capacities. A message's own bits can too, with no noise at all. About 1
short message in 800 has such a marker at a capacity of 160, but 1 in 6 at a few capacities, such as
195 and 706. The frame that it seems to begin may be held if the false marker is at least as clear
as that of the frame that it's in, if that marker was lost, or if it isn't wholly inside a frame.

Any false marker also makes the decoder expect two more frames. In a long pause of static those are
held, so a copy with a false marker in it can need more places than the table of pauses gives, or
than hold 3 has.

## Call it from C
This program encodes a message, and pushes its bits into a decoder. A confidence is an `int8_t`.
After the build above, save it as example.c, and compile it as the relay was.

```c
#include <stdio.h>
#include "radiolink.h"

int main(void) {
  radiolink_DecoderOrProblem decoder = radiolink_Decoder_new(160);
  if (decoder.kind != radiolink_DecoderOrProblem_ok) return 1;

  radiolink_Bytes text = {(const uint8_t *)"namaste", 7};
  radiolink_BoolListOrProblem bits = radiolink_encode(text, 160);
  if (bits.kind != radiolink_BoolListOrProblem_ok) return 1;

  for (size_t i = 0; i < bits.ok.size; i++) {
    int8_t confidence = bits.ok.data[i] ? 90 : -90;  // This would come from the radio.
    radiolink_MessageOrNone got = radiolink_Decoder_push(&decoder.ok, confidence);
    if (!got.is_some) continue;
    fwrite(got.value.bytes.data, 1, got.value.bytes.size, stdout);
    printf(" (%d corrected)\n", (int)got.value.repairs.corrected);  // namaste (0 corrected)
    radiolink_drop_Message(&got.value);
  }

  radiolink_drop_BoolList(&bits.ok);
  radiolink_drop_Decoder(&decoder.ok);
}
```
Keep pushing while the radio is quiet. If it gives no values once a transmission has ended, push a
frame's worth of zeros, as hosts/c/relay.c does, or a last frame that has lost even one bit stays in
the decoder. Don't do that when values are only late, since zeros inside a frame are a slip.

`radiolink_Decoder_new` means hold 0, and `radiolink_Decoder_with_hold(capacity, hold)` takes any
hold. A message's `frame_count` says how many frames made it, and `is_repeat` says whether it's a
repeat. Its *polarity*, which is upright or inverted, and its repair counts are those of the newest
frame alone.

`radiolink_Decoder_lock` says whether the decoder is `searching`, `locked`, or `coasting` past a
missed frame, and `radiolink_frame_size` gives the bits in a frame. Use each decoder from one thread
at a time. The generated header describes every call.

## How the decoder works
After each push, the decoder looks at the last frame's worth of values. The code, the tests and
NOTES.md all use the terms below.

1. The frame is *marked* if its marker is recognized, in either polarity. It's *sighted* if it's
   marked or gives a message, alone or combined. It's *due* if a frame was sighted exactly one or
   two frames before it. A frame that's neither marked nor due is lost.
2. A frame that's marked or due is tried alone. It has *failed* if it can't be repaired alone and
   its body isn't all zeros.
3. A failed frame is tried with every *selection* of the held frames, by adding up their confidences
   exactly. Each counts in its marker's polarity, or in either if it isn't marked.
4. A selection *passes* if its sum passes the checksum, and each of its frames, the newest too,
   *fits* the message in the polarity in which it was added. A frame fits if, for every four bytes
   in a row of the packet and its closing zero byte, the values with the wrong sign carry at most
   3/8 of the confidence of those bytes' 64 values, by size. So zeros fit, and the marker doesn't
   count. That keeps a strong frame from outvoting a different one, or hiss.
5. Of the selections that pass, the *best* is delivered, and its held frames are forgotten. It has
   the fewest corrections in the newest frame, then the fewest frames, then the most recent ones,
   and then the newest upright. Any tie that's left goes to upright held frames, most recent first.
6. If none passes, the failed frame is held, unless it's a phantom or a stray. It pushes out the
   oldest if there's no room, and can be used by a frame that ends at most 16 frames' time after it.

A *phantom* is a frame that's due, isn't marked, and overlaps another, as the start of a pause does.
It overlaps if a marker is recognized in some later 64 values that lie wholly inside it, or if a
frame was sighted that ended less than one frame's time before it did.

A recognized marker's *clarity* is its number of right signs less its number of wrong ones, in the
polarity in which it's recognized. A frame is a *stray* if its marker lies wholly inside an earlier
marked frame whose own marker is clearer, even if that frame is a stray too.

### On the air
| Stage | What it does | File |
|-|-|-|
| Packet | A 2-byte length, the message, zeros up to the capacity, and a CRC-32, high bits first | packet.stet |
| Code | Rate 1/2, constraint length 7, generators 171 and 133, ended by a zero byte | convolution.stet, viterbi.stet |
| Interleaver | Whitens with PN9, writes columns of 16, and sends rows 0, 3, 6… modulo 16 | interleaver.stet |
| Marker | Puts the 64 bits 034776C7272895B0 in front | marker.stet, sync.stet |

### Memory and speed
Each marker causes up to three frames to be tried, which are its own and the two that it makes due.

| Hold | 0 | 1 | 2 | 3 |
|-|-|-|-|-|
| Most memory, in bytes for each bit of a frame | 12 | 16 | 17 | 18 |
| That at a capacity of 160 | 33 KB | 44 KB | 47 KB | 49 KB |
| That at 65,535 | 13 MB | 17 MB | 18 MB | 19 MB |
| Most decodings of one frame | 2 | 6 | 18 | 54 |
| Worst odds that a bad frame passes a checksum, 1 in | 2 billion | 700 million | 240 million | 80 million |
| Most decodings that one marker causes | 6 | 16 | 46 | 136 |
| Bits a second with a jammer, at a capacity of 160 | 200,000 | 75,000 | 26,000 | 9,000 |
| That at 65,535 | 500 | 190 | 65 | 22 |

The last two rows are for a jammer that sends a marker every 25 bits, and are worked out from the
most decodings. At holds 1 to 3 they're on the low side, since the frames that it leaves held are
marked, and are only tried in one polarity. At the largest capacity and hold, one push can take
about a second.

## What's proved
`stet prove` checks these rules for every input. The proofs are about the Stet source, and take a
frame to be what `encode` gives. They trust the compiler, and a C caller that keeps to the header.
The claims on `Decoder.push` in radiolink.stet are the rules for one push, and proved.stet has those
that span many. Each rule is for every hold, unless it says otherwise.

**Getting a message through**
- A frame is *clean* if every bit arrives with the right sign, or every bit inverted. It comes back
  byte for byte, however weak its confidences are and whatever the decoder heard before it.
- A *legible* marker is recognized. It may have any 12 bits wrong, however confidently, and two
  missing bits count as one wrong one. If none is wrong, any 25 are enough.
- A frame with a legible marker and a *lightly damaged* body comes back as a clean one does. The
  body may have any nine bits missing, any four wrong, or a mix in which a wrong bit counts as two,
  as long as no wrong bit is more confident than any right one. confidence.stet has the general
  rule, which weighs each bit.
- After a frame is sighted, one damaged frame doesn't end synchronization if the following marker is
  legible and arrives where expected.
- A frame that's due needs no marker if its body is lightly damaged. If the body passes its checksum
  in the wrong polarity too, that reading may come out instead, but only if it needs no more
  corrections or a recognized marker backs it.

**What comes out**
- A message is only delivered if its repaired packet passes its checksum, alone or combined. A
  packet that's left with one wrong byte never passes.
- A message's repair counts are exactly the bits that arrived wrong, and as zero, in its newest
  frame, compared with that message's frame.
- At hold 0, clean frames that are sent back to back give those messages and no others, once each,
  in order and with no repairs. That's as long as no stretch across a frame's start passes the
  checksum too. It's only tested that ordinary messages have no such stretch, and crafted ones can
  (see NOTES.md). What comes out of a gap between frames, or after the last one, isn't covered.

**Holding and combining**
- Whatever comes out at hold 0 comes out at every hold, on the same push, with the same bytes,
  polarity and repair counts.
- A frame that's marked or due is never ignored, whatever it overlaps. It's tried alone, and if it
  has failed, with every selection of the held frames, in each polarity that their markers allow.
  The confidences are added exactly.
- If any selection passes, the best is delivered. It may be a similar message, as described above.
  The last tie, on the held frames' polarities, is only tested.
- No frame goes into a combined message that it doesn't fit, as `fits` in frame.stet measures that.
  A frame with no wrong sign in its body always fits. The rest of that measure is only tested.
- A failed frame that gives no message is held, if there's a hold, unless it's a phantom or a stray.
  A phantom or a stray never pushes out a held frame.
- A held frame goes into one message at most. Until then it stays for 16 frames' time and no longer,
  unless a newer failed frame needs the room.
- From a sighted frame until the next one ends, a pause that's at least 64 bits shorter than a frame
  pushes out no held frame, though one may go into a message. That needs the next frame's marker to
  be recognized, and nothing to have been held already for over 14 frames' time. Any marker between
  the two frames' own has to be wholly inside the first, and less clear than that one's own.

These rules don't promise that two damaged copies give their message, or that a combined message was
really sent. "What can still go wrong" has the cases.

**Limits and crashes**
- Every capacity from 1 to 65,535 is accepted, with any message up to that size and any hold from 0
  to 3, and nothing else is. A bad capacity is reported before a bad hold. `frame_size` is the
  number of bits that `encode` gives.
- No input makes the library panic, and every push ends. Running out of memory still aborts.
- A decoder doesn't grow, since a push changes nothing in it but buffers of a fixed size.

## What's only tested
`stet test --scripts` runs all of the tests. These things are tested, but not proved:
- The repair of heavier damage, such as the fades and noise above, and that noise is seldom taken
  for a marker. The vectorized Viterbi decoder and marker search are compared with plain versions.
- Which messages are marked as repeats, and how much damage combining repairs. model.tests compares
  the whole decoder with a plain one at every hold.
- That `fits` weighs any four bytes in a row, and allows just 3/8. frame.tests tries its edges, and
  model.tests has a plain version. fit.tests draws hiss and unlike messages that mustn't fit.
- The holds that longer pauses need, which pauses.tests tries at each end of the table's rows.
- Some of the cases in "What can still go wrong", which limits.tests pins down.
- That the bits on the air are the format above. format.tests compares them with a plain encoder,
  and with frames that were recorded at capacities from 1 to 65,535.
- That a push frees its working memory, and keeps within its hold's bytes for each bit.
  hosts/c/memory.c counts the built library's memory after every push.
- The C callers. test/hosts.sh runs the relay up to the largest message, and hosts/c/soak.c, which
  sends thousands of frames through noise, fades, slips and inversions. test/leaks.sh runs both
  under Valgrind, to find leaks and misused memory.
- The examples on this page, which test/readme.sh runs as they're shown.
