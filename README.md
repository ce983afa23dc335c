# radiolink

Carries short messages over a radio link that fades, slips and inverts. It's a library for a C relay
daemon, which keeps the radio and pushes one confidence value for each received bit. The library
finds frame markers, works out the signal's polarity, repairs errors by Viterbi decoding, and
returns checked messages with repair counts. It has the matching encoder too.

## Try it
Build the library and the small relay, which uses standard input and output in place of a radio:

```sh
stet release radiolink.stet --lib c -o out
cc -O2 -iquote out hosts/c/relay.c out/libradiolink.a -pthread -o out/relay
```

Send a message, blank 150 of its bits, and invert the rest:

```sh
echo 'The bridge is out' | out/relay send 32 > out/air
{ head -c 200 out/air; head -c 150 /dev/zero; tail -c +351 out/air; } |
  LC_ALL=C tr '\144\234' '\234\144' | out/relay receive 32
```
```text
The bridge is out
  inverted, 0 bits corrected, 150 filled
```

## Call it from C
Both ends agree on a *capacity*, which is the size of the longest message, from 1 to 65,535 bytes. A
confidence is an `int8_t`: above zero for a 1, below zero for a 0, and zero for "no idea".

```c
#include <stdio.h>
#include "radiolink.h"

int main(void) {
  radiolink_DecoderOrProblem decoder = radiolink_Decoder_new(160);
  if (decoder.kind != radiolink_DecoderOrProblem_ok) return 1;

  radiolink_Bytes text = {(const uint8_t *)"namaste", 7};
  radiolink_BoolListOrProblem bits = radiolink_encode(text, 160);
  if (bits.kind != radiolink_BoolListOrProblem_ok) return 1;

  for (size_t i = 0; i < bits.ok.size; i++) {
    int8_t confidence = bits.ok.data[i] ? 90 : -90;  // This would come from the radio.
    radiolink_MessageOrNone got = radiolink_Decoder_push(&decoder.ok, confidence);
    if (!got.is_some) continue;
    fwrite(got.value.bytes.data, 1, got.value.bytes.size, stdout);
    printf(" (%d corrected)\n", (int)got.value.repairs.corrected);  // namaste (0 corrected)
    radiolink_drop_Message(&got.value);
  }

  radiolink_drop_BoolList(&bits.ok);
  radiolink_drop_Decoder(&decoder.ok);
}
```
Keep pushing while the radio is quiet. If it gives no values once a transmission has ended, push a
frame's worth of zeros, as hosts/c/relay.c does, or a last frame that has lost even one bit stays in
the decoder. Don't do that when values are only late, since zeros inside a frame are a slip.

`radiolink_Decoder_lock` says whether the decoder is `searching`, `locked`, or `coasting` past a
missed frame, and `radiolink_frame_size` gives the bits in a frame. Use each decoder from one thread
at a time. The generated header describes every call.

## On the air
A frame has 16 × capacity + 176 bits, however short its message is.

| Stage | What it does | File |
|-|-|-|
| Packet | A 2-byte length, the message, zeros up to the capacity, and a CRC-32, high bits first | packet.stet |
| Code | Rate 1/2, constraint length 7, generators 171 and 133, ended by a zero byte | convolution.stet, viterbi.stet |
| Interleaver | Whitens with PN9, writes columns of 16, and sends rows 0, 3, 6… modulo 16 | interleaver.stet |
| Marker | Puts the 64 bits 034776C7272895B0 in front | marker.stet, sync.stet |

A fade that the radio reports as zeros can take 7/16 of a frame's body. A slip or an inversion in
the middle of a frame loses that frame, but not the next. The checksum catches accidents, all but
about one in four billion, and not forgeries: whoever chooses the bytes of a message can hide
another in it.

Keep the capacity small, and pass on the radio's real confidences. These figures were measured by
hand, with steady noise that flips one bit in 18:

| Capacity | Frames that arrive | If every bit is given the same confidence |
|-|-|-|
| 32 | 99.9% | 82% |
| 160 | 99.4% | 40% |
| 4,096 | 89% | none |
| 65,535 | about 10% | none |

At a capacity of 160, one server core decodes about 15 million bits a second. Each marker costs up
to six decodings of a whole frame: two at once, and two for each frame that it makes due. So a
jammer that sends a marker every 25 bits slows that to about 200,000, and at the largest capacity to
about 500. A decoder takes at most 12 bytes for each bit of a frame, which is about 13 MB at the
largest capacity.

## What's proved
The proofs are about the Stet source, and take a frame to be what `encode` gives. They trust the
compiler, and a C caller that keeps to the header. proved.stet has the rules that span many pushes.

- A clean frame comes back byte for byte, inverted or not, however weak its confidences are and
  whatever the decoder heard before it.
- Clean frames that are sent back to back give those messages and no others, once each, in order and
  with no repairs, as long as no stretch that straddles a frame's start passes the checksum too.
  That ordinary messages meet that condition is only tested, and crafted ones can break it (see
  NOTES.md). What comes out of a gap between frames, or after the last one, isn't covered.
- A *legible* marker is recognized. It may have any 12 bits wrong, however confidently, and two
  missing bits count as one wrong one. If none is wrong, any 25 are enough.
- A frame with a legible marker and a *lightly damaged* body comes back as a clean one does. The body
  may have any nine bits missing, any four wrong, or a mix in which a wrong bit counts as two, as
  long as no wrong bit is more confident than any right one. confidence.stet has the general rule,
  which weighs each bit.
- A message is only delivered if its repaired packet passes its checksum. A packet with one damaged
  byte never passes.
- After a frame is sighted, one damaged frame doesn't end synchronization if the following marker is
  legible and arrives where expected.
- A frame that's due needs no marker if its body is lightly damaged. Another message can only come
  out instead if the body also passes its checksum in the wrong polarity, and that reading either
  needs no more corrections or has a recognized marker on its side.
- A message's repair counts are exactly the bits that arrived wrong, and as zero, compared with that
  message's frame.
- Every capacity from 1 to 65,535 is accepted, with any message that fits, and nothing else is.
  `frame_size` is the number of bits that `encode` gives.
- No input makes the library panic, and every push ends. Running out of memory still aborts.
- A decoder doesn't grow, since a push changes nothing in it but buffers of a fixed size.

## What's only tested
- The repair of heavier damage, such as the fades and noise above, and that noise is seldom taken
  for a marker. The vectorized Viterbi decoder and marker search are compared with plain versions.
- That the bits on the air are the format above. format.tests compares them with a plain encoder,
  and with frames that were recorded at capacities from 1 to 65,535.
- That a push frees its working memory, and keeps within the 12 bytes for each bit.
  hosts/c/memory.c counts the built library's memory after every push.
- The C callers. test/hosts.sh runs the relay up to the largest message, and hosts/c/soak.c, which
  sends thousands of frames through noise, fades, slips and inversions. test/leaks.sh runs both
  under Valgrind, to find leaks and misused memory.
- The examples on this page, which test/readme.sh runs as they're shown.
