# Reviews

## 2027-01-09, of 13c9c1a
One bug was found, and it needs a fade and an unlucky message. No panic or growing memory was seen.

### Bug: some ordinary messages lose their own copy, with no noise and no pause
Send a message twice at a capacity of 195. Keep the marker and the first 2/5 of one copy's body, and
the marker and the last 2/5 of the other's:

```sh
echo 'Send 8 sacks' | out/relay send 195 > out/air
{ head -c 1356 out/air; head -c 1940 /dev/zero; head -c 64 out/air; head -c 1940 /dev/zero
  tail -c 1292 out/air; } | out/relay receive 195 1
```

**The right answer** is "Send 8 sacks", from 2 frames. README.md's table says that hold 1 is enough
for two copies with a pause of up to F − 64. Its only exception is noise that looks like a marker,
"about once in a million bits, which matters at the largest capacities", and there's no noise here.
"Send 5 sacks" does come out, and so does "Send 8 sacks" at a capacity of 196.

**The program** prints nothing, every time. It does the same with 100 zeros between the copies, and
holds 2 and 3 give the message. If the first copy keeps its last 2/5, and the second keeps its first
2/5 but has lost its marker, nothing comes out **at any hold**, though "Send 5 sacks" does at 1 to 3.

This message's clean frame passes for a marker at value 833, as well as at 0. At a few capacities
that's common. These are the shares of 20,000 random messages, of 1 to 30 letters, that have such a
second marker:

| Capacity | 32 | 160 | 195 | 256 | 449 | 512 | 706 |
|-|-|-|-|-|-|-|-|
| Messages | 0.01% | 0.13% | 16% | 0.09% | 11% | 1.2% | 16% |

"The bridge is out" is lost in both ways at 706, and "Send 24822 sacks of rice" is at 32. Half of 40
full messages had a second marker at 65,535. Clean copies still arrive, and in steady noise the bad
capacities did no worse than their neighbors.

The decoder keeps to the letter of NOTES.md here, so any cure has to reckon with its rules 7 and 11.

### Known gaps, for the owner to decide
README.md or NOTES.md admits each of these. The capacity is 32, and fronts and backs are those of
the ticket on pauses: the marker, and values 64 to 363 or 388 to 687.

1. **A similar message can take the place of a newer one, which is then lost.** Send the front of
   "Send 5 sacks", the back of "Send 8 sacks" at a third of the strength, and then its front. Holds 1
   and 3 give only "Send 5 sacks", not marked as a repeat. Without the first frame, they give "Send 8
   sacks". README.md warns of the late message, but not that it uses up a copy of the newer one.
2. **An old order can come out after its correction.** At hold 1, send the front of "Send 5 sacks",
   a clean one, a clean "Send 8 sacks", and that one's weak back. Out come 5, 8 and 5 again. The last
   is marked as a repeat, but the relay's standard output doesn't show that.
3. **A frame that needs only its marker is lost after a pause,** even of one bit, at every hold. In
   README.md's noise, a pause costs about 2 more messages in 100.
4. **A phantom that passes its checksum can be dropped.** At hold 1, send a front, 688 zeros and the
   back with no marker. Follow that with "Send rice", with its marker moved to values 200 to 263. It's
   lost, though it arrives after a clean frame. This is the open question in NOTES.md.
5. **A sender can hide a second message.** The line of ASCII in proved.tests makes the relay print
   32 bytes that nobody sent. The owner has already accepted this.

### What else was tried
All of it used the released C library or the relay, and found nothing more.
- A separate encoder and decoder, written in C after reading the notes and the code. They agreed with
  the library on 4,299 random nights at every hold, at nine capacities from 1 to 160. Those had fades,
  noise, ties, slips, inversions, pauses, lost and stray markers, and similar messages.
- Every pause up to two frames, and a sample up to 15, of zeros, hiss, static, a carrier and a
  preamble. None needed more than README.md's table, except for about one stray marker in a million
  bits of static.
- A fade of 7/16 at every place in the body, at capacities from 1 to 70.
- Unlike messages of unequal strength, which never combined.
- README.md's figures for noise. With real confidences they were close, though only 1 frame in 30
  arrived at 65,535. With equal confidences, short messages did better than it says.
- Memory at every hold and at capacities from 1 to 299, and four decoders on four threads.
- Four copies of the largest message and four frames of static, in under a second at every hold.
- Empty, binary and Nepali messages, confidences of -128, streams cut short at either end, bad
  arguments, a full disk and unreadable input.
