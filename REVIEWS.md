# Reviews

## 2027-01-09, again, of 1663b9a
Two bugs were found, and both need a hold. The decoder keeps to the letter of NOTES.md's rules for
combining in each, so a cure may have to change those. The bug in the review below is still there.

### Bug 1: two messages can combine into a third that nobody sent
It takes messages that hold a record with its own CRC-32, low byte first, as gzip and Ethernet store
theirs. They have to differ in that record and somewhere else too. Nothing here is crafted. Send 5
sacks to ward 1 and 8 to ward 2, through README.md's noise that flips two bits in 15:

```sh
python3 - <<'END' | out/relay receive 160 1
import random, subprocess, sys, zlib
def line(ward, order): return ward + order + zlib.crc32(order).to_bytes(4, "little") + b"\n"
lines = line(b"Ward 1: ", b"send 5 sacks") + line(b"Ward 2: ", b"send 8 sacks")
air = subprocess.check_output(["out/relay", "send", "160"], input=lines)
random.seed(452)
noisy = [round((20 if bit == 100 else -20) + random.gauss(0, 18)) for bit in air]
sys.stdout.buffer.write(bytes(value & 255 for value in noisy))
END
```

**The right answer** is nothing, or one of the two. A message "may hold any bytes", and README.md
says that similar ones may "give either one". Its worst odds that a bad frame passes a checksum at
hold 1 are 1 in 700 million.

**The program** prints "Ward 1: send 8 sacks", from 2 frames, and not as a repeat. The record's own
CRC-32 is right too, so the daemon can't catch it. These are the counts for random wards and orders,
at a capacity of 160:

| Copies of each | Bits flipped | Hold | The record's CRC-32 | Pairs | Messages that nobody sent |
|-|-|-|-|-|-|
| 1 | 13% | 1 | Low byte first | 100,000 | 38 |
| 2 | 11% | 1 | Low byte first | 100,000 | 62 |
| 3 | 13% | 1 | Low byte first | 50,000 | 26 |
| 1 | 13% | 0 | Low byte first | 100,000 | 0 |
| 1 | 13% | 1 | High byte first | 100,000 | 0 |

Messages of two such records do it too. Plain text never did.

### Bug 2: an old message comes out again on hiss, or in place of an unlike one
README.md only warns of this for *similar* messages, and the review below says that unlike ones
never combined. They do, if the held copy only just failed. Send a warning twice, with a fade over
its first copy. Follow it with four clean copies of the all-clear, and then an idle radio's hiss:

```sh
echo 'The bridge is out' | out/relay send 32 > out/old
{ head -c 368 out/old; head -c 320 /dev/zero; cat out/old
  echo 'All clear, come up' | out/relay send 32 4
  printf '\003\375%.0s' $(seq 344); } | out/relay receive 32 1
```

**The right answer** is the warning and then the all-clears, as at hold 0. Nothing was sent after
them, no two messages are similar, and the link never inverted a bit.

**The program** ends with "The bridge is out" again, after the all-clears, at holds 1 to 3. It's
"inverted, 339 bits corrected, 0 filled, 2 frames", and **isn't marked as a repeat**, so it looks
like news.

A weaker message can do what the hiss did, and is then lost:

```sh
echo 'We need a doctor' | out/relay send 32 | LC_ALL=C tr '\144\234' '\041\337' > out/weak
{ head -c 80 out/old; head -c 320 /dev/zero; tail -c 288 out/old; cat out/old
  head -c 64 out/weak; head -c 324 /dev/zero; tail -c 300 out/weak
  head -c 364 out/weak; head -c 324 /dev/zero; } | out/relay receive 32 1
```

**The right answer** is each message once. That's what comes out if the faded first copy is left
out. **The program** prints "The bridge is out" twice, and never "We need a doctor".

Both are common in noise. At a capacity of 160 and hold 1, I took nights on which a message's first
copy failed and its second was clean. Hiss came next, or else two copies of an unlike message, each
with 45% of its body, which together were enough:

| The first copy's damage | Nights | Out again on hiss | The unlike message is lost |
|-|-|-|-|
| Noise that flips 11%, with real confidences | About 1,900 | 13% | 11% at equal strength |
| Noise that flips 1 bit in 18, with equal confidences | About 600 | 16% | 22% at equal strength |
| A fade of about half the body | About 850 | 0.1% | 1.5% at 30% of the strength |

### What else was tried
All of it used the released C library, and found nothing more.
- 60,000 runs of four similar orders in plain text, at hold 3, some without markers. All of the
  40,000 combined messages had really been sent.
- Clean frames at every capacity up to 600, at holds 0 and 3, with gaps of zeros, hiss, a carrier or
  a tone, which the proofs don't cover. The messages were empty, all zeros, all ones or repeated
  letters. Each came out once, on the right push, and nothing else did.
- 20,000 decoders that were made on one thread, moved, fed on a second and freed on a third. Memory
  stayed flat. A fork and a 32 KB stack were fine too.
- More than 2^32 pushes into one decoder, and then two copies, which still combined.
- A null pointer for an empty message, 64-bit capacities and holds, strict C99, C++ and static
  linking.

## 2027-01-09, of 13c9c1a
One bug was found, and it needs a fade and an unlucky message. No panic or growing memory was seen.

### Bug: some ordinary messages lose their own copy, with no noise and no pause
Send a message twice at a capacity of 195. Keep the marker and the first 2/5 of one copy's body, and
the marker and the last 2/5 of the other's:

```sh
echo 'Send 8 sacks' | out/relay send 195 > out/air
{ head -c 1356 out/air; head -c 1940 /dev/zero; head -c 64 out/air; head -c 1940 /dev/zero
  tail -c 1292 out/air; } | out/relay receive 195 1
```

**The right answer** is "Send 8 sacks", from 2 frames. README.md's table says that hold 1 is enough
for two copies with a pause of up to F − 64. Its only exception is noise that looks like a marker,
"about once in a million bits, which matters at the largest capacities", and there's no noise here.
"Send 5 sacks" does come out, and so does "Send 8 sacks" at a capacity of 196.

**The program** prints nothing, every time. It does the same with 100 zeros between the copies, and
holds 2 and 3 give the message. If the first copy keeps its last 2/5, and the second keeps its first
2/5 but has lost its marker, nothing comes out **at any hold**, though "Send 5 sacks" does at 1 to 3.

This message's clean frame passes for a marker at value 833, as well as at 0. At a few capacities
that's common. These are the shares of 20,000 random messages, of 1 to 30 letters, that have such a
second marker:

| Capacity | 32 | 160 | 195 | 256 | 449 | 512 | 706 |
|-|-|-|-|-|-|-|-|
| Messages | 0.01% | 0.13% | 16% | 0.09% | 11% | 1.2% | 16% |

"The bridge is out" is lost in both ways at 706, and "Send 24822 sacks of rice" is at 32. Half of 40
full messages had a second marker at 65,535. Clean copies still arrive, and in steady noise the bad
capacities did no worse than their neighbors.

The decoder keeps to the letter of NOTES.md here, so any cure has to reckon with its rules 7 and 11.

### Known gaps, for the owner to decide
README.md or NOTES.md admits each of these. The capacity is 32, and fronts and backs are those of
the ticket on pauses: the marker, and values 64 to 363 or 388 to 687.

1. **A similar message can take the place of a newer one, which is then lost.** Send the front of
   "Send 5 sacks", the back of "Send 8 sacks" at a third of the strength, and then its front. Holds 1
   and 3 give only "Send 5 sacks", not marked as a repeat. Without the first frame, they give "Send 8
   sacks". README.md warns of the late message, but not that it uses up a copy of the newer one.
2. **An old order can come out after its correction.** At hold 1, send the front of "Send 5 sacks",
   a clean one, a clean "Send 8 sacks", and that one's weak back. Out come 5, 8 and 5 again. The last
   is marked as a repeat, but the relay's standard output doesn't show that.
3. **A frame that needs only its marker is lost after a pause,** even of one bit, at every hold. In
   README.md's noise, a pause costs about 2 more messages in 100.
4. **A phantom that passes its checksum can be dropped.** At hold 1, send a front, 688 zeros and the
   back with no marker. Follow that with "Send rice", with its marker moved to values 200 to 263. It's
   lost, though it arrives after a clean frame. This is the open question in NOTES.md.
5. **A sender can hide a second message.** The line of ASCII in proved.tests makes the relay print
   32 bytes that nobody sent. The owner has already accepted this.

### What else was tried
All of it used the released C library or the relay, and found nothing more.
- A separate encoder and decoder, written in C after reading the notes and the code. They agreed with
  the library on 4,299 random nights at every hold, at nine capacities from 1 to 160. Those had fades,
  noise, ties, slips, inversions, pauses, lost and stray markers, and similar messages.
- Every pause up to two frames, and a sample up to 15, of zeros, hiss, static, a carrier and a
  preamble. None needed more than README.md's table, except for about one stray marker in a million
  bits of static.
- A fade of 7/16 at every place in the body, at capacities from 1 to 70.
- Unlike messages of unequal strength, which never combined.
- README.md's figures for noise. With real confidences they were close, though only 1 frame in 30
  arrived at 65,535. With equal confidences, short messages did better than it says.
- Memory at every hold and at capacities from 1 to 299, and four decoders on four threads.
- Four copies of the largest message and four frames of static, in under a second at every hold.
- Empty, binary and Nepali messages, confidences of -128, streams cut short at either end, bad
  arguments, a full disk and unreadable input.
