#!/bin/sh
# Builds the library for C, and tests it through its callers. It runs in the package's folder.
set -eu

. test/callers
for caller in relay soak memory; do compile "hosts/c/$caller.c" "$caller"; done
cd "$work"

invert() { LC_ALL=C tr '\144\234' '\234\144'; }

echo "Lines come back as they were, upright or inverted."
printf 'नमस्ते\n\nthe bridge is out\n' > lines
./relay send 32 < lines > air
./relay receive 32 < air 2> log | cmp - lines
test "$(grep -c '^  upright, 0 bits corrected, 0 filled$' log)" = 3
invert < air | ./relay receive 32 2> log | cmp - lines
test "$(grep -c '^  inverted, 0 bits corrected, 0 filled$' log)" = 3

echo "A fade is repaired and counted."
{ head -c 200 air; head -c 150 /dev/zero; tail -c +351 air; } | ./relay receive 32 2> log | cmp - lines
test "$(head -n 1 log)" = "  upright, 0 bits corrected, 150 filled"

echo "The last message comes back even if a slip took a bit from its frame."
{ head -c 2060 air; tail -c 3 air; } | ./relay receive 32 2> log | cmp - lines

echo "Wherever the input ends, the relay delivers what it would if silence had followed."
printf 'a\nb\n' | ./relay send 1 > pair
head -c 1000 /dev/zero > silence
for size in $(seq 0 384); do
  head -c "$size" pair | ./relay receive 1 > ended 2>&1
  head -c "$size" pair | cat - silence | ./relay receive 1 > faded 2>&1
  cmp ended faded

  # A frame has 192 bits, and a fade can take 56 of its body's.
  missing=$((384 - size))
  if [ "$missing" -le 56 ]; then
    printf '%s\n  upright, 0 bits corrected, %d filled\n' a 0 b "$missing" | cmp - ended
  fi
done

echo "The largest message comes back, and one more byte is refused."
{ seq 20000 | tr '\n' ' ' | head -c 65535; echo; } > largest
./relay send 65535 < largest | invert | ./relay receive 65535 2> log | cmp - largest
status=0
./relay send 65534 < largest > air 2> log || status=$?
test "$status" = 1
test ! -s air

echo "A bad capacity is a usage error."
for mode in send receive; do
  for capacity in 0 65536 -1 ten ""; do
    status=0
    ./relay "$mode" "$capacity" < lines 2> log || status=$?
    test "$status" = 2
  done
done

echo "So is a bad number of copies, or a bad hold."
refused() {
  status=0
  ./relay "$@" < lines > air 2> log || status=$?
  test "$status" = 2
  test ! -s air
}
for copies in 0 5 -1 4294967297 two 2x ""; do refused send 32 "$copies"; done
for hold in -1 4 4294967297 one 1x ""; do refused receive 32 "$hold"; done
for mode in send receive; do refused "$mode" 32 1 1; done

echo "Each line's frame is sent as many times in a row as was asked."
echo 'The bridge is out' > line
./relay send 32 < line > once
echo 'Send rice' | ./relay send 32 > other
./relay send 32 1 < line | cmp - once
./relay send 32 2 < line > twice
test "$(wc -c < twice)" = 1376
cat once once once once other other other other > expected
{ cat line; echo 'Send rice'; } | ./relay send 32 4 | cmp - expected

echo "A line that's too long is logged and skipped, and the last line needs no newline."
status=0
printf 'Send rice\nThe bridge is out\nok' | ./relay send 9 2 > air 2> log || status=$?
test "$status" = 1
echo "not sent: 17 bytes don't fit in 9" | cmp - log
test "$(wc -c < air)" = 1280
printf '%s\n' 'Send rice' 'Send rice' ok ok | ./relay send 9 | cmp - air

echo "A repeat is printed, and is only logged as one if a hold was given."
cat line line > expected
intact='  upright, 0 bits corrected, 0 filled'
for hold in 0 1; do
  ./relay receive 32 "$hold" < twice 2> log | cmp - expected
  printf '%s\n' "$intact" "$intact, repeat" | cmp - log
done
./relay receive 32 < twice 2> log | cmp - expected
printf '%s\n' "$intact" "$intact" | cmp - log

# Takes a frame's file, and gives its marker and its values from $2 up to $3, with zeros between.
keeping() {
  head -c 64 "$1"
  head -c $(($2 - 64)) /dev/zero
  head -c "$3" "$1" | tail -c +$(($2 + 1))
  head -c $(($(wc -c < "$1") - $3)) /dev/zero
}

echo "Damaged copies are combined if there's a hold, and the log says how many."
{ keeping once 64 364; keeping once 388 688; } > halves
./relay receive 32 1 < halves 2> log | cmp - line
echo '  upright, 0 bits corrected, 324 filled, 2 frames' | cmp - log
./relay receive 32 < halves 2>&1 | cmp - /dev/null
for start in 64 164 264 364; do keeping once "$start" $((start + 100)); done > quarters
cat once quarters | ./relay receive 32 3 2> log | cmp - expected
printf '%s\n' "$intact" '  upright, 0 bits corrected, 524 filled, 4 frames, repeat' | cmp - log

echo "A pause between copies doesn't push one out."
for pause in 1 100; do
  { keeping once 64 364; head -c "$pause" /dev/zero; keeping once 388 688; } > halves
  ./relay receive 32 1 < halves 2> log | cmp - line
  echo '  upright, 0 bits corrected, 324 filled, 2 frames' | cmp - log
  ./relay receive 32 0 < halves 2>&1 | cmp - /dev/null
done

echo "The largest message comes back from four damaged copies, with or without pauses."
./relay send 65535 4 < largest | head -c 1048736 > once
for pause in 0 1048672; do
  for start in 64 163000 326000 489000; do
    keeping once "$start" $((start + 163000))
    head -c "$pause" /dev/zero
  done | ./relay receive 65535 3 2> log | cmp - largest
  echo '  upright, 0 bits corrected, 885672 filled, 4 frames' | cmp - log
done

# Gives a file's contents over and over, as a radio that never stops would.
forever() { while cat "$1"; do :; done 2> /dev/null; }

# Runs the relay in one mode, and keeps its exit status and the start of its log.
try_relay() {
  status=0
  timeout 20 ./relay "$1" 1 2> log || status=$?
  echo "$status $(head -n 2 log)" > outcome
}

echo "The relay stops as soon as its input or its output fails, however much is still to come."
printf 'a\n' > send.in
cp pair receive.in
echo "1 relay: input or output failed" > failed
for mode in send receive; do
  forever "$mode.in" | try_relay "$mode" > /dev/full
  diff failed outcome
  forever "$mode.in" | try_relay "$mode" >&-
  diff failed outcome
  try_relay "$mode" < .
  diff failed outcome
done

echo "Thousands of frames cross a link with noise, fades, slips and inversions."
./soak

echo "A decoder's memory doesn't grow, whatever it hears."
./memory
