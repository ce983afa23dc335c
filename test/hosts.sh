#!/bin/sh
# Builds the library for C, and tests it through its callers. It runs in the package's folder.
set -eu

. test/callers
for caller in relay soak memory; do compile "hosts/c/$caller.c" "$caller"; done
cd "$work"

invert() { LC_ALL=C tr '\144\234' '\234\144'; }

echo "Lines come back as they were, upright or inverted."
printf 'नमस्ते\n\nthe bridge is out\n' > lines
./relay send 32 < lines > air
./relay receive 32 < air 2> log | cmp - lines
test "$(grep -c '^  upright, 0 bits corrected, 0 filled$' log)" = 3
invert < air | ./relay receive 32 2> log | cmp - lines
test "$(grep -c '^  inverted, 0 bits corrected, 0 filled$' log)" = 3

echo "A fade is repaired and counted."
{ head -c 200 air; head -c 150 /dev/zero; tail -c +351 air; } | ./relay receive 32 2> log | cmp - lines
test "$(head -n 1 log)" = "  upright, 0 bits corrected, 150 filled"

echo "The last message comes back even if a slip took a bit from its frame."
{ head -c 2060 air; tail -c 3 air; } | ./relay receive 32 2> log | cmp - lines

echo "Wherever the input ends, the relay delivers what it would if silence had followed."
printf 'a\nb\n' | ./relay send 1 > pair
head -c 1000 /dev/zero > silence
for size in $(seq 0 384); do
  head -c "$size" pair | ./relay receive 1 > ended 2>&1
  head -c "$size" pair | cat - silence | ./relay receive 1 > faded 2>&1
  cmp ended faded

  # A frame has 192 bits, and a fade can take 56 of its body's.
  missing=$((384 - size))
  if [ "$missing" -le 56 ]; then
    printf '%s\n  upright, 0 bits corrected, %d filled\n' a 0 b "$missing" | cmp - ended
  fi
done

echo "The largest message comes back, and one more byte is refused."
{ seq 20000 | tr '\n' ' ' | head -c 65535; echo; } > largest
./relay send 65535 < largest | invert | ./relay receive 65535 2> log | cmp - largest
status=0
./relay send 65534 < largest > air 2> log || status=$?
test "$status" = 1
test ! -s air

echo "A bad capacity is a usage error."
for mode in send receive; do
  for capacity in 0 65536 -1 ten ""; do
    status=0
    ./relay "$mode" "$capacity" < lines 2> log || status=$?
    test "$status" = 2
  done
done

# Gives a file's contents over and over, as a radio that never stops would.
forever() { while cat "$1"; do :; done 2> /dev/null; }

# Runs the relay in one mode, and keeps its exit status and the start of its log.
try_relay() {
  status=0
  timeout 20 ./relay "$1" 1 2> log || status=$?
  echo "$status $(head -n 2 log)" > outcome
}

echo "The relay stops as soon as its input or its output fails, however much is still to come."
printf 'a\n' > send.in
cp pair receive.in
echo "1 relay: input or output failed" > failed
for mode in send receive; do
  forever "$mode.in" | try_relay "$mode" > /dev/full
  diff failed outcome
  forever "$mode.in" | try_relay "$mode" >&-
  diff failed outcome
  try_relay "$mode" < .
  diff failed outcome
done

echo "Thousands of frames cross a link with noise, fades, slips and inversions."
./soak

echo "A decoder's memory doesn't grow, whatever it hears."
./memory
