#!/bin/sh
# Runs the C callers under Valgrind, down each of their paths. It fails if a block isn't freed, or
# is used after it was, or if a value that was never set is used.
set -eu

if ! command -v valgrind > /dev/null; then
  echo "Valgrind isn't installed" > "$SKIP_FILE"
  exit 0
fi

. test/callers
compile hosts/c/relay.c relay
compile hosts/c/soak.c soak
cd "$work"

exec 3>&2  # A report has to be seen even when the command's own errors go to a file.

# Takes the exit status that's expected, and then a command.
checked() {
  expected=$1
  shift
  status=0
  valgrind --quiet --error-exitcode=99 --leak-check=full --show-leak-kinds=all \
    --errors-for-leak-kinds=all --log-file=report "$@" || status=$?
  test "$status" = "$expected" || { cat report >&3; exit 1; }
}

echo "The relay frees what it sends, what it refuses and what it receives."
printf 'नमस्ते\n\nthe bridge is out\n' > lines
checked 0 ./relay send 32 < lines > air
checked 0 ./relay receive 32 < air > received 2> log
cmp received lines
checked 0 ./relay send 32 2 < lines > twice
{ head -c 364 twice; head -c 324 /dev/zero; head -c 64 twice; head -c 324 /dev/zero; } > faded
tail -c +1077 twice >> faded
checked 0 ./relay receive 32 3 < faded > received 2> log
grep -q ', 2 frames$' log
checked 2 ./relay receive 32 4 < air 2> log
checked 1 ./relay send 8 < lines > air 2> log
checked 2 ./relay send 0 < lines 2> log
checked 2 ./relay receive 0 < air 2> log

echo "Nothing is left after noise, fades, slips and inversions."
checked 0 ./soak 200

echo "A relay that forgets to drop a value is caught."
for type in Message BoolList Decoder; do
  sed "/radiolink_drop_$type/d" "$OLDPWD/hosts/c/relay.c" > leaky.c
  compile leaky.c leaky
  if [ "$type" = BoolList ]; then
    checked 99 ./leaky send 32 < lines > air
  else
    ./relay send 32 < lines | checked 99 ./leaky receive 32 > received 2> log
  fi
done
