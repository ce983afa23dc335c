#!/bin/sh
# Runs README.md's examples just as they're shown, in a copy of the package, and expects the output
# that's shown.
set -eu

work=$(mktemp -d)
trap 'rm -r "$work"' EXIT
cp -R README.md ./*.stet ./*.tests proofs hosts "$work"
cd "$work"

# Prints every block of one language, and fails if there isn't any.
blocks() {
  awk -v fence="\`\`\`$1" '/^```/ { inside = $0 == fence; next } inside' README.md | grep ''
}

echo "\"Try it\" builds the relay, and prints what's shown."
blocks sh > try.sh
blocks text > shown
# Standard error is part of what's shown, but the build's own report isn't.
sed '/^stet release/s/$/ >\&3 2>\&3/' try.sh | sh -e 3>&1 > printed 2>&1 || { cat printed; exit 1; }
diff shown printed

echo "The C example prints what its comment says, and frees all that it's given."
blocks c > example.c
cc -O2 -Wall -Wextra -Werror -iquote out example.c out/libradiolink.a -pthread -o example
sed -n 's|^ *printf(.*);  // ||p' example.c | grep '' > shown
./example > printed
diff shown printed
if command -v valgrind > /dev/null; then
  valgrind --quiet --error-exitcode=99 --leak-check=full --show-leak-kinds=all \
    --errors-for-leak-kinds=all ./example > printed
fi
