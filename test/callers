# The scripts here source this file, from the package's folder. It builds the library for C in a
# temporary folder, $work.

work=$(mktemp -d)
trap 'rm -r "$work"' EXIT

stet build --lib c radiolink.stet -o "$work/lib"

# Takes a C file, and a name for its program in $work.
compile() {
  cc -O2 -Wall -Wextra -Werror -iquote "$work/lib" "$1" "$work/lib/libradiolink.a" \
    -pthread -lm -o "$work/$2"
}
