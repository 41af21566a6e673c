#!/bin/sh
# Builds the library and its C callers, and runs their tests. It runs in the package's folder.
set -eu

work=$(mktemp -d)
trap 'rm -rf "$work"' EXIT

stet build --lib c braille.stet -o "$work/c"

# compile NAME [FLAGS] builds hosts/c/NAME.c.
compile() {
  name=$1
  shift
  cc -Wall -Wextra -Werror "$@" -I"$work/c" "hosts/c/$name.c" "$work/c/braille_try.c" \
    "$work/c/libbraille.a" -pthread -o "$work/$name"
}

compile emboss -O2
sh hosts/c/emboss_test.sh "$work/emboss" "$work"
sh hosts/c/large_test.sh "$work/emboss" "$work"

compile api_test -O2
"$work/api_test"

# Without spans, each small block is an allocation of its own. Every stop prints a line.
compile batch_test -O2 -Dbraille_WITHOUT_SPANS "$work/c/braille_rt.c"
"$work/batch_test" 2> "$work/err" || { tail -n 3 "$work/err"; exit 1; }

# One worksheet of the three stops, and the other two are still printed.
compile batch -O2
"$work/batch" > "$work/out" 2> "$work/err"
printf '  ! CAT\r\n\f  ! DOG\r\n\f' | diff - "$work/out"
[ "$(grep -c '^stopped: ' "$work/err")" = 1 ]

# README.md shows that program just as it is.
sed -n '/^\/\/ Translates a batch/,/^```$/p' README.md | sed '$d' | diff hosts/c/batch.c -
