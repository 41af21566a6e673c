#!/bin/sh
# Builds the library and its C callers, and runs their tests. It runs in the package's folder.
set -eu

work=$(mktemp -d)
trap 'rm -rf "$work"' EXIT

stet build --lib c braille.stet -o "$work/c"

# compile FILE [FLAGS] builds a C program, and names it after its file.
compile() {
  file=$1
  shift
  cc -Wall -Wextra -Werror "$@" -I"$work/c" "$file" "$work/c/braille_try.c" \
    "$work/c/libbraille.a" -pthread -o "$work/$(basename "$file" .c)"
}

compile hosts/c/emboss.c -O2
sh hosts/c/emboss_test.sh "$work/emboss" "$work"
sh hosts/c/large_test.sh "$work/emboss" "$work"

compile hosts/c/api_test.c -O2
"$work/api_test"

# Without spans, each small block is an allocation of its own. Every stop prints a line.
compile hosts/c/batch_test.c -O2 -Dbraille_WITHOUT_SPANS "$work/c/braille_rt.c"
"$work/batch_test" 2> "$work/err" || { tail -n 3 "$work/err"; exit 1; }

# One worksheet of the three stops, and the other two are still printed.
compile hosts/c/batch.c -O2
"$work/batch" > "$work/out" 2> "$work/err"
printf '  ! CAT\r\n\f  ! DOG\r\n\f' | diff - "$work/out"
[ "$(grep -c '^stopped: ' "$work/err")" = 1 ]

# shown_after TEXT prints the next fenced block of README.md after the line that has this text.
shown_after() {
  awk -v text="$1" 'index($0, text) { is_found = 1 }
    is_found && /^```/ { if (is_inside) exit; is_inside = 1; next }
    is_inside' README.md
}

# README.md shows that program just as it is.
shown_after 'This is hosts/c/batch.c' | diff hosts/c/batch.c -

# Its first example has the real worksheet, braille and flags.
shown_after 'the worksheet in examples/garden.txt' | diff examples/garden.txt -
"$work/emboss" write tables/sample.txt examples/garden.txt 40 14 > "$work/garden.brf" 2> "$work/err"
tr -d '\r\f' < "$work/garden.brf" > "$work/out"
shown_after 'The file is in Braille ASCII' | diff "$work/out" -
shown_after 'reports two flags' | diff "$work/err" -

# Its first program prints the line in its comment.
shown_after '## Call it from C' > "$work/question.c"
compile "$work/question.c" -O2
"$work/question" > "$work/out" 2> "$work/err"
[ "$(head -n 1 "$work/out" | tr -d '\r')" = "$(sed -n 's|.*stdout);  // ||p' "$work/question.c")" ]
echo '0 words to check' | diff - "$work/err"
