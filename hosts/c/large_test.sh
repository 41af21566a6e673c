# Runs large worksheets through the built caller, and checks that they come back word for word. Its
# arguments are that program and a folder to work in.
set -eu

emboss=$1
table=$PWD/tables/sample.txt
nbsp=$(printf '\302\240')
cd "$2"

# repeat COUNT TEXT
repeat() { awk -v count="$1" -v text="$2" 'BEGIN { while (count--) printf "%s", text }'; }

# Work that grew with the square of a word's length would take far longer than these time limits.
round_trip() {
  timeout 60 "$emboss" write "$table" large.txt > large.brf
  tr -d '\r\f' < large.brf | awk 'length > 40 { exit 1 } END { if (NR % 25) exit 1 }'
  timeout 60 "$emboss" read "$table" large.brf > large.print
  tr -d '\f' < large.print | awk 'NR % 25 { for (i = 1; i <= NF; i++) print $i }' > found
  sed "s/$nbsp/ /g" large.txt | awk '{ for (i = 1; i <= NF; i++) print $i }' | cmp - found
}

# About 1,300 pages.
repeat 15000 '12. Which of the children in Room 4B planted "3.5" rows of beans?\n' > large.txt
round_trip
repeat 15000 '12. Add 2½ cups of H₂O to 3⁵⁄₁₆ cm² of SO₄²⁻ at 10⁻³ x⁻³.\n' > large.txt
round_trip

# Every answer stays with its letter.
repeat 15000 "12. Pick the longest rope. A.${nbsp}12${nbsp}m B.${nbsp}3½${nbsp}feet\n" > large.txt
round_trip
[ "$(grep -c 'A\. 12 m$' large.print)" = 15000 ]
[ "$(grep -c '^B\. 3½ feet$' large.print)" = 15000 ]

# Joined words that fill hundreds of pages.
repeat 300000 "a$nbsp" > large.txt
round_trip

# Single words that fill hundreds of pages.
for piece in 1 the aB b- '"' "a'" '(b' 3a, in- ² ²⁻ ½ ²/ x₂-; do
  { repeat 200000 "$piece"; echo a; } > large.txt
  round_trip
done

# Invisible characters change no dot of a large worksheet, or of a very long word or gap. Here a |
# stands for U+00AD.
for piece in '12. Un|der|stand | the Sea|World map.\n' '|' '| ' 'the|' '_|' '²|' '²|/|₂|'; do
  { repeat 100000 "$piece"; echo a; } > marked.txt
  tr -d '|' < marked.txt > large.txt
  timeout 60 "$emboss" write "$table" large.txt > large.brf 2> flags
  sed "s/|/$(printf '\302\255')/g" marked.txt > large.txt
  timeout 60 "$emboss" write "$table" large.txt > marked.brf 2> flags
  cmp large.brf marked.brf
done
