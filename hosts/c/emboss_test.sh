# Tests the built caller. Its arguments are that program and a folder to work in.
set -eu

emboss=$1
table=$PWD/tables/sample.txt
garden=$PWD/examples/garden.txt
math=$PWD/examples/math.txt
cd "$2"

# run STATUS ARGUMENTS leaves the program's output in the files out and err.
run() {
  expected=$1
  shift
  status=0
  "$emboss" "$@" > out 2> err || status=$?
  [ "$status" = "$expected" ] || { echo "emboss $* exited with $status"; cat err; exit 1; }
}

# has FILE FORMAT compares a file with what printf makes.
has() { printf "$2" | diff - "$1"; }

printf '# The Sea\r\n\r\n1. Is 3a near x?\r\n' > sea.txt
run 0 write "$table" sea.txt 16 5
has out '    ,! ,SEA\r\n\r\n#A4 ,IS #C;A NE>\r\n    ;X8\r\n              #A\r\n\f'
has err ''
mv out sea.brf
run 0 read "$table" sea.brf
has out 'The Sea\n\n1. Is 3a near\nx?\n1\n\f'

printf '# The Sea\r\r1. Is 3a near x?\r' > returns.txt
run 0 write "$table" returns.txt 16 5
cmp out sea.brf

# Pasted print may have a tab, U+00A0, U+2003, or U+200B and a space after a question's number.
for gap in '\t' '\302\240' '\342\200\203' '\342\200\213 '; do
  printf "1.${gap}What is it that we have to do when the bell rings at noon?" > pasted.txt
  run 0 write "$table" pasted.txt 40 3
  has out '#A4 ,:AT IS X T WE H TO D :5 ! BELL R+S\r\n    AT NOON8\r\n%38s#A\r\n\f'
  has err ''
done

printf '1.5 liters\n # of apples: 5\n1.\n#\ta' > paragraphs.txt
run 0 write "$table" paragraphs.txt 40 5
has out '  #A4E LIT]S\r\n  _? ( APPLES3 #E\r\n  #A4\r\n  _? A\r\n%38s#A\r\n\f'

# A question's number has at most 15 digits, and doesn't begin with 0.
printf '007. Go\n0. Go\n1234567890123456. Go\n123456789012345. Go\n' > numbers.txt
run 0 write "$table" numbers.txt 40 5
has out '  #JJG4 ,G\r\n  #J4 ,G\r\n  #ABCDEFGHIJABCDEF4 ,G\r\n#ABCDEFGHIJABCDE4 ,G\r\n%38s#A\r\n\f'

# around BEFORE AFTER prints a line for each character from U+0001 to U+FFFF that doesn't end one.
around() {
  LC_ALL=C awk -v before="$1" -v after="$2" 'BEGIN {
    for (code = 1; code < 65536; code++) {
      if (code == 10 || code == 13 || (code >= 55296 && code < 57344)) continue
      printf "%s", before
      if (code < 128) printf "%c", code
      else if (code < 2048) printf "%c%c", 192 + int(code / 64), 128 + code % 64
      else printf "%c%c%c", 224 + int(code / 4096), 128 + int(code / 64) % 64, 128 + code % 64
      print after
    }
  }'
}

# A question's period may be followed by just the characters that the library takes to separate
# words. Of these short lines, only a question has a cell in the first column.
around a a > words.txt
run 3 map "$table" words.txt
LC_ALL=C awk '$3 == "space" { print $4 }' out > spaces
[ "$(wc -l < spaces)" -eq 23 ]
around 1. a > labels.txt
run 3 map "$table" labels.txt
LC_ALL=C awk '$1 ~ /:1$/ { print $4 }' out | diff spaces -

# Invisible characters change no dot, wherever they are in any kind of line.
printf '# Sea\n#a\n # a\n12. a\n1.\ta\n1. \n1.\n1.5 a\n07. a\n123456789012345. a\n1234567890123456. a\n\n' > kinds.txt

# inserted MARK prints each of those lines with the mark at each of its places in turn.
inserted() {
  LC_ALL=C awk -v mark="$1" '{
    for (at = 0; at <= length($0); at++) print substr($0, 1, at) mark substr($0, at + 1)
  }' kinds.txt
}

inserted '' > visible.txt
run 0 write "$table" visible.txt
mv out visible.brf
for mark in '\302\255' '\342\200\213' '\342\201\240' '\357\273\277' '\357\273\277\302\255\357\273\277'; do
  inserted "$mark" > invisible.txt
  run 0 write "$table" invisible.txt
  cmp out visible.brf
done

# Those in a line's "12. " or "# " aren't flagged, nor is a byte order mark that begins the file.
printf '\342\200\2131\302\2552. Go\n#\342\200\213 Sea\n' > markers.txt
run 0 write "$table" markers.txt 40 4
has out '#AB4 ,G\r\n\r\n%18s,SEA\r\n%38s#A\r\n\f'
has err ''
printf '\357\273\277Go\n\357\273\277Go\n' > marks.txt
run 0 write "$table" marks.txt 40 3
has out '  ,G\r\n  ,G\r\n%38s#A\r\n\f'
has err 'marks.txt:2: typography: \357\273\277Go reads back as Go (page 1, line 2)\n'

# U+200D can't be seen either, but it's just a character that has no sign.
printf 'the\342\200\215cat' > joiner.txt
run 3 write "$table" joiner.txt 40 2
has out '  ;;THE?CAT\r\n%38s#A\r\n\f'
has err 'joiner.txt:1: no sign: the\342\200\215cat reads back as the⠹cat (page 1, line 1)\n'

# Joined words that have invisible characters share a line if one can hold them.
printf '1. Sea\302\255World has 2\342\201\240½\302\240tanks.' > tanks.txt
flags='tanks.txt:1: typography: Sea\302\255World reads back as SeaWorld (page 1, line 1)
tanks.txt:1: typography: 2\342\201\240½ reads back as 2½ (page 1, line 2)\n'
run 0 write "$table" tanks.txt 17 3
has out '#A4 ,SEA,_W HAS\r\n    #B#A/B TANKS4\r\n%15s#A\r\n\f'
has err "$flags"
run 0 write "$table" tanks.txt 16 4
has out '#A4 ,SEA,_W HAS\r\n    #B#A/B\r\n    TANKS4\r\n%14s#A\r\n\f'
has err "$flags"

# Each piece of a divided word keeps a question's indent, or is centered in a heading.
printf '2. Éé.' > divided.txt
run 0 write "$table" divided.txt 8 5
has out '#B4\r\n    ,^/"\r\n    E"\r\n    ^/E4\r\n%6s#A\r\n\f'
printf '# Photosynthesis' > divided.txt
run 0 write "$table" divided.txt 12 4
has out '   ,PHOT"\r\n   OSYN!"\r\n    SIS\r\n%10s#A\r\n\f'

# Of two entries for the same print, the first is written and both are read.
printf 'the 2346 anywhere\nthe 1456 anywhere\n' > twice.txt
printf 'the' > the.txt
run 0 write twice.txt the.txt 40 2
has out '  !\r\n%38s#A\r\n\f'
printf '! ?\r\n#A\r\n\f' > both.brf
run 0 read twice.txt both.brf
has out 'the the\n1\n\f'

printf '\n7. the' > short.txt
run 0 map "$table" short.txt 8 2
has out '1:1:1 ⠼ number-indicator 2 "7"\n1:1:2 ⠛ digit 2 "7"\n1:1:3 ⠲ punctuation 2 "."
1:1:5 ⠮ contraction 2 "the"\n1:2:7 ⠼ page-number\n1:2:8 ⠁ page-number\n'

printf '½⁻³' > math.txt
run 0 map "$table" math.txt
cut -d ' ' -f 3- out > roles
has roles 'number-indicator 1 "½"\ndigit 1 "½"\nfraction-line 1 "½"\ndigit 1 "½"
level-indicator 1 "⁻"\ngrouping-indicator 1 "⁻"\npunctuation 1 "⁻"\npunctuation 1 "⁻"
number-indicator 1 "³"\ndigit 1 "³"\ngrouping-indicator 1 "³"\npage-number\npage-number\n'

# This is the example in README.md.
run 0 write "$table" "$math" 40 8
has err ''
tr -d '\r\f' < out > math.brf
diff - math.brf <<'END'
             ,MA? & ,SCI;E

#A4 ,IS #C#A/D CUPS M ?AN #C#A/B CUPS8
#B4 ,A TILE IS #B#E/AF 9;9#B4 ,F9D "%#AF
    "8 #AJ9<"-#C>4
#C4 ,"N ,H;5#B,O1 ;;,CA9<#B"6> &
    ,,SO;5#D9<#B"->4
                                      #A
END

# Typography is reported, and a character that has no sign also changes the exit status.
run 0 write "$table" "$garden"
has err "$garden:7: typography: plant’s reads back as plant's (page 1, line 12)
$garden:7: typography: ________ reads back as _ (page 1, line 12)\n"
printf 'The un\302\255der\302\255stand\302\255ing is \342\200\213 here.' > web.txt
run 0 write "$table" web.txt 40 2
has out '  ,! "U/&+ IS "H4\r\n%38s#A\r\n\f'
has err 'web.txt:1: typography: un\302\255der\302\255stand\302\255ing reads back as understanding (page 1, line 1)\n'
printf 'a\r\nb\rc\n\r\n☃\r' > ends.txt
run 3 write "$table" ends.txt
has err 'ends.txt:5: no sign: ☃ reads back as ⠹ (page 1, line 4)\n'
printf 'Draw a ☃' > snow.txt
run 3 write "$table" snow.txt
has err 'snow.txt:1: no sign: ☃ reads back as ⠹ (page 1, line 1)\n'

: > empty.txt
run 0 write empty.txt empty.txt
has out ''

run 2 write "$table"
run 1 write "$table" missing.txt
run 1 write "$table" sea.txt 7 25
has err 'emboss: layout: a line has to have 8 to 1000 cells\n'
run 1 write "$table" sea.txt 40 1
has err 'emboss: layout: a page has to have 2 to 1000 lines\n'
run 1 write "$table" sea.txt 40 x
has err 'emboss: x: not a number\n'
printf 'but 12 alone\nby 12 alone\n' > clash.txt
run 1 write clash.txt sea.txt
has err 'emboss: clash.txt:2: entry 1 has the same cells in the same position\n'
printf 'caf\351' > latin1.txt
run 1 write "$table" latin1.txt
grep -q "check that it's UTF-8" err
run 1 read "$table" snow.txt
has err "emboss: snow.txt: page 1, line 1 isn't Braille ASCII\n"
