# Braille worksheet pages

This library turns classroom worksheets into pages of braille, and is for programs in C to call. You
give it headings, paragraphs and numbered questions, a table of contractions and a page size. It
chooses contractions from that table, marks numbers and capitals as Unified English Braille (UEB)
does, and lays out the pages. Every cell says which print it stands for. The library then reads the
finished pages back, and flags any word that differs, so that a proofreader knows where to look. Your
program keeps the files and the embosser.

Its main rules are proved, and the last two sections say just what's proved and what's only tested.
No transcriber has checked its signs or its sample table.

## Try it
hosts/c/emboss.c is a small program that calls the library. With `stet` and a C compiler, run these
commands in the project's folder to build both:

```sh
stet release braille.stet --lib c -o dist
cc -O2 -Idist hosts/c/emboss.c dist/braille_try.c dist/libbraille.a -pthread -o dist/emboss
```

This is the worksheet in examples/garden.txt:

```
# The School Garden
José and the other children in Room 4B planted 12 rows of beans. Each row is 3.5 meters long, and the seeds cost $.75 a packet.

# Questions
1. How many meters did they plant in all?
2. Look at picture 2a. Which part of the plant is marked x?
3. A plant’s roots take in ________ from the soil.
```

These commands translate it into pages of 40 cells by 14 lines, and show the file for the embosser.
If you leave out the sizes, a page has 40 cells by 25 lines.

```sh
dist/emboss write tables/sample.txt examples/garden.txt 40 14 > dist/garden.brf
cat dist/garden.brf
```

The file is in Braille ASCII, which has one character for each cell. For example, `,` marks a
capital, `#` begins a number, and `!` is the contraction for "the".

```
            ,! ,S*OOL ,G>D5

  ,JOS^/E & ! O!R *N 9 ,ROOM #D,B PLANT$
#AB R[S ( B1NS4 ,EA* R[ IS #C4E MET]S
L;G1 & ! SE$S CO/ @S#4GE A PACKET4

                  ,"QS

#A4 ,H[ _M MET]S DID !Y PLANT 9 ALL8
#B4 ,LOOK AT PICTURE #B;A4 ,: "P ( !
    PLANT IS M>K$ ;X8
#C4 ,A PLANT'S ROOTS TAKE 9 .- F ! SOIL4

                                      #A
```

emboss also reports two flags on standard error:

```
examples/garden.txt:7: typography: plant’s reads back as plant's (page 1, line 12)
examples/garden.txt:7: typography: ________ reads back as _ (page 1, line 12)
```

A `typography` flag says that only the form of a word has changed. The other flags are `no_sign`, for
a word with a character that has no sign, and `misread`, for any other difference. With either of
those, emboss exits with 3.

The first of these commands reads the braille back into print, and the second lists each cell beside
the print that it stands for:

```sh
dist/emboss read tables/sample.txt dist/garden.brf
dist/emboss map tables/sample.txt examples/garden.txt 40 14
```

In a worksheet for emboss, each line is one block:
- A line that begins with `# ` is always a heading. To keep a line such as `# of apples: 5` a
  paragraph, put a space before it.
- A line that begins with a number, a period and white space, as in `1. `, is a question. A tab, a
  no-break space or any other white space that separates words will do, short of the line's end.
- Any other line is a paragraph.

## Call it from C
This program translates one question with a table of two contractions. Save it as a file, and build
it as you did emboss.c. It prints one page, whose first line is in the comment, and finds no words to
check.

```c
#include <stdio.h>
#include <string.h>
#include "braille.h"

int main(void) {
  const char *rules = "the 2346 anywhere\nea 2 middle\n", *text = "Read the map at 3b.";
  braille_TableOrBadTable table = braille_parse_table((braille_Str){rules, strlen(rules)});
  if (table.kind != braille_TableOrBadTable_ok) return 1;

  braille_Block block = {.kind = braille_Block_question, .question = {1, {text, strlen(text), 0}}};
  braille_Layout layout = {.cells_per_line = 40, .lines_per_page = 25, .has_page_numbers = true};
  braille_DocumentOrBadLayout made = braille_translate(&table.ok, (braille_BlockSlice){&block, 1}, &layout);
  if (made.kind != braille_DocumentOrBadLayout_ok) return 1;

  braille_Text file = braille_Document_brf(&made.ok);
  fwrite(file.data, 1, file.size, stdout);  // #A4 ,R1D ! MAP AT #C;B4
  fprintf(stderr, "%zu words to check\n", made.ok.flags.size);

  braille_drop_Text(&file);
  braille_drop_Document(&made.ok);
  braille_drop_Table(&table.ok);
}
```

These are the library's calls:

| `braille_`… | What it does |
|-|-|
| `parse_table`, `Table_new` | Checks a table, given as text or as structs. Threads can share the result. |
| `BadTable_message` | Says why an entry was refused. |
| `translate` | Returns the pages and the flags. A page has lines, and a line has cells. |
| `Document_brf` | Returns the embosser's file, in Braille ASCII. |
| `read_brf`, `read_cells` | Reads such a file, or a line of cells, back into print. |

A question keeps the number that you give it, and its label is that number and a period.

A cell has its `dots` (dot n is bit n − 1), its `role`, and its `source`, which is a block and a range
of bytes in that block's text or label. Only margins, page numbers and the mark that ends a divided
word's line have no source. dist/braille.h has all the types.

A call aborts if it's given text that isn't UTF-8, a cell above 63, or a question number below 0 or
above 2^56, and also if memory runs out.

A call holds all of its pages in memory. In a measured run, emboss took 5.5 seconds and 1.2 GB for
11 MB of English prose in paragraphs of 120 words, which filled 10,161 pages of 40 cells by 25 lines.
That's about 115 KB for each full page.

## Carrying on after a bad worksheet
To get a status in place of an abort, use a call's `braille_try_` form, which takes a heap.

**If a call stops, everything that was made with its heap is lost,** including the tables, documents
and texts from earlier calls. Their memory has been freed, so don't read or drop them. Later calls
with that heap are refused, with `braille_HEAP_LOST`. Other heaps aren't harmed. With NULL for the
heap, earlier results survive, but a call that stops leaks what it held.

So give the table one heap, and each worksheet another. `braille_free_heap` frees all that's in one,
whether or not a call stopped, and takes the place of the `braille_drop_` calls. emboss.c has a single
heap only because it exits at the first stop. This is hosts/c/batch.c, which builds as emboss.c does:

```c
// Translates a batch of worksheets, and carries on after a bad one.
#include <stdio.h>
#include <string.h>
#include "braille.h"

typedef struct {
  const char *text;
  braille_Heap heap;  // This starts zeroed, and mustn't move once it has been used.
  braille_TryStatus status;
  braille_DocumentOrBadLayout made;  // Use this only while the status is braille_RETURNED.
} Job;

static void translate(Job *job, const braille_Table *table) {
  braille_Block block = {.kind = braille_Block_paragraph, .paragraph = {job->text, strlen(job->text), 0}};
  braille_Layout layout = {.cells_per_line = 40, .lines_per_page = 1, .has_page_numbers = false};
  job->status = braille_try_translate(&job->heap, table, (braille_BlockSlice){&block, 1}, &layout, &job->made);
  if (job->status != braille_RETURNED) fprintf(stderr, "stopped: %s\n", braille_stopped());
}

static void print(Job *job, FILE *out) {
  if (job->status != braille_RETURNED || job->made.kind != braille_DocumentOrBadLayout_ok) return;

  braille_Text file;
  job->status = braille_try_Document_brf(&job->heap, &job->made.ok, &file);
  if (job->status != braille_RETURNED) fprintf(stderr, "stopped: %s\n", braille_stopped());
  else if (file.size > 0) fwrite(file.data, 1, file.size, out);
}

// Returns false if there's no table. Otherwise each job has its own status.
static bool run_batch(const char *rules, Job *jobs, size_t count, FILE *out) {
  braille_Heap table_heap = {0};  // No later call is given this, so none can lose the table.
  braille_TableOrBadTable table;
  braille_TryStatus status = braille_try_parse_table(&table_heap, (braille_Str){rules, strlen(rules)}, &table);
  bool has_table = status == braille_RETURNED && table.kind == braille_TableOrBadTable_ok;
  if (has_table) {
    for (size_t i = 0; i < count; i++) translate(&jobs[i], &table.ok);
    for (size_t i = 0; i < count; i++) print(&jobs[i], out);
    for (size_t i = 0; i < count; i++) braille_free_heap(&jobs[i].heap);
  }

  braille_free_heap(&table_heap);
  return has_table;
}

int main(void) {
  // The second is in Latin-1, so this prints ! CAT and ! DOG.
  Job jobs[] = {{.text = "the cat"}, {.text = "caf\xe9"}, {.text = "the dog"}};
  return run_batch("the 2346 anywhere\n", jobs, 3, stdout) ? 0 : 1;
}
```

## The table
A table lists the contractions that the library may use, and tables/sample.txt is an example. Each
line has lower-case letters, their cells as dot numbers, and the places where they're allowed, as in
`ence 56-15 middle end`. `#` begins a comment.

| Place | The letters are |
|-|-|
| `alone` | a whole word, with a space, hyphen or dash on each side. Brackets, quotes, closing punctuation and an ending such as 's may come between. |
| `start` | followed by a letter, and don't follow one. Unless the entry also has `middle`, they follow a space, hyphen or dash, with only opening brackets or quotes between. |
| `middle` | between letters |
| `end` | after a letter, and aren't followed by one |
| `anywhere` | in any of those, or a whole word that isn't alone, as in "and/or" |

Where a capital indicator, or the one that ends a run of capitals, comes between two letters, a
contraction straight before it needs `end` as well as its real place, and one straight after it needs
`start`. So "SeaWorld" is `,SEA,_W`, with no sign for ea.

Each word gets the spelling with the fewest cells. An entry for the whole word wins, which is how a
table lists exceptions. UEB's rules on lower signs, which have no dot 1 or 4, come before both, so
"was." and "in," are written in letters. Those rules are under "What's proved", and NOTES.md has
their finer points.

The sample has most of UEB's contractions, but no transcriber has checked it.

**A contraction that your table lacks isn't guarded against.** A student who knows all of UEB takes
"AC" for "according", but it gets no indicator unless the table lists "according", and the sample
doesn't.

## Print to watch for
Braille has different signs for opening and closing quotes. A straight quote's direction is a guess
from what's around it, and a wrong guess isn't flagged: `said:"Hi"` gets two closing quotes. Curly
quotes settle it, since “ always opens and ” always closes.

An en dash that's meant as a minus is written as a dash. So `–5` gives `,-#E`, where `−5` with a true
minus (U+2212) gives `"-#E`. Word processors put in that dash, and its flag is only `typography`.

A number that's grouped by no-break spaces is written as several numbers, with no flag. So
`1 000 000` gives `#A #JJJ #JJJ`. Group the digits with commas to keep them one number.

Text from the web often has invisible characters. U+00AD (the soft hyphen), U+200B, U+2060 and U+FEFF
get no cell, and the pages have the same dots as if they weren't there. A word that has one is flagged
as `typography`, unless it has a more serious flag. By themselves they aren't a word, and aren't
flagged. Sources are still bytes of the text as you gave it, and may take them in.

## Keeping words together
To keep words on one line, such as a number and its unit or an answer and its letter, put a no-break
space between them in place of the plain one. U+00A0, U+2007 and U+202F all work, in headings,
paragraphs and questions. With `~` for a no-break space and 24 cells to a line, the question
`Pick one. A.~3¼~cups B.~3½~cups` is:

```
#A4 ,PICK "O4
    ,A4 #C#A/D CUPS
    ;,B4 #C#A/B CUPS
```

- Joined words that don't fit in what's left of a line move to the next together. They're spelled and
  flagged as they would be apart, and the blank cell between them reads back as a plain space.
- Any other white space between two words undoes the join, even beside a no-break space.
- If a whole line can't hold them, they begin a line and break between words, with no flag. So join
  just what has to stay together, such as a long answer's letter and its first word, and put a plain
  space between one answer and the next.

## Math
Fractions, powers and formulas are written as UEB writes them. This command translates
examples/math.txt:

```sh
dist/emboss write tables/sample.txt examples/math.txt 40 8
```

It turns the first of these into the second:

```
# Math and Science
1. Is 3¼ cups more than 3½ cups?
2. A tile is 2⁵⁄₁₆ in². Find √16 × 10⁻³.
3. Name H₂O, Ca²⁺ and SO₄²⁻.
```

```
             ,MA? & ,SCI;E

#A4 ,IS #C#A/D CUPS M ?AN #C#A/B CUPS8
#B4 ,A TILE IS #B#E/AF 9;9#B4 ,F9D "%#AF
    "8 #AJ9<"-#C>4
#C4 ,"N ,H;5#B,O1 ;;,CA9<#B"6> &
    ,,SO;5#D9<#B"->4
                                      #A
```

| Print | Braille ASCII | How it's written |
|-|-|-|
| ¼, ½, ¾ and ⅐ to ⅞ | `#A/B` for ½ | A fraction is one number, with dots 34 for its line. "3/4" keeps its slash. |
| Raised digits, / or ⁄, lowered digits | `#E/AF` for ⁵⁄₁₆ | The same. Any other ⁄ is a plain slash. |
| ⁰¹²³⁴⁵⁶⁷⁸⁹⁺⁻ and ₀₁₂₃₄₅₆₇₈₉₊₋ | `X;9#B` for x² | A level indicator comes first: dots 35 for raised, and 26 for lowered. |
| A run of those that isn't all digits or a single sign | `#AJ9<"-#C>` for 10⁻³ | Dots 126 and 345 enclose it. |
| √ ∠ ≈ · | `"%` `_[` `^9` `"4` | Each is just a mark, like ×. |

Other raised and lowered print, such as ⁿ, has no sign and is flagged. A fraction is always on the
line, so `x⁻¹⁄₂` is x, a raised minus and ½, and not a power.

All of this reads back. A fraction comes back as a single character if there's one with its digits,
and otherwise as raised digits, ⁄ and lowered digits. If that isn't how it was typed, the word is
flagged as `typography`. Its own cells have the roles `fraction_line`, `level_indicator` and
`grouping_indicator`. NOTES.md has the finer points.

## What's proved
These hold for the pages that `translate` returns, with any table, worksheet and layout. A word that's
divided between lines or pages counts as one word.

- **Nothing is lost, repeated or moved.** The pages have the worksheet's words in order. Each word has
  the signs for its characters in order, and nothing else but indicators. A sign may be a contraction,
  a plainer form such as ' for ’, or a placeholder for a character that has no sign. A whole run of
  underscores may be one sign, so a blank's length isn't kept.
- **Invisible characters.** U+00AD, U+200B, U+2060 and U+FEFF are the only exception to that. No sign
  stands for one, and they never make a word, part one or undo a join. That the pages have just the
  same dots as without them is only tested.
- **Curly quotes.** A “ always gets an opening sign, and a ” the closing one. Which of the two opening
  signs is used is only tested, and so is which way a straight quote faces.
- **Positions.** Each contraction has its entry's cells, matches the print, and is in a place that the
  entry allows. The proof doesn't count a letter that has no sign, such as ø, as a letter. That no
  contraction is used in such a word is only tested.
- **Beside capitals.** Where a capital follows a small letter, or a small letter follows two capitals,
  a contraction that ends there is also allowed at `end`, and one that begins there at `start`. That
  those are the only places between letters that get a capital indicator is only tested.
- **Lower signs.** From space to space, a word that has a contraction and any other sign is never
  all lower. A lower contraction for a whole word touches no punctuation but brackets, unless it's
  allowed `anywhere`.
- **Digits.** The cells that a student would take for digits are exactly those that are digits in
  print, even in a fraction or a power.
- **Numbers and levels.** Each digit stays in its own number, and is raised, lowered or on the line as
  it is in print. So 2½ is never 21 over 2, nor x²5 x²⁵. This assumes that a student can tell an
  indicator from a sign with the same dots, which is only tested. So are the level of a ⁺ or ⁻, which
  number a comma or period belongs to, and finding which digits make a fraction.
- **Sources.** Each cell of a sign leads to exactly the print that it stands for, with any invisible
  characters inside that. An indicator leads to the print of the sign after it, or to that print's
  first character, but one that closes a group leads to the visible character before it. A space leads
  to the print between its neighbors. Margins, page numbers and the mark that divides a word lead
  nowhere.
- **Joined words.** Words with only no-break spaces between them share a line, if they fit on one.
  An indent takes some of that room, and a heading's margins take six cells. Words that begin a
  paragraph have to fit on its first line. Joined words that don't fit may break anywhere, but only on
  a line that has no other words. So "C." stays clear of answer B, unless that answer is joined to
  it too. It's only tested that joined words move no sooner than they have to, and that joining
  changes no spelling or flag.
- **Indents.** A paragraph's first line begins after two blanks, and a question's later lines after
  four. Their other lines have no indent. So no line of a question begins in the same cell as a
  paragraph's first.
- **Sizes.** Every page has exactly the lines that you asked for, and no line has too many cells.
  Pages of 20 to 1,000 cells by 2 to 1,000 lines are never refused. Nor are unnumbered ones, down to
  8 cells and 1 line. That narrow pages are refused only when a page's number won't fit is only tested.
- **Flags.** A word is flagged as `no_sign` exactly when one of its characters, other than those
  invisible ones, has no sign. Any other word is flagged exactly when the library's reader, given just
  the dots on the finished pages, gets something other than its print. The reader itself, and how it
  finds the words on the pages, are only tested.

A table has just the entries that `Table_new` was given. The embosser's file has one character for
each cell of the pages, and the same line and page ends.

These gaps apply to all of the rules:
- The library's charts are only tested. They give each character its dots, each fraction such as ½
  its digits, and each cell its character in the embosser's file.
- Which indicators a word gets is only tested, apart from what the rules on digits and numbers need.
  That includes its capitals.
- Reading a table from text is only tested, as is refusing two meanings for the same cells.
- The rules are about calls that return. It isn't proved that no call panics.

The claims are at the top of `translate` in braille.stet. src/spelling.stet, src/numbers.stet,
src/joins.stet, src/indents.stet, src/flow.stet and the files in src/claims/ define their main terms,
and the lemmas are in src/proofs/.

## What's checked on every call, or only tested
Each call checks that the reader finds as many words on the pages as the print has, and panics if
not. Each word is also read back as it's written, and is spelled out if it would be misread.

Besides what's named above, these are only tested:
- that a word gets the contractions that it should, and its shortest spelling
- centering, page numbers, and where else lines and pages break
- the flags' order, pages and lines, and telling `typography` from `misread`
- reading a file back, and the C callers

The tests have examples in UEB, generated worksheets and tables, a search of every spelling of short
words, a student who finds the numbers in short formulas from their dots alone, and worksheets of
over a thousand pages. `stet prove` checks the proofs, and `stet test --scripts` runs the tests.

The writer and the reader share their charts, so a wrong sign would never be flagged. To catch one,
tests/charts.tests spells out every sign and every entry of the sample table a second time. Both
copies are from memory, and neither has been compared with another translator or checked by a
transcriber. The chart of Braille ASCII agrees with glibc's. A wrong sign in your own table
isn't flagged either.
