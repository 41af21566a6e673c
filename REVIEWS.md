# Reviews

## 2027-01-09, after joined words
**No bug found.** README.md did promise too much of joined words, as the first case below shows.

### What I tried
I used emboss, built from a release, and a second C caller for unnumbered pages and the size limits.

- 11,656 words of real prose, about 150 school words and formulas that I checked by eye, and 400,000
  random mixes of letters, numbers, quotes and math. None was misread. No two random words got the
  same cells, unless they differed only in typography. 300 random tables gave no misread word either.
- 600 worksheets with joined words, at 8 to 40 cells and 2 to 25 lines. Each read back and was flagged
  as it is without the joins, and each flag named the right line. The 300 that have no divided word
  matched a separate model of the ticket, line for line. In 300 more, no heading ended a page.
- 200,000 repeats each of 33 awkward pieces of print and 14 of braille, which took under a second
  each, and five million random cells to read. Nothing panicked.
- Empty blocks, invisible characters, two worksheets or two braille files run together, and a braille
  file that's cut short.

### For the owner to decide
These follow README.md or NOTES.md, but could hurt a student, and emboss exits with 0 for each. They
use the sample table and 40 cells unless they say otherwise, and `~` is U+00A0.

1. **"C." can still be left after answer B.** A teacher who also spaces the answers apart with
   no-break spaces joins them all, and they break wherever a line fills, with no flag.
   `1. Which is a mammal? A.~salamander~~B.~rattlesnake~~C.~dolphin` gives:
   ```
   #A4 ,: IS A MAMMAL8
     ,A4 SALAM&] ;,B4 RATTLESNAKE ;,C4
     DOLPH9
   ```
   That's the harm that the ticket is about, and NOTES.md's open question says that it doesn't happen.
   I don't count it as a bug, since the ticket joins all six words, doesn't say where to break them,
   and forbids a flag for joining. Should such a break be reported, or go where there are the most
   no-break spaces? With a plain space between the answers, the lines are right.
2. **Joined words can break though they're no longer than a line.** With 17 cells, the paragraph
   `Rope~12~m~long` needs 16, but gives `  ,ROPE #AB ;M` and `L;G` because of its indent. A heading
   has three cells less on each side, so `# Maps~of~Alabama~Alaska~Arizona~Utah` breaks, at 38 cells.
3. **Letters can spell a contraction that the table lacks.** `5 yrs` gives `#E YRS`, which a student
   who knows UEB reads as "5 yours". There's no flag.
4. **A blank loses its length.** In a spelling exercise, `c__t` and `c_t` both give `C.-T`. The first
   is flagged, but only as `typography`.
5. **A straight quote can face the wrong way.** `said:"Hi"` gives `SAID30,HI0`, with two closing
   quotes and no flag.
6. **emboss can mistake a line's kind.** `# of apples: 5` becomes the heading "of apples: 5", so its
   "#" is lost with no flag. A no-break space or a tab after `1.` makes a paragraph, not a question.

## 2027-01-09, second review
**No bug found.** I looked at what the first review didn't: the choice of spelling, where pages break,
the text of a table, and the C interface. I used a release, with emboss and two other C callers.

### What I tried
- A separate model of NOTES.md's rules on words and math, on 110,000 random words by the sample table
  and 111,000 more by 400 random tables. Every word had the model's cells, in its contracted, spelled
  or grade 1 form. The model has no reader, so I judged the choice of form by eye, for 160 words.
- 6,000 worksheets at 8 to 40 cells and 1 to 9 lines, with empty blocks, headings in a row, divided
  words and nine kinds of white space. Indents, centering, blank lines, page numbers, each heading's
  page and each flag's line followed NOTES.md. Cells, sources, flags and the words read back were the
  same as on 1,000-cell lines.
- Eight threads on one table, with calls that stop among good ones. Also 4,000 memory limits, null
  texts, input freed straight after the call, and the extremes of each size and question number. The
  sanitizers, which see just the C side, found nothing but case 2 below. README.md's C example works.
- 19 odd or broken tables, one of 300,000 entries, the sample 300 times over, and six million random
  cells read by 300 random tables. Also swapped files, pipes, UTF-16 and a full disk. 8,500 full pages
  took 8 seconds and 1.1 GB, which is somewhat more than README.md's figures.

### For the owner to decide
None of these is ruled out. They use the sample table and 40 cells, and emboss exits with 0 for each
worksheet.

1. **A paragraph after a question looks like more of that question.** Both are indented by two cells,
   with no blank line between. The question `1. Which of the animals in the picture can fly?` and then
   the paragraph `Skip this page if you were away.` give exactly the file that one question with both
   sentences does:
   ```
   #A4 ,: ( ! ANIMALS 9 ! PICTURE C FLY8
     ,SKIP ? PAGE IF Y 7 AWAY4
   ```
   So a student can take the directions for the next part as belonging to the last question.
2. **One bad worksheet can free the good ones.** README.md says to use the `braille_try_` forms "as
   emboss.c does", which is with one heap for everything. I translated a good worksheet that way, and
   then `café` in Latin-1. The next call gave `braille_HEAP_LOST`, and reading the first document was a
   use after free. emboss is safe, since it exits, and braille_rt.h has the warning, but README.md
   doesn't. A table made with no heap, and a heap for each worksheet, worked.
3. **A contraction beside a capital can read as punctuation.** `SeaWorld` gives `,S1,_W`, with no flag.
   As I recall UEB, it doesn't use ea there, so a student reads "S,World". An entry for the whole word
   doesn't help, since no contraction covers a capital indicator.
4. **A minus that's typed as an en dash becomes a long dash.** `–5` gives `,-#E` where `−5` gives `"-#E`,
   and `7 – 9` gives `#G ,- #I`. Word processors put in that dash, and the flag is only `typography`.
5. **A number that's grouped by no-break spaces becomes several.** `1 000 000` with U+202F gives
   `#A #JJJ #JJJ`, with no flag. The ticket does say that joined words are still separate.
6. **A paragraph's first word can be divided though it's no longer than a line.** This is the first
   review's case 2, for a single word. `www.nationalgeographic.com/kids/animals` has 39 cells. It's
   divided as a paragraph by itself, because of the indent, but stays whole after `See`.
