# Reviews

## 2027-01-09, after joined words
**No bug found.** README.md did promise too much of joined words, as the first case below shows.

### What I tried
I used emboss, built from a release, and a second C caller for unnumbered pages and the size limits.

- 11,656 words of real prose, about 150 school words and formulas that I checked by eye, and 400,000
  random mixes of letters, numbers, quotes and math. None was misread. No two random words got the
  same cells, unless they differed only in typography. 300 random tables gave no misread word either.
- 600 worksheets with joined words, at 8 to 40 cells and 2 to 25 lines. Each read back and was flagged
  as it is without the joins, and each flag named the right line. The 300 that have no divided word
  matched a separate model of the ticket, line for line. In 300 more, no heading ended a page.
- 200,000 repeats each of 33 awkward pieces of print and 14 of braille, which took under a second
  each, and five million random cells to read. Nothing panicked.
- Empty blocks, invisible characters, two worksheets or two braille files run together, and a braille
  file that's cut short.

### For the owner to decide
These follow README.md or NOTES.md, but could hurt a student, and emboss exits with 0 for each. They
use the sample table and 40 cells unless they say otherwise, and `~` is U+00A0.

1. **"C." can still be left after answer B.** A teacher who also spaces the answers apart with
   no-break spaces joins them all, and they break wherever a line fills, with no flag.
   `1. Which is a mammal? A.~salamander~~B.~rattlesnake~~C.~dolphin` gives:
   ```
   #A4 ,: IS A MAMMAL8
     ,A4 SALAM&] ;,B4 RATTLESNAKE ;,C4
     DOLPH9
   ```
   That's the harm that the ticket is about, and NOTES.md's open question says that it doesn't happen.
   I don't count it as a bug, since the ticket joins all six words, doesn't say where to break them,
   and forbids a flag for joining. Should such a break be reported, or go where there are the most
   no-break spaces? With a plain space between the answers, the lines are right.
2. **Joined words can break though they're no longer than a line.** With 17 cells, the paragraph
   `Rope~12~m~long` needs 16, but gives `  ,ROPE #AB ;M` and `L;G` because of its indent. A heading
   has three cells less on each side, so `# Maps~of~Alabama~Alaska~Arizona~Utah` breaks, at 38 cells.
3. **Letters can spell a contraction that the table lacks.** `5 yrs` gives `#E YRS`, which a student
   who knows UEB reads as "5 yours". There's no flag.
4. **A blank loses its length.** In a spelling exercise, `c__t` and `c_t` both give `C.-T`. The first
   is flagged, but only as `typography`.
5. **A straight quote can face the wrong way.** `said:"Hi"` gives `SAID30,HI0`, with two closing
   quotes and no flag.
6. **emboss can mistake a line's kind.** `# of apples: 5` becomes the heading "of apples: 5", so its
   "#" is lost with no flag. A no-break space or a tab after `1.` makes a paragraph, not a question.
