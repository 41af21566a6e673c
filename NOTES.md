# Notes

## Rules that must always hold
1. A contraction is used only in the positions that its table allows. One that's allowed at `start`
   but not in the `middle` begins a longer word only after a space, hyphen or dash, with nothing but
   opening brackets or quotes between. Any quote counts, even a closing one, and a block's beginning
   counts as a space.
2. A letter after a digit is never read as another digit, and a digit is never read as a letter, in
   fractions and powers too.
3. No line has more cells, and no page more lines, than I asked for.
4. Every word that reads back differently is flagged, and so is every word with a placeholder.
5. Nothing in my worksheet is lost, repeated or moved.
6. Every cell leads me back to the print that it stands for.
7. Taken from space to space, a word that has a contraction and any other sign is never all lower.
   A sign is lower if none of its cells has dot 1 or 4. Every quote counts as lower, and indicators
   aren't signs, including those for levels and groups.
8. A curly double quote faces the same way in braille as in print.
9. A student gives every digit the number and level that it has in print. 2½ is never read as 21
   over 2, nor x²5 as x²⁵.
10. Joining words never changes how they're spelled, or which of them are flagged.
11. A question's later line never begins in the same cell as a paragraph's first.
12. Where a capital indicator, or the one that ends a run of capitals, comes between two letters, a
    contraction straight before it is also allowed at `end`, and one straight after it at `start`.
13. The invisible characters, which are U+00AD, U+200B, U+2060 and U+FEFF, never change a dot on the
    pages. Every other rule on spelling and layout goes by the text without them.

## Other rules
These are the rules that neither SPEC.md nor README.md gives.

**Tables**
- A table with two meanings for the same cells in one position is refused.
- An entry can't have a blank cell or dots 6, 36 or 3456, or end with dot 5, since those always mean
  something else. That rules out a few contractions from before UEB, such as ble and ation.
- If two entries have the same print in one position, the first that can be used there is written,
  and both are read.

**Files**
- A line of a table, or of a worksheet for emboss, may end in LF, CR LF or CR.
- In emboss, a question's number has at most 15 digits, and doesn't begin with 0. A line with any
  other number is a paragraph.
- emboss passes over invisible characters before or anywhere in a line's `# ` or `12. `, and a U+FEFF
  that begins the file. They aren't part of the block's text, and aren't flagged.

**Words**
- Any white space separates words, including a line break or a no-break space. A word's print and
  source take in the invisible characters at either end of it.
- A no-break space at either end of a text joins nothing, not even a question's label to its text.
- There are signs for ASCII, common accented letters, README.md's math, and a few more marks for math
  and money. Any other character, such as a combining accent or U+200D, becomes dots 1456 in an
  uncontracted word.
- Capitals are marked word by word, and never as a passage. A run of them is ended before π as before
  any small letter, though π isn't a letter to a table's places.
- Letters that stand alone and have another word's cells, such as b or ab, get a grade 1 indicator.
- A straight double quote opens if it begins a word or follows a hyphen, dash, slash or opening
  bracket. But it closes if it ends the word, if a quote in the word is still open, or if it's past
  the word's beginning and only closing punctuation follows, with no double quote. Any other closes
  too, except for the second of two that begin a quotation together, straight before a letter or
  digit. In this rule a curly quote counts as the way that it faces.
- An opening quote is dots 45-236 wherever dots 236 would be read as a question mark, as they always
  are after the grade 1 word indicator.

**Choosing contractions**
- No contraction covers an indicator, and there are none from a digit to the next space, hyphen or
  dash. UEB's limits that README.md doesn't name, such as those on syllables, aren't applied.
- Between spellings of the same length, the one with fewer cells that lack a top dot wins. If
  that's a tie too, the one with the longer contraction where they first differ wins.
- If a whole word can't have its lower contraction because of the punctuation that it touches, it
  gets the shortest spelling that's left. So a later entry for the same word is used only if nothing
  is shorter. If a word would still break rule 7, its last contraction is written letter by letter,
  even if that's an entry for the whole word.
- A word whose contractions would be misread is spelled out, as `it“` is. If it would still be
  misread, as "a,b" would, it also gets the grade 1 word indicator.

**Numbers and math**
- A number goes on through commas, periods and a fraction's line, so the b in "3.b" is marked. A
  capital indicator counts as that mark.
- A fraction takes all the raised digits before its slash, and all the lowered ones after it. Any
  other run of raised or lowered print is a superscript or a subscript.
- Each fraction, superscript and subscript is a number of its own, even if it has no digit. A digit
  after it gets a new number indicator, even past commas and periods, and a period straight before or
  after it is never a decimal point. Its digits count as digits in all of these rules, and none of its
  characters is a letter or closing punctuation.
- Each level or grouping indicator needs a grade 1 indicator, unless a digit has come since the last
  space, hyphen or dash. A word that would need more than one for these has the word indicator alone.
- Every cell of ½ leads to that character. In ⁵⁄₁₆, each digit leads to its own, and dots 34 to the
  slash.

**Reading back**
- Curly double quotes read back as straight ones, single quotes as apostrophes, Unicode's hyphens as
  the plain one, an en dash as an em dash, an ellipsis as three periods, a ⁄ outside a fraction as /,
  and a run of underscores as one sign. A word that changes in just those ways is flagged as
  `typography`.
- The reader takes a contraction even where the rules on lower signs, the limit on `start` or rule 12
  would keep it from being written. So `,X 04`, `,O',3NOR` and `,S1,_W` read back as their words.
- A cell that has no meaning where it is comes back as its Unicode braille pattern.

**Pages**
- A line has 8 to 1,000 cells. A page has 1 to 1,000 lines, and at least 2 if it's numbered.
- A page's number, counted from 1, is at the right of its last line, which holds nothing else.
- A heading is centered, with a blank line on each side except at the top of a page. It stays with
  the line after it if one page can hold both. Headings in a row count as one, and if no page can
  hold them all with that line, the last ones stay with it.
- An empty heading or paragraph takes no room, and an empty question is just its label.
- Each line takes as many words as fit, even of joined words that no line can hold. A word is divided
  only if a whole line can't hold it, and each line that it goes on from ends with dot 5. An indent
  is kept even if that divides a word or parts joined ones.
