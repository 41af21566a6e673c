# Notes

## Open questions
- **Should emboss pass over invisible characters inside a question's number, or after a `#`?** The
  ticket names only a line's beginning and the place after the period. But one elsewhere in `12. ` or
  `# ` would then make the line a paragraph, and rule 13 comes first. So emboss passes over those too.

## Rules that must always hold
1. A contraction is used only in the positions that its table allows. One that's allowed at `start`
   but not in the `middle` begins a longer word only after a space, hyphen or dash, with nothing but
   opening brackets or quotes between. Any quote counts, even a closing one, and a block's beginning
   counts as a space.
2. A letter after a digit is never read as another digit, and a digit is never read as a letter, in
   fractions and powers too.
3. No line has more cells, and no page more lines, than I asked for.
4. Every word that reads back differently is flagged, and so is every word with a placeholder.
5. Nothing in my worksheet is lost, repeated or moved.
6. Every cell leads me back to the print that it stands for.
7. Taken from space to space, a word that has a contraction and any other sign is never all lower.
   A sign is lower if none of its cells has dot 1 or 4. Every quote counts as lower, and indicators
   aren't signs, including those for levels and groups.
8. A curly double quote faces the same way in braille as in print.
9. A student gives every digit the number and level that it has in print. 2½ is never read as 21
   over 2, nor x²5 as x²⁵.
10. Joining words never changes how they're spelled, or which of them are flagged.
11. A question's later line never begins in the same cell as a paragraph's first.
12. Where a capital indicator, or the one that ends a run of capitals, comes between two letters, a
    contraction straight before it is also allowed at `end`, and one straight after it at `start`.
13. The invisible characters, which are U+00AD, U+200B, U+2060 and U+FEFF, never change a dot on the
    pages. Every other rule on spelling and layout goes by the text without them.

## Other rules
The code is Unified English Braille (UEB), in six dots, and every contraction comes from the table.
UEB's other limits on contractions, such as those on syllables, aren't applied.

**Tables**
- A table with two meanings for the same cells in one position is refused.
- An entry can't have a blank cell or dots 6, 36 or 3456, or end with dot 5, since those always mean
  something else. That rules out a few contractions from before UEB, such as ble and ation.
- A line of a table, or of a worksheet for emboss, may end in LF, CR LF or CR.
- If two entries have the same print in one position, the first that can be used there is written,
  and both are read.
- Between spellings of the same length, the one with fewer cells that lack a top dot wins. If
  that's a tie too, the one with the longer contraction where they first differ wins.

**Worksheets for emboss**
- A question's number has at most 15 digits, and doesn't begin with 0. A line with any other number
  is a paragraph.
- Invisible characters in or before a heading's `# ` or a question's `1. ` aren't part of the block's
  text, and aren't flagged. Nor is a U+FEFF that begins the file.

**Words**
- Any white space separates words, including a line break or a no-break space.
- A word's print and source take in the invisible characters at either end of it. A sign's source has
  only those within its print, and a space's has all that are between the signs on either side.
- Two words are joined if there's nothing between them but no-break spaces, which are U+00A0, U+2007
  and U+202F. One at either end of a text joins nothing, and a question's label isn't joined to its
  text. The blank cell between joined words is a space like any other, and reads back as a plain one.
- Capitals are marked word by word, and never as a passage. No contraction covers an indicator.
- A run of capitals is ended before π as before any small letter. In a table's places, π isn't a
  letter.
- A number goes on through commas and periods, so the b in "3.b" is marked. A capital indicator
  counts as that mark.
- A lower contraction, unless it's allowed `anywhere`, isn't used for a whole word that touches any
  punctuation but a bracket. The word gets the shortest spelling that's left, so a later entry for
  the same word is used only if nothing is shorter.
- If a word would still be two or more signs, all lower, its last contraction is written letter by
  letter, even if that's an entry for the whole word.
- There are no contractions from a digit to the next space, hyphen or dash.
- Letters that stand alone and have another word's cells, such as b or ab, get a grade 1 indicator.
  A contraction that the table lacks isn't guarded against.
- A word whose contractions would be misread is spelled out, as `it“` is. If it would still be
  misread, as "a,b" would, it also gets the grade 1 word indicator. In such a word dots 236 are
  always a question mark.
- A straight double quote opens if it begins a word or follows a hyphen, dash, slash or opening
  bracket. But it closes if it ends the word, if a quote in the word is still open, or if it's past
  the word's beginning and only closing punctuation follows, with no double quote. Any other closes
  too, except for the second of two that begin a quotation together, straight before a letter or
  digit. In this rule a curly quote counts as the way that it faces.
- An opening quote is dots 45-236 wherever dots 236 would be read as a question mark.
- Curly double quotes read back as straight ones, single quotes as apostrophes, Unicode's hyphens as
  the plain one, an en dash as an em dash, an ellipsis as three periods, and a run of underscores as
  one sign. A word that changes in just those ways is flagged as `typography`.
- There are signs for ASCII, common accented letters, the math below, and a few marks for math and
  money. Any other character, such as ⁿ or a combining accent, becomes dots 1456 in an uncontracted
  word, which is flagged as `no_sign`. That includes any that can't be seen but isn't in rule 13.
- Reading doesn't apply the rules on lower signs, the limit on `start` or rule 12, so a file that has
  `,X 04`, `,O',3NOR` or `,S1,_W` reads back as its words.
- When reading, a cell that has no meaning where it is comes back as its Unicode braille pattern.

**Math**
- A fraction is ¼, ½, ¾, one of U+2150 to U+215E, or a whole run of raised digits, a slash or ⁄, and
  a whole run of lowered digits. It's the number indicator, the numerator, dots 34 and the
  denominator, and the number goes on through dots 34. Any other ⁄ is a plain slash.
- A fraction is always on the line, and never part of a power. So `x⁻¹⁄₂` is x, a raised minus and ½.
- Outside a fraction, a run of raised or lowered digits, pluses and minuses has a level indicator,
  dots 35 or 26, and then the usual signs. Unless it's all digits or a single sign, dots 126 and 345
  enclose it.
- Each level or grouping indicator needs a grade 1 indicator, unless a digit has come since the last
  space, hyphen or dash. A word that would need more than one for these has the word indicator alone.
- Each fraction and each run is a number of its own, even a run with no digit. A digit after it gets
  a new number indicator, even past commas and periods. A period straight before or after one is
  never a decimal point.
- Their digits count as digits in the rules on marking letters and stopping contractions. None of
  their characters is a letter or closing punctuation. √, ∠, ≈ and · are just marks.
- Every cell of ½ leads to that character. In ⁵⁄₁₆, each digit leads to its own, and dots 34 to the
  slash. An indicator leads to the character after it, but one that closes a group to the run's last.
- A fraction reads back as a single character if one has exactly its digits, and otherwise as raised
  digits, ⁄ and lowered digits. Any other ⁄ reads back as /. Those changes are `typography`.

**Pages**
- A line has 8 to 1,000 cells. A page has 1 to 1,000 lines, and at least 2 if it's numbered.
- A page's number, counted from 1, is at the right of its last line, which holds nothing else.
- A paragraph's first line is indented by two cells. A question's later lines are indented by four,
  including those that go on with a divided word. A question keeps the number that it's given.
- A heading is centered, with a blank line on each side except at the top of a page. It stays with
  the line after it if one page can hold both. Headings in a row count as one, and if no page can
  hold them all with that line, the last ones stay with it.
- An empty heading or paragraph takes no room, and an empty question is just its label.
- Joined words go on the same line, in every kind of block. If they don't all fit in what's left of a
  line, they move to the next together. If that can't hold them either, they break between words,
  with no flag, and each line takes as many as fit.
- A word is divided only if a whole line can't hold it, and each line that it goes on from ends with
  dot 5.
- A paragraph's first line keeps its indent, even if that divides its first word or parts the words
  that are joined to it.
