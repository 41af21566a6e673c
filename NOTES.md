# Notes

## Open questions
- **Which braille code?** SPEC.md names none. Letters, punctuation and indicators are those of
  Unified English Braille (UEB), in six dots, and every contraction comes from the table. The rules
  of UEB that a position can't express, such as those on syllables, aren't applied.
- **Is a table that gives the same cells two meanings in one position usable?** It's refused, since
  no reader could tell which was meant.
- **Should a word be sent out in a form that's known to read back wrongly?** No. It's spelled out
  instead, so flags are left for print that braille has no exact sign for.

## Rules that must always hold
1. A contraction is used only in the positions that its table allows.
2. A letter after a digit is never read as another digit, and a digit is never read as a letter.
3. No line has more cells, and no page more lines, than I asked for.
4. Every word that reads back differently is flagged.
5. Nothing in my worksheet is lost, repeated or moved.
6. Every cell leads me back to the print that it stands for.
