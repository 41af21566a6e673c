// Translates worksheets into pages of braille, and reads braille back into print.
