# Braille worksheet pages

A library for C programs that translates worksheets into paged braille. SPEC.md describes it.
