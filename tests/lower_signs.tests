// UEB's rules on lower signs, with the sample table, in Braille ASCII.

import ./embossing { embossed, read_back }

test "a lower sign isn't used for a whole word that touches any punctuation but a bracket" {
  expect embossed(`It was. his? were, enough. would-be "Was"`)
    == `,X WAS4 HIS8 W]E1 5\<4 WD-BE 8,WAS0`

  expect embossed("was (his).") == `0 "<8">4`
}

test "the last contraction is written letter by letter if all of a word's signs would be lower" {
  expect embossed(`in. In, "in" disin`) == "IN4 ,IN1 8IN0 4IN"
  expect embossed(`in-in in—in in+`) == `9-IN 9,-IN IN"6`
  expect embossed("in (in) check-in.") == `9 "<9"> *ECK-94`
}

test "a file that has a lower sign beside punctuation still reads back" {
  expect read_back(",X 04") == "It was."
  expect read_back("88 WD-2 94 49") == "his? would-be in. disin"
}
