// Cells by their dot numbers, for claims. The code has its own constants in signs.stet, and mustn't
// use these, so that one slip can't change both a sign and the claim about it.

import ./dots { Dots }

const dot_1: Dots = 0b000001
pub const dot_2: Dots = 0b000010
pub const dot_3: Dots = 0b000100
pub const dot_4: Dots = 0b001000
pub const dot_5: Dots = 0b010000
pub const dot_6: Dots = 0b100000

pub const dots_126: Dots = dot_1 | dot_2 | dot_6
pub const dots_14: Dots = dot_1 | dot_4
pub const dots_1456: Dots = dot_1 | dot_4 | dot_5 | dot_6
pub const dots_236: Dots = dot_2 | dot_3 | dot_6
pub const dots_256: Dots = dot_2 | dot_5 | dot_6
pub const dots_26: Dots = dot_2 | dot_6
pub const dots_34: Dots = dot_3 | dot_4
pub const dots_345: Dots = dot_3 | dot_4 | dot_5
pub const dots_3456: Dots = dot_3 | dot_4 | dot_5 | dot_6
pub const dots_35: Dots = dot_3 | dot_5
pub const dots_356: Dots = dot_3 | dot_5 | dot_6
pub const dots_36: Dots = dot_3 | dot_6
pub const dots_45: Dots = dot_4 | dot_5
pub const dots_56: Dots = dot_5 | dot_6
