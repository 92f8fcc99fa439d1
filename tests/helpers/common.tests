// What most of the examples are tried with.

import ../../alphabets

pub const european = [alphabets.latin, alphabets.cyrillic, alphabets.greek]

// An example that holds for every seed is tried with those below this.
pub const seeds = 1_000
