// What most of the examples are tried with.

import ../../alphabets { Alphabet }

pub const european = [alphabets.latin, alphabets.cyrillic, alphabets.greek]

// An example that holds for every seed is tried with those below this.
pub const seeds = 1_000

// This has so few letters that a test can list every word of it.
pub const tiny = Alphabet(_ => 1, vowels: "aoAO")
