// Areas are whole square decimetres everywhere, so nothing is ever rounded.

import error

// The largest is 100,000 km², which is several times the largest holding on Earth.
pub type Area = Int where 1 <= it <= 10_000_000_000_000

pub const requirement: error.Sentence =
  "must be a whole number of square decimetres, from 1 to 10000000000000"

// Only digits are read, since "1.500" and "1,500" mean different things in different offices.
pub fn read(written: Str) -> Area? { Area.of(try written.trim().to_u64()) }

expect read(" 45000 ") == 45_000
expect read("10000000000000") == 10_000_000_000_000
expect read(each("", "0", "-5", "+5", "450.0", "1,500", "1 500", "4e3", "10000000000001")) is none
expect read("99999999999999999999999") is none
