// Keeps a float's last digits from breaking a tie, or from putting an exact limit out of reach.
//
// There are two ways, since there are two jobs. A hair tells whether one measure is more than
// another. It can't rank several, since each may be within a hair of the next while the first and
// the last are not. So measures that are ranked are rounded, which makes those that tie equal.

// Two measures, in degrees or meters, are equal if they differ by no more than this.
pub const hair = 1e-9

pub fn to_nine_places(measure: F64) -> F64 { (measure * 1e9).round() / 1e9 }
