// A candidate's score and arrival, packed into one number, so that one comparison settles both the
// order and the ties. The better candidate has the greater key, and no two have the same one.
//
// From the top, a key's bits are a zero, 32 for the score, and 31 for the arrival, inverted. The
// zero is there because AVX2 can only compare 64-bit integers as signed.

// This leaves one arrival unused, which is the one that `no_key` has.
pub const max_candidates = (1 << 31) - 1

// A candidate's position among those of its step.
pub type Arrival = Int where 0 <= it < max_candidates

pub type SortKey = Int

// This is less than the key of any candidate. It's the padding of a sort, and the mark of an empty
// slot.
pub const no_key: SortKey = 0

const arrival_bits = 31
const arrival_mask = (1 << arrival_bits) - 1

// Returns a number that's in the same order as the score. Adding zero turns -0.0 into 0.0, so that
// the two tie.
pub inline fn level_of(score: F32) -> u32 { (score + 0.0).ordered_bits() }

// The score must not be NaN.
pub inline fn key_of(score: F32, arrival: u32) -> SortKey {
  (Int(level_of(score)) << arrival_bits) | (~Int(arrival) & arrival_mask)
}

pub inline fn arrival_of(key: SortKey) -> Size { ~key & arrival_mask }

pub inline fn score_of(key: SortKey) -> F32 { F32.from_ordered_bits(u32(key >> arrival_bits)) }

// Returns a score below which no candidate can beat `cutoff`, if it arrives later.
pub fn score_to_beat(cutoff: SortKey) -> F32 { score_of(cutoff).nextafter(F32.infinity()) }
