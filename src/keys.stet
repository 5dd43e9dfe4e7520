// A candidate's score and arrival, packed into one number, so that one comparison settles both the
// order and the ties. The better candidate has the greater key, and no two have the same one.
//
// From the top, a key's bits are a zero, 32 for the score, and 31 for the arrival, inverted.
// They're held in an F64 because every vector unit has a minimum and a maximum for those, while
// AVX2 has neither for 64-bit integers. Each such pattern is a normal, positive float, and those
// are in the same order as their bits.

// This leaves one arrival unused, which is the one that `no_key` has.
pub const max_candidates = (1 << 31) - 1

// A candidate's position among those of its step.
pub type Arrival = Int where 0 <= it < max_candidates

pub type SortKey = F64

// This is less than the key of any candidate. It's the padding of a sort, the mark of an empty
// slot, and the cutoff that everything passes.
pub const no_key: SortKey = 0.0

const arrival_bits = 31
const arrival_mask: u64 = (1 << arrival_bits) - 1

// The score must not be NaN.
pub inline fn key_of(score: F32, arrival: Arrival) -> SortKey {
  // Adding zero turns -0.0 into 0.0, so that the two tie.
  rank = u64((score + 0.0).ordered_bits())
  F64.from_bits((rank << arrival_bits) | (arrival_mask - u64(arrival)))
}

pub inline fn arrival_of(key: SortKey) -> Size { Int(arrival_mask - (key.bits() & arrival_mask)) }

pub inline fn score_of(key: SortKey) -> F32 {
  F32.from_ordered_bits(u32(key.bits() >> arrival_bits))
}

// Returns a score below which no candidate can beat `cutoff`, if it arrives later.
pub fn score_to_beat(cutoff: SortKey) -> F32 {
  if cutoff == no_key { -F32.infinity() } else { score_of(cutoff).nextafter(F32.infinity()) }
}
