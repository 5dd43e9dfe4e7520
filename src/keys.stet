// A candidate's score and arrival, packed into one number, so that one comparison settles both the
// order and the ties. The better candidate has the greater key, and no two have the same one.
//
// From the top, a key's bits are a zero, 32 for the score, and 31 for the arrival, inverted. The
// zero is there because AVX2 can only compare 64-bit integers as signed.

import masks
import ./rows { load, store }

// This leaves one arrival unused, which is the one that `no_key` has.
pub const max_candidates = (1 << 31) - 1

// A candidate's position among those of its step.
pub type Arrival = Int where 0 <= it < max_candidates

pub type SortKey = Int

// This is less than the key of any candidate. It's the padding of a sort, and the mark of an empty
// slot.
pub const no_key: SortKey = 0

const arrival_bits = 31
const arrival_mask = (1 << arrival_bits) - 1

// Returns a number that's in the same order as the score. Adding zero turns -0.0 into 0.0, so that
// the two tie.
pub inline fn level_of(score: F32) -> u32 { (score + 0.0).ordered_bits() }

// The score must not be NaN.
pub inline fn key_of(score: F32, arrival: u32) -> SortKey {
  (Int(level_of(score)) << arrival_bits) | (~Int(arrival) & arrival_mask)
}

// Makes the keys of the candidates at these positions. Returns false if one's score is NaN.
pub simd fn make_keys(scores: [F32], positions: [u32], edit keys: [SortKey]) -> Bool {
  require keys.size == positions.size

  // Scores are copied out a batch at a time, since filling a vector lane by lane is slower.
  var batch = [F32(0); 256], nans: u16 = 0
  whole = positions.size - positions.size % 16
  for start in 0..whole by 256 {
    these = positions[start..min(start + 256, whole)]
    for at, position in these { batch[at] = scores[position] }
    for at in 0..these.size by 16 {
      (row, arrivals) = (load<F32, 16>(batch, at), load<u32, 16>(these, at))
      var made = [no_key; 16]
      for k in 0..16 { made[k] = key_of(row[k], arrivals[k]) }
      store(edit keys, start + at, made)
      nans |= masks.bitmask_x16(k => row[k].is_nan())
    }
  }

  for rest in whole..positions.size {
    score = scores[positions[rest]]
    keys[rest] = key_of(score, positions[rest])
    nans |= if score.is_nan() { 1 } else { 0 }
  }

  nans == 0
}

pub inline fn arrival_of(key: SortKey) -> Size { ~key & arrival_mask }

pub inline fn score_of(key: SortKey) -> F32 { F32.from_ordered_bits(u32(key >> arrival_bits)) }

// Returns a score below which no candidate can beat `cutoff`, if it arrives later.
pub fn score_to_beat(cutoff: SortKey) -> F32 { score_of(cutoff).nextafter(F32.infinity()) }
