// A candidate's score and arrival, packed into one number, so that one comparison settles both the
// order and the ties. The better candidate has the greater key, and no two have the same one.
//
// From the top, a key's bits are a zero, 32 for the score, and 31 for the arrival, inverted. The
// zero is there because AVX2 can only compare 64-bit integers as signed.

import masks
import ./rows { load, store }

// This leaves one arrival unused, which is the one that `no_key` has.
pub const max_candidates = (1 << 31) - 1

// A candidate's position among those of its step.
pub type Arrival = Int where 0 <= it < max_candidates

pub type SortKey = Int

// This is less than the key of any candidate. It's the padding of a sort, and the mark of an empty
// slot.
pub const no_key: SortKey = 0

const arrival_bits = 31
const arrival_mask = (1 << arrival_bits) - 1

// Returns a number that's in the same order as the score. Adding zero turns -0.0 into 0.0, so that
// the two tie.
pub inline fn level_of(score: F32) -> u32 { (score + 0.0).ordered_bits() }

// The score must not be NaN.
pub inline fn key_of(score: F32, arrival: u32) -> SortKey {
  claim if arrival < max_candidates { result == key_at(Int(level_of(score)), arrival) }

  (Int(level_of(score)) << arrival_bits) | (~Int(arrival) & arrival_mask)
}

// Makes the keys of the candidates at these positions. Returns false if one's score is NaN.
pub simd fn make_keys(scores: [F32], positions: [u32], edit keys: [SortKey]) -> Bool {
  require keys.size == positions.size
  claim never panics
  proved require scores.size <= max_candidates and positions.all(position => position < scores.size)
  claim every at, position in positions { keys[at] == key_at(level_of(scores[position]), position) }
  claim result == positions.all(position => not scores[position].is_nan())

  // Scores are copied out a batch at a time, since filling a vector lane by lane is slower.
  var batch = [F32(0); 256], nans: u16 = 0
  whole = positions.size - positions.size % 16
  for start in 0..whole by 256 {
    invariant start % 16 == 0 and are_made(scores, positions, keys, nans, min(start, whole))

    these = positions[start..min(start + 256, whole)]
    for at, position in these { batch[at] = scores[position] }
    for at in 0..these.size by 16 {
      invariant at % 16 == 0 and are_made(scores, positions, keys, nans, start + at)

      (row, arrivals) = (load<F32, 16>(batch, at), load<u32, 16>(these, at))
      prove every k in 0..16 {
        arrivals[k] == positions[start + at + k] and identical(row[k], scores[arrivals[k]])
      }

      var made = [no_key; 16]
      for k in 0..16 { made[k] = key_of(row[k], arrivals[k]) }
      store(edit keys, start + at, made)
      prove every k in start + at..start + at + 16 {
        keys[k] == made[k - start - at] and identical(row[k - start - at], scores[positions[k]])
      }

      nans |= masks.bitmask_x16(k => row[k].is_nan())
    }
  }

  for rest in whole..positions.size {
    invariant are_made(scores, positions, keys, nans, rest)

    score = scores[positions[rest]]
    keys[rest] = key_of(score, positions[rest])
    nans |= if score.is_nan() { 1 } else { 0 }
  }

  nans == 0
}

pub inline fn arrival_of(key: SortKey) -> Size {
  claim result == arrival_in(key)

  ~key & arrival_mask
}

pub inline fn score_of(key: SortKey) -> F32 { F32.from_ordered_bits(u32(key >> arrival_bits)) }

// Returns a score below which no candidate can beat `cutoff`, if it arrives later.
pub fn score_to_beat(cutoff: SortKey) -> F32 {
  proved require cutoff >= 0

  score_of(cutoff).nextafter(F32.infinity())
}

// The claims above are written in these terms.

pub spec fn key_at(level: Int, arrival: Int) -> Int {
  level * (1 << arrival_bits) + arrival_mask - arrival
}

pub spec fn arrival_in(key: Int) -> Int {
  opaque

  claim 0 <= result <= max_candidates

  arrival_mask - key.floor_mod(1 << arrival_bits)
}

spec fn are_made(scores: [F32], positions: [u32], keys: [SortKey], nans: u16, count: Int) -> Bool {
  0 <= count <= min(positions.size, keys.size)
    and (every at in 0..count {
      positions[at] < scores.size
        and keys[at] == key_at(level_of(scores[positions[at]]), positions[at])
    })
    and (nans == 0) == every at in 0..count { not scores[positions[at]].is_nan() }
}

pub proof fn levels_are_in_order(a: F32, b: F32) {
  claim a.is_nan() == (level_of(a) > level_of(F32.infinity()))
  claim if not a.is_nan() and not b.is_nan() { (a < b) == (level_of(a) < level_of(b)) }

  adding_zero(a)
  adding_zero(b)
}

proof fn adding_zero(a: F32) {
  claim (a + 0.0).is_nan() == a.is_nan()
  claim a.is_nan() or (a + 0.0 == a and (a + 0.0).bits() != 0x8000_0000)
}

pub proof fn score_is_kept(score: F32, arrival: Int) {
  require not score.is_nan(), 0 <= arrival < max_candidates
  claim score_of(key_at(level_of(score), arrival)) == score

  adding_zero(score)
}
