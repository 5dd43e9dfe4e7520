// Guesses the score of a step's last survivor, so that the cutoff can start near where it will end.
// A bad guess only costs time.
//
// It takes a sample of the scores, and assumes that about as many candidates will reach the last
// survivor's score as did in recent steps.

import ./keys { level_of }
import ./mixing { scatter }
import ./rows { resize }

const row_size = 16
const max_rows = 64

// A step with fewer candidates isn't worth sampling.
const min_candidates = 128

// A guess is raised by this many average errors. Too low a guess costs a second scan, and too high
// a one only a few more candidates to merge. If the errors are normal, this is enough for nine
// steps in ten.
const error_margin = 1.75

pub type Forecast {
  // The sampled scores, as `level_of` gives them.
  sample: List<u32> = [],
  // How many candidates each of those stands for.
  weight: F64 = 1.0,
  // Running averages of how many candidates were needed, and of how far off that average was.
  needed: F64,
  error: F64,
}

pub fn Forecast.new(width: Int) -> Forecast {
  Forecast { needed: 2.0 * F64(width), error: F64(width) / 2.0 }
}

// Samples a row from each stretch of the scores, at an irregular place, in case they have a period.
pub simd fn Forecast.take_sample(edit self, scores: [F32]) {
  claim never panics

  rows = if scores.size < min_candidates {
    0
  } else {
    4 * (scores.size / 1024).clamp(1, max_rows / 4)
  }

  resize(edit @sample, rows * row_size, 0)
  if rows == 0 { return }

  @weight = F64(scores.size) / F64(@sample.size)
  stretch = scores.size / rows
  for row in 0..rows {
    offset = scatter(row, stretch - row_size)
    prove 0 <= offset <= stretch - row_size
    from = scores[row * stretch + offset..][..row_size]
    edit to = @sample[row * row_size..][..row_size]
    var levels = [u32(0); row_size]
    for k in 0..row_size { levels[k] = level_of(from[k]) }
    for k in 0..row_size { to[k] = levels[k] }
  }
}

// Returns how many candidates are likely to be enough.
pub fn Forecast.enough(self) -> F64 { @needed + error_margin * @error }

// Returns a score that about `count` candidates reach.
pub fn Forecast.floor_for(self, count: F64) -> F32 {
  wanted = (count / @weight).to_int_clamped(0, @sample.size) + 1
  if wanted > @sample.size { return -F32.infinity() }

  F32.from_ordered_bits(level_reached_by(@sample, wanted))
}

// Returns about how many candidates reach the score.
pub fn Forecast.count_reaching(self, score: F32) -> F64 {
  F64(count_at_least(@sample, level_of(score))) * @weight
}

// Takes note of the last survivor's score.
pub fn Forecast.learn(edit self, last_score: F32) {
  if @sample.is_empty() { return }

  needed = @count_reaching(last_score)
  @error += ((needed - @needed).abs() - @error) / 8.0
  @needed += (needed - @needed) / 8.0
}

// Returns a level that at least `wanted` of the levels reach, and if there's a choice, few more.
simd fn level_reached_by(levels: [u32], wanted: Size) -> u32 {
  var low = u32.max_value(), high: u32 = 0
  for level in levels {
    low = min(low, level)
    high = max(high, level)
  }

  while low < high {
    middle = high - (high - low) / 2
    count = count_at_least(levels, middle)
    if count < wanted {
      high = middle - 1
    } else {
      low = middle
      if count <= wanted + wanted / 16 { break }
    }
  }

  low
}

simd fn count_at_least(levels: [u32], level: u32) -> Size {
  var counts = [[u32(0); row_size]; 4], at: Size = 0
  while at + 4 * row_size <= levels.size {
    for row in 0..4 {
      for k in 0..row_size {
        counts[row][k] +%= if levels[at + row * row_size + k] >= level { 1 } else { 0 }
      }
    }

    at += 4 * row_size
  }

  var total: u32 = 0
  for k in 0..row_size {
    total +%= counts[0][k] +% counts[1][k] +% counts[2][k] +% counts[3][k]
  }

  total
}
