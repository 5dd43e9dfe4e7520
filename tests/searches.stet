// The two searches that the package is tuned for, as their callers would write them. They only make
// candidates, so the benchmark and the tests can both use them.

import random
import ../beam { Survivor }
import ./steps { Step }

const letter_count = 100

// A handwriting reader. A state is the last three letters, as the digits of a number in base 100.
pub type Reader { language: List<F32>, rng: random.Rng }

pub fn Reader.new(seed: u32) -> Reader {
  var rng = random.new(seed)
  language = List.filled_by(letter_count.pow(3), _ => F32(-4.0 * rng.float()))
  Reader { language, rng }
}

// Reads another mark, and lists every letter after every survivor.
pub simd fn Reader.extend(edit self, survivors: [Survivor], edit step: Step) {
  // The square root leaves few letters near 0.
  fits = List.filled_by(letter_count, _ => F32(-12.0 * @rng.float().sqrt()))
  step.resize(survivors.size * letter_count)
  for rank, parent in survivors {
    first_state = Int(parent.state % 10_000) * letter_count
    language = @language[first_state..first_state + letter_count]
    edit scores = step.scores.chunk(rank, letter_count)
    edit states = step.states.chunk(rank, letter_count)
    for letter in 0..letter_count {
      scores[letter] = parent.score + fits[letter] + language[letter]
    }

    for letter in 0..letter_count { states[letter] = u64(first_state + letter) }
    step.parents.chunk(rank, letter_count).fill(u32(rank))
  }
}

// Which of each survivor's candidates finishes, in a step of the reader.
pub type Layout =
  | nobody
  | first_letter
  | middle_letter
  | any_letter
  // These add a candidate, either after each survivor's letters or after all of them.
  | extra_with_letters
  | extra_at_end

// Makes the finishing candidates, and returns their positions.
pub fn Layout.apply(self, edit step: Step, edit rng: random.Rng) -> List<u32> {
  count = step.scores.size / letter_count
  if self is :extra_with_letters | :extra_at_end { add_extras(edit step, self is :extra_at_end) }

  List.filled_by(if self is :nobody { 0 } else { count }, rank => u32(match self {
    :nobody | :first_letter => rank * letter_count
    :middle_letter => rank * letter_count + letter_count / 2
    :any_letter => rank * letter_count + rng.below(letter_count)
    :extra_with_letters => rank * (letter_count + 1) + letter_count
    :extra_at_end => count * letter_count + rank
  }))
}

// Each is like its parent's first letter, with a state of its own.
fn add_extras(edit step: Step, is_at_end: Bool) {
  add_after_runs(edit step.scores, is_at_end, score => score)
  add_after_runs(edit step.states, is_at_end, state => state + 1_000_000)
  add_after_runs(edit step.parents, is_at_end, parent => parent)
}

fn add_after_runs<T: Plain + Copy>(edit items: List<T>, is_at_end: Bool, extra: fn(T) -> T) {
  count = items.size / letter_count
  for run in 0..count { items.push(extra(items[run * letter_count])) }
  if is_at_end { return }

  extras = copy items[count * letter_count..]
  for run in reverse 0..count {
    for k in reverse 0..letter_count {
      items[run * (letter_count + 1) + k] = items[run * letter_count + k]
    }

    items[run * (letter_count + 1) + letter_count] = extras[run]
  }
}

const moves = [(-1, -1), (-1, 0), (-1, 1), (0, -1), (0, 1), (1, -1), (1, 0), (1, 1)]

// A route finder. A state has a cell's row in its high half, and its column in its low half.
pub data Route { terrain: u64, row: Int, column: Int, goal_row: Int, goal_column: Int }

pub fn Route.start(self) -> u64 { cell_at(@row, @column) }

// Lists the 8 cells around every survivor.
pub fn Route.extend(self, survivors: [Survivor], edit step: Step) {
  step.resize(survivors.size * moves.size)
  for rank, parent in survivors {
    (row, column) = (Int(parent.state >> 32), Int(parent.state & 0xffff_ffff))
    distance = @distance_to_goal(row, column)
    for k, (down, right) in moves {
      cell = cell_at(row + down, column + right)
      detour = if @distance_to_goal(row + down, column + right) < distance { 0 } else { 6 }
      at = rank * moves.size + k
      step.scores[at] = parent.score - F32(@roughness(cell) + detour)
      step.states[at] = cell
      step.parents[at] = u32(rank)
    }
  }
}

fn Route.distance_to_goal(self, row: Int, column: Int) -> Int {
  (@goal_row - row).abs() + (@goal_column - column).abs()
}

// From 1 to 9.
fn Route.roughness(self, cell: u64) -> Int {
  mixed = (cell +% @terrain) *% 0xbf58_476d_1ce4_e5b9
  1 + Int(((mixed ^ (mixed >> 29)) *% 0x94d0_49bb_1331_11eb).mul_high(9))
}

fn cell_at(row: Int, column: Int) -> u64 { (u64(row) << 32) | u64(column) }
