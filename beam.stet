// Keeps the best few candidates at each step of a search, with the path behind each one.
//
//     var search = Beam.new(width: 2)
//     search.advance(scores: [-1.0, -3.0, -2.0], states: [7, 8, 9], parents: [0, 0, 0])
//     search.survivors()  // States 7 and 9, which are parents 0 and 1 of the next step.

pub module

import ./src/keys { max_candidates }
import ./src/model
import ./src/proofs/survivors { survivors_fit_trail, survivors_meet_model }
import ./src/pruner { Pruner }
import ./src/rules { Candidates }
import ./src/trail { Trail, begins_with, is_shared_opening }

pub type Survivor = trail.Survivor

pub type Limit = Int where it >= 1
pub type PathCount = Int where it >= 0

// Why a step was refused. A number is the position of the first candidate that's at fault.
pub type Refusal =
  | sizes_differ
  | no_candidates
  | too_many_candidates
  | score_is_nan(Int)
  | unknown_parent(Int)

Refusal is Shown {
  fn text(self) -> Text {
    match self {
      :sizes_differ => "the scores, states and parents differ in number"
      :no_candidates => "the step has no candidates"
      :too_many_candidates => "the step has more than {max_candidates} candidates"
      :score_is_nan(at) => "the score of candidate {at} is NaN"
      :unknown_parent(at) => "the parent of candidate {at} isn't in the beam"
    }
  }
}

// A search in progress.
pub type Beam { width: Limit, cap: Limit?, trail: Trail, pruner: Pruner }
  claim @trail.is_valid()
  // No call takes back a settled step or changes the limits, including one that's added later.
  claim every method {
    begins_with(@settled(), (old self).settled()) and @has_limits(old @width, old @cap)
  }

// Begins a search that keeps at most `width` survivors. Until the first step there's one, whose
// state is `start` and whose score is 0. It's the first step's parent 0, and isn't part of any
// path.
//
// With a `cap`, at most that many of each step's survivors have the same parent. That holds for the
// first step too, where there's only one parent.
pub fn Beam.new(width: Limit, start: u64 = 0, cap: Limit? = none) -> Beam {
  claim never panics
  claim terminates
  claim result.has_limits(width, cap)
  claim identical(result.survivors(), [
    Survivor { score: 0.0, state: start, parent: 0, arrival: 0 },
  ])
  claim result.chains().size == 1 and result.chains()[0].size == 0

  Beam {
    width,
    cap,
    trail: Trail.new(Survivor { score: 0.0, state: start, parent: 0, arrival: 0 }),
    pruner: Pruner.new(width),
  }
}

// Takes one step, and replaces the survivors with the best of its candidates. Candidate i has:
// - `scores[i]`, the score of its whole path. Higher is better, and a tie goes to the lower i.
// - `states[i]`, any number that identifies its state. Only each state's best is considered.
// - `parents[i]`, the position in `survivors()` of the one that it extends.
//
// A step that's refused changes nothing.
pub fn Beam.advance(edit self, scores: [F32], states: [u64], parents: [u32]) fails Refusal {
  claim never panics
  claim terminates

  // What was settled stays settled, and a refusal leaves every path as it was.
  claim begins_with(@settled(), (old self).settled())
  claim if fails { identical(@trail, old @trail) }
  claim @width == old @width and @cap == old @cap

  // Each survivor's chain is its parent's, and then itself.
  claim if succeeds {
    every rank, survivor in @survivors() {
      survivor.parent < (old self).chains().size
        and identical(@chains()[rank], (old self).chains()[survivor.parent] + [survivor])
    }
  }

  // Exactly the invalid steps are refused, and for a true reason.
  claim succeeds == is_valid_step(scores, states, parents, (old self).survivors().size)
  claim if fails refusal {
    is_reason(refusal, scores, states, parents, (old self).survivors().size)
  }

  // The survivors are the plain sort's, in its order, and each is the candidate at its arrival.
  claim if succeeds {
    model.Step { scores, states, parents, finishing: [] }.has_survivors(
      arrivals(@survivors()),
      @width,
      @cap else @width,
    )
  }

  claim if succeeds {
    every survivor in @survivors() { is_candidate(survivor, scores, states, parents) }
  }

  // Whatever that rule says, no state is there twice or by a lesser candidate, and no limit is
  // broken.
  claim if succeeds { @survivors().size <= @width }
  claim if succeeds {
    every survivor in @survivors() {
      is_best_for_state(survivor, scores, states)
        and @survivors().count(other => other.state == survivor.state) == 1
        and @survivors().count(other => other.parent == survivor.parent) <= (@cap else @width)
    }
  }

  if states.size != scores.size or parents.size != scores.size { fail :sizes_differ }
  if scores.is_empty() { fail :no_candidates }
  if scores.size > max_candidates { fail :too_many_candidates }

  candidates = Candidates { scores, states, parents, parent_count: u32(@survivors().size) }
  @pruner.select(candidates, @width, @cap else @width) catch invalid {
    match invalid {
      :score_is_nan(at) => fail :score_is_nan(at)
      :unknown_parent(at) => fail :unknown_parent(at)
    }
  }

  chosen = @pruner.ranked[..]
  proof survivors_fit_trail(candidates, chosen, @width, @cap else @width)
  proof survivors_meet_model(candidates, chosen, @width, @cap else @width)
  @trail.extend(candidates, chosen, [], [])

  proof survivors_do_no_harm(
    @survivors(),
    model.Step { scores, states, parents, finishing: [] },
    @width,
    @cap else @width,
  )
}

// Returns the current beam, best first. It's never empty.
pub fn Beam.survivors(self) -> [Survivor] {
  claim never panics
  claim terminates
  claim result.size == @chains().size > 0

  @trail.survivors()
}

// Returns the opening steps on which all the survivors agree. A later call returns the same steps,
// and perhaps more after them, so they're safe to show or act on.
pub fn Beam.settled(self) -> [Survivor] {
  claim never panics
  claim terminates
  claim is_shared_opening(@chains(), result)

  @trail.settled()
}

// Returns the rest of the path of the survivor with this rank, after the settled steps, or none if
// there's no such survivor. Unlike `path`, it takes no longer as the settled steps pile up.
pub fn Beam.unsettled(self, rank: Int) -> List<Survivor>? {
  claim never panics
  claim terminates
  claim (result is not none) == (0 <= rank < @survivors().size)
  claim if result is some(steps) { identical(@settled() + steps, @chains()[rank]) }

  if 0 <= rank < @survivors().size { @trail.unsettled(rank) } else { none }
}

// Returns the whole path of the survivor with this rank, from the first step to the survivor
// itself, or none if there's no such survivor.
pub fn Beam.path(self, rank: Int) -> List<Survivor>? {
  claim never panics
  claim terminates
  claim (result is not none) == (0 <= rank < @survivors().size)
  claim if result is some(steps) {
    identical(steps, @chains()[rank]) and begins_with(steps, @settled())
  }

  if 0 <= rank < @survivors().size { @trail.path(rank) } else { none }
}

// Returns the whole path of the best survivor.
pub fn Beam.best_path(self) -> List<Survivor> {
  claim never panics
  claim terminates
  claim identical(result, @chains()[0]) and begins_with(result, @settled())

  @trail.path(0)
}

// Returns the whole paths of the best `count` survivors, or of all of them if there are fewer.
pub fn Beam.best_paths(self, count: PathCount) -> List<List<Survivor>> {
  claim never panics
  claim terminates
  claim identical(result, @chains()[..min(count, @chains().size)])
  claim every steps in result { begins_with(steps, @settled()) }

  List.filled_by(min(count, @survivors().size), rank => @trail.path(rank))
}

// The claims above are written in these terms.

// The chain of candidates that led to each survivor. The claims of `new` and `advance` say what
// these are, and those of the other calls say that they return them.
pub spec fn Beam.chains(self) -> [List<Survivor>] { @trail.paths }

pub spec fn Beam.has_limits(self, width: Int, cap: Int?) -> Bool { @width == width and @cap == cap }

spec fn arrivals(survivors: [Survivor]) -> [Int] {
  survivors.map(survivor => Int(survivor.arrival))
}

spec fn is_candidate(survivor: Survivor, scores: [F32], states: [u64], parents: [u32]) -> Bool {
  at = survivor.arrival
  at < min(scores.size, min(states.size, parents.size)) and identical(survivor, Survivor {
    score: scores[at],
    state: states[at],
    parent: parents[at],
    arrival: at,
  })
}

spec fn is_valid_step(scores: [F32], states: [u64], parents: [u32], beam_size: Int) -> Bool {
  1 <= scores.size < 1 << 31
    and states.size == scores.size
    and parents.size == scores.size
    and scores.all(score => not score.is_nan())
    and parents.all(parent => parent < beam_size)
}

spec fn is_reason(
  refusal: Refusal,
  scores: [F32],
  states: [u64],
  parents: [u32],
  beam_size: Int,
) -> Bool {
  match refusal {
    :sizes_differ => states.size != scores.size or parents.size != scores.size
    :no_candidates => scores.size == 0
    :too_many_candidates => scores.size >= 1 << 31
    :score_is_nan(at) => are_valid_before(at, scores, parents, beam_size) and scores[at].is_nan()
    :unknown_parent(at) =>
      are_valid_before(at, scores, parents, beam_size) and parents[at] >= beam_size
  }
}

spec fn are_valid_before(end: Int, scores: [F32], parents: [u32], beam_size: Int) -> Bool {
  0 <= end < min(scores.size, parents.size)
    and every at in 0..end { not scores[at].is_nan() and parents[at] < beam_size }
}

spec fn is_best_for_state(survivor: Survivor, scores: [F32], states: [u64]) -> Bool {
  every at, score in scores {
    if states.get(at) == survivor.state {
      score < survivor.score or (score == survivor.score and at >= survivor.arrival)
    }
  }
}

proof fn survivors_do_no_harm(survivors: [Survivor], step: model.Step, width: Int, cap: Int) {
  require step.has_survivors(arrivals(survivors), width, cap),
    step.scores.all(score => not score.is_nan())
  require every survivor in survivors {
    is_candidate(survivor, step.scores, step.states, step.parents)
  }

  claim every survivor in survivors {
    is_best_for_state(survivor, step.scores, step.states)
      and survivors.count(other => other.state == survivor.state) == 1
      and survivors.count(other => other.parent == survivor.parent) <= cap
  }

  chosen = arrivals(survivors)

  prove every parent: u32 {
    survivors.count(other => other.parent == parent) == step.child_count(chosen, parent)
  }
}
