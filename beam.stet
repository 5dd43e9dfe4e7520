// Keeps the best few candidates at each step of a search, and the best that have finished, with the
// path behind each one.
//
//     var search = Beam.new(width: 2)
//     search.advance(scores: [-1.0, -3.0, -2.0], states: [7, 8, 9], parents: [0, 0, 0])
//     search.survivors()  // States 7 and 9, which are parents 0 and 1 of the next step.
//
// The calls of a Beam are these, in this order:
// - `new` and `advance` begin a search and take its steps.
// - `results_wanted` and `set_results_wanted` read and change how many results it keeps.
// - `survivors`, `settled`, `unsettled`, `path`, `best_path` and `best_paths` read the beam.
// - `results`, `result_path`, `result_unsettled` and `can_stop` read what has finished.
//
// Each begins with its claims, whose terms are in src/terms.stet. `stet doc beam.stet` prints the
// calls without those.

pub module

part src/terms, src/proofs/beam

import ./src/finish { is_among, leaves_out_state }
import ./src/keys { max_candidates }
import ./src/limit
import ./src/model
import ./src/network
import ./src/pruner { Pruner }
import ./src/results { Results }
import ./src/rules { Candidates, Invalid }
import ./src/survivor
import ./src/trail { Trail, begins_with, is_shared_opening }

pub type Survivor = survivor.Survivor

// This is only for claims. No call takes or returns one.
pub type Finish = finish.Finish

// A width, a cap or a number of results, which is an Int from 1 up.
pub type Limit = limit.Limit

pub type PathCount = Int where it >= 0

// Why a step was refused. A number is the position of the first candidate that's at fault.
pub type Refusal =
  | ended
  | sizes_differ
  | no_candidates
  | too_many_candidates
  | score_is_nan(Int)
  | unknown_parent(Int)
  // This is the first of the finishing positions that isn't a candidate's.
  | unknown_position(Int)

Refusal is Shown {
  fn text(self) -> Text {
    match self {
      :ended => "the search has ended"
      :sizes_differ => "the scores, states and parents differ in number"
      :no_candidates => "the step has no candidates"
      :too_many_candidates => "the step has more than {max_candidates} candidates"
      :score_is_nan(at) => "the score of candidate {at} is NaN"
      :unknown_parent(at) => "the parent of candidate {at} isn't in the beam"
      :unknown_position(at) => "there's no candidate {at} to finish"
    }
  }
}

// Why a change to the number of results was refused.
pub type ChangeRefusal =
  | below_one
  // The number is higher, and a state that finished has been left out of the results.
  | results_left_out

ChangeRefusal is Shown {
  fn text(self) -> Text {
    match self {
      :below_one => "at least one result has to be wanted"
      :results_left_out => "there can't be more results, since some have already been left out"
    }
  }
}

// A search in progress. That its results are the best of all that have finished is a claim of
// Results, in src/results.stet.
pub type Beam { width: Limit, cap: Limit?, trail: Trail, pruner: Pruner, kept_results: Results }
  claim @trail.is_valid()
  // The trail has the paths of just the results.
  claim every one: Finish {
    @trail.endings.keeps(one) == is_among(one, @kept_results.ranked.items)
  }
  claim @trail.paths.size == 0 or every one in @kept_results.finished { one.depth <= @trail.depth }
  // No call takes back a settled step or changes the limits, including one that's added later.
  claim every method {
    begins_with(@settled(), (old self).settled()) and @has_limits(old @width, old @cap)
  }

  claim every method except [set_results_wanted] { @wanted() == (old self).wanted() }

// Begins a search that keeps at most `width` survivors. Until the first step there's one, whose
// state is `start` and whose score is 0. It's the first step's parent 0, and isn't part of any
// path.
//
// With a `cap`, at most that many of each step's survivors have the same parent. That holds for the
// first step too, where there's only one parent.
//
// It keeps the best `results_wanted` of the candidates that finish.
pub fn Beam.new(
  width: Limit,
  start: u64 = 0,
  cap: Limit? = none,
  results_wanted: Limit = 1,
) -> Beam {
  claim never panics
  claim terminates
  claim result.has_limits(width, cap) and result.wanted() == results_wanted
  claim identical(result.survivors(), [
    Survivor { score: 0.0, state: start, parent: 0, arrival: 0 },
  ])
  claim result.chains().size == 1 and result.chains()[0].size == 0
  claim result.finished().size == 0

  Beam {
    width,
    cap,
    trail: Trail.new(Survivor { score: 0.0, state: start, parent: 0, arrival: 0 }),
    pruner: Pruner.new(width),
    kept_results: Results.new(results_wanted),
  }
}

// Takes one step, and replaces the survivors with the best of its candidates. Candidate i has:
// - `scores[i]`, the score of its whole path. Higher is better, and a tie goes to the lower i.
// - `states[i]`, any number that identifies its state. Only each state's best is considered.
// - `parents[i]`, the position in `survivors()` of the one that it extends.
//
// `finishing` has the positions of the candidates that finish, in any order. Those compete for the
// results, and not for the beam. If they all finish, the search ends.
//
// A step that's refused changes nothing.
pub fn Beam.advance(edit self, scores: [F32], states: [u64], parents: [u32], finishing: [u32] = [])
    fails Refusal {
  claim never panics
  claim terminates

  // A refusal leaves every path and result as it was.
  claim if fails {
    identical(@trail, old @trail) and identical(@kept_results, old @kept_results)
  }

  // Each survivor's chain is its parent's, and then itself.
  claim if succeeds {
    every rank, survivor in @survivors() {
      survivor.parent < (old self).chains().size
        and identical(@chains()[rank], (old self).chains()[survivor.parent] + [survivor])
    }
  }

  // The finishing candidates join those that have finished, each with its parent's chain and then
  // itself.
  claim if succeeds {
    before = (old self).finished()
    @finished().size >= before.size
      and identical(@finished()[..before.size], before)
      and are_finishes(
        @finished()[before.size..],
        (old self).chains(),
        scores,
        states,
        parents,
        finishing,
      )
  }

  // The search ends just if they all finish.
  claim if succeeds {
    (@survivors().size == 0) == model.Step { scores, states, parents, finishing }.is_last()
  }

  // Exactly the invalid steps are refused, and for a true reason.
  claim succeeds == is_valid_step(scores, states, parents, finishing, (old self).survivors().size)
  claim if fails refusal {
    is_reason(refusal, scores, states, parents, finishing, (old self).survivors().size)
  }

  // The survivors are the plain sort's of the unfinished candidates, in its order, and each is the
  // candidate at its arrival.
  claim if succeeds {
    model.Step { scores, states, parents, finishing }.has_survivors(
      arrivals(@survivors()),
      @width,
      @cap else @width,
    )
  }

  claim if succeeds {
    every survivor in @survivors() { is_candidate(survivor, scores, states, parents) }
  }

  // Whatever that rule says, no state is there twice or by a lesser or finished candidate, and no
  // limit is broken.
  claim if succeeds { @survivors().size <= @width }
  claim if succeeds {
    every survivor in @survivors() {
      is_best_for_state(survivor, scores, states, finishing)
        and @survivors().count(other => other.state == survivor.state) == 1
        and @survivors().count(other => other.parent == survivor.parent) <= (@cap else @width)
    }
  }

  if @survivors().is_empty() { fail :ended }
  if states.size != scores.size or parents.size != scores.size { fail :sizes_differ }
  if scores.is_empty() { fail :no_candidates }
  if scores.size > max_candidates { fail :too_many_candidates }

  candidates = Candidates { scores, states, parents, parent_count: u32(@survivors().size) }
  if finishing.first_where(at => at >= scores.size) is some(at) {
    candidates.check() catch invalid { fail refusal_for(invalid) }
    fail :unknown_position(at)
  }

  (positions, cap) = (in_order(finishing), @cap else @width)
  @pruner.select(candidates, positions, @width, cap) catch invalid { fail refusal_for(invalid) }
  chosen = @pruner.ranked[..]
  proof chosen_fit_step(candidates, positions, finishing, chosen, @width, cap)

  // Testing `finishing`, and not `positions`, shortens the proofs of a caller that passes none.
  var new_results = List<Finish>(), displaced = List<Finish>()
  if not finishing.is_empty() {
    new_results = positions.map(at => @trail.finish_at(candidates, at))
    prove are_finishes(new_results, @chains(), scores, states, parents, finishing)
    displaced = @kept_results.admit(edit new_results)
  }

  @trail.extend(candidates, chosen, new_results, displaced)

  prove arrivals(@survivors()) == chosen.map(at => Int(at))
  proof survivors_do_no_harm(
    @survivors(),
    model.Step { scores, states, parents, finishing },
    @width,
    cap,
  )
}

// Returns the most results that the search keeps.
pub fn Beam.results_wanted(self) -> Int {
  claim never panics
  claim terminates
  claim result == @wanted() and @ranking().size <= result

  @kept_results.wanted
}

// Changes the most results that the search keeps, at any time. A lower number drops those beyond
// it for good, and the settled steps and `can_stop` show that at once.
//
// A higher number makes room for more. It's refused if a state that finished has been left out of
// the results, since that one would be owed a place, and its path is gone.
//
// A change that's refused changes nothing.
pub fn Beam.set_results_wanted(edit self, count: Int) fails ChangeRefusal {
  claim never panics
  claim terminates

  // The best results stay, in their order and with their paths.
  claim if succeeds {
    @wanted() == count
      and identical(@ranking(), (old self).ranking()[..min(count, (old self).ranking().size)])
  }

  claim identical(@survivors(), (old self).survivors())
    and identical(@chains(), (old self).chains())
  claim identical(@finished(), (old self).finished())
  claim if fails or count == (old self).wanted() { identical(self, old self) }

  // Exactly these changes are refused, and for a true reason.
  spec needs_lost_result =
    count > (old self).wanted() and leaves_out_state((old self).ranking(), (old self).finished())

  claim fails == (count < 1 or needs_lost_result)
  claim if fails refusal { (refusal is :below_one) == (count < 1) }

  if count < 1 { fail :below_one }
  if count == @kept_results.wanted { return }
  if count > @kept_results.wanted and @kept_results.has_left_out { fail :results_left_out }

  dropped = @kept_results.set_wanted(count)
  if not dropped.is_empty() {
    @trail.drop_results(dropped, best: @kept_results.ranked.at(0))
  }
}

// Returns the current beam, best first. It's empty once the search has ended.
pub fn Beam.survivors(self) -> [Survivor] {
  claim never panics
  claim terminates
  claim result.size == @chains().size

  @trail.survivors()
}

// Returns the opening steps on which all the survivors and results agree. A later call returns the
// same steps, and perhaps more after them, so they're safe to show or act on.
pub fn Beam.settled(self) -> [Survivor] {
  claim never panics
  claim terminates
  claim is_shared_opening(@chains() + @result_chains(), result)

  spec paths = @chains() + @result_chains()
  prove every rank, path in @chains() { identical(paths[rank], path) }
  prove every ending in @trail.endings.list {
    not ending.is_kept or any path in paths { identical(path, ending.finish.path) }
  }

  @trail.settled()
}

// Returns the rest of the path of the survivor with this rank, after the settled steps, or none if
// there's no such survivor. Unlike `path`, it takes no longer as the settled steps pile up.
pub fn Beam.unsettled(self, rank: Int) -> List<Survivor>? {
  claim never panics
  claim terminates
  claim (result is not none) == (0 <= rank < @survivors().size)
  claim if result is some(steps) { identical(@settled() + steps, @chains()[rank]) }

  if 0 <= rank < @survivors().size { @trail.unsettled(rank) } else { none }
}

// Returns the whole path of the survivor with this rank, from the first step to the survivor
// itself, or none if there's no such survivor.
pub fn Beam.path(self, rank: Int) -> List<Survivor>? {
  claim never panics
  claim terminates
  claim (result is not none) == (0 <= rank < @survivors().size)
  claim if result is some(steps) {
    identical(steps, @chains()[rank]) and begins_with(steps, @settled())
  }

  if 0 <= rank < @survivors().size { @trail.path(rank) } else { none }
}

// Returns the whole path of the best survivor, which is empty once the search has ended.
pub fn Beam.best_path(self) -> List<Survivor> {
  claim never panics
  claim terminates
  claim if @chains().size == 0 {
    result.size == 0
  } else {
    identical(result, @chains()[0]) and begins_with(result, @settled())
  }

  @path(0) else []
}

// Returns the whole paths of the best `count` survivors, or of all of them if there are fewer.
pub fn Beam.best_paths(self, count: PathCount) -> List<List<Survivor>> {
  claim never panics
  claim terminates
  claim identical(result, @chains()[..min(count, @chains().size)])
  claim every steps in result { begins_with(steps, @settled()) }

  List.filled_by(min(count, @survivors().size), rank => @trail.path(rank))
}

// Returns the last step of each result, best first. The results are the best of all the candidates
// that have finished, with one for each state. A tie goes to the earlier step, and then to the
// earlier arrival.
pub fn Beam.results(self) -> List<Survivor> {
  claim never panics
  claim terminates
  claim result.size == @ranking().size
    and every rank, step in result { identical(step, @ranking()[rank].step) }

  List.filled_by(@kept_results.ranked.size(), rank => @kept_results.ranked.at(rank).step)
}

// Returns the whole path of the result with this rank, or none if there's no such result.
pub fn Beam.result_path(self, rank: Int) -> List<Survivor>? {
  claim never panics
  claim terminates
  claim (result is not none) == (0 <= rank < @ranking().size)
  claim if result is some(steps) {
    identical(steps, @ranking()[rank].path) and begins_with(steps, @settled())
  }

  if 0 <= rank < @kept_results.ranked.size() {
    @trail.result_path(@kept_results.ranked.at(rank))
  } else {
    none
  }
}

// Returns the rest of the path of the result with this rank, after the settled steps, or none if
// there's no such result.
pub fn Beam.result_unsettled(self, rank: Int) -> List<Survivor>? {
  claim never panics
  claim terminates
  claim (result is not none) == (0 <= rank < @ranking().size)
  claim if result is some(steps) { identical(@settled() + steps, @ranking()[rank].path) }

  if 0 <= rank < @kept_results.ranked.size() {
    @trail.result_unsettled(@kept_results.ranked.at(rank))
  } else {
    none
  }
}

// Says whether the search has ended, or the results are full and no survivor is ahead of the last.
// If scores never rise along a path, no further step could then change the results. This is only
// advice, and `advance` pays it no heed.
pub fn Beam.can_stop(self) -> Bool {
  claim never panics
  claim terminates
  claim result
    == (@survivors().size == 0
      or (@ranking().size == @wanted()
        and @survivors()[0].score <= @ranking()[@wanted() - 1].step.score))

  leader = @survivors().first() else return true
  @kept_results.cutoff() is some(last) and leader.score <= last.step.score
}

// The rest are helpers of `advance`.

fn refusal_for(invalid: Invalid) -> Refusal {
  match invalid {
    :score_is_nan(at) => :score_is_nan(at)
    :unknown_parent(at) => :unknown_parent(at)
  }
}

// Returns the positions in increasing order, once each.
inline fn in_order(positions: [u32]) -> List<u32> {
  claim every j, at in result {
    positions.has(at) and every i in 0..j { result[i] < at }
  }

  claim every at in positions { result.has(at) }

  if positions.is_empty() { return [] }

  var sorted = copy positions
  network.sort_short(edit sorted)
  sorted.reverse()
  sorted.dedup()
  sorted
}
