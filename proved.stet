// The rules that are about more than one call. Each function makes the real calls, and is proved to
// return true. Nothing runs them.

import ./beam { Beam }
import ./src/finish { are_results }
import ./src/model { Step, survivors_are_unique }
import ./src/proofs/results {
  lower_scores_change_nothing, plain_sort_gives_results, results_are_unique,
}
import ./tests/plain

// The survivors of any step that's accepted are those of the plain sort, in its order.
pub fn survivors_are_plain(
  edit search: Beam,
  width: Int,
  cap: Int?,
  scores: [F32],
  states: [u64],
  parents: [u32],
  finishing: [u32],
) -> Bool {
  proved require search.has_limits(width, cap)
  claim if succeeds { result }

  search.advance(scores, states, parents, finishing)
  arrivals = search.survivors().map(survivor => Int(survivor.arrival))
  expected = plain.survivors(scores, states, parents, width, cap, finishing)
  proof survivors_are_unique(
    Step { scores, states, parents, finishing },
    arrivals,
    expected,
    width,
    cap else width,
  )
  arrivals == expected
}

// After a step, a survivor's path is the one that its parent had before, and then itself.
pub fn paths_are_real(
  edit search: Beam,
  rank: Int,
  parent: Int,
  scores: [F32],
  states: [u64],
  parents: [u32],
  finishing: [u32],
) -> ProofOnly<Bool> {
  claim if succeeds { result }

  before = search.path(parent)
  search.advance(scores, states, parents, finishing)
  after = search.path(rank)
  proof_only(
    if search.survivors().get(rank) is some(survivor) and survivor.parent == parent {
      before is some(opening) and after is some(steps) and identical(steps, opening + [survivor])
    } else {
      true
    }
  )
}

// The results are those of plainly sorting every candidate that ever finished, in its order.
pub fn results_are_plain(
  search: Beam,
  wanted: Int,
  scores: [F32],
  states: [u64],
) -> ProofOnly<Bool> {
  spec finished = search.finished()

  proved require search.wanted() == wanted
    and scores.size == finished.size
    and states.size == finished.size
  proved require every at, one in finished {
    identical(scores[at], one.step.score) and states[at] == one.step.state
  }

  claim result

  results = search.results()
  expected = plain.results(scores, states, wanted)
  proof plain_sort_gives_results(finished, scores, states, expected, wanted)
  proof results_are_unique(finished, search.ranking(), expected.map(at => finished[at]), wanted)
  proof_only(identical(results, expected.map(at => finished[at].step)))
}

// Stopping when advised loses nothing, if no candidate's score is above the best survivor's:
// another step leaves the results as they were, and the advice stands.
pub fn stopping_loses_nothing(
  edit search: Beam,
  scores: [F32],
  states: [u64],
  parents: [u32],
  finishing: [u32],
) -> ProofOnly<Bool> {
  proved require search.can_stop()
  proved require search.survivors().size == 0
    or every score in scores { score <= search.survivors()[0].score }
  claim if succeeds { result }

  spec before = search
  search.advance(scores, states, parents, finishing)
  proof lower_scores_change_nothing(
    before.finished(),
    search.finished(),
    before.ranking(),
    search.wanted(),
  )
  proof results_are_unique(search.finished(), before.ranking(), search.ranking(), search.wanted())
  proof_only(identical(search.ranking(), before.ranking()) and search.can_stop())
}

// Changing the number of results harms no survivor's path, nor that of a result that's still
// wanted, and leaves no more results than that number.
pub fn changing_keeps_paths(edit search: Beam, count: Int, rank: Int) -> ProofOnly<Bool> {
  claim if succeeds { result }

  (path, result_path) = (search.path(rank), search.result_path(rank))
  search.set_results_wanted(count)
  (new_path, new_result_path) = (search.path(rank), search.result_path(rank))
  result_count = search.results().size
  proof_only(
    identical(new_path, path)
      and (if rank < count {
        identical(new_result_path, result_path)
      } else {
        new_result_path is none
      })
      and result_count <= count
  )
}

// A higher number is refused only if the present results would be the wrong ones for it.
pub fn raising_is_refused_only_if_wrong(edit search: Beam, count: Int) -> ProofOnly<Bool> {
  proved require count > search.wanted()
  claim result

  search.set_results_wanted(count) catch _ {
    return proof_only(not are_results(search.ranking(), search.finished(), count))
  }

  proof_only(true)
}

// A caller's numbers meet the types of the calls, so the checks of those don't panic either. Any
// rank will do, as will a width, a cap or a number of results from 1 up, and a count from 0 up.
pub fn any_numbers_will_do(
  search: Beam,
  width: Int,
  cap: Int,
  wanted: Int,
  rank: Int,
  count: Int,
) -> Bool {
  proved require width >= 1 and cap >= 1 and wanted >= 1 and count >= 0
  claim never panics
  claim result

  Beam.new(width, cap: cap, results_wanted: wanted).survivors().size == 1
    and (search.path(rank) is none) == (search.unsettled(rank) is none)
    and (search.result_path(rank) is none) == (search.result_unsettled(rank) is none)
    and search.best_paths(count).size == min(count, search.survivors().size)
}
