#!/bin/sh
# A program that adds the package doesn't get proofs/found/, and searches less than the gate does.
# This fails if it can't prove the package's claims, or its own from those. Run it after changing a
# proof. It takes two or three minutes.
set -e

package=$(cd "$(dirname "$0")/.." && pwd)
folder=$(mktemp -d)
trap 'rm -rf "$folder"' EXIT

cd "$folder"
stet new importer tool empty
cd importer
stet add "$package" search/beam

cat > src/main.stet <<'END'
import search/beam { Beam, Survivor }

fn survivor_count(scores: [F32], states: [u64], parents: [u32]) -> Int {
  claim never panics
  claim if succeeds { 1 <= result <= 2 }

  var search = Beam.new(width: 2)
  search.advance(scores, states, parents)
  search.advance(scores, states, parents)
  search.best_paths(Int.max_value()).size
}

fn result_count(scores: [F32], states: [u64], parents: [u32], finishing: [u32]) -> Int {
  claim never panics
  claim if succeeds { result <= 3 }

  var search = Beam.new(width: 2, results_wanted: 3)
  search.advance(scores, states, parents, finishing)
  search.results().size
}

fn lowered_count(scores: [F32], states: [u64], parents: [u32], finishing: [u32]) -> Int {
  claim never panics
  claim if succeeds { result <= 1 }

  var search = Beam.new(width: 2, results_wanted: 3)
  search.advance(scores, states, parents, finishing)
  search.set_results_wanted(1)
  search.results().size
}

// The next three rest on the claims that are written below a type, and not on a call.
fn keeps_settled_steps(edit search: Beam, scores: [F32], states: [u64], parents: [u32]) {
  claim search.settled().size >= (old search).settled().size
  claim every at, step in (old search).settled() { identical(search.settled()[at], step) }

  search.advance(scores, states, parents)
}

fn keeps_limits(edit search: Beam, scores: [F32], states: [u64], parents: [u32]) {
  proved require search.has_limits(5, 2)
  claim search.has_limits(5, 2)
  claim if succeeds { search.survivors().size <= 5 }

  search.advance(scores, states, parents)
  search.advance(scores, states, parents)
}

fn best_results(search: Beam) -> List<Survivor> {
  claim result.size <= search.wanted()
  claim every j, step in result {
    every i in 0..j { result[i].score >= step.score and result[i].state != step.state }
  }

  claim every one in search.finished() {
    any step in result { step.score >= one.step.score }
  }

  search.results()
}

fn main() {
  Console.print("{survivor_count([-1.0, -3.0, -2.0], [7, 8, 9], [0, 0, 0])}")
  Console.print("{result_count([-1.0, -3.0, -2.0], [7, 8, 9], [0, 0, 0], [1])}")
  Console.print("{lowered_count([-1.0, -3.0, -2.0], [7, 8, 9], [0, 0, 0], [1, 2])}")

  var search = Beam.new(width: 5, cap: 2)
  keeps_limits(edit search, [-1.0], [7], [0])
  keeps_settled_steps(edit search, [-2.0], [8], [0])
  Console.print("{best_results(search).size}")
}
END

stet prove
stet prove deps
