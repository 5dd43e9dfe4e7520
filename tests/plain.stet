// The spec's rule, written as plainly as possible. The tests and the benchmark compare the package
// with it, so it must not use any of the package's code.

// Returns the positions of the survivors, best first.
pub fn survivors(scores: [F32], states: [u64], width: Int) -> List<Int> {
  var order = List.filled_by(scores.size, i => i)
  order.sort_with((a, b) => scores[a] > scores[b] or (scores[a] == scores[b] and a < b))

  var kept = List<Int>(), seen = Set<u64>()
  for i in order {
    if kept.size == width { break }
    if seen.has(states[i]) { continue }
    seen.add(states[i])
    kept.push(i)
  }

  kept
}
