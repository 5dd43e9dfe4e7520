// The spec's rule, written as plainly as possible. The tests and the benchmark compare the package
// with it, so it must not use any of the package's code.

// Returns the positions of the survivors, best first.
pub fn survivors(scores: [F32], states: [u64], parents: [u32], width: Int, cap: Int?) -> List<Int> {
  var order = List.filled_by(scores.size, i => i)
  order.sort_with((a, b) => scores[a] > scores[b] or (scores[a] == scores[b] and a < b))

  var kept = List<Int>(), seen = Set<u64>(), children = Map<u32, Int>()
  for i in order {
    if kept.size == width { break }
    if seen.has(states[i]) { continue }
    seen.add(states[i])
    if cap is some(most) and (children.get(parents[i]) else 0) == most { continue }
    children.increment(parents[i])
    kept.push(i)
  }

  kept
}
