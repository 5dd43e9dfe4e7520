test "it agrees with a Map" (offers: List<(u8, u8)>) {
  var table = BestByState.new(), model = Map<u64, SortKey>()
  for (small_state, small_key) in offers {
    (state, key) = (u64(small_state % 32), F64(small_key) + 1.0)
    previous = model.get(state) else no_key
    model[state] = max(previous, key)
    table.make_room(1, no_key)
    expect table.offer(state, key) == previous
    expect table.count == model.size
  }
}

test "making room forgets only the states that are below the cutoff" {
  var table = BestByState.new()
  table.reset(100)
  for state in 1..=100 { _ = table.offer(u64(state), F64(state)) }
  table.make_room(1000, 40.0)
  for state in 1..=100 {
    expect table.offer(u64(state), 0.5) == if state >= 40 { F64(state) } else { no_key }
  }
}

test "states that are evenly spaced don't pile up" {
  shift = each(0..=53)
  var table = BestByState.new(), distance = 0
  table.reset(2048)
  for n in 0..2048 {
    state = u64(n) << shift
    _ = table.offer(state, 1.0)
    last = table.slots.size - 1
    distance += (table.slot_of(state) - Int(hash(state) & u64(last))) & last
  }

  expect distance < 2048
}

test "improve raises a state's key, and never adds a state" {
  var table = BestByState.new()
  table.reset(2)
  _ = table.offer(0, 2.0)
  expect table.improve(0, 1.0) is none and table.improve(0, 2.0) is none
  expect table.improve(0, 3.0) == 2.0 and table.offer(0, 1.0) == 3.0
  expect table.improve(1, 9.0) is none and table.offer(1, 1.0) == no_key
}
