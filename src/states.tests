fn Merger.check(edit self, scores: [F32], states: [u64]) {
  var model = Map<u64, SortKey>()
  for at, state in states {
    model[state] = max(model.get(state) else no_key, key_of(scores[at], u32(at)))
  }

  parents = List.filled(scores.size, u32(0))
  var positions = List.filled_by(scores.size, at => u32(at)), best = List<SortKey>()
  @merge(Candidates { scores, states, parents, parent_count: 1 }, edit positions, edit best)
  expect best.sorted() == model.values().sorted()
}

test "it agrees with a Map, whatever the calls before left behind" (calls: List<List<(u8, u8)>>) {
  var merger = Merger.new()
  for offers in calls {
    merger.check(offers.map(offer => F32(offer.0 % 8)), offers.map(offer => u64(offer.1 % 32)))
  }
}

test "a table that's far too small only takes more rounds" {
  var merger = Merger { state_count: 0 }
  merger.check(List.filled_by(900, at => F32(at % 7)), List.filled_by(900, at => u64(at % 400)))
}

test "states that are evenly spaced don't pile up" {
  shift = each(0..=53)
  hash = Hash.new(2048, golden_multiplier)
  slots = Set.of(List.filled_by(2048, n => hash.slot_of(u64(n) << shift)))
  expect slots.size > 1024
}

test "a NaN is reported, wherever it is" {
  at = each(0..40)
  var scores = List.filled(40, F32(0)), merger = Merger.new()
  scores[at] = F32.nan()
  expect merger.check(scores, List.filled(40, u64(0))) fails Invalid.score_is_nan(at)
}

test "one of a few is dropped if any one candidate beats it for its state" {
  var states = List.filled_by(2500, at => u64(at) << 40), pool = List<u32>()
  (scores, parents) = (List.filled_by(2500, at => F32(-(at / 2))), List.filled(2500, u32(0)))
  rival = each(0, 3, 1500, 2000, 2001, 2002, 2499)
  states[rival] = states[2001]
  candidates = Candidates { scores, states, parents, parent_count: 1 }
  var ranked: List<u32> = [3, 700, 2001]
  drop_beaten(candidates, edit ranked, edit pool)
  expect ranked == if rival >= 2001 { [3, 700, 2001] } else { [3, 700] }
}
