// The best candidates so far in a step, and the cutoff that a newcomer has to beat.

import ./keys { Arrival, SortKey, arrival_of, no_key }
import ./network

pub type Leaders {
  // The leaders as of the last call of `rank`, best first.
  pub readonly ranked: List<SortKey> = [],
  // The newcomers since then, in order of arrival.
  pub readonly waiting: List<SortKey> = [],
  // The key of the last leader, once there are enough of them.
  pub readonly cutoff: SortKey = no_key,
  // Says, by arrival, whether a better candidate has turned up for the same state. An entry is only
  // meaningful once its candidate has been added, so the list is never cleared.
  is_beaten: List<Bool> = [],
}

pub fn Leaders.new() -> Leaders { Leaders {} }

pub fn Leaders.reset(edit self, candidate_count: Size) {
  @ranked.clear()
  @waiting.clear()
  @cutoff = no_key
  @is_beaten.grow_to(candidate_count, false)
}

pub inline fn Leaders.add(edit self, key: SortKey, arrival: Arrival) {
  @waiting.push(key)
  @is_beaten[arrival] = false
}

// Notes that a candidate is no longer the best for its state. The next `rank` removes it.
pub inline fn Leaders.mark_beaten(edit self, key: SortKey) { @is_beaten[arrival_of(key)] = true }

// Sorts the newcomers in among the leaders, keeps the best `width`, and raises the cutoff.
pub fn Leaders.rank(edit self, width: Size) {
  require width > 0

  network.sort(edit @waiting)
  network.merge_into(edit @ranked, @waiting)
  @waiting.clear()

  var kept: Size = 0
  for at in 0..@ranked.size {
    key = @ranked[at]
    @ranked[kept] = key
    kept += Int(not @is_beaten[arrival_of(key)])
    if kept == width {
      @cutoff = key
      break
    }
  }

  @ranked.truncate(kept)
}
