// The best candidates so far in a step, and the cutoffs that a newcomer has to beat.

import ./keys { SortKey, arrival_of, key_of, max_candidates, no_key, score_to_beat }
import ./network

// How many leaders to keep under a cap. Each parent may have `spares` beyond its cap, and those
// don't count toward the width.
pub data Quota { width: Size, cap: Size, spares: Size }

pub type Leaders {
  // The leaders as of the last ranking, best first.
  pub readonly ranked: List<SortKey> = [],
  // The newcomers since then, in order of arrival.
  pub readonly waiting: List<SortKey> = [],
  // The key of the last leader, once there are enough of them.
  pub readonly cutoff: SortKey = no_key,
  // The same for each parent's own leaders, and the score that it takes to beat that key. Without a
  // cap, these are empty.
  pub readonly parent_cutoffs: List<SortKey> = [],
  pub readonly parent_floors: List<F32> = [],
  // How many of `ranked` each parent has.
  child_counts: List<Size> = [],
  // Says, by arrival, whether a better candidate has turned up for the same state. An entry is only
  // meaningful once its candidate has been added, so the list is never cleared. The last entry is
  // for `no_key`, and is never read.
  is_beaten: List<Bool> = [],
}

pub fn Leaders.new() -> Leaders { Leaders {} }

pub fn Leaders.reset(edit self, candidate_count: Size, capped_parent_count: Size) {
  @ranked.clear()
  @waiting.clear()
  @cutoff = no_key
  refill(edit @parent_cutoffs, capped_parent_count, no_key)
  refill(edit @parent_floors, capped_parent_count, score_to_beat(no_key))
  refill(edit @child_counts, capped_parent_count, 0)
  @is_beaten.grow_to(candidate_count + 1, false)
}

// Adds a newcomer, unless `rival` is better. That's the best key that its state had before it,
// which is `no_key` if there was none, or its own if an earlier scan saw it.
//
// Which of them wins is hard to predict, so every store is made either way.
pub inline fn Leaders.enter(edit self, key: SortKey, rival: SortKey) {
  @mark_beaten(if rival < key { rival } else { key })
  @is_beaten[arrival_of(key)] = false
  @waiting.push(key)
  @waiting.truncate(@waiting.size - Int(key < rival))
}

// From now on, turns away the parent's candidates that score less than `floor`.
pub fn Leaders.raise_parent_floor(edit self, parent: u32, floor: F32) {
  if floor > @parent_floors[parent] {
    @parent_floors[parent] = floor
    @parent_cutoffs[parent] = key_of(floor, max_candidates - 1)
  }
}

// Notes that a candidate is no longer the best for its state. The next ranking removes it.
pub inline fn Leaders.mark_beaten(edit self, key: SortKey) {
  @is_beaten[min(arrival_of(key), @is_beaten.size - 1)] = true
}

// Sorts the newcomers in among the leaders, keeps the best `width`, and raises the cutoff.
pub fn Leaders.rank(edit self, width: Size) {
  require width > 0
  claim @ranked.size <= width

  @merge_waiting()
  var kept: Size = 0
  for at in 0..@ranked.size {
    key = @ranked[at]
    @ranked[kept] = key
    kept += Int(not @is_beaten[arrival_of(key)])
    if kept == width {
      @cutoff = key
      break
    }
  }

  @ranked.truncate(kept)
}

// Does what `rank` does, within a quota, and raises the parents' cutoffs too.
pub fn Leaders.rank_capped(edit self, quota: Quota, parents: [u32]) {
  require quota.width > 0, quota.cap > 0
  claim if quota.spares == 0 { @ranked.size <= quota.width }

  @merge_waiting()
  @child_counts.fill(0)
  room = quota.cap + quota.spares
  var kept: Size = 0, counted: Size = 0
  for at in 0..@ranked.size {
    invariant if quota.spares == 0 {
      kept == counted and every count in @child_counts { count <= room }
    }

    key = @ranked[at]
    arrival = arrival_of(key)
    parent = parents[arrival]
    siblings = @child_counts[parent]
    if @is_beaten[arrival] or siblings == room { continue }

    @ranked[kept] = key
    kept += 1
    @child_counts[parent] = siblings + 1
    if siblings + 1 == room {
      @parent_cutoffs[parent] = key
      @parent_floors[parent] = score_to_beat(key)
    }

    counted += Int(siblings < quota.cap)
    if counted == quota.width {
      @cutoff = key
      break
    }
  }

  @ranked.truncate(kept)
}

// Says whether nothing that the cutoffs discarded could have survived, after a ranking with no
// spares. That takes a full beam if there's a cutoff, and a full parent wherever one has its own
// cutoff above that.
pub fn Leaders.is_final(self, width: Size, cap: Size) -> Bool {
  if @cutoff != no_key and @ranked.size < width { return false }
  for parent, parent_cutoff in @parent_cutoffs {
    if parent_cutoff > @cutoff and @child_counts[parent] < cap { return false }
  }

  true
}

fn Leaders.merge_waiting(edit self) {
  network.sort(edit @waiting)
  network.merge_into(edit @ranked, @waiting)
  @waiting.clear()
}

fn refill<T: Copy + Owned>(edit list: List<T>, size: Size, value: T) {
  list.clear()
  list.grow_to(size, value)
}
