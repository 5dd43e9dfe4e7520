// Gives back the memory that the pruner no longer needs.
//
// Its lists are kept from step to step, so that a steady search allocates nothing. They're in two
// groups: those that choose the survivors, and the copy of a step in which some finish. Each group
// has a Room, and is freed once that's far more than the search needs.

part of pruner

// A copy of a step of this many candidates is too small to be worth freeing.
const min_copy_size = 1 << 14

// How many candidates a group of lists has room for.
type Room {
  // The most that this step has needed.
  used: Size = 0,
  // The most since the lists were freed.
  held: Size = 0,
}

inline fn Room.use(edit self, size: Size) {
  @used = max(@used, size)
  @held = max(@held, size)
}

// Says whether the caller should free the lists, which is if they have over four times the room
// that this step used, and that it's told to `keep`.
inline fn Room.give_back(edit self, keep: Size = 0) -> Bool {
  if @held / 4 <= max(@used, keep) { return false }

  @held = @used
  true
}

inline fn Pruner.begin_step(edit self) {
  @list_room.used = 0
  @copy_room.used = 0
}

// Frees what the next steps are unlikely to need, after one of `count` candidates.
inline fn Pruner.end_step(edit self, count: Size, width: Int) {
  claim @ranked == old @ranked

  // The search has ended, so nothing is needed.
  if @ranked.is_empty() {
    self = Pruner.new(width)
    return
  }

  // Some may finish in the next step, even if none did in this one.
  if @copy_room.give_back(keep: max(count, min_copy_size)) { @spare = Spare {} }

  // A step counts as using at least the usual room for as many survivors as there have lately been.
  @recent.note(@ranked.size)
  @list_room.use(room_for(min(@recent.most(), max_candidates)))
  if @list_room.give_back() {
    @families = Families.new()
    @packer = Packer.new()
    @merger = Merger.new()
    @pool = []
    @leaders = []
    @child_counts = []
    @ranked.shrink_to_fit()
  }
}

// The most survivors in this period of steps, and in the one before.
type RecentSurvivors { this_period: Size = 0, last_period: Size = 0, steps_left: Size = 0 }

const steps_per_period = 16

inline fn RecentSurvivors.note(edit self, count: Size) {
  if @steps_left == 0 {
    self = RecentSurvivors { last_period: @this_period, steps_left: steps_per_period }
  }

  @steps_left -= 1
  @this_period = max(@this_period, count)
}

inline fn RecentSurvivors.most(self) -> Size { max(@this_period, @last_period) }
