// The multipliers by which numbers are hashed or spread out. No answer depends on them.

// This is 2^64 over the golden ratio, which spreads numbers that count up most evenly.
pub const golden_multiplier: u64 = 0x9e37_79b9_7f4a_7c15

// A hash that has had collisions is multiplied by this for another try. Any odd number would keep
// different numbers apart, and this one is known to mix well, as the multiplier of a random number
// generator.
pub const remix: u64 = 0xd134_2543_de82_ef95

// Returns a number below `count`, or 0 if that's 0. As `turn` counts up, these spread evenly and
// have no period.
pub inline fn scatter(turn: Size, count: Size) -> Int {
  Int((u64(turn) *% golden_multiplier).mul_high(u64(count)))
}
