// A candidate that survived its step, or became a result.
pub data Survivor {
  score: F32,
  state: u64,
  // The rank of its parent in the beam before, where the best has rank 0.
  parent: u32,
  // Its position among its step's candidates, by which a caller can look up anything else about it.
  arrival: u32,
}
