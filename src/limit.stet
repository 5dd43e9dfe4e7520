// A width, a cap or a number of results.
pub type Limit = Int where it >= 1
