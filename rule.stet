// How the office makes each level from the next finer one.

pub type Rule = mean | lowest | highest

// Returns a cell's height from the heights at the four corners of the ground under it. At the map's
// edge that may be only two cells or one. Each of them then comes equally often, so no rule's
// answer changes.
pub fn Rule.apply(self, a: i32, b: i32, c: i32, d: i32) -> i32 {
  match self {
    :mean => i32((Int(a) + b + c + d + 2).floor_div(4))
    :lowest => min(min(a, b), min(c, d))
    :highest => max(max(a, b), max(c, d))
  }
}
