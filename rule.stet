// How the office makes each level from the next finer one.

pub type Rule = mean | lowest | highest

// Says whether a rule gives a cell this height. `under` has the four cells under it, with none for
// any that's left out.
pub spec fn Rule.gives(self, under: [i32?; 4], height: i32) -> Bool {
  opaque

  match self {
    :mean => {
      // The height is at most half a unit above the exact mean, and less than half below it.
      count = under.count(it => it is not none)
      excess = under.sum(it => if it is some(other) { Int(height) - other } else { 0 })
      -count < 2 * excess <= count
    }
    :lowest => under.has(some(height)) and not under.any(it => it is some(other) and other < height)
    :highest =>
      under.has(some(height)) and not under.any(it => it is some(other) and other > height)
  }
}

// Returns a cell's height from the heights at the four corners of the ground under it. At the map's
// edge that may be only two cells or one. Each of them then comes equally often, so no rule's
// answer changes.
pub fn Rule.apply(self, a: i32, b: i32, c: i32, d: i32) -> i32 {
  claim never panics
  claim every under: [i32?; 4] {
    if has_corners(under, a, b, c, d) { @gives(under, result) }
  }

  match self {
    :mean => i32((Int(a) + b + c + d + 2).floor_div(4))
    :lowest => min(min(a, b), min(c, d))
    :highest => max(max(a, b), max(c, d))
  }
}

// Says that the cells that aren't left out make a rectangle, with these heights at its corners.
pub spec fn has_corners(under: [i32?; 4], a: i32, b: i32, c: i32, d: i32) -> Bool {
  [south_west, south_east, north_west, north_east] = under
  (south_west is none or north_east is none) == (south_east is none or north_west is none)
    and (south_west else south_east else north_west else north_east) == a
    and (south_east else south_west else north_east else north_west) == b
    and (north_west else north_east else south_west else south_east) == c
    and (north_east else north_west else south_east else south_west) == d
}
