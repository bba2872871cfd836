// What a kink and a needless pair are, for the claims on simplifying. These go by the order of the
// crossings along the rings, where the code that finds them goes by the regions.
import ./diagram { Crossing, Pass, follows }

// The rope crosses itself, and nothing else in between.
pub spec fn is_kink(crossings: [Crossing], crossing: Crossing) -> Bool {
  are_neighbors(crossings, crossing.over, crossing.under)
}

// One stretch of rope goes over another and back, and neither crosses anything in between.
pub spec fn is_needless_pair(crossings: [Crossing], a: Crossing, b: Crossing) -> Bool {
  a.hand != b.hand
    and are_neighbors(crossings, a.over, b.over)
    and are_neighbors(crossings, a.under, b.under)
}

pub spec fn is_move(crossings: [Crossing], corners: [Crossing]) -> Bool {
  match corners {
    [only] => crossings.has(only) and is_kink(crossings, only)
    [a, b] => crossings.has(a) and crossings.has(b) and is_needless_pair(crossings, a, b)
    else => false
  }
}

pub spec fn are_neighbors(crossings: [Crossing], a: Pass, b: Pass) -> Bool {
  follows(crossings, a, b) or follows(crossings, b, a)
}
