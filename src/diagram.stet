// A knot or link as rings and crossings, with no geometry.
//
// Each crossing records how far along its two rings it lies. Nothing else refers to it, so taking
// it out of the list joins up the strands on either side.

// `strands` names the stretches between the ring's crossings in the list as given, in the order
// that the ring runs through them. A ring with no crossings has one.
pub data Ring { strands: List<Text>, lowest: Lowest? = none }

// What a ring was numbered by, if it's from a code or a braid.
pub type Lowest = strand(Int) | place(Int)

// The strand that leads into the ring's first pass, which in crossing lines is its first in the
// list.
pub fn Ring.name(self) -> Str { @strands[@strands.size - 1] }

// One trip through a crossing, which the ring leaves by its strand number `position`.
pub data Pass { ring: Size, position: Size }

// A crossing is right-handed if the lower rope runs from right to left, as seen along the upper.
pub table Hand | sign: Int {
  right        | 1
  left         | -1
}

pub data Crossing { name: Text, over: Pass, under: Pass, hand: Hand }

pub type Diagram { pub readonly rings: List<Ring>, pub readonly crossings: List<Crossing> }
  claim passes_differ(@crossings) and are_on_rings(@crossings, @rings.size)

// No two crossings are at the same place on a ring.
pub spec fn passes_differ(crossings: [Crossing]) -> Bool {
  every i, a in crossings {
    every j, b in crossings {
      a.over != b.under and (i == j or (a.over != b.over and a.under != b.under))
    }
  }
}

pub spec fn are_on_rings(crossings: [Crossing], count: Int) -> Bool {
  every crossing in crossings { crossing.over.ring < count and crossing.under.ring < count }
}

pub spec fn has_pass(crossings: [Crossing], ring: Int, position: Int) -> Bool {
  any crossing in crossings {
    (crossing.over.ring == ring and crossing.over.position == position)
      or (crossing.under.ring == ring and crossing.under.position == position)
  }
}

// Going along its ring from one pass, the next is the other. A ring's only pass follows itself.
pub spec fn follows(crossings: [Crossing], from: Pass, to: Pass) -> Bool {
  from.ring == to.ring and every crossing in crossings {
    not lies_between(crossing.over, from, to) and not lies_between(crossing.under, from, to)
  }
}

pub spec fn lies_between(pass: Pass, from: Pass, to: Pass) -> Bool {
  (is_after, is_before) = (from.position < pass.position, pass.position < to.position)
  pass.ring == from.ring
    and if from.position < to.position { is_after and is_before } else { is_after or is_before }
}

pub fn Diagram.new(take rings: List<Ring>, take crossings: List<Crossing>) -> Diagram {
  proved require passes_differ(crossings) and are_on_rings(crossings, rings.size)

  Diagram { rings, crossings }
}

pub fn Diagram.remove(edit self, crossing: Crossing) {
  index = @crossings.find(crossing) else panic("the crossing is in the diagram")
  _ = @crossings.remove(index)
}

// Gauss's linking number of two rings: half the sum of the signs of the crossings between them.
pub fn Diagram.linking_number(self, a: Int, b: Int) -> Int {
  claim result == handedness(@crossings, a, b) / 2

  @crossings.sum(crossing => crossing.sign_between(a, b)) / 2
}

// How many more of the crossings between two different rings are right-handed than left-handed.
// This calls none of the code that it judges.
pub spec fn handedness(crossings: [Crossing], a: Int, b: Int) -> Int {
  crossings.count(crossing => joins(crossing, a, b) and crossing.hand is :right)
    - crossings.count(crossing => joins(crossing, a, b) and crossing.hand is :left)
}

spec fn joins(crossing: Crossing, a: Int, b: Int) -> Bool {
  (over, under) = (crossing.over.ring, crossing.under.ring)
  over != under and min(over, under) == min(a, b) and max(over, under) == max(a, b)
}

// The crossing's sign if it's between the two different rings `a` and `b`, and otherwise 0.
pub fn Crossing.sign_between(self, a: Int, b: Int) -> Int {
  is_between = (@over.ring == a and @under.ring == b) or (@over.ring == b and @under.ring == a)
  if a != b and is_between { @hand.sign } else { 0 }
}
