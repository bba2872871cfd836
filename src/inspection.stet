// Reads drawn ropes as a person would, and checks them against a diagram.
//
// This looks only at the ink. It knows nothing of the regions, the mesh or where the crossings were
// meant to be, so that a mistake in the layout can't be repeated here.
import ./diagram { Diagram, Hand }
import ./geometry { Point }

// In pixels. The ends of an arc are round, so its ink reaches half this far in every direction.
pub const rope_width = 12.0

// The points of an arc are at most this far apart.
pub const longest_step = 5.0

// With such steps, points that are this far apart leave 2 pixels of paper between their ropes.
const least_spacing = rope_width + 2.5

// The visible stretches of a ring, in the order that it runs, with y pointing up. The first one
// follows the ring's first underpass. A ring with no underpass has one, which ends where it began.
pub data Rope { arcs: List<List<Point>> }

// Where a ring's number and its arrow are centered, and which way the arrow points.
pub data Marks { number: Point, arrow: Point, heading: Point }

pub fn Marks.centers(self) -> List<Point> { [@number, @arrow] }

// A number or an arrow reaches at most this far from its center.
pub const mark_reach = 12.0

// A point of an arc, which is `along` pixels from the arc's start.
data Spot { ring: Int, arc: Int, along: F64, place: Point, next: Point?, heading: Point }

// The gap that comes before an arc.
pub data Gap { ring: Int, arc: Int, from: Point, to: Point }

// A rope that runs through a gap.
data Bridge { spot: Spot, hand: Hand }

// Whether the ropes touch nowhere, and show exactly the diagram's crossings.
pub fn shows(ropes: [Rope], diagram: Diagram) -> Bool {
  if ropes.size != diagram.rings.size or not ropes.all(rope => rope.is_well_formed()) {
    return false
  }

  (spots, gaps) = (spots_of(ropes), gaps_of(ropes))
  keep_apart(ropes, spots)
    and not any_cross(gaps)
    and crossings_match(gaps, bridges(gaps, spots), diagram)
}

// Whether each number and arrow is clear of the gaps, and of the others.
pub fn have_room(marks: [Marks], ropes: [Rope]) -> Bool {
  centers = marks.flat_map(ring => ring.centers())
  paper = gaps_of(ropes).flat_map(gap => gap.paper())
  var is_clear = true
  geometry.each_near_pair(centers, paper, mark_reach + 8.0, (_, _) => { is_clear = false })
  geometry.each_near_pair(centers, centers, 2.0 * mark_reach, (i, j) => {
    if i != j { is_clear = false }
  })

  is_clear
}

pub fn Rope.is_closed(self) -> Bool { @arcs is [only] and only.first() == only.last() }

fn Rope.is_well_formed(self) -> Bool {
  for arc in @arcs {
    if arc.size < 2 { return false }
    for i in 1..arc.size {
      if not 0.0 < (arc[i] - arc[i - 1]).length() <= longest_step { return false }
    }
  }

  not @arcs.is_empty()
}

fn spots_of(ropes: [Rope]) -> List<Spot> {
  var spots = List<Spot>()
  for ring, rope in ropes {
    for arc, points in rope.arcs {
      var along = 0.0
      for i, place in points {
        next = points.get(i + 1)
        heading = if next is some(ahead) { ahead - place } else { place - points[i - 1] }
        spots.push(Spot { ring, arc, along, place, next, heading })
        along += heading.length()
      }
    }
  }

  spots
}

pub fn gaps_of(ropes: [Rope]) -> List<Gap> {
  var gaps = List<Gap>()
  for ring, rope in ropes {
    if rope.is_closed() { continue }
    for arc, points in rope.arcs {
      before = rope.arcs[(arc - 1).floor_mod(rope.arcs.size)]
      gaps.push(Gap { ring, arc, from: before[before.size - 1], to: points[0] })
    }
  }

  gaps
}

// Two spots may only be close if they're on one short stretch of rope that doesn't double back.
fn keep_apart(ropes: [Rope], spots: [Spot]) -> Bool {
  var loop_lengths = List.filled(ropes.size, F64.infinity()), is_clear = true
  for spot in spots {
    if ropes[spot.ring].is_closed() { loop_lengths[spot.ring] = spot.along }
  }

  places = spots.map(spot => spot.place)
  geometry.each_near_pair(places, places, least_spacing, (i, j) => {
    (a, b) = (spots[i], spots[j])
    between = (a.along - b.along).abs()
    is_short = min(between, loop_lengths[a.ring] - between) < 2.0 * least_spacing
    if not (a.ring == b.ring and a.arc == b.arc and is_short and a.heading.dot(b.heading) > 0.0) {
      is_clear = false
    }
  })

  is_clear
}

fn any_cross(gaps: [Gap]) -> Bool {
  var found = false
  each_near_gap(gaps, gaps.map(gap => gap.middle()), (i, j) => {
    if i != j and gaps[i].crossed_by(gaps[j].from, gaps[j].to) is not none { found = true }
  })

  found
}

// For each gap, the ropes that run through it.
fn bridges(gaps: [Gap], spots: [Spot]) -> List<List<Bridge>> {
  var found = List.filled(gaps.size, List<Bridge>())
  each_near_gap(gaps, spots.map(spot => spot.place), (i, j) => {
    spot = spots[j]
    if spot.next is some(next) and gaps[i].crossed_by(spot.place, next) is some(hand) {
      found[i].push(Bridge { spot, hand })
    }
  })

  found
}

fn each_near_gap(gaps: [Gap], points: [Point], visit: fn(Int, Int)) {
  var longest = longest_step
  for gap in gaps { longest = max(longest, (gap.to - gap.from).length()) }
  geometry.each_near_pair(gaps.map(gap => gap.middle()), points, longest + longest_step, visit)
}

fn Gap.middle(self) -> Point { @from.mix(@to, 0.5) }

// Points along the part that has to stay in view. The cut rope's round ends fill the rest.
pub fn Gap.paper(self) -> List<Point> {
  [0.2, 0.35, 0.5, 0.65, 0.8].map(share => @from.mix(@to, share))
}

// The hand of the crossing that a rope from `a` to `b` makes over the gap, if it passes through.
fn Gap.crossed_by(self, a: Point, b: Point) -> Hand? {
  if a == @to or b == @from { return none }  // These are the cut rope's own ends.
  if is_left_of(@from, @to, a) == is_left_of(@from, @to, b) { return none }
  if is_left_of(a, b, @from) == is_left_of(a, b, @to) { return none }
  if is_left_of(a, b, @to) { :right } else { :left }
}

fn is_left_of(from: Point, to: Point, point: Point) -> Bool {
  (to - from).cross(point - from) > 0.0
}

// Pairs the gaps with the diagram's underpasses, in order. Each has to have the right rope over it,
// and each ring has to meet its crossings in the listed order.
fn crossings_match(gaps: [Gap], found: [List<Bridge>], diagram: Diagram) -> Bool {
  if gaps.size != diagram.crossings.size { return false }
  var passes = List.filled(diagram.rings.size, List<DrawnPass>())
  for i, crossing in diagram.crossings.sorted_by(c => (c.under.ring, c.under.position)) {
    [Bridge { spot, hand }] = found[i] else return false
    if (gaps[i].ring, spot.ring, hand) != (crossing.under.ring, crossing.over.ring, crossing.hand) {
      return false
    }

    passes[gaps[i].ring].push(DrawnPass {
      position: crossing.under.position,
      arc: gaps[i].arc,
      along: -1.0,
    })

    passes[spot.ring].push(DrawnPass {
      position: crossing.over.position,
      arc: spot.arc,
      along: spot.along,
    })
  }

  passes.all(ring => is_in_cyclic_order(ring))
}

// Where the diagram puts a pass along its ring, and where the picture does.
data DrawnPass { position: Int, arc: Int, along: F64 }

fn is_in_cyclic_order(passes: [DrawnPass]) -> Bool {
  drawn = passes.sorted_by(pass => (pass.arc, pass.along))
  var restarts = 0
  for i, pass in drawn {
    if pass.position > drawn[(i + 1) % drawn.size].position { restarts += 1 }
  }

  restarts <= 1
}
