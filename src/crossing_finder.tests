// Works out from a picture's marks what a reader would: where the ropes cross, which number each
// has, and which way its arrow points. It shares no code with the program.
import ./svg_parser { Badge, Bounds, Mark, Panel, Point, Rope, Shape }

// The place on a rope that's nearest to something. `step` counts the rope's points up to there.
pub data Place { rope: Int, step: Int, point: Point, heading: Point, distance: F64 }

pub data Crossing { over: Place, under: Place }

// `direction` is 1 if the arrow points the way that the rope's path was written, and otherwise -1.
pub data Ring { number: Int, direction: Int }

pub data Picture { ropes: List<Rope>, crossings: List<Crossing> }

// Takes the rope that's nearest to the middle of each gap to be the one on top.
pub fn Picture.of(panel: Panel) -> Picture {
  var picture = Picture { ropes: panel.ropes(), crossings: [] }
  for index, rope in copy picture.ropes {
    var step = 0
    for number, arc in rope.arcs {
      step += arc.size
      (from, to) = (arc[arc.size - 1], rope.arcs[(number + 1) % rope.arcs.size][0])
      if from == to { continue }
      point = from.mix(to, 0.5)
      under = Place { rope: index, step: step - 1, point, heading: to - from, distance: 0.0 }
      picture.crossings.push(Crossing { over: picture.nearest_place(point), under })
    }
  }

  picture
}

pub fn Picture.nearest_place(self, target: Point) -> Place {
  var best = Place { rope: 0, step: 0, point: target, heading: target, distance: F64.infinity() }
  for index, rope in @ropes {
    var step = 0
    for arc in rope.arcs {
      for i in 0..arc.size - 1 {
        point = nearest_on(arc[i], arc[i + 1], target)
        distance = (point - target).length()
        if distance >= best.distance { continue }
        best = Place { rope: index, step: step + i, point, heading: arc[i + 1] - arc[i], distance }
      }

      step += arc.size
    }
  }

  best
}

pub fn nearest_on(from: Point, to: Point, target: Point) -> Point {
  from.mix(to, ((target - from).dot(to - from) / (to - from).length_squared()).clamp(0.0, 1.0))
}

pub fn badges_in(marks: [Mark]) -> List<Badge> {
  marks.filter_map(mark => if mark is :badge(badge) { badge } else { none })
}

// Each rope has to carry one number and one arrow, in its own color.
pub fn Picture.rings(self, marks: [Mark]) -> List<Ring> {
  var rings = List.filled(@ropes.size, Ring { number: 0, direction: 0 })
  for badge in badges_in(marks) {
    place = @nearest_place(badge.center)
    expect place.distance < 1.0 and badge.color == @ropes[place.rope].color
    expect replace(edit rings[place.rope].number, badge.number) == 0
  }

  for mark in marks {
    :arrow(dart) = mark else continue
    (notch, tip) = axis_of(dart)
    place = @nearest_place(notch)
    expect place.distance < 1.0 and dart.color == @ropes[place.rope].color
    agreement = (tip - notch).normalize_or_zero().dot(place.heading.normalize_or_zero())
    expect agreement.abs() > 0.9
    expect replace(edit rings[place.rope].direction, if agreement > 0.0 { 1 } else { -1 }) == 0
  }

  expect rings.map(ring => ring.number).sorted() == List.filled_by(rings.size, i => i + 1)
  expect rings.all(ring => ring.direction != 0)
  rings
}

// A dart's notch is the corner that's nearest to its middle, and its tip is the opposite one.
fn axis_of(dart: Shape) -> (Point, Point) {
  [a, b, c, d] = dart.outline else panic("an arrow has four corners")
  middle = (a + b + c + d).scale(0.25)
  notch = dart.outline.find_min_by(corner => (corner - middle).length()) else panic("it has four")
  (dart.outline[notch], dart.outline[(notch + 2) % 4])
}

// Adds up the signs of just the crossings where ring `a` is over ring `b`, which is a different
// formula from the program's.
pub fn Picture.linking_number(self, rings: [Ring], a: Int, b: Int) -> Int {
  @crossings.sum(crossing => {
    (upper, lower) = (rings[crossing.over.rope], rings[crossing.under.rope])
    if upper.number != a or lower.number != b { return 0 }

    upper.direction * lower.direction * crossing.sign()
  })
}

// 1 if the lower rope's path heads to the left of the upper one's, and otherwise -1. With y
// pointing down, a negative cross product is a turn to the left.
pub fn Crossing.sign(self) -> Int {
  if @over.heading.cross(@under.heading) < 0.0 { 1 } else { -1 }
}

// The crossings that a rope comes to as its arrow points, and whether it's on top at each.
pub fn Picture.walk(self, rope: Int, direction: Int) -> List<(Int, Bool)> {
  var met = List<(Int, Int, Bool)>()
  for index, crossing in @crossings {
    if crossing.over.rope == rope { met.push((direction * crossing.over.step, index, true)) }
    if crossing.under.rope == rope { met.push((direction * crossing.under.step, index, false)) }
  }

  met.sorted().map(((_, index, is_on_top)) => (index, is_on_top))
}

// Each label names the crossing that it's nearest to, which has to be close by.
pub fn Picture.names(self, marks: [Mark]) -> List<Text?> {
  var names = List<Text?>.filled(@crossings.size, none)
  for mark in marks {
    :words(label) = mark else continue
    distances =
      @crossings.map(crossing => label.bounds.distance_to(Bounds.around([crossing.over.point])))
    nearest = distances.find_min_by(distance => distance) else panic("a label has a crossing")
    expect distances[nearest] < 30.0 and names[nearest] is none
    names[nearest] = label.text
  }

  names
}
