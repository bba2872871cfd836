import vectors { vec2 }
import ./diagram { Crossing, Pass, Ring }
import ./samples { diagram_of }

// Part of a circle of radius 100 around (x, 0), counterclockwise between two angles in degrees.
fn arc(x: F64, from: Int, to: Int) -> List<Point> {
  List.filled_by(
    to - from + 1,
    i => vec2(x, 0.0) + geometry.direction(F64((from + i) % 360).to_radians()).scale(100.0),
  )
}

fn circle(x: F64) -> Rope { Rope { arcs: [arc(x, 0, 360)] } }

// Two circles that cross at right angles. The left one is under at the top, and over at the bottom.
fn hopf_ropes(gap: Int = 12) -> List<Rope> {
  [
    Rope { arcs: [arc(0.0, 45 + gap, 405 - gap)] },
    Rope { arcs: [arc(141.0, 225 + gap, 585 - gap)] },
  ]
}

fn mirrored(ropes: [Rope]) -> List<Rope> {
  ropes.map(rope => Rope { arcs: rope.arcs.map(points => points.map(p => vec2(p.x, -p.y))) })
}

const two_rings = "ring: a\nring: b"

test "accepts a true picture, and not its mirror image" {
  expect shows(hopf_ropes(), diagram_of(samples.hopf))
  expect not shows(mirrored(hopf_ropes()), diagram_of(samples.hopf))
}

test "rejects the wrong strand on top" {
  ropes = [Rope { arcs: [arc(0.0, 57, 303), arc(0.0, 327, 393)] }, circle(141.0)]
  expect shows(ropes, diagram_of(samples.ring_on_ring))
  expect not shows(ropes, diagram_of(samples.hopf))
}

test "rejects a gap that's too narrow to see" {
  expect not shows(hopf_ropes(gap: 7), diagram_of(samples.hopf))
}

test "rejects ropes that touch or cross where the list has no crossing" {
  expect shows([circle(0.0), circle(215.0)], diagram_of(two_rings))
  expect not shows([circle(0.0), circle(each(141.0, 212.0))], diagram_of(two_rings))
  expect not shows(hopf_ropes(), diagram_of(two_rings))
}

test "rejects a missing ring, a missing crossing and a gap with nothing in it" {
  expect not shows([circle(0.0)], diagram_of(two_rings))
  expect not shows([circle(0.0), circle(300.0)], diagram_of(samples.hopf))
  apart = [Rope { arcs: [arc(0.0, 57, 393)] }, Rope { arcs: [arc(300.0, 237, 573)] }]
  expect not shows(apart, diagram_of(samples.hopf))
}

test "rejects crossings that come in the wrong order" {
  // A wide oval lies on top of a circle, and crosses it at 30, 150, 210 and 330 degrees.
  oval = Rope { arcs: [arc(0.0, 0, 360).map(p => vec2(1.732 * p.x, 0.577 * p.y))] }
  below = Rope {
    arcs: [(48, 132), (168, 192), (228, 312), (348, 372)].map(((from, to)) => arc(0.0, from, to)),
  }

  (order, is_right) = each(([0, 1, 2, 3], true), ([2, 3, 0, 1], true), ([2, 1, 0, 3], false))
  crossings = List.filled_by(4, i => Crossing {
    name: "{i}",
    over: Pass { ring: 0, position: order[i] },
    under: Pass { ring: 1, position: i },
    hand: if i % 2 == 0 { :left } else { :right },
  })

  expect shows([oval, below], Diagram(List.filled(2, Ring { strands: [] }), crossings)) == is_right
}

test "rejects ropes with less than two pixels of paper between them" {
  expect not shows([circle(0.0), circle(213.9)], diagram_of(two_rings))
}

// A ring whose distance from the origin at each angle is `radius + swing * cos(angle)`.
fn limacon(radius: F64, swing: F64) -> Rope {
  Rope { arcs: [arc(0.0, 0, 360).map(p => p.scale((radius + swing * p.x / 100.0) / 100.0))] }
}

test "rejects a rope that crosses itself with no gap, or is too tight to have a hole" {
  expect shows([limacon(100.0, 30.0)], diagram_of("ring: a"))
  expect not shows([limacon(45.0, 150.0)], diagram_of("ring: a"))
  expect not shows([limacon(4.0, 0.0)], diagram_of("ring: a"))
}

test "rejects ropes that cross between points that are far apart" {
  square = [(20.0, 0.0), (90.0, 0.0), (90.0, 90.0), (0.0, 90.0), (0.0, 0.0), (20.0, 0.0)]
  ropes =
    [0.0, 45.0].map(shift => Rope { arcs: [square.map(((x, y)) => vec2(x + shift, y + shift))] })
  expect not shows(ropes, diagram_of(two_rings))
}

test "rejects the wrong ring on top" {
  below = Rope { arcs: [arc(0.0, 57, 303), arc(0.0, 327, 393)] }
  diagram = diagram_of("{samples.ring_on_ring}\nring: z")
  expect shows([below, circle(141.0), circle(500.0)], diagram)
  expect not shows([below, circle(500.0), circle(141.0)], diagram)
}

test "rejects a gap with a rope running through it twice" {
  small = Rope { arcs: [arc(0.0, 0, 360).map(p => vec2(50.0, 0.0) + p.scale(0.3))] }
  diagram = diagram_of("a b* a b")
  crossings = [Crossing { ..diagram.crossings[0], hand: each(Hand.all) }]
  expect not shows([Rope { arcs: [arc(0.0, 60, 300)] }, small], Diagram(diagram.rings, crossings))
}

test "rejects gaps that cross each other" {
  // Two circles are both cut where they meet, and a third runs through all four gaps.
  ropes = [
    Rope { arcs: [arc(0.0, 85, 275), arc(0.0, 355, 365)] },
    Rope { arcs: [arc(141.0, 175, 185), arc(141.0, 265, 455)] },
    Rope { arcs: [arc(140.0, 0, 360).map(p => p.scale(2.0))] },
  ]

  crossings = List.filled_by(4, i => Crossing {
    name: "{i}",
    over: Pass { ring: 2, position: [1, 2, 0, 3][i] },
    under: Pass { ring: i / 2, position: i % 2 },
    hand: if i % 2 == 0 { :left } else { :right },
  })

  expect not shows(ropes, Diagram(List.filled(3, Ring { strands: [] }), crossings))
}

test "a number or an arrow has no room in a gap, or on another mark" {
  rope = Rope { arcs: [[vec2(17.0, 0.0), vec2(0.0, 90.0), vec2(-17.0, 0.0)]] }
  apart = Marks { number: vec2(40.0, 0.0), arrow: vec2(-40.0, 0.0), heading: vec2(1.0, 0.0) }
  expect have_room([apart], [rope])
  expect not have_room([Marks { ..apart, number: vec2(20.0, 0.0) }], [rope])
  expect not have_room([Marks { ..apart, arrow: vec2(0.0, 12.0) }], [rope])
  expect not have_room([Marks { ..apart, arrow: vec2(58.0, 0.0) }], [rope])
  expect not have_room([apart, Marks { ..apart, number: vec2(0.0, 90.0) }], [rope])
}
