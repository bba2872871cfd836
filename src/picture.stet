// Turns settled pieces into the ropes of one picture, with gaps cut for the underpasses.
import math { tau }
import vectors { vec2 }
import ./curve { Curve }
import ./diagram { Crossing, Diagram, Pass }
import ./geometry { Point }
import ./inspection { Marks, Rope, longest_step, rope_width }
import ./packing
import ./poses { Pose }

// In pixels, measured right and up from the top left corner, so that y is negative.
pub type Picture {
  pub readonly diagram: Diagram,
  pub readonly ropes: List<Rope>,
  pub readonly marks: List<Marks>,  // for each ring, or none for a knot
  pub readonly course: Course,
}
  claim inspection.shows(@ropes, @diagram) and inspection.have_room(@marks, @ropes)

// The uncut curve of each ring, and the time at which it makes each of its passes.
pub data Course { size: Point, curves: List<Curve>, times: Map<Pass, F64> }

pub data TooCrowded {}

// Pixels to a unit of the layout. The larger ones are for ropes that have settled too close.
const scales = [16.0, 20.0, 26.0, 36.0, 56.0, 100.0, 200.0]

// From the middle of the upper rope to where the lower one stops, before its round end is added.
const gap_reach = rope_width + 5.0

// These are in units of the layout.
const plain_ring_radius = 3.5
const padding = 1.5

pub fn draw(diagram: Diagram, pieces: [Pose]) -> Picture {
  claim if succeeds { result.diagram == diagram }

  for scale in scales {
    course = Course(diagram, pieces, scale)
    ropes = course.cut_gaps(diagram.crossings)
    marks = course.marks()
    if inspection.shows(ropes, diagram) and inspection.have_room(marks, ropes) {
      return Picture { diagram, ropes, marks, course }
    }
  }

  fail TooCrowded {}
}

// A piece's or a plain ring's bounds, in units of the layout.
data Group { rings: List<Int>, top_left: Point, size: Point }

fn Course.new(diagram: Diagram, pieces: [Pose], scale: F64) -> Course {
  var curves = List.filled(diagram.rings.size, Curve { points: [] })
  var times = Map<Pass, F64>(), groups = List<Group>()
  for pose in pieces {
    for number, strand in pose.piece.strands {
      line = pose.lines[number]
      times[Pass { ring: strand.ring, position: strand.position }] = curves[strand.ring].period()
      curves[strand.ring].points.extend(line[..line.size - 1])
    }

    groups.push(Group(Set.of(pose.piece.strands.map(strand => Int(strand.ring))).keys(), curves))
  }

  for ring in 0..curves.size {
    if not curves[ring].points.is_empty() { continue }
    curves[ring].points =
      List.filled_by(24, i => geometry.direction(tau * F64(i) / 24.0).scale(plain_ring_radius))
    groups.push(Group([ring], curves))
  }

  groups.sort_by(group => group.rings[0])
  packed = side_by_side(groups.map(group => group.size))
  for number, group in groups {
    shift = vec2(packed.corners[number].x, -packed.corners[number].y) - group.top_left
    for ring in group.rings {
      for edit point in curves[ring].points { point = (point + shift).scale(scale) }
    }
  }

  Course { size: packed.size.scale(scale), curves, times }
}

fn Group.new(rings: [Int], curves: [Curve]) -> Group {
  points = rings.flat_map(ring => curves[ring].points)
  var low = points[0], high = points[0]
  for point in points { (low, high) = (low.min(point), high.max(point)) }
  size = high - low + vec2(padding, padding).scale(2.0)
  Group { rings: copy rings, top_left: vec2(low.x - padding, high.y + padding), size }
}

// Makes the whole about twice as wide as it's tall.
fn side_by_side(sizes: [Point]) -> packing.Packing {
  var area = 0.0
  for size in sizes { area += size.x * size.y }
  packing.in_rows(sizes, (3.2 * area).sqrt(), 0.0)
}

pub fn Course.time_of(self, pass: Pass) -> F64 {
  @times.get(pass) else panic("every pass begins a strand")
}

// Points around one of a piece's regions, along the middles of its ropes.
pub fn Course.outline(self, pose: Pose, region: Int) -> List<Point> {
  pose.piece.regions[region].ends.flat_map(end => {
    number = pose.piece.strands.find_where(strand => strand.from == end or strand.to == end)
      else panic("every end is on a strand")
    strand = pose.piece.strands[number]
    start = @time_of(Pass { ring: strand.ring, position: strand.position })
    finish = start + F64(pose.lines[number].size - 1)
    points = @curves[strand.ring].sample(start, finish, rope_width)
    if strand.from == end { points } else { points.reversed() }
  })
}

pub fn Course.place_of(self, crossing: Crossing) -> Point {
  @curves[crossing.over.ring].at(@time_of(crossing.over))
}

// A place in each of the angles between a crossing's ropes, the wider ones first.
pub fn Course.beside(self, crossing: Crossing) -> List<Point> {
  upper = @curves[crossing.over.ring].heading(@time_of(crossing.over))
  lower = @curves[crossing.under.ring].heading(@time_of(crossing.under))
  (wide, narrow) = if upper.dot(lower) < 0.0 {
    (upper + lower, upper - lower)
  } else {
    (upper - lower, upper + lower)
  }

  [wide, wide.scale(-1.0), narrow, narrow.scale(-1.0)].map(
    way => @place_of(crossing) + way.normalize_or_zero().scale(2.0 * rope_width)
  )
}

// Each ring's number and direction, which its linking numbers refer to.
fn Course.marks(self) -> List<Marks> {
  var marks = List<Marks>()
  if @curves.size == 1 { return marks }
  for ring, [number_time, arrow_time] in @open_stretches() {
    curve = @curves[ring]
    marks.push(Marks {
      number: curve.at(number_time),
      arrow: curve.at(arrow_time),
      heading: curve.heading(arrow_time),
    })
  }

  marks
}

// For each ring, the times at the middles of its two longest strands, where marks have most room.
fn Course.open_stretches(self) -> List<[F64; 2]> {
  var passes = List.filled(@curves.size, List<F64>())
  for pass, time in @times { passes[pass.ring].push(time) }
  List.filled_by(@curves.size, ring => {
    period = @curves[ring].period()
    if passes[ring].is_empty() { return [0.25 * period, 0.75 * period] }
    bounds = passes[ring] + [period]
    strands = List.filled_by(passes[ring].size, i => (bounds[i], bounds[i + 1]))
    middles = strands.sorted_by(((from, to)) => from - to).map(((from, to)) => (from + to) / 2.0)
    [middles[0], middles[1]]
  })
}

fn Course.cut_gaps(self, crossings: [Crossing]) -> List<Rope> {
  var gaps = List.filled(@curves.size, List<(F64, F64)>())
  for crossing in crossings.sorted_by(crossing => crossing.under.position) {
    gaps[crossing.under.ring].push((@gap_edge(crossing, -0.02), @gap_edge(crossing, 0.02)))
  }

  List.filled_by(@curves.size, ring => rope_between(@curves[ring], gaps[ring]))
}

// Steps along the lower rope until it's clear of the upper one, and returns that time. A rope that
// hugs the upper one is cut anyway, which leaves the inspection to reject it.
fn Course.gap_edge(self, crossing: Crossing, step: F64) -> F64 {
  upper = @curves[crossing.over.ring]
  lower = @curves[crossing.under.ring]
  (over_time, under_time) = (@time_of(crossing.over), @time_of(crossing.under))
  bridge = upper.sample(over_time - 1.5, over_time + 1.5, longest_step)
  var time = under_time
  while (time - under_time).abs() < 3.0 {
    place = lower.at(time)
    if bridge.all(point => (point - place).length() >= gap_reach) { break }
    time += step
  }

  time
}

fn rope_between(whole: Curve, gaps: [(F64, F64)]) -> Rope {
  if gaps.is_empty() {
    var points = whole.sample(0.0, whole.period(), longest_step)
    points[points.size - 1] = points[0]
    return Rope { arcs: [points] }
  }

  arcs = List.filled_by(gaps.size, i => {
    next_gap = if i + 1 < gaps.size { gaps[i + 1].0 } else { gaps[0].0 + whole.period() }
    whole.sample(gaps[i].1, next_gap, longest_step)
  })

  Rope { arcs }
}
