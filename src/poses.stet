// Chooses each piece's outside and which way up it lies, so that one stage looks like the next.
//
// The choices are made for the last stage, which should look best, and carried back from there.
import graph
import parallel
import vectors { vec2 }
import ./diagram { Pass }
import ./geometry { Point }
import ./layout { Layout }
import ./ropes
import ./shadow { Piece }
import ./simplify { Stage }

// The lines are centered on the origin.
pub data Pose { piece: Piece, lines: Layout }

data Plan { piece: Piece, outside: Int }

// Names a strand end in a way that doesn't change when other crossings are removed.
data EndKey { underpass: Pass, slot: Int }

fn key_of(piece: Piece, end: Int) -> EndKey {
  EndKey { underpass: piece.crossings[shadow.crossing_at(end)].under, slot: end % 4 }
}

// For each stage, returns its pieces in the order of `shadow.pieces`.
pub fn of_stages(stages: [Stage]) -> List<List<Pose>> {
  var all =
    parallel.map(choose_outsides(stages), plans => parallel.map(plans, plan => plan.settle()))
  var later = Map<EndKey, Point>()
  for edit stage in reverse all {
    for edit pose in stage { pose.turn_to_match(later) }
    later = Map.of_pairs(stage.flat_map(pose => pose.headings()))
  }

  all
}

fn choose_outsides(stages: [Stage]) -> List<List<Plan>> {
  var all = List<List<Plan>>(), later_outside = Set<EndKey>()
  for stage in reverse stages {
    var plans = List<Plan>()
    for number, piece in shadow.pieces(stage.diagram) {
      twisted =
        Set.of(stage.twists.filter(twist => twist.piece == number).map(twist => twist.region))
      plans.push(Plan { piece, outside: choose_outside(piece, twisted, later_outside) })
    }

    later_outside = Set.of(plans.flat_map(plan => plan.outside_ends()))
    all.push(plans)
  }

  all.reversed()
}

// A good outside has many corners, and leaves nothing deeply nested. A twist's region has to be
// inside, so that it can be shaded.
fn choose_outside(piece: Piece, twisted: Set<Int>, later_outside: Set<EndKey>) -> Int {
  depths = nesting_depths(piece)
  merits = List.filled_by(piece.regions.size, number => {
    ends = piece.regions[number].ends
    stays_outside = ends.any(end => later_outside.has(key_of(piece, end)))
    (not twisted.has(number), stays_outside, ends.size - depths[number])
  })

  merits.find_max_by(merit => merit) else panic("a piece has regions")
}

// Estimates how many ropes lie between each region and the one farthest from it, by measuring to
// two regions that are far from each other.
fn nesting_depths(piece: Piece) -> List<Int> {
  var region_of = List.filled(4 * piece.crossings.size, 0)
  for number, region in piece.regions {
    for end in region.ends { region_of[end] = number }
  }

  borders = piece.strands.map(strand => (region_of[strand.from], region_of[strand.to]))
  network = graph.Network.undirected(piece.regions.size, borders) else panic("regions are in range")
  var depths = List.filled(piece.regions.size, 0), start = 0
  for _ in 0..3 {
    // allow(slow-guard): it checks the one start.
    paths = network.shortest_paths([start], List.filled(borders.size, u32(1)))
    distances = List.filled_by(depths.size, to => paths.cost(to) else panic("a piece is connected"))
    for number, distance in distances { depths[number] = max(depths[number], distance) }
    start = distances.find_max_by(distance => distance) else panic("a piece has regions")
  }

  depths
}

fn Plan.outside_ends(self) -> List<EndKey> {
  @piece.regions[@outside].ends.map(end => key_of(@piece, end))
}

fn Plan.settle(self) -> Pose {
  lines = ropes.settle(@piece, layout.on_mesh(@piece, @outside))
  var sum = Point.zero()
  for line in lines {
    for point in line { sum += point }
  }

  center = sum.scale(1.0 / F64(lines.sum(line => line.size)))
  Pose { piece: @piece, lines: lines.map(line => line.map(point => point - center)) }
}

// The direction in which each strand end leaves its crossing.
fn Pose.headings(self) -> List<(EndKey, Point)> {
  var headings = List<(EndKey, Point)>()
  for number, strand in @piece.strands {
    line = @lines[number]
    headings.push((key_of(@piece, strand.from), line[1] - line[0]))
    headings.push((key_of(@piece, strand.to), line[line.size - 2] - line[line.size - 1]))
  }

  headings
}

fn Pose.turn_to_match(edit self, later: Map<EndKey, Point>) {
  var agreement = Point.zero()
  for (key, heading) in @headings() {
    if later.get(key) is some(wanted) { agreement += turn_between(heading, wanted) }
  }

  turn = agreement.normalize() else upright_turn(@lines.flat_map(line => line))
  @lines = @lines.map(line => line.map(point => point.rotate(turn)))
}

// Lays a long shape on its side, and stands a round one with its farthest point at the top.
fn upright_turn(points: [Point]) -> Point {
  axis = geometry.main_axis(points)
  var along = 0.0, across = 0.0
  for point in points {
    along += point.dot(axis).powi(2)
    across += point.cross(axis).powi(2)
  }

  if along > 1.15 * across { return turn_between(axis, vec2(1.0, 0.0)) }
  farthest = points.max_by(point => point.length()) else panic("a piece has strands")
  turn_between(farthest.normalize_or_zero(), vec2(0.0, 1.0))
}

fn turn_between(from: Point, to: Point) -> Point { vec2(from.dot(to), from.cross(to)) }
