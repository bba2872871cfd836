// Relaxes a mesh of triangles inside a circle, so that none folds over and each has room.
//
// Putting each node at the average of its neighbors would shrink nested parts exponentially, until
// floats couldn't tell them apart. So this merges all the inner nodes away, and brings them back a
// batch at a time. After each batch it lowers a strain that's infinite for a flattened triangle.
import math { pi, tau }
import vectors { vec2 }
import ./geometry { Point }

// `corners` are nodes in counterclockwise order, and `room` is the area that it should get.
pub data Triangle { corners: [Int; 3], room: F64 }

type Mesh {
  triangles: List<Triangle>,
  stars: List<List<Int>>,  // the triangles at each node, or those it had when it was merged away
  positions: List<Point>,
}

// The two triangles along the merged side vanish, and the others at `node` each gain `extra_room`.
data Merge { node: Int, into: Int, extra_room: F64 }

const sweeps_per_batch = 60

// How much a triangle's shape matters beside its area.
const shape_weight = 0.1

// Returns each node's position. The triangles have to tile a disk, with `rim` clockwise around it.
pub fn relax(node_count: Size, triangles: [Triangle], rim: [Int]) -> List<Point> {
  var mesh = Mesh(node_count, triangles, rim)
  on_rim = Set.of(rim)
  var inner = List.filled_by(node_count, node => node).filter(node => not on_rim.has(node))
  var batches = List<List<Merge>>()
  while not inner.is_empty() { batches.push(mesh.merge_some(edit inner)) }

  for batch in reverse batches {
    for merge in reverse batch {
      mesh.undo(merge)
      inner.push(merge.node)
    }

    for _ in 0..sweeps_per_batch {
      for node in inner { mesh.ease(node) }
    }
  }

  mesh.positions
}

// How many times smaller than its room a triangle is, on average. It's 1 if each has just its room.
pub fn squeeze(triangles: [Triangle], positions: [Point]) -> F64 {
  var weighted = 0.0, total_room = 0.0
  for Triangle { corners: [a, b, c], room } in triangles {
    area = (positions[b] - positions[a]).cross(positions[c] - positions[a]) / 2.0
    if area <= 0.0 { return F64.infinity() }
    weighted += room * room / area
    total_room += room
  }

  weighted / total_room
}

fn Mesh.new(node_count: Size, triangles: [Triangle], rim: [Int]) -> Mesh {
  var stars = List.filled(node_count, List<Int>()), room = 0.0
  for index, triangle in triangles {
    room += triangle.room
    for node in triangle.corners { stars[node].push(index) }
  }

  var positions = List.filled(node_count, Point.zero())
  for i, node in rim {
    angle = -tau * F64(i) / F64(rim.size)
    positions[node] = geometry.direction(angle).scale((room / pi).sqrt())
  }

  Mesh { triangles: copy triangles, stars, positions }
}

// Merges away some of the nodes, no two of them neighbors, and leaves the rest in the list.
fn Mesh.merge_some(edit self, edit nodes: List<Int>) -> List<Merge> {
  var merges = List<Merge>(), kept = Set<Int>()
  nodes.sort_by(node => @stars[node].size)
  for node in nodes {
    if kept.has(node) { continue }
    around = @neighbors(node)
    kept.add_all(around)

    // Sharing a third neighbor would leave two sides between the same nodes.
    candidates = around.keys().sorted_by(other => @stars[other].size)
    into = candidates.first_where(other => @neighbors(other).intersection(around).size == 2)
      else panic("in a flat mesh, some neighbor of an inner node shares only two others with it")
    merges.push(@merge(node, into))
  }

  nodes.retain(node => kept.has(node))
  merges
}

fn Mesh.neighbors(self, node: Int) -> Set<Int> {
  var found = Set<Int>()
  for index in @stars[node] { found.extend(@triangles[index].side_facing(node)) }
  found
}

fn Mesh.merge(edit self, node: Int, into: Int) -> Merge {
  vanishing = @stars[node].filter(index => @triangles[index].corners.has(into))
  staying = @stars[node].filter(index => not vanishing.has(index))
  var extra_room = 0.0
  for index in vanishing {
    extra_room += @triangles[index].room / F64(staying.size)
    for corner in @triangles[index].side_facing(node) {
      @stars[corner].retain(other => other != index)
    }
  }

  for index in staying {
    @triangles[index].move_corner(node, into, extra_room)
    @stars[into].push(index)
  }

  Merge { node, into, extra_room }
}

fn Mesh.undo(edit self, merge: Merge) {
  Merge { node, into, extra_room } = merge
  var inward = Point.zero()
  for index in copy @stars[node] {
    if @triangles[index].corners.has(node) {
      [a, b] = @triangles[index].side_facing(node)
      @stars[a].push(index)
      @stars[b].push(index)
      inward += (@positions[b] - @positions[a]).perpendicular().normalize_or_zero()
    } else {
      @triangles[index].move_corner(into, node, -extra_room)
      @stars[into].retain(other => other != index)
    }
  }

  // A short enough step inward opens the two restored triangles without folding the others.
  @positions[node] = @positions[into]
  @step_downhill(node, inward, F64.infinity(), tries: 60)
}

// Takes one step of Newton's method toward the node's place of least strain.
fn Mesh.ease(edit self, node: Int) {
  here = @positions[node]
  var total = 0.0, slope = Point.zero(), hessian_x = Point.zero(), hessian_y = Point.zero()
  for index in @stars[node] {
    room = @triangles[index].room
    [first, second] = @triangles[index].side_facing(node)
    (a, b) = (@positions[first] - here, @positions[second] - here)
    (area, area_slope) = (a.cross(b) / 2.0, (b - a).perpendicular().scale(0.5))
    value = strain(a, b, room)
    own_slope =
      ((a + b).scale(-2.0 * shape_weight * room) - area_slope.scale(value)).scale(1.0 / area)
    stiffness = 4.0 * shape_weight * room
    total += value
    slope += own_slope
    hessian_x += (
      vec2(stiffness, 0.0) - own_slope.scale(area_slope.x) - area_slope.scale(own_slope.x)
    ).scale(1.0 / area)
    hessian_y += (
      vec2(0.0, stiffness) - own_slope.scale(area_slope.y) - area_slope.scale(own_slope.y)
    ).scale(1.0 / area)
  }

  step =
    vec2(hessian_y.cross(slope), slope.cross(hessian_x)).scale(1.0 / hessian_x.cross(hessian_y))
  @step_downhill(node, step, total, tries: 4)
}

// Halves the step until it brings the strain around the node below `limit`.
fn Mesh.step_downhill(edit self, node: Int, step: Point, limit: F64, tries: Int) {
  for halvings in 0..tries {
    place = @positions[node] + step.scale(0.5.powi(halvings))
    var total = 0.0
    for index in @stars[node] {
      [a, b] = @triangles[index].side_facing(node)
      total += strain(@positions[a] - place, @positions[b] - place, @triangles[index].room)
    }

    if total < limit {
      @positions[node] = place
      return
    }
  }
}

// The strain of the triangle whose corners are the origin, `a` and `b`.
fn strain(a: Point, b: Point, room: F64) -> F64 {
  area = a.cross(b) / 2.0
  squared_sides = a.length_squared() + b.length_squared() + (b - a).length_squared()
  if area > 0.0 { room * (room + shape_weight * squared_sides) / area } else { F64.infinity() }
}

// The other two corners, in counterclockwise order.
fn Triangle.side_facing(self, node: Int) -> [Int; 2] {
  [a, b, c] = @corners
  if node == a { [b, c] } else if node == b { [c, a] } else { [a, b] }
}

fn Triangle.move_corner(edit self, from: Int, to: Int, extra_room: F64) {
  @corners[@corners.find(from) else panic("the node is one of the corners")] = to
  @room += extra_room
}
