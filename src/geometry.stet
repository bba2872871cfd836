// Points, segments and finding what's near what.
import vectors { Vec2, vec2 }

pub type Point = Vec2<F64>

// The unit vector at this angle, which `Vec2.rotate` takes as a turn.
pub fn direction(angle: F64) -> Point { vec2(angle.cos(), angle.sin()) }

// How far along the segment its nearest place to `point` is, from 0 at `a` to 1 at `b`.
pub fn nearest_fraction(point: Point, a: Point, b: Point) -> F64 {
  (along, whole) = ((point - a).dot(b - a), (b - a).length_squared())
  if along <= 0.0 { 0.0 } else if along >= whole { 1.0 } else { along / whole }
}

pub fn distance_to_segment(point: Point, a: Point, b: Point) -> F64 {
  (point - a.mix(b, nearest_fraction(point, a, b))).length()
}

// The line through the origin that the vectors lie closest to.
pub fn main_axis(offsets: [Point]) -> Point {
  var doubled = Point.zero()
  for offset in offsets { doubled += offset.rotate(offset) }
  direction(doubled.y.atan2(doubled.x) / 2.0)
}

// Visits the indexes of every point and every other that are less than `reach` apart.
pub fn each_near_pair<E>(
  points: [Point],
  others: [Point],
  reach: F64,
  visit: fn(Int, Int) fails E,
) {
  other_cells = grid(others, reach)
  for (column, row), here in grid(points, reach) {
    for neighbor in 0..9 {
      there = other_cells.get((column + neighbor % 3 - 1, row + neighbor / 3 - 1)) else continue
      for i in here {
        for j in there {
          if (points[i] - others[j]).length_squared() < reach * reach { visit(i, j) }
        }
      }
    }
  }
}

fn grid(points: [Point], size: F64) -> Map<(Int, Int), List<Int>> {
  var cells = Map<(Int, Int), List<Int>>()
  for index, point in points {
    cells.get_or_insert((cell_of(point.x, size), cell_of(point.y, size)), []).push(index)
  }

  cells
}

fn cell_of(coordinate: F64, size: F64) -> Int {
  (coordinate / size).floor().to_int() else panic("coordinates are finite")
}

expect distance_to_segment(vec2(1.0, 2.0), vec2(0.0, 0.0), vec2(4.0, 0.0)) == 2.0
expect distance_to_segment(vec2(7.0, 4.0), vec2(0.0, 0.0), vec2(4.0, 0.0)) == 5.0

test "finds the same near pairs as trying them all" (places: List<(i8, i8)>) {
  points = places.map(((x, y)) => vec2(F64(x), F64(y)))
  var found = List<(Int, Int)>(), expected = List<(Int, Int)>()
  each_near_pair(points, points, 20.5, (i, j) => found.push((i, j)))
  for i, a in points {
    for j, b in points {
      if (a - b).length() < 20.5 { expected.push((i, j)) }
    }
  }

  expect found.sorted() == expected
}
