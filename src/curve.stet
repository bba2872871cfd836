// A smooth closed curve, which is a quadratic B-spline. At time i it passes close to point i.
import ./geometry { Point }

pub data Curve { points: List<Point> }

// Times wrap around.
pub fn Curve.at(self, time: F64) -> Point {
  index = time.round().to_int() else panic("times are finite")
  share = time - F64(index) + 0.5
  corner = @point(index)
  (from, to) = (corner.mix(@point(index - 1), 0.5), corner.mix(@point(index + 1), 0.5))
  from.mix(corner, share).mix(corner.mix(to, share), share)
}

fn Curve.point(self, index: Int) -> Point { @points[index.floor_mod(@points.size)] }

pub fn Curve.period(self) -> F64 { F64(@points.size) }

pub fn Curve.heading(self, time: F64) -> Point {
  (@at(time + 0.01) - @at(time - 0.01)).normalize_or_zero()
}

// Points from one time to a later one, at most `step` apart. There are none if `to` isn't later.
pub fn Curve.sample(self, from: F64, to: F64, step: F64) -> List<Point> {
  if to <= from { return [] }
  var count = 1
  loop {
    samples = List.filled_by(count + 1, i => @at(from + (to - from) * F64(i) / F64(count)))
    is_fine =
      List.filled_by(count, i => samples[i + 1] - samples[i]).all(side => side.length() <= step)
    if is_fine and F64(count) >= to - from { return samples }
    count += count / 4 + 1
  }
}
