// Finds a place for each crossing's name, where it hides no underpass, ring number or arrow.
import unicode
import vectors { vec2 }
import ./diagram { Crossing }
import ./geometry { Point }
import ./inspection { mark_reach, rope_width }
import ./picture { Picture }

pub const font_size = 12.0

// The part of a label that's held in place, however wide its words turn out in the viewer's font.
pub table Anchor | side: F64 {
  middle         | 0.0
  start          | -1.0
  end            | 1.0
}

// The words reach up to `half_size` from the center, each way.
pub data Label { words: Text, center: Point, half_size: Point, anchor: Anchor = :middle }

pub fn Label.anchor_point(self) -> Point { @center + vec2(@anchor.side * @half_size.x, 0.0) }

// Once a label is down to this many characters, touching another is better than losing more.
const short_name = 5

// What a label has to keep away from.
data Obstacles {
  gaps: List<Point>,
  marks: List<Point>,
  crossings: List<Point>,
  labels: List<Label> = [],
}

pub fn place(drawn: Picture, labeled: [Crossing]) -> List<Label> {
  var obstacles = Obstacles {
    gaps: inspection.gaps_of(drawn.ropes).flat_map(gap => gap.paper()),
    marks: drawn.marks.flat_map(ring => ring.centers()),
    crossings: drawn.diagram.crossings.map(crossing => drawn.course.place_of(crossing)),
  }

  for crossing in labeled {
    label = obstacles.fit(
      crossing.name,
      drawn.course.place_of(crossing),
      drawn.course.beside(crossing),
    ) else continue
    obstacles.labels.push(label)
  }

  obstacles.labels
}

// How far the labels stick out at either side of a picture that's this wide.
pub fn overhang(labels: [Label], width: F64) -> F64 {
  var most = 0.0
  for label in labels {
    most = max(most, (label.center.x - width / 2.0).abs() + label.half_size.x - width / 2.0)
  }

  most
}

// Tries less and less of the name, until there's room for it. There may be none at all.
fn Obstacles.fit(self, name: Str, crossing: Point, spots: [Point]) -> Label? {
  letters = name.char_list()
  var length = letters.size
  loop {
    words: Text = if length == letters.size {
      name
    } else {
      letters[..length - 1].map(c => "{c}").join("") + "…"
    }

    choices = ways_to_write(words, spots)
    if choices.first_where(label => @leave_room_for(label, crossing) and not @has_label_near(label))
        is some(label) {
      return label
    }

    if length <= short_name {
      if choices.first_where(label => @leave_room_for(label, crossing)) is some(label) {
        return label
      }

      if length == 1 { return none }
    }

    length = if length <= short_name { length - 1 } else { max(length * 3 / 4, short_name) }
  }
}

// Centered on each spot, and then starting or ending there.
fn ways_to_write(words: Str, spots: [Point]) -> List<Label> {
  // The viewer chooses the font, so this is a guess.
  half_size = vec2(0.35 * F64(unicode.display_width(words)), 0.45).scale(font_size)
  slide = max(half_size.x - 0.35 * font_size, 0.0)
  Anchor.all.flat_map(anchor => {
    spots.map(spot => Label {
      words,
      center: spot - vec2(anchor.side * slide, 0.0),
      half_size,
      anchor,
    })
  })
}

// The label has to be clear of the gaps and marks, and nearest to its own crossing.
fn Obstacles.leave_room_for(self, label: Label, crossing: Point) -> Bool {
  reach = label.distance_to(crossing) + rope_width / 2.0
  @crossings.all(other => other == crossing or label.distance_to(other) > reach)
    and @gaps.all(point => label.distance_to(point) >= rope_width / 2.0)
    and @marks.all(center => label.distance_to(center) >= mark_reach)
}

fn Obstacles.has_label_near(self, label: Label) -> Bool {
  @labels.any(other => label.distance_to(other.center, other.half_size) <= 2.0)
}

// To a point, or to a box around it.
fn Label.distance_to(self, center: Point, half_size: Point = Point.zero()) -> F64 {
  ((center - @center).abs() - @half_size - half_size).max(Point.zero()).length()
}
