// Crossing lists for the other tests to share.
import random
import vectors { Vec2, vec2 }
import ./diagram { Diagram }
import ./listing
import ./mistakes { BadLine }
import ./numbering
import ./tracing

pub const trefoil: Str = embed "../examples/trefoil.knot"
pub const figure_eight: Str = embed "../examples/figure-eight.knot"
pub const hopf: Str = embed "../examples/hopf.knot"
pub const solomon: Str = embed "../examples/solomon.knot"
pub const whitehead: Str = embed "../examples/whitehead.knot"
pub const borromean: Str = embed "../examples/borromean.knot"
pub const tangle: Str = embed "../examples/tangle.knot"

pub const mirrored_trefoil = "a* e b d\nc* a d f\ne* c f b"

// One ring lies on top of another, and isn't linked with it.
pub const ring_on_ring = "a c* b d\nc* a d b"

pub fn diagram_of(text: Str) -> Diagram {
  list = listing.parse(text)
  numbering.number_rings(list, tracing.trace_rings(list))
}

// Why a list has no diagram, or none if it has one.
pub fn refusal_of(text: Str) -> BadLine? {
  _ = diagram_of(text) catch bad { return bad }
  none
}

// Every way to join up the ends of `count` crossings, flat or not. Each gives every end's partner.
pub fn all_pairings(count: Int) -> List<List<Int>> { completions(List.filled(4 * count, -1)) }

fn completions(partners: [Int]) -> List<List<Int>> {
  first = partners.find(-1) else return [copy partners]
  var found = List<List<Int>>()
  for second in first + 1..partners.size {
    if partners[second] != -1 { continue }
    var joined = copy partners
    joined[first] = second
    joined[second] = first
    found.append(completions(joined))
  }

  found
}

pub fn pairing_text(partners: [Int]) -> Text {
  var text = ""
  for end, partner in partners {
    text += "s{min(end, partner)}{if end % 4 == 3 { "*\n" } else { " " }}"
  }

  text
}

pub type RingCount = Int where 1 <= it <= 3
pub type CornerCount = Int where 3 <= it <= 7

// Random polygons dropped on the page. Their list lies flat, since it's read from a real picture.
pub data Scribble { seed: u32, rings: RingCount, corners: CornerCount }

// The seed also chooses how many rings there are, so that a run of seeds has each count.
pub fn Scribble.of_seed(seed: Int, corners: CornerCount) -> Scribble {
  Scribble { seed: u32(seed), rings: 1 + seed % 3, corners }
}

data Side { ring: Int, from: Vec2<F64>, to: Vec2<F64> }

// A polygon enters the crossing's end number `slot` after going `distance` sides along.
data Meeting { ring: Int, distance: F64, crossing: Int, slot: Int }

pub fn Scribble.text(self) -> Text {
  var rng = random.new(@seed), sides = List<Side>(), text = ""
  for ring in 0..@rings {
    corners = List.filled_by(@corners, _ => vec2(rng.float() + 0.3 * F64(ring), rng.float()))
    for i, from in corners {
      sides.push(Side { ring, from, to: corners[(i + 1) % corners.size] })
    }
  }

  meetings = meetings_of(sides).sorted_by(meeting => meeting.distance)
  var lines = List.filled(meetings.size / 2, List<Text>.filled(4, ""))
  for ring in 0..@rings {
    along = meetings.filter(meeting => meeting.ring == ring)
    if along.is_empty() { text += "ring: r{ring}\n" }
    for i, meeting in along {
      lines[meeting.crossing][meeting.slot] = "r{ring}.{i}"
      lines[meeting.crossing][(meeting.slot + 2) % 4] = "r{ring}.{(i + 1) % along.size}"
    }
  }

  rng.shuffle(edit lines)
  for ends in lines {
    (first, top) = (rng.below(4), rng.below(4))
    for i in 0..4 {
      text += "{ends[(first + i) % 4]}{if i == top { "* " } else { " " }}"
    }

    text += "\n"
  }

  text
}

fn meetings_of(sides: [Side]) -> List<Meeting> {
  var meetings = List<Meeting>()
  for i, a in sides {
    for j, b in sides[..i] {
      if a.from == b.to or a.to == b.from { continue }
      (along_a, along_b, apart) = (a.to - a.from, b.to - b.from, b.from - a.from)
      turn = along_a.cross(along_b)
      (s, t) = (apart.cross(along_b) / turn, apart.cross(along_a) / turn)
      if not (0.0 < s < 1.0 and 0.0 < t < 1.0) { continue }
      (crossing, slot) = (meetings.size / 2, if turn > 0.0 { 1 } else { 3 })
      meetings.push(Meeting { ring: a.ring, distance: F64(i) + s, crossing, slot: 0 })
      meetings.push(Meeting { ring: b.ring, distance: F64(j) + t, crossing, slot })
    }
  }

  meetings
}

// A braid with its ends joined up. In `word`, n crosses ropes n and n + 1, and -n is its opposite.
pub fn closed_braid(word: [Int]) -> Text {
  var totals = Map<Int, Int>(), passed = Map<Int, Int>(), text = ""
  for letter in word {
    for column in [letter.abs(), letter.abs() + 1] { totals.increment(column) }
  }

  for letter in word {
    var names = List<Text>()
    for column in [letter.abs(), letter.abs() + 1] {
      edit count = passed.get_or_insert(column, 0)
      names.push("{column}.{count}")
      count = (count + 1) % (totals.get(column) else panic("it was counted"))
      names.push("{column}.{count}")
    }

    names[if letter > 0 { 0 } else { 2 }] += "*"
    text += "{names[0]} {names[2]} {names[3]} {names[1]}\n"
  }

  text
}

// Loops within loops, the deepest nesting that `depth` crossings can have.
pub fn spiral(depth: Int) -> Text { closed_braid(List.filled_by(depth, i => i + 1)) }

pub fn torus(ropes: Int, turns: Int) -> Text {
  closed_braid(List.filled_by((ropes - 1) * turns, i => i % (ropes - 1) + 1))
}

// A figure of eight with a row of kinks added, each on the loop of the one before, and either
// outside that loop or inside it.
pub fn curls(sides: [Bool]) -> Text {
  var text = "a0 a0* b0 "
  for i, is_outside in sides {
    (out, back) = ("b{i}", "a{i + 1}")
    text += "{back}\n{if is_outside { "{out} {back}" } else { "{back} {out}" }}* b{i + 1} "
  }

  text + "b{sides.size}\n"
}

pub type SproutSize = Int where 1 <= it <= 80
pub type Reach = Int where 2 <= it <= 160

// Any connected flat list can come of this. It grows a flat graph an edge at a time, each from one
// of the last `reach` half edges, and puts a crossing on each edge. A short reach is lopsided.
pub data Sprout { seed: u32, crossings: SproutSize, reach: Reach }

pub fn Sprout.text(self) -> Text {
  // Edge e has the halves 2e and 2e + 1. `next` goes counterclockwise around a half's node.
  var rng = random.new(@seed), next: List<Int> = [0, 1]
  leaf_share = rng.float()
  for _ in 1..@crossings {
    start = next.size - 1 - rng.below(min(@reach, next.size))
    var face: List<Int> = [start]
    while next[face[face.size - 1]] ^ 1 != start { face.push(next[face[face.size - 1]] ^ 1) }
    finish = if rng.float() < leaf_share { next.size + 1 } else { face[rng.below(face.size)] }
    for after in [start, finish] {
      next.push(next.size)
      next.swap(after, next.size - 1)
    }
  }

  before = List.filled_by(next.size, half => next.find(half) else panic("each half has a node"))
  List
    .filled_by(@crossings, edge => {
      (a, b) = (2 * edge, 2 * edge + 1)
      if rng.below(2) == 0 {
        "{before[b]}* {a} {before[a]} {b}\n"
      } else {
        "{before[b]} {a}* {before[a]} {b}\n"
      }
    })
    .join("")
}

// Each ring is hooked to the next, and lies inside it.
pub fn nested_chain(rings: Int) -> Text {
  closed_braid(List.filled_by(2 * (rings - 1), i => i / 2 + 1))
}
