// Lets a layout's strands settle like stiff ropes, into round loops with even spaces between.
//
// Each strand is a chain of beads about one unit apart. No bead or link ever moves half of the way
// to another in one step, so no rope passes through another, and the crossings stay as they are.
import math { pi }
import ./geometry { Point }
import ./layout { Layout }
import ./shadow { Piece }

// Forces are relative to a rope's stiffness against bending, which is 1.
const tension = 0.07
const repulsion = 0.4
const link_stiffness = 1.0
const crossing_stiffness = 0.15

// Ropes push each other away up to this distance.
const elbow_room = 4.0

// Within this distance even neighbors along a rope push apart, so that nothing can be crushed.
const hard_core = 0.7

// A strand that's shorter than this pushes its crossings apart.
const slack_length = 4.0

// Below these lengths a strand or a kink pushes back hard, or the loops around it would crush it.
const shortest_strand = 3.0
const shortest_kink = 8.0

// Ropes that start too large shrink neatly, but ones that start too small buckle as they grow.
const least_spread = 1.8

const acceleration = 0.06
const top_speed = 0.15
const resting_speed = 0.0005
const steps_per_round = 10
const most_rounds = 220

// Contacts are found once a round, within this distance. It has to be well above what two beads
// can close in a round, which is 2 * top_speed * steps_per_round, plus half of a link.
const contact_range = 5.0
const longest_link = 1.6

// A bead moves at most this share of the way to the nearest rope.
const safe_share = 0.4

// `clearance` is the least distance from the bead to a link, or from its links to another bead.
data Bead {
  place: Point,
  velocity: Point = Point.zero(),
  force: Point = Point.zero(),
  clearance: F64 = 0.0,
}

// The link from `a` to `b` is near `bead`, and pushes it away if it's nearer than `reach`.
data Contact { bead: Int, a: Int, b: Int, reach: F64 }

// The first beads are the crossings, each of which ends four chains.
type Ropes { beads: List<Bead>, chains: List<List<Int>> }

pub fn settle(piece: Piece, start: Layout) -> Layout {
  var ropes = Ropes(piece, spread_out(start))
  for round in 0..most_rounds {
    ropes.respace(piece)
    contacts = ropes.contacts()

    // Momentum carries a large piece into shape, and the last rounds calm it down.
    momentum = if round < most_rounds - 30 { 0.985 } else { 0.85 }
    for _ in 0..steps_per_round {
      ropes.repel(contacts)
      ropes.pull()
      ropes.straighten(piece)
      ropes.advance(momentum)
    }

    if ropes.beads.all(bead => bead.velocity.length() < resting_speed * bead.clearance) { break }
    ropes.repel(contacts)  // `respace` needs the clearances as they are now.
  }

  ropes.chains.map(chain => chain.map(bead => ropes.beads[bead].place))
}

// Stretches a layout that fills a disk, until its strands have about enough room side by side.
fn spread_out(lines: Layout) -> Layout {
  var sides = List<Point>(), radius = 0.0
  for line in lines {
    for i in 1..line.size {
      sides.push(line[i] - line[i - 1])
      radius = max(radius, line[i].length())
    }
  }

  along = geometry.main_axis(sides)
  var stretched = copy lines
  for axis in [along, along.perpendicular()] {
    var length_across = 0.0
    for side in sides { length_across += side.cross(axis).abs() }
    growth = max(length_across * elbow_room / (pi * radius * radius), least_spread) - 1.0
    for edit line in stretched {
      for edit point in line { point += axis.scale(point.dot(axis) * growth) }
    }
  }

  stretched
}

fn Ropes.new(piece: Piece, lines: Layout) -> Ropes {
  var beads = List.filled(piece.crossings.size, Bead { place: Point.zero() })
  var chains = List<List<Int>>()
  for index, strand in piece.strands {
    line = lines[index]
    var chain: List<Int> = [shadow.crossing_at(strand.from)]
    beads[chain[0]].place = line[0]
    for i in 1..line.size {
      links = (line[i] - line[i - 1]).length().ceil().to_int() else panic("a layout is finite")
      for link in (if i == 1 { 1 } else { 0 })..links {
        chain.push(beads.size)
        beads.push(Bead { place: line[i - 1].mix(line[i], F64(link) / F64(links)) })
      }
    }

    chain.push(shadow.crossing_at(strand.to))
    chains.push(chain)
  }

  Ropes { beads, chains }
}

fn Ropes.link(self, from: Int, to: Int) -> Point { @beads[to].place - @beads[from].place }

fn Ropes.length(self, chain: [Int]) -> F64 {
  var total = 0.0
  for i in 1..chain.size { total += @link(chain[i - 1], chain[i]).length() }
  total
}

// Adds beads to the chains that have grown, and drops some from those that have shrunk.
fn Ropes.respace(edit self, piece: Piece) {
  var beads = copy @beads[..piece.crossings.size], chains = List<List<Int>>()
  for chain in @chains {
    var renewed: List<Int> = [chain[0]]
    for bead in respaced(chain.map(index => @beads[index])) {
      renewed.push(beads.size)
      beads.push(bead)
    }

    chains.push(renewed + [chain[chain.size - 1]])
  }

  (@beads, @chains) = (beads, chains)
}

// Returns the beads that should go between the chain's two ends.
fn respaced(chain: [Bead]) -> List<Bead> {
  var inner = List<Bead>(), missing = 0.0, dropped_last = false
  for i in 1..chain.size {
    (before, bead, links_left) = (chain[i - 1], chain[i], chain.size - 1 - i)
    length = (bead.place - before.place).length()
    missing += length - 1.0
    if not dropped_last and (missing > 0.7 or length > longest_link) {
      inner.push(Bead { ..bead, place: before.place.mix(bead.place, 0.5) })
      missing -= 1.0
    } else {
      dropped_last = not dropped_last
        and missing < -0.7
        and links_left > 0
        and inner.size + links_left >= 4
        and can_drop(before, bead, chain[i + 1])
    }

    if dropped_last { missing += 1.0 } else if links_left > 0 { inner.push(bead) }
  }

  inner
}

// Whether cutting the corner at `bead` is as safe as a step.
fn can_drop(before: Bead, bead: Bead, after: Bead) -> Bool {
  geometry.distance_to_segment(bead.place, before.place, after.place) < safe_share * bead.clearance
    and (after.place - before.place).length() < 2.0
}

// How far a bead or a link is along its chain from each of that chain's two crossings.
data Site { chain: Int?, crossings: [Int; 2], distances: [F64; 2] }
data Link { a: Int, b: Int, site: Site }

fn Ropes.contacts(self) -> List<Contact> {
  (sites, links) = @survey()
  middles = links.map(link => @beads[link.a].place.mix(@beads[link.b].place, 0.5))
  var contacts = List<Contact>()
  geometry.each_near_pair(@beads.map(bead => bead.place), middles, contact_range, (bead, index) => {
    Link { a, b, site } = links[index]
    if a != bead and b != bead {
      // Parts that are near along the ropes only push if they're folded past a right angle.
      reach = (0.62 * distance_along(sites[bead], site)).clamp(hard_core, elbow_room)
      contacts.push(Contact { bead, a, b, reach })
    }
  })

  contacts
}

// Returns each bead's site, and all the links.
fn Ropes.survey(self) -> (List<Site>, List<Link>) {
  var links = List<Link>()
  var sites = List.filled_by(@beads.size, bead => Site {
    chain: none,
    crossings: [bead, bead],
    distances: [0.0, 0.0],
  })

  for number, chain in @chains {
    (crossings, length) = ([chain[0], chain[chain.size - 1]], @length(chain))
    var done = 0.0
    for i in 1..chain.size {
      (a, b, start) = (chain[i - 1], chain[i], done)
      if i > 1 {
        sites[a] = Site { chain: number, crossings, distances: [start, length - start] }
      }

      done += @link(a, b).length()
      site = Site { chain: number, crossings, distances: [start, length - done] }
      links.push(Link { a, b, site })
    }
  }

  (sites, links)
}

// The shortest way along the ropes through at most one crossing, or infinity if there's none.
fn distance_along(one: Site, other: Site) -> F64 {
  var shortest = F64.infinity()
  for i in 0..2 {
    for j in 0..2 {
      if one.crossings[i] == other.crossings[j] {
        shortest = min(shortest, one.distances[i] + other.distances[j])
      }
    }
  }

  direct = max(other.distances[0] - one.distances[0], other.distances[1] - one.distances[1])
  if one.chain == other.chain { min(shortest, direct) } else { shortest }
}

// Starts a step, by measuring each bead's clearance and the push on it from the ropes nearby.
fn Ropes.repel(edit self, contacts: [Contact]) {
  for edit bead in @beads { (bead.force, bead.clearance) = (Point.zero(), 1.0) }
  for Contact { bead, a, b, reach } in contacts {
    (place, from, to) = (@beads[bead].place, @beads[a].place, @beads[b].place)
    fraction = geometry.nearest_fraction(place, from, to)
    away = place - from.mix(to, fraction)
    if away.length_squared() >= max(reach * reach, 1.0) { continue }
    distance = away.length()
    for index in [bead, a, b] {
      @beads[index].clearance = min(@beads[index].clearance, distance)
    }

    if distance >= reach { continue }
    push = away.scale(repulsion * (1.0 - distance / reach).powi(2) * reach / (distance * distance))
    @beads[bead].force += push
    @beads[a].force -= push.scale(1.0 - fraction)
    @beads[b].force -= push.scale(fraction)
  }
}

// Pulls each strand taut, and evens out its links.
fn Ropes.pull(edit self) {
  for chain in @chains {
    length = @length(chain)
    shortest = if chain[0] == chain[chain.size - 1] { shortest_kink } else { shortest_strand }
    taut = tension * (1.0 - slack_length / length) - link_stiffness * max(shortest - length, 0.0)
    even = length / F64(chain.size - 1)
    for i in 1..chain.size {
      link = @link(chain[i - 1], chain[i])
      force = link.scale((taut + link_stiffness * (link.length() - even)) / link.length())
      @beads[chain[i - 1]].force += force
      @beads[chain[i]].force -= force
    }
  }
}

// Resists bending, along strands and through crossings, and turns crossings toward right angles.
fn Ropes.straighten(edit self, piece: Piece) {
  var arms = List.filled(4 * piece.crossings.size, 0)
  for number, chain in @chains {
    for i in 2..chain.size {
      bend(edit @beads, [chain[i - 2], chain[i - 1], chain[i]], :straight)
    }

    arms[piece.strands[number].from] = chain[1]
    arms[piece.strands[number].to] = chain[chain.size - 2]
  }

  for end, arm in arms {
    crossing = shadow.crossing_at(end)
    bend(edit @beads, [arm, crossing, arms[shadow.turned(end, 3)]], :left_turn)
    if end % 4 < 2 { bend(edit @beads, [arm, crossing, arms[end + 2]], :straight) }
  }
}

type Joint = straight | left_turn

inline fn bend(edit beads: [Bead], path: [Int; 3], joint: Joint) {
  [before, middle, after] = path
  first = beads[middle].place - beads[before].place
  second = beads[after].place - beads[middle].place
  (incoming, outgoing) = (first.scale(1.0 / first.length()), second.scale(1.0 / second.length()))
  excess_turn = match joint {
    :straight => rough_angle(incoming.cross(outgoing), incoming.dot(outgoing))
    :left_turn => -crossing_stiffness * incoming.dot(outgoing)
  }

  // Very short links count as longer, or they'd be too stiff for the size of a step.
  (first_lever, second_lever) = (max(first.length(), 0.7), max(second.length(), 0.7))
  torque = 2.0 * excess_turn / (first_lever + second_lever)

  // A bend also eases by growing longer, which is what holds a loop open against the tension.
  stretch = min(torque * torque, 1.0) / 4.0
  on_before = incoming.perpendicular().scale(-torque / first_lever) - incoming.scale(stretch)
  on_after = outgoing.perpendicular().scale(-torque / second_lever) + outgoing.scale(stretch)
  beads[before].force += on_before
  beads[after].force += on_after
  beads[middle].force -= on_before + on_after
}

// Close to the angle when that's small, and keeps growing with it. It's much quicker than atan2.
fn rough_angle(sine: F64, cosine: F64) -> F64 {
  if cosine >= 0.0 {
    2.0 * sine / (1.0 + cosine)
  } else if sine > 0.0 {
    2.0 - cosine
  } else {
    cosine - 2.0
  }
}

fn Ropes.advance(edit self, momentum: F64) {
  for edit bead in @beads {
    // Forces grow as ropes get closer, so a crowded bead has to respond less to stay steady.
    response = acceleration * min(2.0 * bead.clearance, 1.0)
    velocity = bead.velocity.scale(momentum) + bead.force.scale(response)
    (speed, limit) = (velocity.length(), min(top_speed, safe_share * bead.clearance))
    step = if speed > limit { velocity.scale(limit / speed) } else { velocity }
    bead.place += step

    // A bead that runs up against a rope stops, or it would coast ever closer.
    bead.velocity = if speed > limit and limit < top_speed { Point.zero() } else { step }
  }
}
