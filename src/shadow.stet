// The shadow that a diagram casts on the page: how its strand ends join, and the regions between.
//
// The ends of crossing number c are numbered 4c to 4c + 3, counterclockwise from the one by which
// the lower rope comes in. So the odd ends are on top. These aren't pairing.stet's mentions, which
// start wherever the crossing's line does.
part proofs/shadow

import ./cycles
import ./diagram { Crossing, Diagram, Pass, follows, lies_between, passes_differ }
import ./grouping

pub fn crossing_at(end: Int) -> Int { end / 4 }

// The end that lies `quarters` quarter turns counterclockwise around the same crossing.
pub fn turned(end: Int, quarters: Int) -> Int { end - end % 4 + (end + quarters) % 4 }

spec fn facing(end: Int) -> Int {
  if end % 4 < 2 { end + 2 } else { end - 2 }
}

// A stretch of rope between crossings, which runs from the end `from` to the end `to`.
pub data Strand { ring: Size, position: Size, from: Int, to: Int }

// The pass that the rope with this end makes through its crossing.
pub spec fn pass_at(crossings: [Crossing], end: Int) -> Pass {
  crossing = crossings.get(end / 4) else return Pass { ring: 0, position: 0 }
  if end % 2 == 1 { crossing.over } else { crossing.under }
}

// Whether the rope leaves its crossing by this end.
pub spec fn is_exit(crossings: [Crossing], end: Int) -> Bool {
  0 <= end < 4 * crossings.size
    and (end % 4 == 2 or end % 4 == if crossings[end / 4].hand is :right { 1 } else { 3 })
}

// The rope that leaves by one end comes in by the other, and crosses nothing on the way.
pub spec fn leads_to(crossings: [Crossing], from: Int, to: Int) -> Bool {
  is_exit(crossings, from)
    and 0 <= to < 4 * crossings.size
    and not is_exit(crossings, to)
    and follows(crossings, pass_at(crossings, from), pass_at(crossings, to))
}

spec fn is_strand(strand: Strand, crossings: [Crossing]) -> Bool {
  pass = pass_at(crossings, strand.from)
  leads_to(crossings, strand.from, strand.to)
    and strand.ring == pass.ring
    and strand.position == pass.position
}

// Every end is on one strand.
spec fn are_strands(strands: [Strand], crossings: [Crossing]) -> Bool {
  strands.size == 2 * crossings.size
    and (every strand in strands { is_strand(strand, crossings) })
    and strands.all_distinct(strand => strand.from)
    and every end in 0..4 * crossings.size {
      any strand in strands { strand.from == end or strand.to == end }
    }
}

// A walk around a region, with the region on its left, leaves its corners by these ends in turn.
pub data Region { ends: List<Int> }

// After leaving by one end, a left turn at the next crossing leaves by the other.
pub spec fn turns_left(crossings: [Crossing], end: Int, next: Int) -> Bool {
  arrival = if next % 4 == 3 { next - 3 } else { next + 1 }
  next >= 0 and (leads_to(crossings, end, arrival) or leads_to(crossings, arrival, end))
}

pub spec fn is_region(region: Region, crossings: [Crossing]) -> Bool {
  region.ends.size > 0
    and (every i in 1..region.ends.size {
      turns_left(crossings, region.ends[i - 1], region.ends[i])
    })
    and turns_left(crossings, region.ends[region.ends.size - 1], region.ends[0])
}

// These are all of the regions, each once.
pub spec fn are_regions(regions: [Region], crossings: [Crossing]) -> Bool {
  (every region in regions { is_region(region, crossings) })
    and cycles.has_each_once(regions.map(region => region.ends), 4 * crossings.size)
}

// A part of a diagram that hangs together, and that no other part crosses.
pub type Piece {
  pub readonly crossings: List<Crossing>,
  pub readonly strands: List<Strand>,  // ring by ring, in the order that each ring runs
  pub readonly regions: List<Region>,
}
  claim passes_differ(@crossings)
  claim are_strands(@strands, @crossings) and are_regions(@regions, @crossings)

// Plain rings aren't in any piece.
pub fn pieces(diagram: Diagram) -> List<Piece> {
  claim grouping.are_groups(result.map(piece => piece.crossings), diagram.crossings)

  grouping.groups(diagram).map(crossings => Piece(crossings))
}

fn Piece.new(crossings: [Crossing]) -> Piece {
  proved require passes_differ(crossings)
  claim result.crossings == crossings

  strands = strands_between(crossings)
  Piece { crossings: copy crossings, regions: trace_regions(crossings, strands), strands }
}

// By Euler's formula, a piece has this many regions if it lies flat, and fewer if it can't.
pub fn Piece.regions_when_flat(self) -> Int { @crossings.size + 2 }
pub fn Piece.is_flat(self) -> Bool { @regions.size == @regions_when_flat() }

pub data NotFlat { piece: Piece }

pub fn NotFlat.message(self) -> Text {
  "this list can't lie flat as given: the strands connected to crossing {@piece.crossings[0].name} "
    + "make {@piece.regions.size.with_noun("region", "regions")}, where a flat picture has "
    + "{@piece.regions_when_flat()}. Check that each crossing's ends are in counterclockwise order"
}

// Euler's formula, for each connected part.
pub spec fn are_flat(found: [Piece]) -> Bool {
  every piece in found {
    piece.crossings.size - piece.strands.size + piece.regions.size == 2
  }
}

pub fn refuse_unless_flat(diagram: Diagram) {
  claim succeeds == are_flat(pieces(diagram))

  for piece in pieces(diagram) {
    if not piece.is_flat() { fail NotFlat { piece } }
  }
}

data Exit { pass: Pass, end: Int }

// Ring by ring, in the order that each ring runs.
pub fn strands_between(crossings: [Crossing]) -> List<Strand> {
  proved require passes_differ(crossings)
  claim are_strands(result, crossings)

  exits = sorted_exits(crossings)
  var strands = List<Strand>(), first = 0
  for i, exit in exits {
    invariant strands.size == i and 0 <= first <= i
    invariant every k in 0..first { i == exits.size or exits[k].pass.ring < exits[i].pass.ring }
    invariant i == exits.size or exits[first].pass.ring == exits[i].pass.ring
    invariant every k, strand in strands {
      is_strand(strand, crossings) and strand.from == exits[k].end
    }

    invariant every k in 0..min(i + 1, exits.size) {
      k == first or any strand in strands { strand.to == facing(exits[k].end) }
    }

    is_last_on_ring = i + 1 == exits.size or exits[i + 1].pass.ring != exit.pass.ring
    next = exits[if is_last_on_ring { first } else { i + 1 }]
    prove every other in exits { not lies_between(other.pass, exit.pass, next.pass) }
    to = turned(next.end, 2)
    strands.push(Strand { ring: exit.pass.ring, position: exit.pass.position, from: exit.end, to })
    if is_last_on_ring { first = i + 1 }
  }

  strands
}

// Ring by ring, in the order that each ring runs.
fn sorted_exits(crossings: [Crossing]) -> List<Exit> {
  proved require passes_differ(crossings)
  claim result.size == 2 * crossings.size
  claim every exit in result {
    is_exit(crossings, exit.end) and exit.pass == pass_at(crossings, exit.end)
  }

  claim every end in 0..4 * crossings.size {
    if is_exit(crossings, end) {
      any exit in result { exit.end == end }
    }
  }

  claim every crossing in crossings {
    (any exit in result { exit.pass == crossing.over })
      and any exit in result { exit.pass == crossing.under }
  }

  claim every j in 0..result.size {
    every i in 0..j { is_earlier(result[i].pass, result[j].pass) }
  }

  var exits = List<Exit>()
  for index, crossing in crossings {
    invariant every k, exit in exits {
      is_exit(crossings, exit.end)
        and exit.pass == pass_at(crossings, exit.end)
        and exit.end / 4 == k / 2
        and exit.end % 2 == k % 2
    }

    exits.push(Exit { pass: crossing.under, end: 4 * index + 2 })
    exits.push(Exit {
      pass: crossing.over,
      end: 4 * index + if crossing.hand is :right { 1 } else { 3 },
    })
  }

  exits.sort_by(exit => (exit.pass.ring, exit.pass.position))
  exits
}

spec fn is_earlier(a: Pass, b: Pass) -> Bool {
  a.ring < b.ring or (a.ring == b.ring and a.position < b.position)
}

// Walks along the strands, turning left at every crossing.
fn trace_regions(crossings: [Crossing], strands: [Strand]) -> List<Region> {
  proved require passes_differ(crossings) and are_strands(strands, crossings)
  claim are_regions(result, crossings)

  var next = List.filled(4 * crossings.size, 0)
  for at, strand in strands {
    invariant every done in strands[..at] {
      turns_left(crossings, done.from, next[done.from])
        and turns_left(crossings, done.to, next[done.to])
    }

    next[strand.from] = turned(strand.to, 3)
    next[strand.to] = turned(strand.from, 3)
  }

  prove every end in 0..next.size { turns_left(crossings, end, next[end]) }
  prove every a in 0..next.size {
    every b in 0..next.size {
      if next[a] == next[b] { a == b }
    }
  } by {
    one_way_in(crossings, a, b, next[a])
  }

  cycles.of(next).map(ends => Region { ends })
}
