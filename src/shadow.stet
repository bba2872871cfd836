// The shadow that a diagram casts on the page: how its strand ends join, and the regions between.
//
// The ends of crossing number c are numbered 4c to 4c + 3, counterclockwise from the one by which
// the lower rope comes in. So the odd ends are on top.
import ./diagram { Crossing, Diagram, Pass }
import ./grouping

pub fn crossing_at(end: Int) -> Int { end / 4 }
pub fn is_on_top(end: Int) -> Bool { end % 2 == 1 }

// The end that lies `quarters` quarter turns counterclockwise around the same crossing.
pub fn turned(end: Int, quarters: Int) -> Int { end - end % 4 + (end + quarters) % 4 }

// A stretch of rope between crossings, which runs from the end `from` to the end `to`.
pub data Strand { ring: Size, position: Size, from: Int, to: Int }

// A walk around a region, with the region on its left, leaves its corners by these ends in turn.
pub data Region { ends: List<Int> }

// A part of a diagram that hangs together, and that no other part crosses.
pub type Piece {
  pub readonly crossings: List<Crossing>,
  pub readonly strands: List<Strand>,  // ring by ring, in the order that each ring runs
  pub readonly regions: List<Region>,
}

// Plain rings aren't in any piece.
pub fn pieces(diagram: Diagram) -> List<Piece> {
  grouping.groups(diagram).map(crossings => {
    strands = strands_between(crossings)
    Piece { crossings, regions: trace_regions(strands), strands }
  })
}

// By Euler's formula, a piece has this many regions if it lies flat, and fewer if it can't.
pub fn Piece.regions_when_flat(self) -> Int { @crossings.size + 2 }
pub fn Piece.is_flat(self) -> Bool { @regions.size == @regions_when_flat() }

pub data NotFlat { piece: Piece }

pub fn NotFlat.message(self) -> Text {
  "this list can't lie flat as given: the strands connected to crossing {@piece.crossings[0].name} "
    + "make {@piece.regions.size.with_noun("region", "regions")}, where a flat picture has "
    + "{@piece.regions_when_flat()}. Check that each crossing's ends are in counterclockwise order"
}

pub fn refuse_unless_flat(diagram: Diagram) {
  for piece in pieces(diagram) {
    if not piece.is_flat() { fail NotFlat { piece } }
  }
}

data Exit { pass: Pass, end: Int }

fn strands_between(crossings: [Crossing]) -> List<Strand> {
  var exits = List<Exit>(), strands = List<Strand>()
  for index, crossing in crossings {
    exits.push(Exit { pass: crossing.under, end: 4 * index + 2 })
    exits.push(Exit {
      pass: crossing.over,
      end: 4 * index + if crossing.hand is :right { 1 } else { 3 },
    })
  }

  exits.sort_by(exit => (exit.pass.ring, exit.pass.position))
  for ring in exits.chunks_by(exit => exit.pass.ring) {
    for i, exit in ring {
      to = turned(ring[(i + 1) % ring.size].end, 2)
      strands.push(Strand {
        ring: exit.pass.ring,
        position: exit.pass.position,
        from: exit.end,
        to,
      })
    }
  }

  strands
}

// Walks along the strands, turning left at every crossing.
fn trace_regions(strands: [Strand]) -> List<Region> {
  var next = List.filled(2 * strands.size, 0)
  for strand in strands {
    next[strand.from] = turned(strand.to, 3)
    next[strand.to] = turned(strand.from, 3)
  }

  var is_walked = List.filled(next.size, false), regions = List<Region>()
  for start in 0..next.size {
    var end = start, ends = List<Int>()
    while not is_walked[end] {
      is_walked[end] = true
      ends.push(end)
      end = next[end]
    }

    if not ends.is_empty() { regions.push(Region { ends }) }
  }

  regions
}
