// Removes kinks and needless pairs of crossings, which are Reidemeister's first and second moves.
import ./diagram { Crossing, Diagram, handedness }
import ./shadow { Piece, Region }

// A region whose corners can all be removed. `piece` and `region` number it as `shadow.pieces`
// does.
pub type Twist {
  pub readonly piece: Int,
  pub readonly region: Int,
  pub readonly corners: List<Crossing>,
}
  claim are_needless(@corners)

// A diagram, and the twists that the next step takes out of it.
pub data Stage { diagram: Diagram, twists: List<Twist> = [] }

// Returns every stage, from the diagram as given to one with no twists left.
pub fn stages(given: Diagram) -> List<Stage> {
  claim result.size > 0 and result[0].diagram == given
  claim every stage in result { stage.diagram.rings == given.rings }
  claim every stage in result { links_alike(stage.diagram, given) }
  claim every stage in result {
    every a: Int {
      every b: Int {
        stage.diagram.linking_number(a, b) == given.linking_number(a, b)
      }
    }
  }

  claim every stage in result { has_no_new_crossings(stage.diagram, given) }

  var done = List<Stage>(), current = given
  loop {
    twists = find_twists(current)
    done.push(Stage { diagram: current, twists })
    if twists.is_empty() { return done }
    untwist_all(edit current, twists)
  }
}

spec fn links_alike(one: Diagram, other: Diagram) -> Bool {
  every a: Int {
    every b: Int {
      handedness(one.crossings, a, b) == handedness(other.crossings, a, b)
    }
  }
}

spec fn has_no_new_crossings(after: Diagram, before: Diagram) -> Bool {
  every crossing in after.crossings { before.crossings.has(crossing) }
}

// A region with one corner is a kink. One with two can be pulled apart if the same rope is on top
// at both, which gives them opposite hands. If they have the same hand, the ropes are hooked.
fn are_needless(corners: [Crossing]) -> Bool {
  match corners {
    [only] => only.over.ring == only.under.ring
    [a, b] => a.hand != b.hand and a.over.ring == b.over.ring and a.under.ring == b.under.ring
    else => false
  }
}

// Finds twists that share no crossing, so that one step can remove them all.
fn find_twists(diagram: Diagram) -> List<Twist> {
  var twists = List<Twist>(), taken = Set<Crossing>()
  for piece_number, piece in shadow.pieces(diagram) {
    for region_number, region in piece.regions {
      corners = corners_of(piece, region)
      if not are_needless(corners) or corners.any(corner => taken.has(corner)) { continue }
      taken.extend(corners)
      twists.push(Twist { piece: piece_number, region: region_number, corners })
    }
  }

  twists
}

fn corners_of(piece: Piece, region: Region) -> List<Crossing> {
  region.ends.map(end => piece.crossings[shadow.crossing_at(end)])
}

fn untwist_all(edit diagram: Diagram, twists: [Twist]) {
  claim diagram.rings == old diagram.rings
  claim links_alike(diagram, old diagram) and has_no_new_crossings(diagram, old diagram)

  for twist in twists { untwist(edit diagram, twist) }
}

fn untwist(edit diagram: Diagram, twist: Twist) {
  claim diagram.rings == old diagram.rings
  claim links_alike(diagram, old diagram) and has_no_new_crossings(diagram, old diagram)

  diagram.remove(twist.corners[0])
  if twist.corners is [_, second] { diagram.remove(second) }
}
