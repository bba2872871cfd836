// Removes kinks and needless pairs of crossings, which are Reidemeister's first and second moves.
//
// What users rely on is in the claims of `stages` and `last_diagram`, whose terms are defined just
// below them and in moves.stet. The other functions' claims only serve to prove those.
part proofs/simplify

import ./diagram { Crossing, Diagram, follows, handedness, passes_differ }
import ./grouping { is_group }
import ./moves { is_kink, is_move, is_needless_pair }
import ./shadow { Piece, Region, is_region }

// A region whose corners can all be removed. `piece` and `region` number it as `shadow.pieces`
// does.
pub type Twist {
  pub readonly piece: Int,
  pub readonly region: Int,
  pub readonly corners: List<Crossing>,
}
  claim are_needless(@corners)

// A diagram, and the twists that the next step takes out of it.
pub data Stage { diagram: Diagram, twists: List<Twist> = [] }

// Returns every stage, from the diagram as given to one with no twists left.
pub fn stages(given: Diagram) -> List<Stage> {
  // The link stays the same, and so does each crossing that's left.
  claim every stage in result { has_same_rings_and_links(stage.diagram, given) }
  claim every stage in result { has_no_new_crossings(stage.diagram, given) }

  // Starting from the given diagram, each step takes out real kinks and needless pairs, and nothing
  // else.
  claim result.size > 0 and result[0].diagram == given
  claim every stage in result { are_moves(stage.twists, stage.diagram) }
  claim every i in 1..result.size {
    lacks_just(result[i].diagram, result[i - 1].diagram, result[i - 1].twists)
  }

  // Each step takes out all that it can, and they go on until nothing is left to take.
  claim every stage in result { leaves_no_move(stage.twists, stage.diagram.crossings) }
  claim every i, stage in result { stage.twists.is_empty() == (i == result.size - 1) }
  claim has_no_move(result[result.size - 1].diagram.crossings)

  // This one only serves the proof of `last_diagram`.
  claim can_be_retraced(result)

  var done = List<Stage>(), current = given
  loop {
    twists = find_twists(current)
    done.push(Stage { diagram: current, twists })
    if twists.is_empty() { return done }
    untwist_all(edit current, twists)
  }
}

// The last of the stages, without the memory that keeping thousands of earlier ones would take.
pub fn last_diagram(take given: Diagram) -> Diagram {
  claim if stages(given) returns all { all[all.size - 1].diagram == result }

  // That says nothing if `stages` can't finish, as when it runs out of memory. These still hold.
  claim has_same_rings_and_links(result, given) and has_no_new_crossings(result, given)
  claim has_no_move(result.crossings)

  spec first = given
  spec var step = 0
  var current = given
  loop {
    invariant if stages(first) returns all { 0 <= step < all.size and all[step].diagram == current }

    twists = find_twists(current)
    if twists.is_empty() { return current }
    untwist_all(edit current, twists)
    spec step += 1
  }
}

// The rings are the same, and so is each pair's linking number, which is half of its handedness.
spec fn has_same_rings_and_links(one: Diagram, other: Diagram) -> Bool {
  one.rings == other.rings and every a: Int {
    every b: Int {
      handedness(one.crossings, a, b) == handedness(other.crossings, a, b)
    }
  }
}

spec fn has_no_new_crossings(after: Diagram, before: Diagram) -> Bool {
  every crossing in after.crossings { before.crossings.has(crossing) }
}

// Each twist is a move in the diagram, and no two share a crossing.
spec fn are_moves(twists: [Twist], diagram: Diagram) -> Bool {
  every i, twist in twists {
    is_move(diagram.crossings, twist.corners) and every j in 0..i {
      every corner in twist.corners { not twists[j].corners.has(corner) }
    }
  }
}

// Any kink or pair that isn't one of the twists shares a crossing with one.
spec fn leaves_no_move(twists: [Twist], crossings: [Crossing]) -> Bool {
  every a in crossings {
    every b in crossings {
      if form_a_move(crossings, a, b) { is_removed(a, twists) or is_removed(b, twists) }
    }
  }
}

spec fn form_a_move(crossings: [Crossing], a: Crossing, b: Crossing) -> Bool {
  if a == b { is_kink(crossings, a) } else { is_needless_pair(crossings, a, b) }
}

spec fn has_no_move(crossings: [Crossing]) -> Bool {
  every a in crossings {
    not is_kink(crossings, a) and every b in crossings { not is_needless_pair(crossings, a, b) }
  }
}

spec fn is_removed(crossing: Crossing, twists: [Twist]) -> Bool {
  any twist in twists { twist.corners.has(crossing) }
}

spec fn lacks_just(after: Diagram, before: Diagram, twists: [Twist]) -> Bool {
  every crossing: Crossing {
    after.crossings.has(crossing)
      == (before.crossings.has(crossing) and not is_removed(crossing, twists))
  }
}

// A region with one corner is a kink. One with two can be pulled apart if the same rope is on top
// at both, which gives them opposite hands. If they have the same hand, the ropes are hooked.
fn are_needless(corners: [Crossing]) -> Bool {
  match corners {
    [only] => only.over.ring == only.under.ring
    [a, b] => a.hand != b.hand and a.over.ring == b.over.ring and a.under.ring == b.under.ring
    else => false
  }
}

// Finds twists that share no crossing, so that one step can remove them all.
fn find_twists(diagram: Diagram) -> List<Twist> {
  claim are_moves(result, diagram) and leaves_no_move(result, diagram.crossings)

  pieces = shadow.pieces(diagram)
  var twists = List<Twist>(), taken = Set<Crossing>()
  for piece_number, piece in pieces {
    for region_number, region in piece.regions {
      invariant are_moves(twists, diagram)
      invariant every crossing: Crossing { taken.has(crossing) == is_removed(crossing, twists) }
      invariant every done in pieces[..piece_number] {
        are_spent(done.regions, done.crossings, taken)
      }

      invariant are_spent(piece.regions[..region_number], piece.crossings, taken)

      corners = corners_of(piece, region)
      if not are_needless(corners) or corners.any(corner => taken.has(corner)) { continue }
      proof needless_region_is_move(piece.crossings, region, corners)
      proof move_in_piece_is_move(piece.crossings, diagram.crossings, corners)
      taken.extend(corners)
      twists.push(Twist { piece: piece_number, region: region_number, corners })
    }
  }

  proof regions_show_every_move(pieces, diagram.crossings, taken)
  twists
}

fn corners_of(piece: Piece, region: Region) -> List<Crossing> {
  proved require is_region(region, piece.crossings)
  claim are_corners(result, region, piece.crossings)

  region.ends.map(end => piece.crossings[shadow.crossing_at(end)])
}

fn untwist_all(edit diagram: Diagram, twists: [Twist]) {
  proved require are_moves(twists, diagram)
  claim lacks_just(diagram, old diagram, twists)
  claim has_same_rings_and_links(diagram, old diagram)

  for at, twist in twists {
    invariant lacks_just(diagram, old diagram, twists[..at])

    untwist(edit diagram, twist)
  }
}

fn untwist(edit diagram: Diagram, twist: Twist) {
  // It's still a move when its turn comes, after the step's earlier twists have gone.
  proved require is_move(diagram.crossings, twist.corners)
  claim every crossing: Crossing {
    diagram.crossings.has(crossing)
      == ((old diagram).crossings.has(crossing) and not twist.corners.has(crossing))
  }

  claim has_same_rings_and_links(diagram, old diagram)

  diagram.remove(twist.corners[0])
  if twist.corners is [_, second] { diagram.remove(second) }
}
