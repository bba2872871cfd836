// Why `last_diagram` ends where `stages` does, and why the regions with one or two corners are just
// the kinks and needless pairs.
part of simplify

// Each stage depends only on the one before.
spec fn can_be_retraced(all: [Stage]) -> Bool {
  (every stage in all { stage.twists == find_twists(stage.diagram) })
    and every i in 1..all.size { all[i].diagram == next_diagram(all[i - 1].diagram) }
}

spec fn next_diagram(diagram: Diagram) -> Diagram {
  var next = diagram
  untwist_all(edit next, find_twists(diagram))
  next
}

spec fn are_corners(corners: [Crossing], region: Region, crossings: [Crossing]) -> Bool {
  corners.size == region.ends.size and every i, end in region.ends {
    0 <= end < 4 * crossings.size and corners[i] == crossings[end / 4]
  }
}

proof fn needless_region_is_move(crossings: [Crossing], region: Region, corners: [Crossing]) {
  require is_region(region, crossings) and are_corners(corners, region, crossings)
  require corners.size == 1 or corners is [a, b] and a.hand != b.hand
  claim is_move(crossings, corners)
}

// No other piece crosses this one's rings.
proof fn move_in_piece_is_move(piece: [Crossing], all: [Crossing], corners: [Crossing]) {
  require is_group(piece, all) and is_move(piece, corners)
  claim is_move(all, corners)
}

// Each of these regions that's a kink or a needless pair has a corner that's taken.
spec fn are_spent(regions: [Region], crossings: [Crossing], taken: Set<Crossing>) -> Bool {
  every region in regions {
    if 1 <= region.ends.size <= 2
        and crossings.get(region.ends[0] / 4) is some(a)
        and crossings.get(region.ends[region.ends.size - 1] / 4) is some(b)
        and if region.ends.size == 1 {
          is_kink(crossings, a)
        } else {
          is_needless_pair(crossings, a, b)
        } {
      taken.has(a) or taken.has(b)
    }
  }
}

proof fn regions_show_every_move(pieces: [Piece], all: [Crossing], taken: Set<Crossing>) {
  require grouping.are_groups(pieces.map(piece => piece.crossings), all)
  require every piece in pieces { are_spent(piece.regions, piece.crossings, taken) }
  claim every a in all {
    every b in all {
      if form_a_move(all, a, b) { taken.has(a) or taken.has(b) }
    }
  } by {
    if pieces.first_where(piece => piece.crossings.has(a)) is some(piece) {
      prove is_group(piece.crossings, all)
      prove piece.crossings.has(b) and form_a_move(piece.crossings, a, b)
      if piece.crossings.find(a) is some(i) and piece.crossings.find(b) is some(j) {
        move_is_spent(piece, i, j, taken)
      }
    }
  }
}

proof fn move_is_spent(piece: Piece, i: Int, j: Int, taken: Set<Crossing>) {
  require 0 <= i < piece.crossings.size and 0 <= j < piece.crossings.size
  require form_a_move(piece.crossings, piece.crossings[i], piece.crossings[j])
  require are_spent(piece.regions, piece.crossings, taken)
  claim taken.has(piece.crossings[i]) or taken.has(piece.crossings[j])

  (x, y) = ends_around(piece.crossings, i, j)
  move_has_ends(piece.crossings, i, j)
  shadow.short_walk_is_region(piece, x, y)
}

// The ends by which a walk around a move leaves its crossings, which are the same for a kink.
spec fn ends_around(crossings: [Crossing], i: Int, j: Int) -> (Int, Int) {
  require 0 <= i < crossings.size and 0 <= j < crossings.size

  (a, b) = (crossings[i], crossings[j])
  (over_leaves, under_leaves) = if i == j {
    (follows(crossings, a.over, a.under), not follows(crossings, a.over, a.under))
  } else {
    (follows(crossings, a.over, b.over), follows(crossings, a.under, b.under))
  }

  x = corner_end(a, over_leaves, under_leaves)
  (4 * i + x, 4 * j + if i == j { x } else { corner_end(b, not over_leaves, not under_leaves) })
}

// Of the two ends at a corner, the one that's clockwise from the other.
spec fn corner_end(crossing: Crossing, over_leaves: Bool, under_leaves: Bool) -> Int {
  over = if over_leaves == (crossing.hand is :right) { 1 } else { 3 }
  under = if under_leaves { 2 } else { 0 }
  if (over + 1) % 4 == under { over } else { under }
}

proof fn move_has_ends(crossings: [Crossing], i: Int, j: Int) {
  require 0 <= i < crossings.size and 0 <= j < crossings.size and passes_differ(crossings)
  require form_a_move(crossings, crossings[i], crossings[j])

  spec x = ends_around(crossings, i, j).0
  spec y = ends_around(crossings, i, j).1
  claim x / 4 == i and y / 4 == j and (x == y) == (i == j)
  claim shadow.turns_left(crossings, x, y) and shadow.turns_left(crossings, y, x)
}
