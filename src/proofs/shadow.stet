// Lemmas about walks around regions.
part of shadow

// An end is joined to only one other.
proof fn one_way_in(crossings: [Crossing], a: Int, b: Int, next: Int) {
  require passes_differ(crossings)
  claim if turns_left(crossings, a, next) and turns_left(crossings, b, next) { a == b }
}

proof fn one_way_out(crossings: [Crossing], end: Int, a: Int, b: Int) {
  require passes_differ(crossings)
  claim if turns_left(crossings, end, a) and turns_left(crossings, end, b) { a == b }
}

// A walk that comes back after one or two turns is one of the piece's regions.
pub proof fn short_walk_is_region(piece: Piece, x: Int, y: Int) {
  require turns_left(piece.crossings, x, y) and turns_left(piece.crossings, y, x)
  claim any region in piece.regions { has_just_ends(region, x, y) }

  if piece.regions.first_where(region => region.ends.has(x)) is some(region) {
    if region.ends.find(x) is some(at) { short_region(piece.crossings, region, at, x, y) }
  }
}

pub spec fn has_just_ends(region: Region, x: Int, y: Int) -> Bool {
  region.ends.size == (if x == y { 1 } else { 2 })
    and (region.ends[0] == x and region.ends[region.ends.size - 1] == y
      or region.ends[0] == y and region.ends[region.ends.size - 1] == x)
}

proof fn short_region(crossings: [Crossing], region: Region, at: Int, x: Int, y: Int) {
  require passes_differ(crossings) and is_region(region, crossings)
  require region.ends.all_distinct(end => end)
    and 0 <= at < region.ends.size
    and region.ends[at] == x
  require turns_left(crossings, x, y) and turns_left(crossings, y, x)
  claim has_just_ends(region, x, y)

  second = if at + 1 == region.ends.size { 0 } else { at + 1 }
  third = if second + 1 == region.ends.size { 0 } else { second + 1 }
  prove region.ends[second] == y by { one_way_out(crossings, x, y, region.ends[second]) }
  prove region.ends[third] == x by { one_way_out(crossings, y, x, region.ends[third]) }
}
