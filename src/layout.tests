import ./samples { Scribble, Sprout, diagram_of }

// Twice the area that a walk around each region encloses, which is negative if it goes clockwise.
fn region_areas(piece: Piece, lines: Layout) -> List<F64> {
  var swept = List.filled(4 * piece.crossings.size, 0.0)
  for index, strand in piece.strands {
    for i in 1..lines[index].size {
      swept[strand.from] += lines[index][i - 1].cross(lines[index][i])
    }

    swept[strand.to] = -swept[strand.from]
  }

  piece.regions.map(region => {
    var area = 0.0
    for end in region.ends { area += swept[end] }
    area
  })
}

fn expect_room(piece: Piece, outside: Int, lines: Layout) {
  for number, area in region_areas(piece, lines) {
    if number == outside { expect area < 0.0 } else { expect area > 0.01 }
  }
}

test "any region can be the outside, and the others all get room" (scribble: Scribble, choice: u8) {
  for piece in shadow.pieces(diagram_of(scribble.text())) {
    outside = Int(choice) % piece.regions.size
    expect_room(piece, outside, on_mesh(piece, outside))
  }
}

test "posts give every region room, whichever is the outside" (sprout: Sprout, choice: u8) {
  set_time_limit(120s)
  piece = shadow.pieces(diagram_of(sprout.text()))[0]
  outside = Int(choice) % piece.regions.size
  expect_room(piece, outside, in_frame(piece, outside, :posts).0)
}

test "a round knot stays on its circle" {
  piece = shadow.pieces(diagram_of(each(samples.torus(2, 100), samples.torus(3, 40))))[0]
  outside = piece.regions.find_max_by(region => region.ends.size) else panic("a piece has regions")
  expect on_mesh(piece, outside) == in_frame(piece, outside, :circle).0
}

test "deep nesting doesn't crush the middle" {
  piece = shadow.pieces(
    diagram_of(each(samples.spiral(200), samples.torus(40, 3), samples.torus(2, 50)))
  )[0]
  outside = each(0, piece.regions.size / 2)
  expect_room(piece, outside, on_mesh(piece, outside))
}
