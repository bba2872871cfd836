import ./samples { Scribble, diagram_of }

// Twice the area that a walk around each region encloses, which is negative if it goes clockwise.
fn region_areas(piece: Piece, lines: Layout) -> List<F64> {
  var swept = List.filled(4 * piece.crossings.size, 0.0)
  for index, strand in piece.strands {
    for i in 1..lines[index].size {
      swept[strand.from] += lines[index][i - 1].cross(lines[index][i])
    }

    swept[strand.to] = -swept[strand.from]
  }

  piece.regions.map(region => {
    var area = 0.0
    for end in region.ends { area += swept[end] }
    area
  })
}

fn expect_room(piece: Piece, outside: Int) {
  for number, area in region_areas(piece, on_mesh(piece, outside)) {
    if number == outside { expect area < 0.0 } else { expect area > 0.01 }
  }
}

test "any region can be the outside, and the others all get room" (scribble: Scribble, choice: u8) {
  for piece in shadow.pieces(diagram_of(scribble.text())) {
    expect_room(piece, Int(choice) % piece.regions.size)
  }
}

test "deep nesting doesn't crush the middle" {
  piece = shadow.pieces(
    diagram_of(each(samples.spiral(200), samples.torus(40, 3), samples.torus(2, 50)))
  )[0]
  expect_room(piece, each(0, piece.regions.size / 2))
}
