import ./samples { Scribble, diagram_of }

fn settled(piece: Piece) -> Layout {
  outside = piece.regions.find_max_by(region => region.ends.size) else panic("a piece has regions")
  settle(piece, layout.on_mesh(piece, outside))
}

test "the trefoil's crossings settle into an even triangle" {
  lines = settled(shadow.pieces(diagram_of(samples.trefoil))[0])
  spans = lines.map(line => (line[0] - line[line.size - 1]).length())
  for span in spans { expect 0.95 < span / spans[0] < 1.05 }
}

test "strands settle with no sharp bends, and keep apart away from their crossings" {
  text = each("a a* b b", samples.spiral(8), Scribble { seed: 1, rings: 3, corners: 6 }.text())
  lines = settled(shadow.pieces(diagram_of(text))[0])
  for number, line in lines {
    for i in 2..line.size {
      (first, second) = (line[i - 1] - line[i - 2], line[i] - line[i - 1])
      expect first.dot(second) > 0.5 * first.length() * second.length()
    }

    for other in lines[..number] {
      expect other.all(point => (point - line[line.size / 2]).length() > 1.0)
    }
  }
}
