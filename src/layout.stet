// Positions a piece's crossings and strands, by filling its regions with a mesh and relaxing that.
import ./geometry { Point }
import ./mesh { Triangle }
import ./shadow { Piece }

// A line for each of a piece's strands, from the crossing that it leaves to the one that it enters.
// y points up.
pub type Layout = List<List<Point>>

// `outside` is the number of the region that surrounds the picture.
//
// The mesh has a node beside each strand end, at each crossing, halfway along each strand and
// inside each region, numbered in that order. With fewer, a kink would enclose no triangle.
pub fn on_mesh(piece: Piece, outside: Int) -> Layout {
  first_crossing = 4 * piece.crossings.size
  first_middle = first_crossing + piece.crossings.size
  crossing_nodes = List.filled_by(first_crossing, end => first_crossing + shadow.crossing_at(end))
  var triangles = List<Triangle>()
  for end, crossing in crossing_nodes {
    triangles.push(Triangle { corners: [crossing, end, shadow.turned(end, 1)], room: 1.0 })
  }

  var leaving_by = List.filled(first_crossing, [0; 3]), lines = List<List<Int>>()
  for index, strand in piece.strands {
    (from, middle, to) = (strand.from, first_middle + index, strand.to)
    leaving_by[from] = [from, middle, to]
    leaving_by[to] = [to, middle, from]
    lines.push([crossing_nodes[from], from, middle, to, crossing_nodes[to]])
  }

  var node_count = first_middle + piece.strands.size, rim = List<Int>()
  for number, region in piece.regions {
    var border = List<Int>()
    for end in region.ends { border.extend(leaving_by[end]) }
    if number == outside {
      rim = border
    } else {
      triangles.append(fan(node_count, border))
      node_count += 1
    }
  }

  positions = mesh.relax(node_count, triangles, rim)
  lines.map(nodes => nodes.map(node => positions[node]))
}

// A region's room grows with the square of its border, as a circle's does.
fn fan(center: Int, border: [Int]) -> List<Triangle> {
  room = 1.0 + F64(border.size) / 5.0
  List.filled_by(border.size, i => Triangle {
    corners: [center, border[i], border[(i + 1) % border.size]],
    room,
  })
}
