// Positions a piece's crossings and strands, by filling its regions with a mesh and relaxing that.
import ./geometry { Point }
import ./mesh { Triangle }
import ./shadow { Piece }

// A line for each of a piece's strands, from the crossing that it leaves to the one that it enters.
// y points up.
pub type Layout = List<List<Point>>

// What holds the outside's border. `circle` pins its nodes evenly around one, which keeps a round
// knot round. `posts` only ties them to a few points, so that they can give way to a heavy part.
type Frame = circle | posts

const post_count = 6

// Ropes recover from a mesh that's squeezed this much. From about 2,000, they may stay jammed.
const most_squeeze = 50.0

// `outside` is the number of the region that surrounds the picture.
pub fn on_mesh(piece: Piece, outside: Int) -> Layout {
  (lines, squeeze) = in_frame(piece, outside, :circle)
  if squeeze <= most_squeeze { lines } else { in_frame(piece, outside, :posts).0 }
}

// Returns the layout, and how much its mesh is squeezed.
//
// The mesh has a node beside each strand end, at each crossing, halfway along each strand and
// inside each region, numbered in that order. With fewer, a kink would enclose no triangle.
fn in_frame(piece: Piece, outside: Int, frame: Frame) -> (Layout, F64) {
  first_crossing = 4 * piece.crossings.size
  first_middle = first_crossing + piece.crossings.size
  crossing_nodes = List.filled_by(first_crossing, end => first_crossing + shadow.crossing_at(end))
  var triangles = List<Triangle>()
  for end, crossing in crossing_nodes {
    triangles.push(Triangle { corners: [crossing, end, shadow.turned(end, 1)], room: 1.0 })
  }

  var leaving_by = List.filled(first_crossing, [0; 3]), lines = List<List<Int>>()
  for index, strand in piece.strands {
    (from, middle, to) = (strand.from, first_middle + index, strand.to)
    leaving_by[from] = [from, middle, to]
    leaving_by[to] = [to, middle, from]
    lines.push([crossing_nodes[from], from, middle, to, crossing_nodes[to]])
  }

  var node_count = first_middle + piece.strands.size, rim = List<Int>()
  for number, region in piece.regions {
    var border = List<Int>()
    for end in region.ends { border.extend(leaving_by[end]) }
    if number != outside {
      triangles.append(fan(node_count, border))
      node_count += 1
    } else if frame is :circle {
      rim = border
    } else {
      rim = List.filled_by(min(border.size, post_count), i => node_count + i)
      triangles.append(collar(rim, border))
      node_count += rim.size
    }
  }

  positions = mesh.relax(node_count, triangles, rim)
  (lines.map(nodes => nodes.map(node => positions[node])), mesh.squeeze(triangles, positions))
}

// A region's room grows with the square of its border, as a circle's does.
fn fan(center: Int, border: [Int]) -> List<Triangle> {
  room = 1.0 + F64(border.size) / 5.0
  List.filled_by(border.size, i => Triangle {
    corners: [center, border[i], border[(i + 1) % border.size]],
    room,
  })
}

// Fills the space between the outside's border and the posts, each of which takes an equal share.
fn collar(posts: [Int], border: [Int]) -> List<Triangle> {
  room = 1.0 + F64(border.size) / 40.0
  var triangles = List<Triangle>()
  for i, node in border {
    next = (i + 1) % border.size
    post = posts[i * posts.size / border.size]
    next_post = posts[next * posts.size / border.size]
    triangles.push(Triangle { corners: [post, node, border[next]], room })
    if post != next_post {
      triangles.push(Triangle { corners: [post, border[next], next_post], room })
    }
  }

  triangles
}
