test "three hundred nested triangles all get room" {
  var triangles = List<Triangle>()
  for node in 0..900 {
    next = node - node % 3 + (node + 1) % 3
    triangles.push(Triangle { corners: [node, next, node + 3], room: 1.0 })
    triangles.push(Triangle { corners: [next, next + 3, node + 3], room: 1.0 })
  }

  triangles.push(Triangle { corners: [900, 901, 902], room: 1.0 })
  positions = relax(903, triangles, [2, 1, 0])
  for triangle in triangles {
    [a, b, c] = triangle.corners
    expect (positions[b] - positions[a]).cross(positions[c] - positions[a]) / 2.0 > 0.001
  }
}
