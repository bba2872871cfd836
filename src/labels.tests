test "a label with no clear place is left out" {
  (crossing, spot) = (vec2(0.0, 0.0), vec2(24.0, 0.0))
  open = Obstacles { gaps: [], marks: [], crossings: [crossing] }
  name = each("A", "a-long-name")
  expect open.fit(name, crossing, [spot]) is some(label) and label.words == name
  blocked = each(Obstacles { ..open, gaps: [spot] }, Obstacles { ..open, marks: [spot] })
  expect blocked.fit(name, crossing, [spot]) is none
}
