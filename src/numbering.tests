import ./samples { diagram_of }

test "rings and loops are in order of their lowest strands, and ring: rings come last" {
  diagram =
    diagram_of("ring: 1\npd: Loop[100], (30,10,20,9), (20,10,30,9), Loop[15], Loop[0]\nring: z")
  expect diagram.rings.map(ring => ring.strands.sorted().join(" "))
    == ["0", "10 9", "15", "20 30", "100", "1", "z"]
  expect diagram.crossings.map(c => (Int(c.over.ring), Int(c.under.ring))) == [(1, 3), (1, 3)]
}
