// Puts a code's rings in order of their lowest strands, which in a braid are their leftmost places.
import ./diagram { Crossing, Diagram, Lowest, Pass, Ring }
import ./listing { Listing }

// Rings with no numbered strand come last, in the order that they were traced.
pub fn number_rings(list: Listing, traced: Diagram) -> Diagram {
  if list.notation is :crossing_lines { return traced }
  lowest =
    traced.rings.map(ring => ring.strands.filter_map(strand => list.numbers.get(strand)).min())
  order = List<Size>
    .filled_by(lowest.size, ring => ring)
    .sorted_by(ring => (lowest[ring] is none, lowest[ring] else 0))
  var numbers = List<Size>.filled(order.size, 0)
  for number, ring in order { numbers[ring] = number }
  rings = order.map(ring => Ring {
    ..traced.rings[ring],
    lowest: lowest[ring].map(number => if list.notation is :braid {
      Lowest.place(number)
    } else {
      Lowest.strand(number)
    }),
  })

  crossings = traced.crossings.map(crossing => Crossing {
    ..crossing,
    over: Pass { ..crossing.over, ring: numbers[crossing.over.ring] },
    under: Pass { ..crossing.under, ring: numbers[crossing.under.ring] },
  })

  Diagram(rings, crossings)
}
