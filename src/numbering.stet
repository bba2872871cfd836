// Puts a code's rings in order of their lowest strands, which in a braid are their leftmost places.
import ./diagram { Crossing, Diagram, Lowest, Pass, Ring }
import ./listing { Listing }

// Rings with no numbered strand come last, in the order that they were traced.
pub fn number_rings(list: Listing, traced: Diagram) -> Diagram {
  claim if not list.notation.sets_ring_order { result == traced }
  claim if list.notation.sets_ring_order { is_reordered(result, traced, ring_order(list, traced)) }

  if not list.notation.sets_ring_order { return traced }
  order = ring_order(list, traced)
  var numbers = List<Size>.filled(order.size, 0)
  for number, ring in order {
    invariant numbers.size == order.size
      and every done in 0..number { numbers[order[done]] == done }

    numbers[ring] = number
  }

  prove every ring, number in numbers { order.get(number) == ring }
  rings = order.map(ring => with_lowest(list, traced.rings[ring]))
  crossings = traced.crossings.map(crossing => Crossing {
    ..crossing,
    over: Pass { ..crossing.over, ring: numbers[crossing.over.ring] },
    under: Pass { ..crossing.under, ring: numbers[crossing.under.ring] },
  })

  Diagram(rings, crossings)
}

// Only the rings' numbers differ. `order` has the number that each had before.
spec fn is_reordered(after: Diagram, before: Diagram, order: [Size]) -> Bool {
  after.rings.size == order.size
    and (every i, ring in after.rings { before.rings.get(order[i])?.strands == ring.strands })
    and after.crossings.size == before.crossings.size
    and every i, crossing in after.crossings {
      crossing.name == before.crossings[i].name
        and crossing.hand == before.crossings[i].hand
        and is_same_pass(crossing.over, before.crossings[i].over, order)
        and is_same_pass(crossing.under, before.crossings[i].under, order)
    }
}

spec fn is_same_pass(after: Pass, before: Pass, order: [Size]) -> Bool {
  order.get(after.ring) == before.ring and after.position == before.position
}

fn ring_order(list: Listing, traced: Diagram) -> List<Size> {
  // Each ring has just one place in the order.
  claim result.size == traced.rings.size and result.all_distinct(ring => ring)
  claim every ring in result { ring < traced.rings.size }
  claim every ring in 0..traced.rings.size { result.has(ring) }
  claim every j in 0..result.size {
    every i in 0..j {
      is_no_higher(list, traced.rings[result[i]], traced.rings[result[j]])
    }
  }

  lowest = traced.rings.map(ring => lowest_number(list, ring))
  List<Size>
    .filled_by(lowest.size, ring => ring)
    .sorted_by(ring => (lowest[ring] is none, lowest[ring] else 0))
}

// Whatever numbered strand the later ring has, the earlier one has one that's no higher.
spec fn is_no_higher(list: Listing, earlier: Ring, later: Ring) -> Bool {
  every strand in later.strands {
    if list.numbers.get(strand) is some(number) {
      any other in earlier.strands { list.numbers.get(other) is some(lower) and lower <= number }
    }
  }
}

fn lowest_number(list: Listing, ring: Ring) -> Int? {
  ring.strands.filter_map(strand => list.numbers.get(strand)).min()
}

fn with_lowest(list: Listing, ring: Ring) -> Ring {
  number = lowest_number(list, ring) else return ring
  lowest: Lowest = if list.notation is :braid { :place(number) } else { :strand(number) }
  Ring { ..ring, lowest }
}
