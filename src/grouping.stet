// Sorts a diagram's crossings into the parts that hang together.
import ./diagram { Crossing, Diagram, are_on_rings, passes_differ }

// Each crossing is in one group, along with just those that it's connected to.
pub spec fn are_groups(groups: [List<Crossing>], crossings: [Crossing]) -> Bool {
  (every group in groups { is_group(group, crossings) })
    and (every crossing in crossings {
      any group in groups { group.has(crossing) }
    })
    and every i, group in groups {
      every j in 0..i { not groups[j].has(group[0]) }
    }
}

pub spec fn is_group(group: [Crossing], crossings: [Crossing]) -> Bool {
  group.size > 0 and passes_differ(group) and every member in group {
    crossings.has(member)
      and are_connected(crossings, member.over.ring, group[0].over.ring)
      and every other in crossings {
        if share_a_ring(member, other) { group.has(other) }
      }
  }
}

pub spec fn share_a_ring(a: Crossing, b: Crossing) -> Bool {
  a.over.ring == b.over.ring
    or a.over.ring == b.under.ring
    or a.under.ring == b.over.ring
    or a.under.ring == b.under.ring
}

// However some rings are set aside without parting two that cross, these two stay together.
spec fn are_connected(crossings: [Crossing], a: Int, b: Int) -> Bool {
  every aside: Set<Int> {
    if parts_no_crossing(aside, crossings) { aside.has(a) == aside.has(b) }
  }
}

spec fn parts_no_crossing(aside: Set<Int>, crossings: [Crossing]) -> Bool {
  every crossing in crossings {
    aside.has(crossing.over.ring) == aside.has(crossing.under.ring)
  }
}

// The groups and their crossings are in the diagram's order.
pub fn groups(diagram: Diagram) -> List<List<Crossing>> {
  claim are_groups(result, diagram.crossings)

  leaders = leaders_of(diagram)
  diagram.crossings.group_by(crossing => leaders[crossing.over.ring]).values()
}

// For each ring, one that stands for all of those that it's connected to.
fn leaders_of(diagram: Diagram) -> List<Int> {
  claim result.size == diagram.rings.size
  claim every ring, leader in result { are_connected(diagram.crossings, ring, leader) }
  claim every crossing in diagram.crossings {
    result[crossing.over.ring] == result[crossing.under.ring]
  }

  var leaders = List<Int>.filled_by(diagram.rings.size, ring => ring)
  for crossing in diagram.crossings {
    (kept, merged) = (leaders[crossing.over.ring], leaders[crossing.under.ring])
    if kept != merged {
      leaders = leaders.map(leader => if leader == merged { kept } else { leader })
    }
  }

  leaders
}
