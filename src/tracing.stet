// Follows a list's strands from crossing to crossing, to find its rings.
import ./diagram { Crossing, Diagram, Pass, Ring }
import ./listing { Entry, Listing }
import ./pairing

// A ring's way through a crossing, which it enters by the end at `slot` of the crossing's line.
data Visit { pass: Pass, slot: Int }

// Each ring runs into the crossing at which it's first mentioned.
pub fn trace_rings(list: Listing) -> Diagram {
  other_ends = pairing.other_ends(list)
  var rings = List<Ring>()

  // Each crossing has two visits, one through its even slots and one through its odd ones.
  var visits = List<Visit?>.filled(2 * list.entries.size, none)
  for start in 0..other_ends.size {
    var end = start, strands = List<Text>()
    while visits[end / 4 * 2 + end % 2] is none {
      (crossing, slot) = (end / 4, end % 4)
      pass = Pass { ring: rings.size, position: strands.size }
      visits[2 * crossing + slot % 2] = Visit { pass, slot }
      exit = (slot + 2) % 4
      strands.push(list.entries[crossing].ends[exit])
      end = other_ends[4 * crossing + exit]
    }

    if not strands.is_empty() { rings.push(Ring { strands }) }
  }

  for ring in list.plain_rings { rings.push(Ring { strands: [ring.strand] }) }
  crossings =
    List.filled_by(list.entries.size, i => crossing_of(list.entries[i], visits[2 * i..2 * i + 2]))
  Diagram { rings, crossings }
}

fn crossing_of(entry: Entry, visits: [Visit?]) -> Crossing {
  (some(over), some(under)) = (visits[entry.top], visits[1 - entry.top]) else {
    panic("every end has been traced")
  }

  Crossing {
    name: entry.name,
    over: over.pass,
    under: under.pass,
    hand: if under.slot == (over.slot + 1) % 4 { :right } else { :left },
  }
}
