// Writes a diagram as a list with one PD code.
import ./diagram { Diagram }
import ./shadow { Strand }

// The highest number that a strand may have in a code.
pub const highest_strand = 999_999

// The code would need numbers that can't be read back.
pub data TooManyStrands {}

// `ends` has the number of the strand at each end, in the order that the shadow numbers the ends.
// That's a code's order too: four to a crossing, counterclockwise from the one that runs in under.
data Code { ends: List<Int>, loops: List<Int> }

pub fn write(diagram: Diagram, title: Text?) -> Text {
  code = Code.of(diagram)
  if (code.ends + code.loops).any(number => number > highest_strand) { fail TooManyStrands {} }
  var parts = code.ends.chunks(4).map(ends => "X[{ends[0]},{ends[1]},{ends[2]},{ends[3]}]")
  parts.append(code.loops.map(number => "Loop[{number}]"))
  title_line: Text = if title is some(words) { "title: {words}\n" } else { "" }
  "{title_line}pd: PD[{parts.join(", ")}]\n"
}

fn Code.of(diagram: Diagram) -> Code {
  var code = Code { ends: List.filled(4 * diagram.crossings.size, 0), loops: [] }
  for index, strand_or_loop in in_printed_order(diagram) {
    if strand_or_loop is some(strand) {
      code.ends[strand.from] = index + 1
      code.ends[strand.to] = index + 1
    } else {
      code.loops.push(index + 1)
    }
  }

  code
}

// The strands, ring by ring, with none for a ring that has no crossings.
//
// A ring begins with the strand that runs into its earliest end. So one that never goes under is
// read back in its own direction, which is along its lowest strand into the first crossing.
fn in_printed_order(diagram: Diagram) -> List<Strand?> {
  var by_ring = List.filled(diagram.rings.size, List<Strand>())
  for strand in shadow.strands_between(diagram.crossings) { by_ring[strand.ring].push(strand) }
  var ordered = List<Strand?>()
  for along in by_ring {
    if along.find_min_by(strand => strand.to) is some(first) {
      for strand in along[first..] + along[..first] { ordered.push(strand) }
    } else {
      ordered.push(none)
    }
  }

  ordered
}
