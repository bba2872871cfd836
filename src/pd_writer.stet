// Writes a diagram's PD code, either as a list or bare.
import ./diagram { Crossing, Diagram }
import ./pd { highest_strand }
import ./shadow { Strand, leads_to }

// The code would need numbers that can't be read back.
pub data TooManyStrands {}

// A bare code has only crossings, so it would lose this ring, which is counted from 0.
pub data WouldLoseRing { ring: Int }

pub fn WouldLoseRing.message(self) -> Text {
  "--bare can't write ring {@ring + 1}, which would have no crossings. --pd alone can"
}

// `ends` has the number of the strand at each end, in the order that the shadow numbers the ends.
// That's a code's order too: four to a crossing, counterclockwise from the one that runs in under.
data Code { ends: List<Int>, loops: List<Int> }

pub fn write(diagram: Diagram, title: Text?) -> Text {
  code = printable_code(diagram)
  var parts = code.ends.chunks(4).map(ends => "X[{ends[0]},{ends[1]},{ends[2]},{ends[3]}]")
  parts.append(code.loops.map(number => "Loop[{number}]"))
  title_line: Text = if title is some(words) { "title: {words}\n" } else { "" }
  "{title_line}pd: PD[{parts.join(", ")}]\n"
}

// Just the crossings, as a list of lists that other programs can read.
pub fn write_bare(diagram: Diagram) -> Text {
  // No ring is lost, and that's the only reason to refuse a diagram that `write` accepts.
  claim if succeeds {
    every ring in 0..diagram.rings.size { is_crossed(diagram.crossings, ring) }
  }

  claim if fails WouldLoseRing { ring } {
    0 <= ring < diagram.rings.size and not is_crossed(diagram.crossings, ring)
  }

  claim (fails TooManyStrands {}) == (printable_code(diagram) fails TooManyStrands {})
  claim if succeeds {
    result.ends_with("\n") and is_bare(result.bytes[..result.size - 1])
  }

  code = printable_code(diagram)
  refuse_plain_rings(diagram)
  entries = code.ends.chunks(4).map(ends => bare_entry(ends))
  prove every entry in entries { is_bare(entry.bytes) }
  proof joining_stays_bare(entries)
  "[{entries.join(",")}]\n"
}

fn bare_entry(ends: [Int]) -> Text {
  proved require ends.size == 4 and ends.all(number => number >= 0)
  claim is_bare(result.bytes)

  "[{ends[0]},{ends[1]},{ends[2]},{ends[3]}]"
}

spec fn is_bare(text: [u8]) -> Bool {
  every byte in text { byte is '0'..='9' | ',' | '[' | ']' }
}

proof fn joining_stays_bare(entries: [Text]) {
  require every entry in entries { is_bare(entry.bytes) }
  claim is_bare(entries.join(","))

  if entries.size > 0 { joining_stays_bare(entries[..entries.size - 1]) }
}

fn printable_code(diagram: Diagram) -> Code {
  code = Code.of(diagram)
  if (code.ends + code.loops).any(number => number > highest_strand) { fail TooManyStrands {} }
  code
}

fn refuse_plain_rings(diagram: Diagram) {
  var is_met = List.filled(diagram.rings.size, false)
  for index, crossing in diagram.crossings {
    invariant every ring, met in is_met { met == is_crossed(diagram.crossings[..index], ring) }

    is_met[crossing.over.ring] = true
    is_met[crossing.under.ring] = true
  }

  if is_met.find(false) is some(ring) { fail WouldLoseRing { ring } }
}

spec fn is_crossed(crossings: [Crossing], ring: Int) -> Bool {
  any crossing in crossings { crossing.over.ring == ring or crossing.under.ring == ring }
}

fn Code.of(diagram: Diagram) -> Code {
  claim numbers_the_strands(result.ends, diagram.crossings)
  claim every number in result.loops { not result.ends.has(number) }

  var code = Code { ends: List.filled(4 * diagram.crossings.size, 0), loops: [] }
  ordered = in_printed_order(diagram)
  for index, strand_or_loop in ordered {
    invariant every end, number in code.ends {
      number == 0 or (1 <= number <= index and has_end(ordered[number - 1], end))
    }

    invariant every done in ordered[..index] {
      if done is some(strand) {
        code.ends[strand.from] == code.ends[strand.to] and code.ends[strand.to] != 0
      }
    }

    invariant every number in code.loops { 1 <= number <= index and ordered[number - 1] is none }

    if strand_or_loop is some(strand) {
      code.ends[strand.from] = index + 1
      code.ends[strand.to] = index + 1
    } else {
      code.loops.push(index + 1)
    }
  }

  code
}

// Two ends have the same number just when one strand joins them.
spec fn numbers_the_strands(ends: [Int], crossings: [Crossing]) -> Bool {
  ends.size == 4 * crossings.size and every a in 0..ends.size {
    ends[a] >= 1 and every b in 0..ends.size {
      (ends[a] == ends[b]) == (a == b or leads_to(crossings, a, b) or leads_to(crossings, b, a))
    }
  }
}

spec fn has_end(item: Strand?, end: Int) -> Bool {
  item is some(strand) and (strand.from == end or strand.to == end)
}

// The strands, ring by ring, with none for a ring that has no crossings.
fn in_printed_order(diagram: Diagram) -> List<Strand?> {
  claim every item in result {
    if item is some(strand) { leads_to(diagram.crossings, strand.from, strand.to) }
  }

  claim every end in 0..4 * diagram.crossings.size {
    any item in result { has_end(item, end) }
  }

  strands = shadow.strands_between(diagram.crossings)
  by_ring = strands.group_by(strand => strand.ring)
  var ordered = List<Strand?>()
  for ring in 0..diagram.rings.size {
    invariant every item in ordered {
      if item is some(strand) { strands.has(strand) }
    }

    invariant every strand in strands {
      if strand.ring < ring { ordered.has(strand) }
    }

    if by_ring.get(ring) is some(along) {
      ordered.append(from_earliest(along).map(strand => some(strand)))
    } else {
      ordered.push(none)
    }
  }

  ordered
}

// A ring begins with the strand that runs into its earliest end. So one that never goes under is
// read back in its own direction, which is along its lowest strand into the first crossing.
fn from_earliest(along: [Strand]) -> List<Strand> {
  claim every strand: Strand { result.has(strand) == along.has(strand) }

  first = along.find_min_by(strand => strand.to) else panic("the ring has a strand")
  along[first..] + along[..first]
}
