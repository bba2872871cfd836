// Follows a list's strands from crossing to crossing, to find its rings. This is where the list's
// mentions (see pairing.stet) become a diagram's passes.
import ./diagram { Crossing, Diagram, Hand, Pass, Ring, follows, has_pass }
import ./directions
import ./listing { Entry, Listing }
import ./pairing { are_partners, has_two_ends_each, plain_rings_are_apart, strand_at }
import ./routes { across, is_closed, is_entered, is_index, is_used, opposite }

pub fn trace_rings(list: Listing) -> Diagram {
  claim if succeeds { has_two_ends_each(list) and plain_rings_are_apart(list) }
  claim if fails and has_two_ends_each(list) and plain_rings_are_apart(list) {
    directions.underpasses_disagree(list)
  }

  claim if succeeds { has_listed_crossings(result.rings, result.crossings, list) }
  claim if succeeds { has_listed_rings(result.rings, result.crossings, list) }
  claim if succeeds and list.notation.sets_directions {
    runs_as_listed(result.rings, result.crossings, list)
  }

  others = pairing.other_mentions(list)
  traced = directions.follow(list, others)
  var rings = traced.routes.map(route => ring_along(list, route))
  rings.append(list.plain_rings.map(ring => Ring { strands: [ring.strand] }))
  prove every mention in 0..others.size {
    if traced.entered[mention] is some(pass) {
      runs_through(rings, pass, strand_at(list, mention), strand_at(list, across(mention)))
    }
  }

  crossings = crossings_of(list, traced.entered)
  prove every ring, route in traced.routes {
    every position, mention in route { has_pass(crossings, ring, position) }
  } by {
    prove traced.entered[mention] == crossings[mention / 4].over
      or traced.entered[mention] == crossings[mention / 4].under
  }

  Diagram(rings, crossings)
}

// There's a crossing for each line. Around it, the rings' strands come in the line's order, and the
// starred rope is on top.
spec fn has_listed_crossings(rings: [Ring], crossings: [Crossing], list: Listing) -> Bool {
  crossings.size == list.entries.size
    and every i, crossing in crossings { is_as_listed(rings, crossing, list.entries[i]) }
}

spec fn is_as_listed(rings: [Ring], crossing: Crossing, entry: Entry) -> Bool {
  crossing.name == entry.name
    and (has_ends_from(rings, crossing, entry, 1 - entry.top)
      or has_ends_from(rings, crossing, entry, 3 - entry.top))
}

// Each lower rope comes in by the first of its ends in the list.
spec fn runs_as_listed(rings: [Ring], crossings: [Crossing], list: Listing) -> Bool {
  crossings.size == list.entries.size
    and every i, entry in list.entries { has_ends_from(rings, crossings[i], entry, 1 - entry.top) }
}

// The lower rope comes in at `slot`. Looking along it, the line's next end is on the right.
spec fn has_ends_from(rings: [Ring], crossing: Crossing, entry: Entry, slot: Int) -> Bool {
  (behind, ahead) = (entry.ends[slot % 4], entry.ends[(slot + 2) % 4])
  (right, left) = (entry.ends[(slot + 1) % 4], entry.ends[(slot + 3) % 4])
  runs_through(rings, crossing.under, behind.bytes, ahead.bytes) and match crossing.hand {
    :right => runs_through(rings, crossing.over, left.bytes, right.bytes)
    :left => runs_through(rings, crossing.over, right.bytes, left.bytes)
  }
}

// At this pass, its ring goes from the one strand to the other.
spec fn runs_through(rings: [Ring], pass: Pass, from: [u8], to: [u8]) -> Bool {
  rings.get(pass.ring) is some(ring)
    and pass.position < ring.strands.size
    and ring.strands[pass.position].bytes == to
    and ring.strands[
      if pass.position == 0 { ring.strands.size - 1 } else { pass.position - 1 }
    ].bytes == from
}

// The plain rings come last, and cross nothing. Each other ring has a pass before every strand.
spec fn has_listed_rings(rings: [Ring], crossings: [Crossing], list: Listing) -> Bool {
  traced = rings.size - list.plain_rings.size
  traced >= 0
    and (every i, plain in list.plain_rings { rings[traced + i].strands == [plain.strand] })
    and (every crossing in crossings {
      crossing.over.ring < traced and crossing.under.ring < traced
    })
    and every ring in 0..traced {
      rings[ring].strands.size > 0
        and every position in 0..rings[ring].strands.size { has_pass(crossings, ring, position) }
    }
}

// So the regions are traced along the list's own strands: where one pass follows another, the
// strand that leaves the first is the one that enters the second.
pub proof fn next_pass_is_on_the_same_strand(list: Listing, from: Pass, to: Pass) {
  claim if trace_rings(list) returns given {
    if has_pass(given.crossings, from.ring, from.position)
        and has_pass(given.crossings, to.ring, to.position)
        and follows(given.crossings, from, to) {
      to.position
        == if from.position + 1 == given.rings[from.ring].strands.size {
          0
        } else {
          from.position + 1
        }
    }
  } by {
    if trace_rings(list) returns given {
      prove if has_pass(given.crossings, from.ring, from.position) {
        has_pass(given.crossings, from.ring, 0)
          and (from.position + 1 == given.rings[from.ring].strands.size
            or has_pass(given.crossings, from.ring, from.position + 1))
      }
    }
  }
}

fn ring_along(list: Listing, route: [Int]) -> Ring {
  Ring { strands: route.map(mention => list.entries[mention / 4].ends[opposite(mention) % 4]) }
}

fn crossings_of(list: Listing, entered: [Pass?]) -> List<Crossing> {
  List.filled_by(list.entries.size, i => {
    entry = list.entries[i]
    (over_mention, over) = entrance(entered, 4 * i + entry.top)
    (under_mention, under) = entrance(entered, 4 * i + 1 - entry.top)
    hand: Hand = if under_mention % 4 == (over_mention + 1) % 4 { :right } else { :left }
    Crossing { name: entry.name, over, under, hand }
  })
}

// Which of this mention and its opposite the rope comes in by, and its pass there.
fn entrance(entered: [Pass?], mention: Int) -> (Int, Pass) {
  if entered[mention] is some(pass) { return (mention, pass) }
  (opposite(mention), entered[opposite(mention)] else panic("every mention has been traced"))
}
