// The part of the page that says how each pair of rings links.
import vectors { vec2 }
import ./artwork
import ./diagram { Diagram, Ring }
import ./typesetting { Block, column, rows, text_block }

// With more rings than this, the pairs that never cross share one line.
const most_rings_listed_in_full = 8

pub fn report(diagram: Diagram, width: F64) -> Block {
  heading = text_block(diagram.rings.size.with_noun("ring", "rings"), :heading)
  if diagram.rings.size == 1 { return heading }
  key = List.filled_by(diagram.rings.size, ring => entry([ring], whereabouts(diagram.rings[ring])))
  pairs = pairs_to_list(diagram)
  verdicts = pairs.map(((a, b)) => entry([a, b], verdict(diagram.linking_number(a, b))))
  var notes = List<Block>()
  if 2 * pairs.size < diagram.rings.size * (diagram.rings.size - 1) {
    notes.push(text_block("The other pairs never cross, and have linking number 0.", :note))
  }

  if pairs.any(((a, b)) => diagram.linking_number(a, b) != 0) {
    notes.push(text_block("Signs follow the arrows on the ropes.", :note))
  }

  if crossing_pairs(diagram).any(((a, b)) => diagram.linking_number(a, b) == 0) {
    notes.push(text_block("Rings with linking number 0 may still be caught together.", :note))
  }

  column([heading, rows(key, width, 10.0), rows(verdicts, width, 10.0), column(notes, 0.0)], 14.0)
}

// Where to find a ring in the list.
fn whereabouts(ring: Ring) -> Text {
  match ring.lowest {
    some(:strand(number)) => "has strand {number}"
    some(:place(number)) => "starts at place {number}"
    none => "has strand {ring.name()}"
  }
}

fn pairs_to_list(diagram: Diagram) -> List<(Int, Int)> {
  if diagram.rings.size > most_rings_listed_in_full { return crossing_pairs(diagram) }
  var pairs = List<(Int, Int)>()
  for a in 0..diagram.rings.size {
    for b in a + 1..diagram.rings.size { pairs.push((a, b)) }
  }

  pairs
}

fn crossing_pairs(diagram: Diagram) -> List<(Int, Int)> {
  var pairs = Set<(Int, Int)>()
  for crossing in diagram.crossings {
    (a, b) = (crossing.over.ring, crossing.under.ring)
    if a != b { pairs.add((min(a, b), max(a, b))) }
  }

  pairs.keys().sorted()
}

fn verdict(linking_number: Int) -> Text {
  sign = if linking_number > 0 { "+" } else if linking_number < 0 { "−" } else { "" }
  "linking number {sign}{linking_number.abs()}"
}

fn entry(rings: [Int], words: Str) -> Block {
  radius = artwork.badge_radius
  badges = rings.map(ring => Block {
    size: vec2(radius, radius).scale(2.0),
    content: artwork.badge(ring, vec2(radius, -radius)),
  })

  rows(badges + [text_block(words, :entry)], F64.infinity(), 5.0).at_least_wide(200.0)
}
