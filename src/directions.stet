// Decides which way each ring runs, by the mention (see pairing.stet) at which following it starts.
import ./listing { Listing }
import ./mistakes { BadLine }
import ./pairing { are_partners, mention_count }
import ./routes { Routes, across, is_closed, is_entered, is_index, is_used, opposite }

// `inward` has the mentions by which the ropes run into their crossings. A rope leaves by the
// opposite one, a strand runs in at just one of its two, and each lower rope runs as it's listed.
spec fn suits_underpasses(inward: Set<Int>, list: Listing) -> Bool {
  (every i, entry in list.entries { inward.has(4 * i + 1 - entry.top) })
    and every mention in 0..mention_count(list) {
      inward.has(mention) != inward.has(across(mention)) and every other in 0..mention_count(list) {
        if are_partners(list, mention, other) { inward.has(mention) != inward.has(other) }
      }
    }
}

pub spec fn underpasses_disagree(list: Listing) -> Bool {
  list.notation.sets_directions and every inward: Set<Int> { not suits_underpasses(inward, list) }
}

// The mention by which a code says that the lower rope comes in to this crossing.
fn under_entrance(list: Listing, crossing: Int) -> Int {
  4 * crossing + 1 - list.entries[crossing].top
}

// Returns every mention, in order of preference. Each ring runs into the first of its own.
//
// In crossing lines, that's where the ring is first mentioned. In a code it's an underpass, or for
// a ring that has none, where its lowest strand is first mentioned. A braid is read as a code.
fn starts(list: Listing) -> List<Int> {
  claim every start in result { 0 <= start < mention_count(list) }
  claim every mention in 0..mention_count(list) { result.has(mention) }
  claim begins_with_underpasses(result, list)

  mentions = List<Int>.filled_by(4 * list.entries.size, mention => mention)
  if not list.notation.sets_directions { return mentions }
  numbers = mentions.map(
    mention => list.numbers.get(list.entries[mention / 4].ends[mention % 4])
      else panic("it has a number")
  )
  List<Int>.filled_by(list.entries.size, crossing => under_entrance(list, crossing))
    + mentions.sorted_by(mention => numbers[mention])
}

spec fn begins_with_underpasses(mentions: [Int], list: Listing) -> Bool {
  not list.notation.sets_directions
    or every i, entry in list.entries { mentions.get(i) == 4 * i + 1 - entry.top }
}

// Follows the rings, each in its direction.
pub fn follow(list: Listing, others: [Int]) -> Routes {
  proved require others.size == mention_count(list)
  proved require every mention, other in others { are_partners(list, mention, other) }
  claim if fails { underpasses_disagree(list) }
  claim if succeeds {
    result.entered.size == others.size
      and is_index(result.entered, result.routes)
      and (every route in result.routes { is_closed(route, others) })
      and every mention in 0..others.size { is_used(result.entered, mention) }
  }

  claim if succeeds and list.notation.sets_directions {
    every i, entry in list.entries { is_entered(result.entered, 4 * i + 1 - entry.top) }
  }

  // A ring starts at its first underpass, so any that it goes through backward disagrees with that.
  traced = routes.follow(others, starts(list))
  if not list.notation.sets_directions { return traced }
  for crossing, entry in list.entries {
    if traced.entered[opposite(under_entrance(list, crossing))] is some(pass) {
      prove every inward: Set<Int> { not suits_underpasses(inward, list) } by {
        runs_inward(inward, list, others, traced.routes[pass.ring], pass.position)
      }

      first = list.entries[traced.routes[pass.ring][0] / 4]
      fail BadLine { line: entry.line, mistake: :two_directions(first.name, entry.name) }
    }
  }

  traced
}

// A route that begins inward goes on that way.
proof fn runs_inward(inward: Set<Int>, list: Listing, others: [Int], route: [Int], position: Int) {
  require others.size == mention_count(list)
  require every mention, other in others { are_partners(list, mention, other) }
  require is_closed(route, others) and 0 <= position < route.size
  claim if suits_underpasses(inward, list) and inward.has(route[0]) { inward.has(route[position]) }

  if position > 0 { runs_inward(inward, list, others, route, position - 1) }
}
