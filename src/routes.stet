// Follows paired mentions (see pairing.stet) around into closed routes. There are four to a
// crossing, and a route leaves each crossing by the one opposite the one that it came in by.
import ./diagram { Pass }

// `routes` has the mentions by which each ring enters crossings, in order. `entered` is its index.
pub data Routes { routes: List<List<Int>>, entered: List<Pass?> }

pub fn opposite(mention: Int) -> Int {
  claim result == across(mention)

  if mention % 4 < 2 { mention + 2 } else { mention - 2 }
}

pub spec fn across(mention: Int) -> Int {
  if mention % 4 < 2 { mention + 2 } else { mention - 2 }
}

pub spec fn is_pairing(others: [Int]) -> Bool {
  others.size % 4 == 0 and every mention, other in others {
    0 <= other < others.size and other != mention and others[other] == mention
  }
}

// Each route comes back to its start, by way of the strands.
pub spec fn is_closed(route: [Int], others: [Int]) -> Bool {
  route.size > 0
    and is_path(route, others)
    and others.get(across(route[route.size - 1])) == route[0]
}

spec fn is_path(route: [Int], others: [Int]) -> Bool {
  every i in 1..route.size { others.get(across(route[i - 1])) == route[i] }
}

// The routes and the index agree, and no rope is followed through a crossing both ways.
pub spec fn is_index(entered: [Pass?], routes: [List<Int>]) -> Bool {
  (every ring, route in routes {
    every position, mention in route {
      0 <= mention < entered.size
        and entered[mention] is some(pass)
        and pass.ring == ring
        and pass.position == position
    }
  })
    and every mention in 0..entered.size {
      if entered[mention] is some(pass) {
        pass.ring < routes.size
          and pass.position < routes[pass.ring].size
          and routes[pass.ring][pass.position] == mention
          and not is_entered(entered, across(mention))
      }
    }
}

pub spec fn is_entered(entered: [Pass?], mention: Int) -> Bool {
  0 <= mention < entered.size and entered[mention] is not none
}

pub spec fn is_used(entered: [Pass?], mention: Int) -> Bool {
  is_entered(entered, mention) or is_entered(entered, across(mention))
}

// Each route starts at the first of `starts` that no earlier one has used.
pub fn follow(others: [Int], starts: [Int]) -> Routes {
  proved require is_pairing(others)
  proved require every start in starts { 0 <= start < others.size }
  proved require every mention in 0..others.size { starts.has(mention) }
  claim result.entered.size == others.size and is_index(result.entered, result.routes)
  claim every route in result.routes { is_closed(route, others) }
  claim every mention in 0..others.size { is_used(result.entered, mention) }
  claim every i in 0..starts.size { is_started_by(result.entered, result.routes, starts, i) }

  var routes = List<List<Int>>(), entered = List<Pass?>.filled(others.size, none)
  for at, start in starts {
    invariant entered.size == others.size and is_index(entered, routes)
    invariant every route in routes { route.size > 0 and starts[..at].has(route[0]) }
    invariant every i in 0..at { is_started_by(entered, routes, starts, i) }

    if entered[start] is none and entered[opposite(start)] is none {
      spec before = entered
      route = follow_ring(others, start, routes.size, edit entered)
      routes.push(route)
      prove every mention in 0..entered.size {
        if is_used(before, mention) {
          entered[mention] == before[mention]
            and entered[across(mention)] == before[across(mention)]
        }
      }
    }
  }

  Routes { routes, entered }
}

// The route through start number `i`, whichever way it goes there, began at that or an earlier one.
pub spec fn is_started_by(entered: [Pass?], routes: [List<Int>], starts: [Int], i: Int) -> Bool {
  starts.get(i) is some(start)
    and is_used(entered, start)
    and entered[if is_entered(entered, start) { start } else { across(start) }] is some(pass)
    and routes.get(pass.ring) is some(route)
    and route.size > 0
    and starts[..i + 1].has(route[0])
}

spec fn has_whole_strands(entered: [Pass?], others: [Int]) -> Bool {
  every mention, other in others {
    if is_used(entered, mention) { is_used(entered, other) }
  }
}

// `after` is `before` with just the route's mentions added, as the passes of this ring.
spec fn adds_route(after: [Pass?], before: [Pass?], route: [Int], ring: Int) -> Bool {
  after.size == before.size
    and (every position, mention in route {
      0 <= mention < after.size
        and after[mention] is some(pass)
        and pass.ring == ring
        and pass.position == position
        and not is_used(before, mention)
        and not is_entered(after, across(mention))
    })
    and every mention in 0..after.size {
      after[mention] == before[mention]
        or after[mention] is some(pass)
          and pass.position < route.size
          and route[pass.position] == mention
    }
}

fn follow_ring(others: [Int], start: Size, ring: Size, edit entered: List<Pass?>) -> List<Int> {
  proved require is_pairing(others) and start < others.size and entered.size == others.size
  proved require has_whole_strands(entered, others) and not is_used(entered, start)
  claim is_closed(result, others) and result[0] == start
  claim adds_route(entered, old entered, result, ring)
  claim has_whole_strands(entered, others)

  var route = List<Int>(), mention: Int = start
  loop {
    invariant 0 <= mention < others.size and not is_used(entered, mention)
    invariant adds_route(entered, old entered, route, ring)
    invariant if route.size == 0 {
      mention == start
    } else {
      route[0] == start and others.get(across(route[route.size - 1])) == mention
    }

    // Only the strands at the two tips of the route are half followed.
    invariant every one, other in others {
      if is_used(entered, one) and one != start and other != mention {
        is_used(entered, other) and other != start
      }
    }

    entered[mention] = Pass { ring, position: route.size }
    route.push(mention)
    mention = others[opposite(mention)]
    if mention == start { return route }
  }
}
