// Follows paired ends around into closed routes. Ends are numbered four to a crossing, and a route
// leaves each crossing by the end opposite the one that it came in by.
import ./diagram { Pass }

// `routes` has the ends by which each ring enters its crossings, in order. `entered` is its index.
pub data Routes { routes: List<List<Int>>, entered: List<Pass?> }

pub fn opposite(end: Int) -> Int {
  claim result == across(end)

  if end % 4 < 2 { end + 2 } else { end - 2 }
}

pub spec fn across(end: Int) -> Int {
  if end % 4 < 2 { end + 2 } else { end - 2 }
}

pub spec fn is_pairing(others: [Int]) -> Bool {
  others.size % 4 == 0 and every end, other in others {
    0 <= other < others.size and other != end and others[other] == end
  }
}

// Each route comes back to its start, by way of the strands.
pub spec fn is_closed(route: [Int], others: [Int]) -> Bool {
  route.size > 0
    and is_path(route, others)
    and others.get(across(route[route.size - 1])) == route[0]
}

spec fn is_path(route: [Int], others: [Int]) -> Bool {
  every i in 1..route.size { others.get(across(route[i - 1])) == route[i] }
}

// The routes and the index agree, and no rope is followed through a crossing both ways.
pub spec fn is_index(entered: [Pass?], routes: [List<Int>]) -> Bool {
  (every ring, route in routes {
    every position, end in route {
      0 <= end < entered.size
        and entered[end] is some(pass)
        and pass.ring == ring
        and pass.position == position
    }
  })
    and every end in 0..entered.size {
      if entered[end] is some(pass) {
        pass.ring < routes.size
          and pass.position < routes[pass.ring].size
          and routes[pass.ring][pass.position] == end
          and not is_entered(entered, across(end))
      }
    }
}

pub spec fn is_entered(entered: [Pass?], end: Int) -> Bool {
  0 <= end < entered.size and entered[end] is not none
}

pub spec fn is_used(entered: [Pass?], end: Int) -> Bool {
  is_entered(entered, end) or is_entered(entered, across(end))
}

// Each route starts at the first of `starts` that no earlier one has used.
pub fn follow(others: [Int], starts: [Int]) -> Routes {
  proved require is_pairing(others)
  proved require every start in starts { 0 <= start < others.size }
  proved require every end in 0..others.size { starts.has(end) }
  claim result.entered.size == others.size and is_index(result.entered, result.routes)
  claim every route in result.routes { is_closed(route, others) }
  claim every end in 0..others.size { is_used(result.entered, end) }
  claim every i in 0..starts.size { is_started_by(result.entered, result.routes, starts, i) }

  var routes = List<List<Int>>(), entered = List<Pass?>.filled(others.size, none)
  for at, start in starts {
    invariant entered.size == others.size and is_index(entered, routes)
    invariant every route in routes { route.size > 0 and starts[..at].has(route[0]) }
    invariant every i in 0..at { is_started_by(entered, routes, starts, i) }

    if entered[start] is none and entered[opposite(start)] is none {
      spec before = entered
      route = follow_ring(others, start, routes.size, edit entered)
      routes.push(route)
      prove every end in 0..entered.size {
        if is_used(before, end) {
          entered[end] == before[end] and entered[across(end)] == before[across(end)]
        }
      }
    }
  }

  Routes { routes, entered }
}

// The route through start number `i`, whichever way it goes there, began at that or an earlier one.
pub spec fn is_started_by(entered: [Pass?], routes: [List<Int>], starts: [Int], i: Int) -> Bool {
  starts.get(i) is some(start)
    and is_used(entered, start)
    and entered[if is_entered(entered, start) { start } else { across(start) }] is some(pass)
    and routes.get(pass.ring) is some(route)
    and route.size > 0
    and starts[..i + 1].has(route[0])
}

spec fn has_whole_strands(entered: [Pass?], others: [Int]) -> Bool {
  every end, other in others {
    if is_used(entered, end) { is_used(entered, other) }
  }
}

// `after` is `before` with just the route's ends added, as the passes of this ring.
spec fn adds_route(after: [Pass?], before: [Pass?], route: [Int], ring: Int) -> Bool {
  after.size == before.size
    and (every position, end in route {
      0 <= end < after.size
        and after[end] is some(pass)
        and pass.ring == ring
        and pass.position == position
        and not is_used(before, end)
        and not is_entered(after, across(end))
    })
    and every end in 0..after.size {
      after[end] == before[end]
        or after[end] is some(pass) and pass.position < route.size and route[pass.position] == end
    }
}

fn follow_ring(others: [Int], start: Size, ring: Size, edit entered: List<Pass?>) -> List<Int> {
  proved require is_pairing(others) and start < others.size and entered.size == others.size
  proved require has_whole_strands(entered, others) and not is_used(entered, start)
  claim is_closed(result, others) and result[0] == start
  claim adds_route(entered, old entered, result, ring)
  claim has_whole_strands(entered, others)

  var route = List<Int>(), end: Int = start
  loop {
    invariant 0 <= end < others.size and not is_used(entered, end)
    invariant adds_route(entered, old entered, route, ring)
    invariant if route.size == 0 {
      end == start
    } else {
      route[0] == start and others.get(across(route[route.size - 1])) == end
    }

    // Only the strands at the two tips of the route are half followed.
    invariant every one, other in others {
      if is_used(entered, one) and one != start and other != end {
        is_used(entered, other) and other != start
      }
    }

    entered[end] = Pass { ring, position: route.size }
    route.push(end)
    end = others[opposite(end)]
    if end == start { return route }
  }
}
