// Splits a permutation into its cycles.

// Each number below `count` is at just one place in the lists.
pub spec fn has_each_once(lists: [List<Int>], count: Int) -> Bool {
  (every n in 0..count {
    any list in lists { list.has(n) }
  }) and has_no_repeats(lists)
}

spec fn has_no_repeats(lists: [List<Int>]) -> Bool {
  every i, list in lists {
    list.all_distinct(n => n) and every j in 0..i {
      every n in list { not lists[j].has(n) }
    }
  }
}

spec fn is_one_to_one(next: [Int]) -> Bool {
  every a in 0..next.size {
    0 <= next[a] < next.size and every b in 0..next.size {
      if next[a] == next[b] { a == b }
    }
  }
}

pub spec fn is_cycle(cycle: [Int], next: [Int]) -> Bool {
  cycle.size > 0 and is_path(cycle, next) and next[cycle[cycle.size - 1]] == cycle[0]
}

spec fn is_path(path: [Int], next: [Int]) -> Bool {
  (every n in path { 0 <= n < next.size })
    and every i in 1..path.size { next[path[i - 1]] == path[i] }
}

// Each cycle starts at its least number, and they're in that order.
pub fn of(next: [Int]) -> List<List<Int>> {
  proved require is_one_to_one(next)
  claim every cycle in result { is_cycle(cycle, next) }
  claim has_each_once(result, next.size)

  var is_seen = List.filled(next.size, false), found = List<List<Int>>()
  for start in 0..next.size {
    invariant every cycle in found {
      is_cycle(cycle, next) and every n in cycle { is_seen[n] }
    }

    invariant every n in 0..next.size {
      if is_seen[n] {
        any cycle in found { cycle.has(n) }
      }
    }

    if not is_seen[start] { found.push(cycle_from(start, next, edit is_seen)) }
  }

  found
}

spec fn has_whole_cycles(is_seen: [Bool], next: [Int]) -> Bool {
  every n in 0..next.size { is_seen.get(next[n]) == is_seen.get(n) }
}

// `after` is `before` with just the path's numbers added, which are all new.
spec fn adds_path(after: [Bool], before: [Bool], path: [Int]) -> Bool {
  after.size == before.size
    and path.all_distinct(n => n)
    and (every n in path { before.get(n) == false })
    and every n in 0..after.size { after[n] == (before[n] or path.has(n)) }
}

fn cycle_from(start: Size, next: [Int], edit is_seen: List<Bool>) -> List<Int> {
  proved require is_one_to_one(next) and is_seen.size == next.size
  proved require has_whole_cycles(is_seen, next) and is_seen.get(start) == false
  claim is_cycle(result, next) and result[0] == start
  claim adds_path(is_seen, old is_seen, result) and has_whole_cycles(is_seen, next)

  var path = List<Int>(), at: Int = start
  loop {
    invariant if path.size == 0 {
      at == start
    } else {
      path[0] == start and next[path[path.size - 1]] == at
    }

    // The set of those seen is whole but for the two tips of the path.
    invariant every n in 0..next.size {
      is_seen[n] == ((is_seen[next[n]] or next[n] == at) and next[n] != start)
    }

    is_seen[at] = true
    path.push(at)
    at = next[at]
    if at == start { return path }
  }
}
