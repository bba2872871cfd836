// Finds the two ends of each strand. Ends are numbered in the order that they're listed.
import ./listing { Listing }
import ./mistakes { BadLine }

pub spec fn end_count(list: Listing) -> Int { 4 * list.entries.size }

pub spec fn strand_at(list: Listing, end: Int) -> [u8] {
  if 0 <= end < end_count(list) { list.entries[end / 4].ends[end % 4].bytes } else { [] }
}

// These are the two ends of one strand, and it has no third.
pub spec fn are_partners(list: Listing, one: Int, other: Int) -> Bool {
  0 <= one < end_count(list)
    and 0 <= other < end_count(list)
    and one != other
    and every end in 0..end_count(list) {
      (strand_at(list, end) == strand_at(list, one)) == (end == one or end == other)
    }
}

pub spec fn has_two_ends_each(list: Listing) -> Bool {
  every end in 0..end_count(list) {
    any other in 0..end_count(list) { are_partners(list, end, other) }
  }
}

pub spec fn plain_rings_are_apart(list: Listing) -> Bool {
  every i, ring in list.plain_rings {
    (every end in 0..end_count(list) { strand_at(list, end) != ring.strand.bytes })
      and every j in 0..i { list.plain_rings[j].strand != ring.strand }
  }
}

// Returns the other end of each end's strand.
pub fn other_ends(list: Listing) -> List<Int> {
  claim succeeds == (has_two_ends_each(list) and plain_rings_are_apart(list))
  claim if succeeds { result.size == end_count(list) }
  claim if succeeds {
    every end, other in result { are_partners(list, end, other) }
  }

  ends_of = ends_by_strand(list)
  refuse_taken_names(list, ends_of)
  var others = List<Int>()
  for end in 0..4 * list.entries.size {
    invariant others.size == end
    invariant every done, other in others { are_partners(list, done, other) }

    entry = list.entries[end / 4]
    strand = entry.ends[end % 4]
    prove strand.bytes == strand_at(list, end)
    some([first, second]) = ends_of.get(strand)
      else fail BadLine { line: entry.line, mistake: :loose_end(strand) }
    others.push(if first == end { second } else { first })
  }

  others
}

// The map has each of the first `count` ends under its strand's name, and nothing else.
spec fn has_ends(ends_of: Map<Text, List<Int>>, list: Listing, count: Int) -> Bool {
  (every end in 0..count {
    ends_of.get(list.entries[end / 4].ends[end % 4]) is some(ends)
      and 1 <= ends.size <= 2
      and (ends[0] == end or ends[ends.size - 1] == end)
  })
    and every strand, ends in ends_of {
      1 <= ends.size <= 2
        and (ends.size == 1 or ends[0] != ends[1])
        and every end in ends { 0 <= end < count and strand_at(list, end) == strand.bytes }
    }
}

fn ends_by_strand(list: Listing) -> Map<Text, List<Int>> {
  claim if succeeds { has_ends(result, list, end_count(list)) }
  claim if fails { not has_two_ends_each(list) }

  var ends_of = Map<Text, List<Int>>()
  for end in 0..4 * list.entries.size {
    invariant has_ends(ends_of, list, end)

    entry = list.entries[end / 4]
    strand = entry.ends[end % 4]
    prove strand.bytes == strand_at(list, end)
    edit ends = ends_of.get_or_insert(strand, [])
    if ends.size == 2 {
      fail BadLine { line: entry.line, mistake: :overused_strand(strand) }
    }

    ends.push(end)
  }

  ends_of
}

fn refuse_taken_names(list: Listing, ends_of: Map<Text, List<Int>>) {
  proved require has_ends(ends_of, list, end_count(list))
  claim succeeds == plain_rings_are_apart(list)

  var plain = Set<Text>()
  for at, ring in list.plain_rings {
    invariant every name in plain {
      any j in 0..at { list.plain_rings[j].strand == name }
    }

    invariant every j in 0..at { plain.has(list.plain_rings[j].strand) }

    prove if ends_of.get(ring.strand) is some(ends) {
      0 <= ends[0] < end_count(list) and strand_at(list, ends[0]) == ring.strand.bytes
    }

    if ends_of.has(ring.strand) or plain.has(ring.strand) {
      fail BadLine { line: ring.line, mistake: :ring_name_taken(ring.strand) }
    }

    plain.add(ring.strand)
  }
}
