// Finds the two mentions of each strand.
//
// A mention is a strand's end as the list gives it. Those of crossing number c are 4c to 4c + 3,
// starting wherever its line does. An `end`, in shadow.stet and after it, is counted from the
// underpass, so the two mustn't be mixed. No mention goes further than tracing.stet.
import ./listing { Listing }
import ./mistakes { BadLine }

pub spec fn mention_count(list: Listing) -> Int { 4 * list.entries.size }

pub spec fn strand_at(list: Listing, mention: Int) -> [u8] {
  if 0 <= mention < mention_count(list) {
    list.entries[mention / 4].ends[mention % 4].bytes
  } else {
    []
  }
}

// These are the two mentions of one strand, and it has no third.
pub spec fn are_partners(list: Listing, one: Int, other: Int) -> Bool {
  0 <= one < mention_count(list)
    and 0 <= other < mention_count(list)
    and one != other
    and every mention in 0..mention_count(list) {
      (strand_at(list, mention) == strand_at(list, one)) == (mention == one or mention == other)
    }
}

pub spec fn has_two_ends_each(list: Listing) -> Bool {
  every mention in 0..mention_count(list) {
    any other in 0..mention_count(list) { are_partners(list, mention, other) }
  }
}

pub spec fn plain_rings_are_apart(list: Listing) -> Bool {
  every i, ring in list.plain_rings {
    (every mention in 0..mention_count(list) { strand_at(list, mention) != ring.strand.bytes })
      and every j in 0..i { list.plain_rings[j].strand != ring.strand }
  }
}

// Returns the other mention of each mention's strand.
pub fn other_mentions(list: Listing) -> List<Int> {
  claim succeeds == (has_two_ends_each(list) and plain_rings_are_apart(list))
  claim if succeeds { result.size == mention_count(list) }
  claim if succeeds {
    every mention, other in result { are_partners(list, mention, other) }
  }

  mentions_of = mentions_by_strand(list)
  refuse_taken_names(list, mentions_of)
  var others = List<Int>()
  for mention in 0..4 * list.entries.size {
    invariant others.size == mention
    invariant every done, other in others { are_partners(list, done, other) }

    entry = list.entries[mention / 4]
    strand = entry.ends[mention % 4]
    prove strand.bytes == strand_at(list, mention)
    some([first, second]) = mentions_of.get(strand)
      else fail BadLine { line: entry.line, mistake: :loose_end(strand) }
    others.push(if first == mention { second } else { first })
  }

  others
}

// The map has each of the first `count` mentions under its strand's name, and nothing else.
spec fn has_mentions(mentions_of: Map<Text, List<Int>>, list: Listing, count: Int) -> Bool {
  (every mention in 0..count {
    mentions_of.get(list.entries[mention / 4].ends[mention % 4]) is some(mentions)
      and 1 <= mentions.size <= 2
      and (mentions[0] == mention or mentions[mentions.size - 1] == mention)
  })
    and every strand, mentions in mentions_of {
      1 <= mentions.size <= 2
        and (mentions.size == 1 or mentions[0] != mentions[1])
        and every mention in mentions {
          0 <= mention < count and strand_at(list, mention) == strand.bytes
        }
    }
}

fn mentions_by_strand(list: Listing) -> Map<Text, List<Int>> {
  claim if succeeds { has_mentions(result, list, mention_count(list)) }
  claim if fails { not has_two_ends_each(list) }

  var mentions_of = Map<Text, List<Int>>()
  for mention in 0..4 * list.entries.size {
    invariant has_mentions(mentions_of, list, mention)

    entry = list.entries[mention / 4]
    strand = entry.ends[mention % 4]
    prove strand.bytes == strand_at(list, mention)
    edit mentions = mentions_of.get_or_insert(strand, [])
    if mentions.size == 2 {
      fail BadLine { line: entry.line, mistake: :overused_strand(strand) }
    }

    mentions.push(mention)
  }

  mentions_of
}

fn refuse_taken_names(list: Listing, mentions_of: Map<Text, List<Int>>) {
  proved require has_mentions(mentions_of, list, mention_count(list))
  claim succeeds == plain_rings_are_apart(list)

  var plain = Set<Text>()
  for at, ring in list.plain_rings {
    invariant every name in plain {
      any j in 0..at { list.plain_rings[j].strand == name }
    }

    invariant every j in 0..at { plain.has(list.plain_rings[j].strand) }

    prove if mentions_of.get(ring.strand) is some(mentions) {
      0 <= mentions[0] < mention_count(list) and strand_at(list, mentions[0]) == ring.strand.bytes
    }

    if mentions_of.has(ring.strand) or plain.has(ring.strand) {
      fail BadLine { line: ring.line, mistake: :ring_name_taken(ring.strand) }
    }

    plain.add(ring.strand)
  }
}
