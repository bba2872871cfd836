// Decides which way each ring runs, by the end at which following it starts.
import ./listing { BadLine, Listing }
import ./pairing { are_partners, end_count }
import ./routes { Routes, across, is_entered, opposite }

// The end by which a code says that the lower rope comes in to this crossing.
pub fn under_entrance(list: Listing, crossing: Int) -> Int {
  4 * crossing + 1 - list.entries[crossing].top
}

// Returns every end, in order of preference. Each ring runs into the first of its own.
//
// In crossing lines, that's where the ring is first mentioned. In a code it's an underpass, or for
// a ring that has none, where its lowest strand is first mentioned. A braid is read as a code.
pub fn starts(list: Listing) -> List<Int> {
  claim every start in result { 0 <= start < end_count(list) }
  claim every end in 0..end_count(list) { result.has(end) }

  ends = List<Int>.filled_by(4 * list.entries.size, end => end)
  if list.notation is :crossing_lines { return ends }
  numbers = ends.map(
    end => list.numbers.get(list.entries[end / 4].ends[end % 4]) else panic("it has a number")
  )
  List<Int>.filled_by(list.entries.size, crossing => under_entrance(list, crossing))
    + ends.sorted_by(end => numbers[end])
}

// A ring starts at its first underpass, so any that it goes through backward disagrees with that.
pub fn refuse_disagreement(list: Listing, traced: Routes) {
  if list.notation is :crossing_lines { return }
  for crossing, entry in list.entries {
    if traced.entered[opposite(under_entrance(list, crossing))] is some(pass) {
      first = list.entries[traced.routes[pass.ring][0] / 4]
      fail BadLine { line: entry.line, mistake: :two_directions(first.name, entry.name) }
    }
  }
}
