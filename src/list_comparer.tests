// Compares a picture from a finished SVG with the text of a list. It shares no code with the
// program, so it also covers the reading of the list and the writing of the file.
import ./crossing_finder { Picture }
import ./svg_parser { Panel }

// Ends are numbered four to a crossing, counterclockwise as the viewer sees them.
data End { strand: Text, is_on_top: Bool, crossing: Text = "" }

pub fn matches(panel: Panel, list: Str) -> Bool {
  shape(ends_in_picture(Picture.of(panel))) == shape(ends_in_list(list))
}

fn ends_in_list(list: Str) -> List<End> {
  var ends = List<End>()
  for line in list.lines() {
    if ["#", "title:", "ring:"].any(start => line.starts_with(start)) { continue }
    (head, rest) = line.cut(':')
    crossing: Text = if rest is none { "#{ends.size / 4 + 1}" } else { head }
    for word in (rest else line).words() {
      ends.push(End { strand: word.trim_suffix("*"), is_on_top: word.ends_with("*"), crossing })
    }
  }

  List.filled_by(ends.size, i => End {
    ..ends[i],
    is_on_top: ends[i].is_on_top or ends[i ^ 2].is_on_top,
  })
}

// The crossings that a strand's ring comes to, and whether it's on top at each. It sets off into
// the crossing at which the ring is first mentioned.
pub fn walk_in_list(list: Str, strand: Str) -> List<(Text, Bool)> {
  ends = ends_in_list(list)
  start = ends.find_where(end => end.strand == strand) else return []
  first = entrances(ends, start).map(end => min(end, end ^ 2)).min() else panic("it has a start")
  entrances(ends, first).map(end => (ends[end].crossing, ends[end].is_on_top))
}

// The one name in the list that a label stands for, which may have been cut short.
pub fn full_name(list: Str, label: Str) -> Text {
  start = label.strip_suffix("…") else return label
  names = Set.of(ends_in_list(list).map(end => end.crossing)).keys()
  [name] = names.filter(name => name.starts_with(start)) else panic("just one name starts that way")
  name
}

fn entrances(ends: [End], start: Int) -> List<Int> {
  var found: List<Int> = [start]
  loop {
    next = partner_of(ends, found[found.size - 1] ^ 2)
    if next == start { return found }
    found.push(next)
  }
}

fn partner_of(ends: [End], end: Int) -> Int {
  List.filled_by(ends.size, i => i).find_where(i => i != end and ends[i].strand == ends[end].strand)
    else panic("a strand has two ends")
}

fn ends_in_picture(picture: Picture) -> List<End> {
  var exits = List<(Int, Int, Int)>()  // a rope, a step along it, and the end that it leaves by
  for index, crossing in picture.crossings {
    (over, under) = (crossing.over, crossing.under)
    exits.push((under.rope, under.step, 4 * index + 2))
    exits.push((over.rope, over.step, 4 * index + if crossing.sign() > 0 { 1 } else { 3 }))
  }

  var ends = List.filled_by(2 * exits.size, i => End { strand: "", is_on_top: i % 2 == 1 })
  exits.sort()
  for rope in exits.chunks_by(exit => exit.0) {
    for i, (_, _, end) in rope {
      ends[end].strand = "{end}"
      ends[rope[(i + 1) % rope.size].2 ^ 2].strand = "{end}"
    }
  }

  ends
}

// Describes how the ends join, as seen from each one in turn, with no names or numbering left.
fn shape(ends: [End]) -> List<List<Int>> {
  partners = List.filled_by(ends.size, end => partner_of(ends, end))
  views = List.filled_by(ends.size, start => {
    var seen: List<Int> = [start], view = List<Int>(), done = 0
    while done < seen.size {
      end = seen[done]
      view.push(if ends[end].is_on_top { 1 } else { 0 })
      for next in [end - end % 4 + (end + 1) % 4, partners[end]] {
        seen.push_unique(next)
        view.push(seen.find(next) else panic("it was just added"))
      }

      done += 1
    }

    view
  })

  views.sorted()
}
