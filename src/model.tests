// Slow and plain versions of reading a code, reading a braid and printing a code, from README.md's
// words. They share no code with the program.
import random
import ./diagram { Diagram }
import ./samples { Scribble, diagram_of }

// A crossing's index, and whether the ring is on top there.
pub type Visit = (Int, Bool)

// Each ring's visits in order, from its earliest, and each crossing's sign. That settles a diagram.
pub data Link { walks: List<List<Visit>>, signs: List<Int> }

// A list, the link that it stands for, and what the report says of each ring.
pub data Reading { text: Text, link: Link, key: List<Text> }

fn from_earliest(walk: [Visit]) -> List<Visit> {
  start = walk.find_min_by(visit => visit) else return []
  walk[start..] + walk[..start]
}

pub fn Link.of(diagram: Diagram) -> Link {
  walks = List.filled_by(diagram.rings.size, ring => {
    var met = List<(Int, Visit)>()
    for index, crossing in diagram.crossings {
      if crossing.over.ring == ring { met.push((crossing.over.position, (index, true))) }
      if crossing.under.ring == ring { met.push((crossing.under.position, (index, false))) }
    }

    from_earliest(met.sorted().map(((_, visit)) => visit))
  })

  Link { walks, signs: diagram.crossings.map(crossing => crossing.hand.sign) }
}

// Climbs each rope from the bottom, and again from wherever it comes out at the top.
pub fn read_braid(word: [Int]) -> Reading {
  var walks = List<List<Visit>>(), key = List<Text>(), climbed = Set<Int>()
  for start in 1..=1 + (word.map(letter => letter.abs()).max() else 0) {
    if climbed.has(start) { continue }
    var walk = List<Visit>(), place = start
    while not climbed.has(place) {
      climbed.add(place)
      for index, letter in word {
        if place != letter.abs() and place != letter.abs() + 1 { continue }
        is_from_left = place == letter.abs()
        walk.push((index, is_from_left == (letter > 0)))
        place += if is_from_left { 1 } else { -1 }
      }
    }

    walks.push(from_earliest(walk))
    key.push("starts at place {start}")
  }

  text = "braid: {word.map(letter => "{letter}").join(" ")}\n"
  Reading { text, link: Link { walks, signs: word.map(letter => letter.sign()) }, key }
}

// `ends` has four strand numbers for each crossing.
pub data Code { ends: List<Int>, loops: List<Int> = [] }

pub fn Code.text(self) -> Text {
  crossings = @ends.chunks(4).map(four => "X[{four.map(strand => "{strand}").join(",")}]")
  "pd: PD[{(crossings + @loops.map(strand => "Loop[{strand}]")).join(", ")}]\n"
}

// What --bare should print, which is what members got by deleting the rest by hand.
pub fn Code.bare_text(self) -> Text {
  @text().trim_prefix("pd: PD").replace("X", "").replace(" ", "")
}

// The ends by which a ring comes in to its crossings, if it comes in by `start`.
fn Code.entrances(self, start: Int) -> List<Int> {
  var found: List<Int> = [start]
  loop {
    exit = found[found.size - 1] ^ 2
    [next] = List.filled_by(@ends.size, i => i).filter(i => i != exit and @ends[i] == @ends[exit])
      else panic("a strand has two ends")
    if next == start { return found }
    found.push(next)
  }
}

// Returns none if a ring's underpasses disagree.
pub fn Code.reading(self) -> Reading? {
  var walks = List<List<Visit>>(), key = List<Text>(), seen = Set<Int>()
  var signs = List.filled(@ends.size / 4, 0)
  for strand in (@ends + @loops).sorted() {
    if seen.has(strand) { continue }
    var route: List<Int> = if @ends.find(strand) is some(end) { @entrances(end) } else { [] }
    if route.any(end => end % 4 == 2) { route = route.reversed().map(end => end ^ 2) }
    if route.any(end => end % 4 == 2) { return none }
    for end in route {
      seen.add(@ends[end])
      if end % 2 == 1 {
        signs[end / 4] = if end % 4 == 3 { 1 } else { -1 }
      }
    }

    walks.push(from_earliest(route.map(end => (end / 4, end % 2 == 1))))
    key.push("has strand {strand}")
  }

  Reading { text: @text(), link: Link { walks, signs }, key }
}

// The code that --pd should print.
pub fn Link.code(self) -> Code {
  var code = Code { ends: List.filled(4 * @signs.size, 0) }, first = 1
  for walk in @walks {
    if walk.is_empty() { code.loops.push(first) }
    for i, (crossing, is_on_top) in walk {
      slot = if not is_on_top { 0 } else if @signs[crossing] > 0 { 3 } else { 1 }
      code.ends[4 * crossing + slot] = first + i
      code.ends[4 * crossing + (slot ^ 2)] = first + (i + 1) % walk.size
    }

    first += max(walk.size, 1)
  }

  code
}

// The same code with one more loop, and its numbers in any order.
pub fn Code.scrambled(self, seed: u32) -> Code {
  loops = @loops + [((@ends + @loops).max() else 0) + 1]
  var rng = random.new(seed), numbers = List.filled_by(loops[loops.size - 1] + 1, i => 7 * i)
  rng.shuffle(edit numbers)
  Code { ends: @ends.map(strand => numbers[strand]), loops: loops.map(strand => numbers[strand]) }
}

// A code that lies flat.
pub fn scribbled_code(scribble: Scribble) -> Reading {
  Link.of(diagram_of(scribble.text())).code().scrambled(scribble.seed).reading()
    else panic("its rings have directions")
}
