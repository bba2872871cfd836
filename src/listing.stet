// Reads the lines of a crossing list, without asking how they connect.
import ./braid
import ./lines { Line }
import ./pd { Part }
import ./pd_reader

// `ends` names the strands counterclockwise. The top rope has the ends `top` and `top + 2`.
pub data Entry { line: Int, name: Text, ends: List<Text>, top: Int }
  where ends.size == 4 and 0 <= top <= 1

pub data PlainRing { line: Int, strand: Text }

// Whether a list says which way its rings run, by its underpasses, and which order they come in, by
// its strands' numbers. If it doesn't, that goes by where each ring is first mentioned.
pub table Notation | sets_directions: Bool | sets_ring_order: Bool {
  crossing_lines   | false                 | false
  code             | true                  | true
  braid            | true                  | true
}

// The claims on directions and ring order go by those columns, so this keeps them covering every
// code and braid.
claim every notation: Notation {
  is_code_or_braid = notation is :code | :braid
  notation.sets_directions == is_code_or_braid and notation.sets_ring_order == is_code_or_braid
}

pub data Listing {
  notation: Notation = :crossing_lines,
  title: Text? = none,
  entries: List<Entry> = [],
  plain_rings: List<PlainRing> = [],
  numbers: Map<Text, Int> = Map(),  // of the strands in a code or a braid
}

pub fn parse(text: Str) -> Listing {
  var listing = Listing {}, source = lines.Source(text), crossing_names = Set<Text>()
  while source.next_line() is some(line) {
    match line.kind {
      :title => listing.set_title(line)
      :ring => listing.add_plain_ring(line)
      :unnamed_crossing => listing.add_crossing(line, listing.next_crossing_name())
      :named_crossing => {
        name = parse_name(line, line.head())
        if not crossing_names.add(name) { fail line.refusal(:repeated_crossing(name)) }
        listing.add_crossing(line, name)
      }
      :code => {
        listing.use_notation(line, :code)
        listing.add_parts(pd_reader.read(line, edit source))
      }
      :braid => {
        listing.use_notation(line, :braid)
        listing.add_parts(braid.read(line))
      }
    }
  }

  listing
}

fn Listing.set_title(edit self, line: Line) {
  if @title is not none { fail line.refusal(:second_title) }
  @title = line.body()
}

fn Listing.add_plain_ring(edit self, line: Line) {
  [strand] = line.body().words().list() else fail line.refusal(:ring_needs_one_name)
  @plain_rings.push(PlainRing { line: line.number, strand: parse_name(line, strand) })
}

fn Listing.add_crossing(edit self, line: Line, name: Str) {
  @use_notation(line, :crossing_lines)
  @entries.push(parse_entry(line, name))
}

// Only a crossing's line may follow others of its kind.
fn Listing.use_notation(edit self, line: Line, notation: Notation) {
  is_mixture = @notation is not :crossing_lines
    or (notation is not :crossing_lines and not @entries.is_empty())
  if is_mixture { fail line.refusal_naming_invisible(:mixture) }
  @notation = notation
}

// No name in a list can begin with #, since that line would be a comment, or refused.
fn Listing.next_crossing_name(self) -> Text { "#{@entries.size + 1}" }

fn Listing.add_parts(edit self, parts: [Part]) {
  for Part { line, shape } in parts {
    match shape {
      :crossing(numbers) => {
        ends = numbers.map(number => @numbered_strand(number))
        @entries.push(Entry { line, name: @next_crossing_name(), ends, top: 1 })
      }
      :ring(number) => {
        strand = @numbered_strand(number)
        @plain_rings.push(PlainRing { line, strand })
      }
    }
  }
}

// Records a strand's number, and returns its name. A braid's numbers aren't the writer's, so their
// names have a space, which keeps them apart from any plain ring's.
fn Listing.numbered_strand(edit self, number: Int) -> Text {
  name: Text = if @notation is :braid { "braid {number}" } else { "{number}" }
  @numbers[name] = number
  name
}

fn parse_entry(line: Line, name: Str) -> Entry {
  claim if succeeds {
    result.name == name and has_ends_of(result, line.body().word_list())
  }

  words = line.body().words().list()
  if words.size != 4 {
    fail line.refusal_naming_invisible(:not_four_ends(words.size))
  }

  ends = words.map(word => parse_name(line, word.trim_suffix("*")))
  starred = words.map(word => word.ends_with("*"))
  top = match (starred[0] or starred[2], starred[1] or starred[3]) {
    (true, false) => 0
    (false, true) => 1
    (false, false) => fail line.refusal_naming_invisible(:no_top)
    (true, true) => fail line.refusal(:two_tops)
  }

  Entry { line: line.number, name, ends, top }
}

// The ends are the words in order, less their stars, and just the top rope has any.
spec fn has_ends_of(entry: Entry, words: [List<u8>]) -> Bool {
  words.size == 4
    and (every slot in 0..4 {
      words[slot] == entry.ends[slot].bytes
        or (slot % 2 == entry.top and words[slot] == entry.ends[slot].bytes + ['*'])
    })
    and any slot in 0..4 { words[slot] != entry.ends[slot].bytes }
}

const not_in_names = ascii_set("*: \t")

fn parse_name(line: Line, word: Str) -> Text {
  if word.is_empty() or word.find_in(not_in_names) is not none {
    fail line.refusal_naming_invisible(:bad_name(word))
  }

  word
}
