// Reads the lines of a crossing list, without asking how they connect.
import unicode
import ./braid
import ./lines { Line }
import ./mistakes { BadLine }
import ./pd { Part }
import ./pd_reader

// `ends` names the strands counterclockwise. The top rope has the ends `top` and `top + 2`.
pub data Entry { line: Int, name: Text, ends: List<Text>, top: Int }
  where ends.size == 4 and 0 <= top <= 1

pub data PlainRing { line: Int, strand: Text }

pub type Notation = crossing_lines | code | braid

pub data Listing {
  notation: Notation = :crossing_lines,
  title: Text? = none,
  entries: List<Entry> = [],
  plain_rings: List<PlainRing> = [],
  numbers: Map<Text, Int> = Map(),  // of the strands in a code or a braid
}

pub fn parse(text: Str) -> Listing {
  var listing = Listing {}, names = Set<Text>(), code: pd_reader.Reader? = none
  for index, line in text.trim_prefix("\u{feff}").lines() {
    spaced = with_plain_spaces(line)
    content = spaced.trim()
    if begins_like_crossing_number(content) {
      fail BadLine { line: index + 1, mistake: :crossing_or_comment }
    }

    if content.is_empty() or is_comment(content) { continue }
    listing.add_line(Line { number: index + 1, text: content }, edit names, edit code)
    if code is some(closed) and not closed.is_open() {
      listing.add_parts(closed.finish())
      code = none
    }
  }

  if code is some(unclosed) { fail unclosed.never_closed() }
  listing
}

// Turns each of Unicode's spaces into a plain one, except in the words of a title.
fn with_plain_spaces(line: Str) -> Text {
  if line.is_ascii() { return line }
  var plain = ""
  for c in line.chars {
    plain.push_char(if unicode.category(c) is :space_separator { ' ' } else { c })
  }

  head = plain.cut(':').0
  if head.trim() == "title" and line.cut(':').1 is some(words) { return "{head}:{words}" }
  plain
}

// The pictures give crossings names such as #4, so a line that begins `#4:` may be meant as one.
fn begins_like_crossing_number(content: Str) -> Bool {
  (head, some(_)) = content.cut(':') else return false
  digits = head.trim_end().strip_prefix("#") else return false
  not digits.is_empty() and digits.bytes.all(byte => byte.is_digit())
}

// What an editor would show on a new line isn't part of a comment, so it's never skipped unread.
fn is_comment(content: Str) -> Bool {
  content.starts_with("#")
    and not content.chars.any(c => Int(c) is 0x0b..=0x0d | 0x85 | 0x2028 | 0x2029)
}

// `code` is the PD code that's being read, if one has begun and hasn't ended.
fn Listing.add_line(
  edit self,
  line: Line,
  edit crossing_names: Set<Text>,
  edit code: pd_reader.Reader?,
) {
  line.refuse_if_unprintable()
  if edit code is some(reader) { return reader.add_line(line.number, line.text) }
  (head, some(rest)) = line.text.cut(':') else {
    @use_notation(line, :crossing_lines)
    @entries.push(parse_entry(line, @next_crossing_name(), line.text))
    return
  }

  name = parse_name(line, head.trim())
  if name == "title" {
    if @title is not none { fail line.refusal(:second_title) }
    @title = rest.trim()
  } else if name == "ring" {
    [strand] = rest.words().list() else fail line.refusal(:ring_needs_one_name)
    @plain_rings.push(PlainRing { line: line.number, strand: parse_name(line, strand) })
  } else if name == "pd" {
    @use_notation(line, :code)
    var reader = pd_reader.Reader(line.number)
    reader.add_line(line.number, rest)
    code = reader
  } else if name == "braid" {
    @use_notation(line, :braid)
    @add_parts(braid.closure(braid.parse(line.number, rest), line.number))
  } else {
    @use_notation(line, :crossing_lines)
    if crossing_names.has(name) { fail line.refusal(:repeated_crossing(name)) }
    crossing_names.add(name)
    @entries.push(parse_entry(line, name, rest))
  }
}

// Only a crossing's line may follow others of its kind.
fn Listing.use_notation(edit self, line: Line, notation: Notation) {
  is_mixture = @notation is not :crossing_lines
    or (notation is not :crossing_lines and not @entries.is_empty())
  if is_mixture { fail line.refusal_naming_invisible(:mixture) }
  @notation = notation
}

// No name in a list can begin with #, since that line would be a comment, or refused.
fn Listing.next_crossing_name(self) -> Text { "#{@entries.size + 1}" }

fn Listing.add_parts(edit self, parts: [Part]) {
  for Part { line, shape } in parts {
    match shape {
      :crossing(numbers) => {
        ends = numbers.map(number => @numbered_strand(number))
        @entries.push(Entry { line, name: @next_crossing_name(), ends, top: 1 })
      }
      :ring(number) => {
        strand = @numbered_strand(number)
        @plain_rings.push(PlainRing { line, strand })
      }
    }
  }
}

// Records a strand's number, and returns its name. A braid's numbers aren't the writer's, so their
// names have a space, which keeps them apart from any plain ring's.
fn Listing.numbered_strand(edit self, number: Int) -> Text {
  name: Text = if @notation is :braid { "braid {number}" } else { "{number}" }
  @numbers[name] = number
  name
}

fn parse_entry(line: Line, name: Str, text: Str) -> Entry {
  claim if succeeds {
    result.name == name and has_ends_of(result, text.word_list())
  }

  words = text.words().list()
  if words.size != 4 {
    fail line.refusal_naming_invisible(:not_four_ends(words.size))
  }

  ends = words.map(word => parse_name(line, word.trim_suffix("*")))
  starred = words.map(word => word.ends_with("*"))
  top = match (starred[0] or starred[2], starred[1] or starred[3]) {
    (true, false) => 0
    (false, true) => 1
    (false, false) => fail line.refusal_naming_invisible(:no_top)
    (true, true) => fail line.refusal(:two_tops)
  }

  Entry { line: line.number, name, ends, top }
}

// The ends are the words in order, less their stars, and just the top rope has any.
spec fn has_ends_of(entry: Entry, words: [List<u8>]) -> Bool {
  words.size == 4
    and (every slot in 0..4 {
      words[slot] == entry.ends[slot].bytes
        or (slot % 2 == entry.top and words[slot] == entry.ends[slot].bytes + ['*'])
    })
    and any slot in 0..4 { words[slot] != entry.ends[slot].bytes }
}

const not_in_names = ascii_set("*: \t")

fn parse_name(line: Line, word: Str) -> Text {
  if word.is_empty() or word.find_in(not_in_names) is not none {
    fail line.refusal_naming_invisible(:bad_name(word))
  }

  word
}
