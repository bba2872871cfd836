// Reads the lines of a crossing list, without asking how they connect.
import unicode
import ./braid
import ./pd { Part }
import ./pd_reader

// `ends` names the strands counterclockwise. The top rope has the ends `top` and `top + 2`.
pub data Entry { line: Int, name: Text, ends: List<Text>, top: Int }
  where ends.size == 4 and 0 <= top <= 1

pub data PlainRing { line: Int, strand: Text }

pub type Notation = crossing_lines | code | braid

pub data Listing {
  notation: Notation = :crossing_lines,
  title: Text? = none,
  entries: List<Entry> = [],
  plain_rings: List<PlainRing> = [],
  numbers: Map<Text, Int> = Map(),  // of the strands in a code or a braid
}

pub type Mistake =
  | unprintable
  | crossing_or_comment
  | bad_name(Text)
  | second_title
  | ring_needs_one_name
  | not_four_ends(Int)
  | no_top
  | two_tops
  | repeated_crossing(Text)
  | loose_end(Text)
  | overused_strand(Text)
  | ring_name_taken(Text)
  | two_directions(Text, Text)
  | mixture
  | bad_code(pd_reader.Flaw, Int)  // and the line on which the code begins
  | bad_braid(braid.Flaw)
  | with_culprit(Mistake, Char)  // a character outside ASCII that the mistake may come from

pub data BadLine { line: Int, mistake: Mistake }

pub fn BadLine.message(self) -> Text { "line {@line}: {@mistake.reason(@line)}" }

fn Mistake.reason(self, line: Int) -> Text {
  match self {
    :unprintable => "this has a character that can't be printed"
    :crossing_or_comment =>
      "this could be a crossing or a comment. Drop the # for a crossing, or put a space after it "
        + "for a comment"
    :bad_name(name) => "'{name}' isn't a name, which is one word with no * or : in it"
    :second_title => "the list already has a title"
    :ring_needs_one_name => "a plain ring has one name, as in 'ring: a'"
    :not_four_ends(count) => "a crossing has 4 strand ends, but this has {count}"
    :no_top => "put a * after an end of the strand on top, as in 'a b* c d*'"
    :two_tops => "only one strand can be on top, so starred ends must be opposite each other"
    :repeated_crossing(name) => "there's already a crossing named '{name}'"
    :loose_end(strand) => "strand '{strand}' has only one end in the list, and needs two"
    :overused_strand(strand) => "strand '{strand}' already has both of its ends"
    :ring_name_taken(strand) => "a plain ring needs a name of its own, but '{strand}' is in use"
    :two_directions(one, other) =>
      "the underpasses at {one} and {other} disagree about their ring's direction"
    :mixture => "a list has crossing lines, one PD code or one braid, and can't mix them"
    :bad_code(flaw, first_line) if first_line == line => flaw.message()
    :bad_code(flaw, first_line) => "{flaw.message()} (it begins on line {first_line})"
    :bad_braid(flaw) => flaw.message()
    :with_culprit(mistake, culprit) =>
      "{mistake.reason(line)}. This line has the character U+{Int(culprit).hex(4).upper_ascii()}"
  }
}

pub fn parse(text: Str) -> Listing {
  var listing = Listing {}, names = Set<Text>(), code: pd_reader.Reader? = none
  for index, line in text.trim_prefix("\u{feff}").lines() {
    spaced = with_plain_spaces(line)
    content = spaced.trim()
    if begins_like_crossing_number(content) {
      fail BadLine { line: index + 1, mistake: :crossing_or_comment }
    }

    if content.is_empty() or is_comment(content) { continue }
    listing.add_line(index + 1, content, edit names, edit code) catch Mistake(mistake) {
      fail BadLine { line: index + 1, mistake: mistake.with_any_culprit(content) }
    }

    if code is some(closed) and not closed.is_open() {
      listing.add_parts(closed.finish())
      code = none
    }
  }

  if code is some(unclosed) { fail unclosed.never_closed() }
  listing
}

fn Mistake.with_any_culprit(self, content: Str) -> Mistake {
  suspects = match self {
    :unprintable => copy content.char_list().filter(c => is_unprintable(c)).first_items(1)
    :bad_code(:stray(word), _) => word.char_list()
    :bad_braid(_) => braid.without_signs(content).char_list()

    // A code or a braid is taken for a crossing's line if something invisible spoils its keyword.
    :mixture | :bad_name(_) | :not_four_ends(_) | :no_top =>
      content.char_list().filter(c => unicode.is_default_ignorable(c))
    else => []
  }

  culprit = suspects.first_where(c => Int(c) > 0x7f) else return self
  :with_culprit(self, culprit)
}

// Turns each of Unicode's spaces into a plain one, except in the words of a title.
fn with_plain_spaces(line: Str) -> Text {
  if line.is_ascii() { return line }
  var plain = ""
  for c in line.chars {
    plain.push_char(if unicode.category(c) is :space_separator { ' ' } else { c })
  }

  head = plain.cut(':').0
  if head.trim() == "title" and line.cut(':').1 is some(words) { return "{head}:{words}" }
  plain
}

// The pictures give crossings names such as #4, so a line that begins `#4:` may be meant as one.
fn begins_like_crossing_number(content: Str) -> Bool {
  (head, some(_)) = content.cut(':') else return false
  digits = head.trim_end().strip_prefix("#") else return false
  not digits.is_empty() and digits.bytes.all(byte => byte.is_digit())
}

// What an editor would show on a new line isn't part of a comment, so it's never skipped unread.
fn is_comment(content: Str) -> Bool {
  content.starts_with("#")
    and not content.chars.any(c => Int(c) is 0x0b..=0x0d | 0x85 | 0x2028 | 0x2029)
}

// `code` is the PD code that's being read, if one has begun and hasn't ended.
fn Listing.add_line(
  edit self,
  line: Int,
  content: Str,
  edit crossing_names: Set<Text>,
  edit code: pd_reader.Reader?,
) {
  if content.chars.any(c => is_unprintable(c)) { fail Mistake.unprintable }
  if edit code is some(reader) { return reader.add_line(line, content) }
  (head, some(rest)) = content.cut(':') else {
    @use_notation(:crossing_lines)
    @entries.push(parse_entry(line, @next_crossing_name(), content))
    return
  }

  name = parse_name(head.trim())
  if name == "title" {
    if @title is not none { fail Mistake.second_title }
    @title = rest.trim()
  } else if name == "ring" {
    [strand] = rest.words().list() else fail Mistake.ring_needs_one_name
    @plain_rings.push(PlainRing { line, strand: parse_name(strand) })
  } else if name == "pd" {
    @use_notation(:code)
    var reader = pd_reader.Reader(line)
    reader.add_line(line, rest)
    code = reader
  } else if name == "braid" {
    @use_notation(:braid)
    word = braid.parse(rest) catch flaw { fail Mistake.bad_braid(flaw) }
    @add_parts(braid.closure(word, line))
  } else {
    @use_notation(:crossing_lines)
    if crossing_names.has(name) { fail Mistake.repeated_crossing(name) }
    crossing_names.add(name)
    @entries.push(parse_entry(line, name, rest))
  }
}

// Only a crossing's line may follow others of its kind.
fn Listing.use_notation(edit self, notation: Notation) {
  if @notation is not :crossing_lines { fail Mistake.mixture }
  if notation is not :crossing_lines and not @entries.is_empty() { fail Mistake.mixture }
  @notation = notation
}

// No name in a list can begin with #, since that line would be a comment, or refused.
fn Listing.next_crossing_name(self) -> Text { "#{@entries.size + 1}" }

fn Listing.add_parts(edit self, parts: [Part]) {
  for Part { line, shape } in parts {
    match shape {
      :crossing(numbers) => {
        ends = numbers.map(number => @numbered_strand(number))
        @entries.push(Entry { line, name: @next_crossing_name(), ends, top: 1 })
      }
      :ring(number) => {
        strand = @numbered_strand(number)
        @plain_rings.push(PlainRing { line, strand })
      }
    }
  }
}

// Records a strand's number, and returns its name. A braid's numbers aren't the writer's, so their
// names have a space, which keeps them apart from any plain ring's.
fn Listing.numbered_strand(edit self, number: Int) -> Text {
  name: Text = if @notation is :braid { "braid {number}" } else { "{number}" }
  @numbers[name] = number
  name
}

fn parse_entry(line: Int, name: Str, text: Str) -> Entry {
  claim if succeeds {
    result.name == name and has_ends_of(result, text.word_list())
  }

  words = text.words().list()
  if words.size != 4 { fail Mistake.not_four_ends(words.size) }
  ends = words.map(word => parse_name(word.trim_suffix("*")))
  starred = words.map(word => word.ends_with("*"))
  top = match (starred[0] or starred[2], starred[1] or starred[3]) {
    (true, false) => 0
    (false, true) => 1
    (false, false) => fail Mistake.no_top
    (true, true) => fail Mistake.two_tops
  }

  Entry { line, name, ends, top }
}

// The ends are the words in order, less their stars, and just the top rope has any.
spec fn has_ends_of(entry: Entry, words: [List<u8>]) -> Bool {
  words.size == 4
    and (every slot in 0..4 {
      words[slot] == entry.ends[slot].bytes
        or (slot % 2 == entry.top and words[slot] == entry.ends[slot].bytes + ['*'])
    })
    and any slot in 0..4 { words[slot] != entry.ends[slot].bytes }
}

const not_in_names = ascii_set("*: \t")

fn parse_name(word: Str) -> Text {
  if word.is_empty() or word.find_in(not_in_names) is not none { fail Mistake.bad_name(word) }
  word
}

// Names and titles end up in XML, which can't hold control characters, U+FFFE or U+FFFF.
fn is_unprintable(c: Char) -> Bool {
  (c.is_unsafe_to_print() and c != '\t') or Int(c) is 0xfffe | 0xffff
}
