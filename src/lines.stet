// Splits a list into lines, skips its comments, and tells what kind of line each of the rest is.
import unicode
import ./mistakes { BadLine, Mistake }

// This goes by what stands before the line's first colon. A crossing with no name has no colon.
pub type Kind = title | ring | code | braid | named_crossing | unnamed_crossing

// `spaced` is the line with only plain spaces, except in the words of a title.
pub type Line { pub readonly number: Int, pub readonly kind: Kind, spaced: Text, colon: Size? }

pub fn Line.text(self) -> Str { @spaced.trim() }

// What stands before the colon, which is nothing if there's no colon.
pub fn Line.head(self) -> Str {
  at = @colon else return ""
  @spaced[..at].trim()
}

// What follows the colon, which is the whole line if there's no colon.
pub fn Line.body(self) -> Str {
  at = @colon else return @text()
  @spaced[at + 1..].trim()
}

pub fn Line.refusal(self, mistake: Mistake) -> BadLine { BadLine { line: @number, mistake } }

// For a line that may not be what it looks like, as when something invisible spoils `braid:` and
// it's taken for a crossing's name.
pub fn Line.refusal_naming_invisible(self, mistake: Mistake) -> BadLine {
  culprit = @text().chars.first_where(c => unicode.is_default_ignorable(c))
  BadLine { line: @number, mistake, culprit }
}

// Hands out one line at a time, so that a list is refused for its earliest mistake.
pub type Source { written: List<Str>, done: Size = 0 }

const byte_order_mark = "\u{feff}"

pub fn Source.new(list: Str) -> Source {
  Source { written: list.trim_prefix(byte_order_mark).lines() }
}

// Returns the next line that isn't blank or a comment, or none at the end of the list.
pub fn Source.next_line(edit self) -> Line? {
  while @done < @written.size {
    line = Line(@done + 1, @written[@done])
    @done += 1
    if is_crossing_number(line.head()) { fail line.refusal(:crossing_or_comment) }
    if is_blank_or_comment(line.text()) { continue }
    refuse_if_unprintable(line)
    return line
  }

  none
}

fn Line.new(number: Int, written: Str) -> Line {
  (head, body) = written.cut(':')
  var spaced = ""
  spaced.reserve(written.size)
  add_with_plain_spaces(edit spaced, head)
  words = body else return Line { number, kind: :unnamed_crossing, spaced, colon: none }
  (kind, colon) = (kind_of(spaced.trim()), spaced.size)
  spaced.push(':')
  if kind is :title { spaced.add(words) } else { add_with_plain_spaces(edit spaced, words) }
  Line { number, kind, spaced, colon }
}

table kind_of(head: Str) -> Kind {
  "title" => :title
  "ring"  => :ring
  "pd"    => :code
  "braid" => :braid
  else    => :named_crossing
}

// Turns each of Unicode's spaces into a plain one.
fn add_with_plain_spaces(edit spaced: Text, text: Str) {
  if text.is_ascii() { return spaced.add(text) }
  for c in text.chars {
    spaced.push_char(if unicode.category(c) is :space_separator { ' ' } else { c })
  }
}

// The pictures give crossings names such as #4, so a line that begins `#4:` may be meant as one.
fn is_crossing_number(head: Str) -> Bool {
  digits = head.strip_prefix("#") else return false
  not digits.is_empty() and digits.bytes.all(byte => byte.is_digit())
}

// What an editor would show on a new line isn't part of a comment, so it's never skipped unread.
fn is_blank_or_comment(text: Str) -> Bool {
  text.is_empty() or (text.starts_with("#") and not has_line_break(text))
}

fn has_line_break(text: Str) -> Bool {
  text.find_in(ascii_line_breaks) is not none
    or (not text.is_ascii() and text.chars.any(c => other_line_breaks.has(c)))
}

const ascii_line_breaks = ascii_set("\r\u{b}\u{c}")  // CR, vertical tab and form feed

const other_line_breaks: List<Char> = [
  '\u{85}',    // next line
  '\u{2028}',  // line separator
  '\u{2029}',  // paragraph separator
]

fn refuse_if_unprintable(line: Line) {
  first = line.text().chars.first_where(c => is_unprintable(c)) else return
  culprit = if mistakes.is_outside_ascii(first) { some(first) } else { none }
  fail BadLine { line: line.number, mistake: :unprintable, culprit }
}

// Names and titles end up in XML, which can't hold control characters, U+FFFE or U+FFFF.
fn is_unprintable(c: Char) -> Bool {
  (c.is_unsafe_to_print() and c != '\t') or Int(c) is 0xfffe | 0xffff
}
