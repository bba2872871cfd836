// A line of a list, and the ways to refuse it.
import unicode
import ./mistakes { BadLine, Mistake }

pub data Line { number: Int, text: Text }

pub fn Line.refusal(self, mistake: Mistake) -> BadLine { BadLine { line: @number, mistake } }

// For a line that may not be what it looks like, as when something invisible spoils `braid:` and
// it's taken for a crossing's name.
pub fn Line.refusal_naming_invisible(self, mistake: Mistake) -> BadLine {
  culprit = @text.chars.first_where(c => unicode.is_default_ignorable(c))
  BadLine { line: @number, mistake, culprit }
}

pub fn Line.refuse_if_unprintable(self) {
  first = @text.chars.first_where(c => is_unprintable(c)) else return
  culprit = if mistakes.is_outside_ascii(first) { some(first) } else { none }
  fail BadLine { line: @number, mistake: :unprintable, culprit }
}

// Names and titles end up in XML, which can't hold control characters, U+FFFE or U+FFFF.
fn is_unprintable(c: Char) -> Bool {
  (c.is_unsafe_to_print() and c != '\t') or Int(c) is 0xfffe | 0xffff
}
