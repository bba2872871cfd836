// Every reason to refuse a line of a list, and the words for it.
import ./pd { highest_letter, highest_strand }

// All that reads a list or follows its strands fails with this.
pub data BadLine {
  line: Int,
  mistake: Mistake,
  code_start: Int? = none,  // the line on which its PD code begins, if that's an earlier one
  culprit: Char? = none,    // a character outside ASCII that the mistake may come from
}

pub type Mistake =
  // In any notation
  | unprintable
  | crossing_or_comment
  | bad_name(Text)
  | second_title
  | ring_needs_one_name
  | mixture
  // In a crossing's line
  | not_four_ends(Int)
  | no_top
  | two_tops
  | repeated_crossing(Text)
  // In a PD code
  | empty_code
  | stray_word(Text)
  | number_too_high(Text)
  | unmatched_bracket
  | unclosed_bracket
  | bad_crossing
  | bad_loop
  // In a braid
  | empty_braid
  | bad_letter(Text)
  | stray_comma
  | bad_braid_brackets
  // In the way that the strands join
  | loose_end(Text)
  | overused_strand(Text)
  | ring_name_taken(Text)
  | two_directions(Text, Text)

pub fn BadLine.message(self) -> Text {
  var message = "line {@line}: {@mistake.reason()}"
  if @code_start is some(start) { message.add(" (it begins on line {start})") }
  if @culprit is some(c) {
    message.add(". This line has the character U+{Int(c).hex(4).upper_ascii()}")
  }

  message
}

fn Mistake.reason(self) -> Text {
  match self {
    :unprintable => "this has a character that can't be printed"
    :crossing_or_comment =>
      "this could be a crossing or a comment. Drop the # for a crossing, or put a space after it "
        + "for a comment"
    :bad_name(name) => "'{name}' isn't a name, which is one word with no * or : in it"
    :second_title => "the list already has a title"
    :ring_needs_one_name => "a plain ring has one name, as in 'ring: a'"
    :mixture => "a list has crossing lines, one PD code or one braid, and can't mix them"

    :not_four_ends(count) => "a crossing has 4 strand ends, but this has {count}"
    :no_top => "put a * after an end of the strand on top, as in 'a b* c d*'"
    :two_tops => "only one strand can be on top, so starred ends must be opposite each other"
    :repeated_crossing(name) => "there's already a crossing named '{name}'"

    :empty_code => "the PD code has no crossings or loops"
    :stray_word(word) => "'{word}' can't be part of a PD code"
    :number_too_high(digits) => "a strand's number is from 0 to {highest_strand}, but not {digits}"
    :unmatched_bracket => "a closing bracket has no opening one that matches it"
    :unclosed_bracket => "the PD code has a bracket that's never closed"
    :bad_crossing => "a crossing is four numbers in brackets, as in 'X[1,5,2,4]'"
    :bad_loop => "a loop has one number, as in 'Loop[7]'"

    :empty_braid => "the braid has no numbers"
    :bad_letter(word) =>
      "a braid has whole numbers from -{highest_letter} to {highest_letter}, never 0, "
        + "but not '{word}'"
    :stray_comma => "a braid's commas go between its numbers"
    :bad_braid_brackets => "a braid is on one line, and may be in one pair of matching brackets"

    :loose_end(strand) => "strand '{strand}' has only one end in the list, and needs two"
    :overused_strand(strand) => "strand '{strand}' already has both of its ends"
    :ring_name_taken(strand) => "a plain ring needs a name of its own, but '{strand}' is in use"
    :two_directions(one, other) =>
      "the underpasses at {one} and {other} disagree about their ring's direction"
  }
}

pub fn is_outside_ascii(c: Char) -> Bool { Int(c) > 0x7f }
