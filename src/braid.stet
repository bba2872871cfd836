// Reads a braid, and joins its top to its bottom.
import ./brackets
import ./lines { Line }
import ./mistakes { BadLine, Mistake }
import ./pd { Part, highest_letter }

// n crosses the ropes in places n and n + 1 with the one from the left on top, and -n with the
// other.
type Letter = Int where it != 0 and -highest_letter <= it <= highest_letter

const separators = ascii_set(", \t")

// Reads a `braid:` line, as the parts of a PD code.
pub fn read(line: Line) -> List<Part> { closure(parse(line), line.number) }

fn parse(line: Line) -> List<Letter> {
  inside = without_brackets(line.body())
  if inside.find_in(brackets.all) is not none { fail refusal(line, :bad_braid_brackets) }
  words = inside.split_in(separators).filter(word => not word.is_empty())
  if words.is_empty() { fail refusal(line, :empty_braid) }
  if inside.starts_with(",") or inside.ends_with(",") { fail refusal(line, :stray_comma) }
  words.map(word => parse_letter(word) else fail refusal(line, :bad_letter(word)))
}

fn without_brackets(text: Str) -> Str {
  is_enclosed = text.bytes is [first, .., last] and brackets.closing_for(first) == last
  if is_enclosed { text[1..text.size - 1].trim() } else { text }
}

// A braid that's copied from a typeset page has a true minus sign.
fn parse_letter(word: Str) -> Letter? { Letter.of(try word.replace("−", "-").to_int()) }

// Whatever the mistake, it may come from a character outside ASCII, such as a wide bracket. A
// typeset minus is at fault only where no number could begin.
fn refusal(line: Line, mistake: Mistake) -> BadLine {
  var may_begin_number = true
  for c in line.body().chars {
    is_sign = may_begin_number and c == '−'
    if mistakes.is_outside_ascii(c) and not is_sign {
      return BadLine { line: line.number, mistake, culprit: c }
    }

    may_begin_number = c is ' ' | '\t' | ',' | ':' | '(' | '[' | '{'
  }

  line.refusal(mistake)
}

// The closed braid, as the parts of a PD code.
//
// The strand at the bottom of each place has that place's number, and the rest have higher ones. So
// a code's rules number the rings by their leftmost places, and run every one of them upward, since
// the first crossing that lists a bottom strand is the one that it rises into.
fn closure(word: [Letter], line: Int) -> List<Part> {
  places = 1 + (word.map(letter => letter.abs()).max() else panic("a braid isn't empty"))
  var topmost = List<Int?>.filled(places + 1, none)
  for at, letter in word {
    topmost[letter.abs()] = at
    topmost[letter.abs() + 1] = at
  }

  var parts = List<Part>(), rising = List<Int>.filled_by(places + 1, place => place)
  for at, letter in word {
    (left, right) = (letter.abs(), letter.abs() + 1)
    (low_left, low_right) = (rising[left], rising[right])
    rising[left] = if topmost[left] == at { left } else { places + 2 * at + 1 }
    rising[right] = if topmost[right] == at { right } else { places + 2 * at + 2 }
    strands = if letter > 0 {
      [low_right, rising[right], rising[left], low_left]
    } else {
      [low_left, low_right, rising[right], rising[left]]
    }

    parts.push(Part { line, shape: :crossing(strands) })
  }

  for place in 1..=places {
    if topmost[place] is none { parts.push(Part { line, shape: :ring(place) }) }
  }

  parts
}
