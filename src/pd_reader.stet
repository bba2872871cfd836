// Reads the crossings and loops of a PD code, which may take several lines.
import scan
import ./brackets
import ./lines { Line }
import ./mistakes { BadLine, Mistake }
import ./pd { Part, highest_strand }

// Reads the code that begins on a `pd:` line. While a bracket is open, it takes the next line too.
pub fn read(first: Line, edit source: lines.Source) -> List<Part> {
  var reader = Reader { first_line: first.number }
  reader.add_tokens(first.number, first.body())
  while not reader.awaited.is_empty() {
    line = source.next_line() else fail first.refusal(:unclosed_bracket)
    reader.add_tokens(line.number, line.text())
  }

  reader.parts()
}

type Token = open | close | comma | number(Int) | loop_word | label

// Each token comes with its line. `awaited` has the closing bracket for each one that's open.
type Reader { first_line: Int, tokens: List<(Token, Int)> = [], awaited: List<u8> = [] }

const digit_set = ascii_set("0123456789")
const separators = ascii_set("()[]\{}, \t")

fn Reader.add_tokens(edit self, line: Int, text: Str) {
  var scanner = scan.new(text)
  while scanner.skip_to_token() is some(first) {
    token = @next_token(line, edit scanner, first)
    @tokens.push((token, line))
  }
}

fn Reader.next_token(edit self, line: Int, edit scanner: scan.Scanner, first: u8) -> Token {
  if brackets.closing_for(first) is some(closing) {
    _ = scanner.next()
    @awaited.push(closing)
    return :open
  }

  if first is ')' | ']' | '}' {
    _ = scanner.next()
    if @awaited.pop() != first { fail @refusal(line, :unmatched_bracket) }
    return :close
  }

  if scanner.eat(",") { return :comma }
  if scanner.eat("Loop") { return :loop_word }
  if scanner.eat("PD") or scanner.eat("X") { return :label }
  if not first.is_digit() {
    word = scanner.eat_until_one_of(separators)
    culprit = word.chars.first_where(c => mistakes.is_outside_ascii(c))
    fail BadLine { ..@refusal(line, :stray_word(word)), culprit }
  }

  digits = scanner.eat_while(digit_set)
  number =
    digits.parse_digits_max(10, highest_strand) else fail @refusal(line, :number_too_high(digits))
  :number(number)
}

fn Reader.parts(self) -> List<Part> {
  tokens = @tokens.map(((token, _)) => token)
  var parts = List<Part>(), at = 0
  while at < tokens.size {
    line = @tokens[at].1
    match tokens[at..] {
      [
        :open,
        :number(a),
        :comma,
        :number(b),
        :comma,
        :number(c),
        :comma,
        :number(d),
        :close,
        ..,
      ] => {
        parts.push(Part { line, shape: :crossing([a, b, c, d]) })
        at += 9
      }
      [:loop_word, :open, :number(strand), :close, ..] => {
        parts.push(Part { line, shape: :ring(strand) })
        at += 4
      }
      [:loop_word, ..] => fail @refusal(line, :bad_loop)
      [:number(_), ..] => fail @refusal(line, :bad_crossing)
      [:open, ..] if is_innermost(tokens[at + 1..]) => fail @refusal(line, :bad_crossing)
      else => at += 1
    }
  }

  if parts.is_empty() { fail @refusal(@first_line, :empty_code) }
  parts
}

// Whether a pair of brackets has no others in it, going by what follows its opening one.
fn is_innermost(rest: [Token]) -> Bool {
  rest.first_where(token => token is :open | :close) is some(:close)
}

fn Reader.refusal(self, line: Int, mistake: Mistake) -> BadLine {
  BadLine { line, mistake, code_start: if line == @first_line { none } else { @first_line } }
}
