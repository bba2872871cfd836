import unicode
import ./mistakes { BadLine }
import ./samples { refusal_of }

test "reads a title, crossings and plain rings, and skips comments" {
  expect parse("\u{feff}# A note\r\ntitle: 3_1 # 4_1: a sum\n\n A : a b* c d*\ne*\tf g h\nring: z")
    == Listing {
      title: "3_1 # 4_1: a sum",
      entries: [
        Entry { line: 4, name: "A", ends: ["a", "b", "c", "d"], top: 1 },
        Entry { line: 5, name: "#2", ends: ["e", "f", "g", "h"], top: 0 },
      ],
      plain_rings: [PlainRing { line: 6, strand: "z" }],
    }
}

test "a star on either end puts that strand on top" {
  expect parse(each("a* b c d", "a b c* d", "a* b c* d")).entries[0].top == 0
  expect parse(each("a b* c d", "a b c d*", "a b* c d*")).entries[0].top == 1
}

test "names the line and the mistake" {
  expect refusal_of("\na b* c") == BadLine { line: 2, mistake: :not_four_ends(3) }
  expect refusal_of("a b* c d e") == BadLine { line: 1, mistake: :not_four_ends(5) }
  expect refusal_of("a b c d") == BadLine { line: 1, mistake: :no_top }
  expect refusal_of("a* b* c d") == BadLine { line: 1, mistake: :two_tops }
  expect refusal_of("a *b c d") == BadLine { line: 1, mistake: :bad_name("*b") }
  expect refusal_of("a * c d") == BadLine { line: 1, mistake: :bad_name("") }
  expect refusal_of("A B: a b* c d") == BadLine { line: 1, mistake: :bad_name("A B") }
  expect refusal_of("ring: a b") == BadLine { line: 1, mistake: :ring_needs_one_name }
  expect refusal_of("title: a\ntitle: b") == BadLine { line: 2, mistake: :second_title }
  expect refusal_of("title: a\u{1}") == BadLine { line: 1, mistake: :unprintable }
  expect refusal_of("ring: \u{ffff}")
    == BadLine { line: 1, mistake: :unprintable, culprit: '\u{ffff}' }

  expect refusal_of("A: a b* c d\nA: a b* c d")
    == BadLine { line: 2, mistake: :repeated_crossing("A") }
}

test "a comment can't hide the line after a lone CR" {
  expect refusal_of("ring: a\n# And another\rring: b\n")
    == BadLine { line: 2, mistake: :unprintable }
}

test "a CR or a form feed at either end of a line is ignored" {
  stray = each("\r", "\u{c}")
  expect parse("{stray}# A note{stray}\r\n{stray}title: T{stray}\r\n{stray}ring: a{stray}")
    == parse("# A note\ntitle: T\nring: a")
}

test "whatever ends a line in an editor, the list is read in full or refused" {
  lines = [
    "# One", "ring: a", "title: Two", "b b* c c", "  # Three", "ring: d", "# Four", "ring: e",
  ]
  at = each(1..lines.size)
  ending = each("\n", "\r\n", "\r", "\u{b}", "\u{c}", "\u{85}", "\u{2028}", "\u{2029}")
  found = parse(lines[..at].join("\n") + ending + lines[at..].join("\n")) catch bad {
    culprit = if ending.is_ascii() { none } else { ending.chars.first() }
    expect bad == BadLine { line: at, mistake: :unprintable, culprit }
    expect not ending.ends_with("\n")
    return
  }

  expect found == parse(lines.join("\n"))
}

test "a list has crossing lines, one code or one braid" {
  lines = ["a b* c d", "A: e f* g h", "pd: X[1,3,2,4]", "pd: Loop[7]", "braid: 1 1"]
  (first, second) = (each(0..lines.size), each(0..lines.size))
  if first < 2 and second < 2 { return }
  expect refusal_of("{lines[first]}\nring: z\n{lines[second]}")
    == BadLine { line: 3, mistake: :mixture }
}

test "a code ends with the line on which its brackets are closed" {
  expect refusal_of("pd: X[1,3,2,4],\nX[3,1,4,2]") == BadLine { line: 2, mistake: :mixture }
}

// One list in each notation, by lines.
const lists: List<List<Text>> = [
  ["title: T", "A: a c* b d*", "c a* d b*", "ring: z"],
  ["pd: PD[X[1,3,", "2,4],", "X[3,1,4,2]]", "ring: z"],
  ["title: T", "braid: 1 1"],
]

fn with_line(lines: [Text], at: Int, line: Str) -> Text {
  (lines[..at] + [copy line] + lines[at..]).join("\n")
}

test "a line that begins with #, digits and a colon is refused, wherever it is" {
  (before, between) = (each("", " ", "\t  "), each("", " ", " \t"))
  number = each("0", "4", "007", "1234567890".repeat(3))
  line = "{before}#{number}{between}:{each("", " p r* q s*", "a: note")}"
  for lines in lists {
    for at in 0..=lines.size {
      expect refusal_of(with_line(lines, at, line))
        == BadLine { line: at + 1, mistake: :crossing_or_comment }
    }
  }
}

test "any other line that begins with # is skipped, wherever it is" {
  comment = each(
    "#",
    "#:",
    "# :",
    "#4",
    "# 4:",
    "#\t4:",
    "##4:",
    "#4a:",
    "#a4:",
    "#4 4:",
    "#-4:",
    "#+4:",
    "#4.0:",
    "#4;",
    "#٤:",
    "#4 and #5:",
    "#D: #4:",
  )
  for lines in lists {
    for at in 0..=lines.size {
      expect parse(with_line(lines, at, " {comment} p r* q s*")) == parse(with_line(lines, at, ""))
    }
  }
}

// Unicode's category Zs.
const spaces = " \u{a0}\u{1680}\u{2000}\u{2001}\u{2002}\u{2003}\u{2004}\u{2005}\u{2006}\u{2007}"
  + "\u{2008}\u{2009}\u{200a}\u{202f}\u{205f}\u{3000}"

test "any space, put anywhere outside a title, does what a plain one does" {
  space = each(spaces.char_list())
  list = each(
    "# Note\n\nA: a c* b d*\r\nc a* d b*\nring: z",
    "pd: PD[X[10,3,\n\n# Note\n2,4], Loop[7]]\n",
    "braid: [1, -12 3]",
    "ring: z\n#4: p r* q s*",
    "pd: [\ntitle: a b",
  )
  for at in 0..=list.size {
    if list[..at].contains("title:") { break }
    spaced = "{list[..at]}{space}{list[at..]}"
    expected = parse("{list[..at]} {list[at..]}") catch bad {
      expect refusal_of(spaced) == bad
      continue
    }

    expect parse(spaced) == expected
  }
}

test "a title keeps every space but the plain ones at its ends" {
  space = each(spaces.char_list()[1..])
  title = "{space}a{space}b:{space}"
  expect parse("{space}title{space}: {title} \r\n").title == title
  expect parse("title:{space}").title == "{space}"
  expect refusal_of("title: a\r{space}") == BadLine { line: 1, mistake: :unprintable }
}

// The numbers of the characters that a list's refusal names.
fn named_characters(text: Str) -> List<Text> {
  bad = refusal_of(text) else panic("the list is refused")
  bad.message().words().filter(word => word.starts_with("U+")).map(word => copy word)
}

// A code and two braids, cut after the colon. A typeset minus is no fault in a braid.
const pasted: List<(Text, Text)> = [
  ("pd:", " PD[X[10,3,\n2,4], Loop[7]]"),
  ("braid:", " [−1, 12 −3]"),
  ("braid:", " −1 2"),
]

test "a character outside ASCII is named by its number, anywhere in a code or a braid" {
  (odd, number) = each(
    ("\u{85}", "U+0085"),
    ("\u{ad}", "U+00AD"),
    ("é", "U+00E9"),
    ("٤", "U+0664"),
    ("\u{200b}", "U+200B"),
    ("\u{200e}", "U+200E"),
    ("–", "U+2013"),
    ("\u{2028}", "U+2028"),
    ("\u{feff}", "U+FEFF"),
    ("，", "U+FF0C"),
    ("］", "U+FF3D"),
    ("\u{ffff}", "U+FFFF"),
    ("𝟏", "U+1D7CF"),
  )
  (head, rest) = each(pasted)
  for (at, _) in unicode.char_indices(rest + " ") {
    expect named_characters("{head}{rest[..at]}{odd}{rest[at..]}") == [number]
  }
}

test "a character that can't be seen is named before and after a code or a braid too" {
  (odd, number) = each(("\u{200b}", "U+200B"), ("\u{200e}", "U+200E"), ("\u{feff}", "U+FEFF"))
  (head, rest) = each(pasted)
  for at in 0..head.size {
    expect named_characters("\n{head[..at]}{odd}{head[at..]}{rest}") == [number]
  }

  expect named_characters("\n{odd}\n{head}{rest}") == [number]
  expect named_characters("{head}{rest}\n{odd}") == [number]
}

test "a character is named only if it's at fault" {
  expect named_characters(each("pd: X[1,−3,2,4]", "braid: 1−2")) == ["U+2212"]
  expect named_characters("title: é\u{200d}\u{200e}") == ["U+200E"]
  list = each(
    "braid: −100",
    "braid: [−1",
    "braid: 1 \u{1}",
    "pd: X[1,a,2,4]",
    "α β* γ",
    "title: a\ntitle: \u{200d}",
  )
  expect named_characters(list).is_empty()
}

test "a typeset minus is at fault in a refused braid only where no number could begin" {
  expect named_characters(each("braid:−100", "braid: 0,−1", "braid: 1 (−2", "braid: 1:−2"))
    .is_empty()
  expect named_characters(each("braid: −−1", "braid: 1]−2", "braid: 0 2−")) == ["U+2212"]
}

test "a title's spaces are kept even inside a code, where they're at fault" {
  expect named_characters("pd: [\ntitle:\u{a0}a") == ["U+00A0"]
}
