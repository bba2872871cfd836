// Compares the reading of codes and braids, and the printing of codes, with the model's.
import ./diagram { Diagram }
import ./mistakes { BadLine }
import ./model { Code, Link, Reading }
import ./pd_writer
import ./samples { Scribble, Sprout, diagram_of }
import ./shadow
import ./simplify

// Few places, so that the ropes meet often.
type Letter = Int where it != 0 and -5 <= it <= 5
type Word = List<Letter> where it.size > 0

fn braid_of(word: [Letter]) -> Reading { model.read_braid(word.map(letter => Int(letter))) }

fn expect_read(reading: Reading) {
  diagram = diagram_of(reading.text)
  expect Link.of(diagram) == reading.link
  expect diagram.rings.map(ring => match ring.lowest {
    some(:strand(number)) => "has strand {number}"
    some(:place(number)) => "starts at place {number}"
    none => "has no number"
  }) == reading.key
}

// Every stage is tried, since simplifying makes loops, and rings that never go under.
fn expect_printed_and_read_back(list: Str) {
  for stage in simplify.stages(diagram_of(list)) {
    link = Link.of(stage.diagram)
    printed = pd_writer.write(stage.diagram, none)
    expect printed == link.code().text()
    again = diagram_of(printed)
    shadow.refuse_unless_flat(again)
    expect Link.of(again) == link
    expect pd_writer.write(again, none) == printed
    expect_bare_or_refused(stage.diagram, link)
  }
}

fn expect_bare_or_refused(diagram: Diagram, link: Link) {
  if link.walks.find_where(walk => walk.is_empty()) is some(ring) {
    expect pd_writer.write_bare(diagram) fails pd_writer.WouldLoseRing { ring: named }
      and named == ring
    return
  }

  bare = pd_writer.write_bare(diagram)
  expect bare == link.code().bare_text()
  again = diagram_of("pd: {bare}")
  expect Link.of(again) == link
  expect pd_writer.write_bare(again) == bare
}

test "every code of up to three crossings is read or refused as the model says, flat or not" {
  for seed, partners in samples.all_pairings(each(1..=3)) {
    ends = List.filled_by(partners.size, end => min(end, partners[end]))
    code = Code { ends }.scrambled(u32(seed))
    if code.reading() is some(reading) {
      expect_read(reading)
    } else {
      expect diagram_of(code.text()) fails BadLine {
        line: 1,
        mistake: :two_directions(_, _),
        code_start: none,
        culprit: none,
      }
    }
  }
}

test "a larger code is read as the model says, and prints and reads back" (scribble: Scribble) {
  reading = model.scribbled_code(scribble)
  expect_read(reading)
  expect_printed_and_read_back(reading.text)
}

test "every short braid is read as the model says, and prints and reads back" {
  letters: List<Letter> = [-3, -2, -1, 1, 2, 3]
  reading = braid_of(List.filled_by(each(1..=4), _ => each(letters)))
  expect_read(reading)
  expect_printed_and_read_back(reading.text)
}

test "a longer braid is read as the model says, and prints and reads back" (word: Word) {
  expect_read(braid_of(word))
  expect_printed_and_read_back(braid_of(word).text)
}

test "a braid may have a hundred places" { expect_read(model.read_braid([99, -99, 1, -98])) }

test "crossing lines print and read back" (scribble: Scribble, sprout: Sprout) {
  expect_printed_and_read_back(scribble.text())
  expect_printed_and_read_back(sprout.text() + "ring: z")
}
