// Checks finished pages as a reader sees them. The limits here are the tests' own, in pixels, so
// that a change to the program's sizes can't move them.
import ./model { Reading }
import ./list_comparer
import ./crossing_finder { Picture }
import ./samples { Scribble, Sprout, diagram_of }
import ./sheet { Settings }
import ./showing { Show }
import ./svg_parser { Bounds, Mark, Page, Panel, Point }

const least_paper = 2.0

// Everything is on the paper, and no picture or line of text runs into another.
fn expect_room(page: Page) {
  parts = page.parts()
  var blocks = parts.report.map(mark => mark.bounds())
  if parts.title is some(title) { blocks.push(title.bounds) }
  for panel in parts.panels {
    picture = Bounds.of_all(panel.marks)
    caption = panel.caption.bounds
    expect picture.high.y < caption.low.y and picture.low.x < caption.center().x < picture.high.x
    blocks += [picture, caption]
    if panel.note is some(note) { blocks.push(note.bounds) }
  }

  for i, block in blocks {
    expect 0.0 < block.low.x and block.high.x < page.size.x
    expect 0.0 < block.low.y and block.high.y < page.size.y
    expect blocks[..i].all(other => block.distance_to(other) >= least_paper)
  }
}

// A straight stretch of rope, which starts `along` pixels into an arc that's `whole` pixels long.
data Link { arc: Int, along: F64, whole: F64, is_loop: Bool, from: Point, to: Point, width: F64 }

fn links_of(panel: Panel) -> List<Link> {
  var links = List<Link>(), arc = 0
  for rope in panel.ropes() {
    for points in rope.arcs {
      var alongs: List<F64> = [0.0]
      for i in 1..points.size {
        alongs.push(alongs[i - 1] + (points[i] - points[i - 1]).length())
      }

      for i in 1..points.size {
        links.push(Link {
          arc,
          along: alongs[i - 1],
          whole: alongs[points.size - 1],
          is_loop: points.first() == points.last(),
          from: points[i - 1],
          to: points[i],
          width: rope.width,
        })
      }

      arc += 1
    }
  }

  links
}

fn Link.distance_to(self, point: Point) -> F64 {
  (point - crossing_finder.nearest_on(@from, @to, point)).length()
}

// The ropes are thick enough to see, and have paper between them, at the underpasses too.
fn expect_ropes_apart(panel: Panel) {
  links = links_of(panel).sorted_by(link => link.from.x)
  for i, a in links {
    expect a.width >= 6.0 and (a.to - a.from).length() < a.width
    for b in links[i + 1..] {
      if b.from.x - a.from.x > 4.0 * a.width { break }
      if (b.from.y - a.from.y).abs() > 4.0 * a.width { continue }
      between = (a.along - b.along).abs()
      around = if a.is_loop { min(between, a.whole - between) } else { between }
      if a.arc == b.arc and around < 3.0 * a.width { continue }
      apart = min(
        min(a.distance_to(b.from), a.distance_to(b.to)),
        min(b.distance_to(a.from), b.distance_to(a.to)),
      )
      expect apart - (a.width + b.width) / 2.0 >= least_paper
    }
  }
}

// No label, number or arrow is painted into the gap of an underpass.
fn expect_gaps_clear(panel: Panel) {
  covers =
    panel.marks.filter(mark => mark is :words(_) | :badge(_) | :arrow(_)).map(mark => mark.bounds())
  for crossing in Picture.of(panel).crossings {
    for share in [-0.3, -0.15, 0.0, 0.15, 0.3] {
      spot = Bounds.around([crossing.under.point + crossing.under.heading.scale(share)])
      expect covers.all(cover => cover.distance_to(spot) >= 4.0)
    }
  }
}

// No label is written across a ring's number or its arrow.
fn expect_marks_legible(panel: Panel) {
  labels = panel.marks.filter(mark => mark is :words(_)).map(mark => mark.bounds())
  for mark in panel.marks.filter(mark => mark is :badge(_) | :arrow(_)) {
    center = Bounds.around([mark.bounds().center()])
    expect labels.all(label => label.distance_to(center) >= 8.0)
  }
}

// What the report says, by the rings' numbers.
data Report { key: Map<Int, Text> = Map(), linking_numbers: Map<(Int, Int), Int> = Map() }

fn Report.of(marks: [Mark]) -> Report {
  var report = Report {}, numbers = List<Int>()
  for mark in marks {
    if mark is :badge(badge) { numbers.push(badge.number) }
    :words(words) = mark else continue
    if numbers is [ring] {
      report.key[ring] = words.text
    } else if numbers is [a, b] {
      digits = words.text.trim_prefix("linking number ").replace("−", "-")
      report.linking_numbers[(a, b)] = digits.to_int() else panic("it's a linking number")
    }

    numbers.clear()
  }

  report
}

// A reader who follows the arrows gets the report's linking numbers. A pair that it leaves out
// never crosses.
fn expect_reported_links(panel: Panel, report: Report) {
  picture = Picture.of(panel)
  expect panel.caption.text.contains(": {picture.crossings.size} crossing")
  if picture.ropes.size == 1 { return }
  rings = picture.rings(panel.marks)
  expect report.key.size == rings.size
  for b in 1..=rings.size {
    for a in 1..b {
      if report.linking_numbers.get((a, b)) is some(reported) {
        expect picture.linking_number(rings, a, b) == reported
        expect picture.linking_number(rings, b, a) == reported
      } else {
        expect picture.crossings.all(
          c => [rings[c.over.rope].number, rings[c.under.rope].number].sorted() != [a, b]
        )
      }
    }
  }
}

// The rope with a ring's number goes through that ring's crossings in the list, by their labels, in
// the order of its arrow. A later step only leaves some out.
fn expect_listed_walks(panel: Panel, report: Report, list: Str) {
  picture = Picture.of(panel)
  names = picture.names(panel.marks)
    .map(label => list_comparer.full_name(list, label else panic("every crossing has a label")))
  if picture.ropes.size == 1 {
    // A knot has no number or arrow, so it may run either way.
    listed = list_comparer.walk_in_list(list, diagram_of(list).rings[0].name())
    expect [1, -1].any(direction => is_same_walk(picture.walk(0, direction), names, listed))
    return
  }

  for rope, ring in picture.rings(panel.marks) {
    strand = report.key.get(ring.number)?.strip_prefix("has strand ")
      else panic("the key has a strand of every ring")
    expect is_same_walk(
      picture.walk(rope, ring.direction),
      names,
      list_comparer.walk_in_list(list, strand),
    )
  }
}

fn is_same_walk(walk: [(Int, Bool)], names: [Text], listed: [(Text, Bool)]) -> Bool {
  left = listed.filter(((name, _)) => names.has(name))
  drawn = walk.map(((at, is_on_top)) => (names[at], is_on_top))
  start = drawn.find_where(pass => left.first() == pass) else 0
  drawn[start..] + drawn[..start] == left
}

// Each ring has a color of its own, which it keeps in every picture and in the report.
fn expect_ring_colors(page: Page) {
  badges = crossing_finder.badges_in(page.marks)
  for a in badges {
    expect badges.all(b => (a.number == b.number) == (a.color == b.color))
  }
}

fn expect_sound_page(list: Str, settings: Settings) {
  page = svg_parser.open(sheet.render(diagram_of(list), settings))
  expect_room(page)
  expect_ring_colors(page)
  parts = page.parts()
  report = Report.of(parts.report)
  expect not parts.panels.is_empty()
  for panel in parts.panels {
    expect_ropes_apart(panel)
    expect_gaps_clear(panel)
    expect_marks_legible(panel)
    expect_reported_links(panel, report)
    if settings.label_all { expect_listed_walks(panel, report, list) }
  }
}

test "the page of each example is sound" {
  list = each(
    samples.trefoil, samples.figure_eight, samples.hopf, samples.solomon, samples.whitehead,
    samples.borromean, samples.tangle,
  )
  title = "A title that's wider than a small picture"
  expect_sound_page(list, Settings { title, label_all: each(false, true) })
}

test "a page with separate pieces and many rings is sound, whatever it shows" {
  list = "{samples.solomon}x x* y y\n" + List.filled_by(8, i => "ring: r{i}\n").join("")
  expect_sound_page(list, Settings { show: each(Show.all), label_all: true })
}

fn with_names(list: Str, suffix: Str) -> Text {
  var named = ""
  for number, line in list.lines() {
    is_unnamed = not line.contains(":")
    named += if is_unnamed { "{number}{suffix}: {line}\n" } else { "{line}\n" }
  }

  named
}

test "long names are written in full, on the page and clear of the gaps" {
  list = with_names(
    each("a e* b d\nc a* d f\ne c* f b", samples.ring_on_ring),
    "-is-a-crossing-with-a-long-name",
  )
  expect_sound_page(list, Settings { label_all: true })
  expect sheet.render(diagram_of(list), Settings { label_all: true })
    .contains(">1-is-a-crossing-with-a-long-name<")
}

test "a name is cut short only if it has no room among the crossings" {
  (suffix, is_cut) = each(("-left", false), ("-is-a-crossing-with-a-long-name", true))
  list = with_names(samples.torus(7, 8), suffix)
  settings = Settings { show: :given, label_all: true }
  expect_sound_page(list, settings)
  svg = sheet.render(diagram_of(list), settings)
  expect svg.contains("…<") == is_cut
  panel = svg_parser.open(svg).parts().panels[0]
  expect Picture.of(panel).names(panel.marks).all(name => name is not none)
}

test "a label that other labels have crowded out still hides no gap" {
  list = Scribble { seed: 2009, rings: 3, corners: 7 }.text()
  expect_sound_page(with_names(list, "-a-rather-long-crossing-name"), Settings { label_all: true })
}

test "the page of a scribble is sound" {
  set_time_limit(120s)
  seed = each(200..224)
  list = Scribble.of_seed(seed, corners: 3 + seed % 4).text()
  expect_sound_page(list, Settings { label_all: each(false, true) })
}

fn only_panel(list: Str, label_all: Bool = false) -> Panel {
  svg_parser.open(sheet.render(diagram_of(list), Settings { show: :given, label_all }))
    .parts().panels[0]
}

test "a small ring's arrow and number hide no gap" {
  set_time_limit(120s)
  expect_gaps_clear(only_panel(samples.nested_chain(30)))
}

test "no mark hides a gap or another mark, however small and crowded the rings are" {
  set_time_limit(120s)
  list = each(
    samples.nested_chain(each(12, 18, 24)),
    Sprout { seed: u32(each(10..13)), crossings: 40, reach: 4 }.text(),
  )
  panel = only_panel(list, label_all: true)
  expect_gaps_clear(panel)
  expect_marks_legible(panel)
}

test "a long name isn't written across a ring's number" {
  list =
    with_names("f h* a i\nh b g a*\nj c i d*\nc e b* f\nj d* g e", "-a-rather-long-crossing-name")
  expect_marks_legible(only_panel(list, label_all: true))
}

test "names of any length hide no gap, number or arrow" {
  set_time_limit(120s)
  seed = each(0..30)
  scribble = Scribble { seed: u32(400 + seed), rings: 2 + seed % 2, corners: 4 }
  list = with_names(scribble.text(), "-{"x".repeat(seed)}")
  panel = only_panel(list, label_all: true)
  expect_gaps_clear(panel)
  expect_marks_legible(panel)
  expect Picture.of(panel).names(panel.marks).all(name => name is not none)
}

// At every step, each numbered rope meets its crossings in the model's order, going by its arrow,
// and they have the model's signs.
fn expect_directions_followed(reading: Reading) {
  expect_sound_page(reading.text, Settings {})
  parts =
    svg_parser.open(sheet.render(diagram_of(reading.text), Settings { label_all: true })).parts()
  report = Report.of(parts.report)
  expect report.key == Map.of_pairs(List.filled_by(reading.key.size, i => (i + 1, reading.key[i])))
  for panel in parts.panels {
    expect_reported_links(panel, report)
    picture = Picture.of(panel)
    names = picture.names(panel.marks).map(label => label else panic("every crossing has a label"))
    rings = picture.rings(panel.marks)
    for rope, ring in rings {
      listed =
        reading.link.walks[ring.number - 1].map(((at, is_on_top)) => ("#{at + 1}", is_on_top))
      expect is_same_walk(picture.walk(rope, ring.direction), names, listed)
    }

    for at, crossing in picture.crossings {
      number = names[at].trim_prefix("#").to_int() else panic("it's named by its number")
      directions = rings[crossing.over.rope].direction * rings[crossing.under.rope].direction
      expect directions * crossing.sign() == reading.link.signs[number - 1]
    }
  }
}

test "the arrows and signs follow a braid's directions, at every step" {
  word: List<Int> =
    each([1, 1], [-2, -2], [1, -1, 3, 3, -4], [2, 1, -1, 2, 3, -1, -1], [1, 2, -2, -1])
  expect_directions_followed(model.read_braid(word))
}

test "the arrows and signs follow a code's directions, at every step" {
  set_time_limit(120s)
  seed = each(500..512)
  scribble = Scribble.of_seed(seed, corners: 3 + seed % 4)
  expect_directions_followed(model.scribbled_code(scribble))
}
