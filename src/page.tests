// Checks finished pages as a reader sees them. The limits here are the tests' own, in pixels, so
// that a change to the program's sizes can't move them.
import ./samples { Scribble, diagram_of }
import ./sheet { Settings }
import ./viewer { Bounds, Mark, Page, Panel, Point }

const least_paper = 2.0

// Everything is on the paper, and no picture or line of text runs into another.
fn expect_room(page: Page) {
  parts = page.parts()
  var blocks = parts.report.map(mark => mark.bounds())
  if parts.title is some(title) { blocks.push(title.bounds) }
  for panel in parts.panels {
    picture = Bounds.of_all(panel.marks)
    caption = panel.caption.bounds
    expect picture.high.y < caption.low.y and picture.low.x < caption.center().x < picture.high.x
    blocks += [picture, caption]
    if panel.note is some(note) { blocks.push(note.bounds) }
  }

  for i, block in blocks {
    expect 0.0 < block.low.x and block.high.x < page.size.x
    expect 0.0 < block.low.y and block.high.y < page.size.y
    expect blocks[..i].all(other => block.distance_to(other) >= least_paper)
  }
}

// A straight stretch of rope, which starts `along` pixels into an arc that's `whole` pixels long.
data Link { arc: Int, along: F64, whole: F64, is_loop: Bool, from: Point, to: Point, width: F64 }

fn links_of(panel: Panel) -> List<Link> {
  var links = List<Link>(), arc = 0
  for rope in panel.ropes() {
    for points in rope.arcs {
      var alongs: List<F64> = [0.0]
      for i in 1..points.size {
        alongs.push(alongs[i - 1] + (points[i] - points[i - 1]).length())
      }

      for i in 1..points.size {
        links.push(Link {
          arc,
          along: alongs[i - 1],
          whole: alongs[points.size - 1],
          is_loop: points.first() == points.last(),
          from: points[i - 1],
          to: points[i],
          width: rope.width,
        })
      }

      arc += 1
    }
  }

  links
}

fn Link.distance_to(self, point: Point) -> F64 {
  share = (point - @from).dot(@to - @from) / (@to - @from).length_squared()
  (point - @from.mix(@to, share.clamp(0.0, 1.0))).length()
}

// The ropes are thick enough to see, and have paper between them, at the underpasses too.
fn expect_ropes_apart(panel: Panel) {
  links = links_of(panel).sorted_by(link => link.from.x)
  for i, a in links {
    expect a.width >= 6.0 and (a.to - a.from).length() < a.width
    for b in links[i + 1..] {
      if b.from.x - a.from.x > 4.0 * a.width { break }
      if (b.from.y - a.from.y).abs() > 4.0 * a.width { continue }
      between = (a.along - b.along).abs()
      around = if a.is_loop { min(between, a.whole - between) } else { between }
      if a.arc == b.arc and around < 3.0 * a.width { continue }
      apart = min(
        min(a.distance_to(b.from), a.distance_to(b.to)),
        min(b.distance_to(a.from), b.distance_to(a.to)),
      )
      expect apart - (a.width + b.width) / 2.0 >= least_paper
    }
  }
}

fn expect_sound_page(list: Str, settings: Settings) {
  page = viewer.open(sheet.render(diagram_of(list), settings))
  expect_room(page)
  parts = page.parts()
  expect not parts.panels.is_empty()
  for panel in parts.panels { expect_ropes_apart(panel) }
}

test "the page of each example is sound" {
  list = each(
    samples.trefoil, samples.figure_eight, samples.hopf, samples.solomon, samples.whitehead,
    samples.borromean, samples.tangle,
  )
  expect_sound_page(list, Settings { title: "A title that's wider than a small picture" })
}

test "a page with separate pieces and many rings is sound, whatever it shows" {
  list = "{samples.solomon}x x* y y\n" + List.filled_by(8, i => "ring: r{i}\n").join("")
  expect_sound_page(list, Settings { show: each(sheet.Show.all) })
}

test "the page of a scribble is sound" {
  set_time_limit(120s)
  seed = each(200..224)
  list = Scribble { seed: u32(seed), rings: 1 + seed % 3, corners: 3 + seed % 4 }.text()
  expect_sound_page(list, Settings {})
}
