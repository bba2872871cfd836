// Lays out the whole SVG page.
import markup
import vectors { vec2 }
import ./artwork { number }
import ./diagram { Diagram }
import ./labels
import ./linking
import ./picture
import ./poses { Pose }
import ./showing { Show }
import ./simplify { Stage, Twist }
import ./typesetting { Block, column, rows, text_block }

pub data Settings { title: Text? = none, show: Show = :steps, label_all: Bool = false }

const margin = 32.0
const row_width = 1400.0
const least_report_width = 640.0

pub fn render(given: Diagram, settings: Settings) -> Text {
  var blocks = List<Block>()
  if settings.title is some(title) { blocks.push(text_block(title, :title)) }
  pictures = panels(settings.show.stages(given), settings)
  blocks += [pictures, linking.report(given, max(pictures.size.x, least_report_width))]
  document(settings.title else "Knot diagram", column(blocks, 24.0))
}

fn panels(stages: [Stage], settings: Settings) -> Block {
  posed = poses.of_stages(stages)
  var captioned = List<Block>()
  for step, stage in stages {
    count = stage.diagram.crossings.size.with_noun("crossing", "crossings")
    var parts: List<Block> = [drawing(step, stage, posed[step], settings.label_all)]
    parts.push(text_block("{stage_name(settings.show, step)}: {count}", :heading))
    if settings.show is not :given { parts.push(text_block(next_move(stage.twists), :note)) }
    captioned.push(column(parts, 2.0))
  }

  // Many large pictures make a roughly square page.
  width = max(row_width, captioned[0].size.x * (F64(stages.size).sqrt() + 0.5))
  rows(captioned, width, 32.0, :bottom)
}

fn drawing(step: Int, stage: Stage, pieces: [Pose], label_all: Bool) -> Block {
  drawn = picture.draw(stage.diagram, pieces)
  shaded = stage.twists.map(twist => drawn.course.outline(pieces[twist.piece], twist.region))
  labeled = if label_all {
    stage.diagram.crossings
  } else {
    stage.twists.flat_map(twist => twist.corners)
  }

  placed = labels.place(drawn, labeled)
  Block {
    size: drawn.course.size,
    content: artwork.render(step, drawn, shaded, placed),
  }.with_side_margins(labels.overhang(placed, drawn.course.size.x))
}

fn stage_name(show: Show, step: Int) -> Text {
  if show is :simplified { "Simplified" } else if step == 0 { "As given" } else { "Step {step}" }
}

fn next_move(twists: [Twist]) -> Text {
  if twists.is_empty() { return "No kinks or needless pairs" }
  kinks = twists.count(twist => twist.corners.size == 1)
  var parts = List<Text>()
  if kinks > 0 { parts.push(kinks.with_noun("kink", "kinks")) }
  if kinks < twists.size { parts.push((twists.size - kinks).with_noun("pair", "pairs")) }
  "Next, remove {parts.join(" and ")} (shaded)"
}

fn document(title: Str, body: Block) -> Text {
  (width, height) =
    (number((body.size.x + 2.0 * margin).ceil()), number((body.size.y + 2.0 * margin).ceil()))
  page: Html = """
    <svg xmlns="http://www.w3.org/2000/svg" width="{width}" height="{height}" viewBox="0 0 {width} {height}"
      font-family="Helvetica, Arial, sans-serif" text-anchor="middle">
    <title>{title}</title>
    <rect width="{width}" height="{height}" fill="#fffdf8"/>
    {body.placed(vec2(margin, margin))}</svg>

    """
  page.xml()
}
