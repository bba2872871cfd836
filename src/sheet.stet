// Lays out the whole SVG page.
import markup
import vectors { vec2 }
import ./artwork { number }
import ./typesetting { Block, column, text_block }
import ./picture
import ./poses
import ./simplify { Stage }

const margin = 32.0

pub fn render(title: Str?, stage: Stage) -> Text {
  drawn = picture.draw(stage.diagram, poses.of_stages([stage])[0])
  var blocks = List<Block>()
  if title is some(words) { blocks.push(text_block(words, :title)) }
  blocks.push(Block { size: drawn.course.size, content: artwork.render(drawn) })
  blocks.push(text_block(stage.diagram.crossings.size.with_noun("crossing", "crossings"), :heading))
  document(title else "Knot diagram", column(blocks, 12.0))
}

fn document(title: Str, body: Block) -> Text {
  (width, height) =
    (number((body.size.x + 2.0 * margin).ceil()), number((body.size.y + 2.0 * margin).ceil()))
  page: Html = """
    <svg xmlns="http://www.w3.org/2000/svg" width="{width}" height="{height}" viewBox="0 0 {width} {height}"
      font-family="Helvetica, Arial, sans-serif" text-anchor="middle">
    <title>{title}</title>
    <rect width="{width}" height="{height}" fill="#fffdf8"/>
    {body.placed(vec2(margin, margin))}</svg>

    """
  page.xml()
}
