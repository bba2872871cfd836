// Pieces of SVG that know their size, and ways to put them together.
import markup
import unicode
import vectors { vec2 }
import ./artwork { number }
import ./geometry { Point }
import ./packing { Alignment }

// The content's top left corner is at the origin.
pub data Block { size: Point, content: Html }

pub table Style | size: F64 | weight: Str | color: Str | is_centered: Bool {
  title         | 26.0      | "bold"      | "#26221c"  | true
  heading       | 16.0      | "bold"      | "#26221c"  | true
  note          | 14.0      | "normal"    | "#5f584d"  | true
  entry         | 14.0      | "normal"    | "#26221c"  | false
}

// The viewer chooses the font, so a character's width is a generous guess.
pub fn text_block(words: Str, style: Style) -> Block {
  size = vec2(0.62 * style.size * F64(unicode.display_width(words)), 1.4 * style.size)
  (x, anchor) = if style.is_centered { (size.x / 2.0, "middle") } else { (0.0, "start") }
  content: Html = """
    <text x="{number(x)}" y="{number(style.size)}" font-size="{number(style.size)}"
      text-anchor="{anchor}" font-weight="{style.weight}" fill="{style.color}">{words}</text>

    """
  Block { size, content }
}

pub fn Block.placed(self, corner: Point) -> Html {
  "<g transform=\"translate({number(corner.x)},{number(corner.y)})\">\n{@content}</g>\n"
}

pub fn Block.at_least_wide(take self, width: F64) -> Block {
  Block { ..self, size: vec2(max(@size.x, width), @size.y) }
}

pub fn Block.with_side_margins(take self, margin: F64) -> Block {
  if margin == 0.0 { return self }
  Block { size: @size + vec2(2.0 * margin, 0.0), content: @placed(vec2(margin, 0.0)) }
}

pub fn rows(blocks: [Block], width: F64, spacing: F64, alignment: Alignment = :middle) -> Block {
  packed = packing.in_rows(blocks.map(block => block.size), width, spacing, alignment)
  placed = List.filled_by(blocks.size, i => blocks[i].placed(packed.corners[i]))
  Block { size: packed.size, content: "{placed}" }
}

pub fn column(blocks: [Block], spacing: F64) -> Block { rows(blocks, 0.0, spacing) }
