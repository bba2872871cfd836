// Writes one picture as SVG.
import fnv
import markup
import vectors { vec2 }
import ./geometry { Point }
import ./inspection { Marks, Rope, rope_width }
import ./labels { Label }
import ./picture { Picture }

// A rope is stroked three times, ever narrower and lighter, so that it looks round.
data Colors { edge: Text, body: Text, shine: Text }

const first_hues = [6, 208, 42, 148, 278, 182, 328, 84]

fn colors_of(ring: Int) -> Colors {
  hue = (first_hues[ring % first_hues.size] + 17 * (ring / first_hues.size)) % 360
  lightness = if 70 <= hue <= 190 { 0.42 } else { 0.53 }  // Greens look brighter than other hues.
  Colors {
    edge: hex_color(hue, lightness / 2.0),
    body: hex_color(hue, lightness),
    shine: hex_color(hue, lightness + 0.15),
  }
}

// Converts from HSL, which some SVG editors can't read.
fn hex_color(hue: Int, lightness: F64) -> Text {
  saturation = 0.68
  channels = [0.0, 8.0, 4.0].map(offset => {
    sector = (offset + F64(hue) / 30.0) % 12.0
    swing = min(sector - 3.0, 9.0 - sector).clamp(-1.0, 1.0)
    level = lightness - saturation * min(lightness, 1.0 - lightness) * swing
    (256.0 * level).to_int_clamped(0, 255).hex(2)
  })

  "#{channels.join("")}"
}

// The picture's top left corner is at the origin. `step` keeps its ids apart from the others'.
pub fn render(step: Int, drawn: Picture, shaded: [List<Point>], placed: [Label]) -> Html {
  patches = shaded.map(outline => patch_markup(outline))
  ropes = List.filled_by(drawn.ropes.size, ring => rope_markup(step, ring, drawn.ropes[ring]))
  names = placed.map(label => label_markup(label))
  marks = List.filled_by(drawn.marks.size, ring => marks_markup(ring, drawn.marks[ring]))
  "{patches}{ropes}{marks}{names}"
}

fn marks_markup(ring: Int, marks: Marks) -> Html {
  "{badge(ring, marks.number)}{arrow(ring, marks.arrow, marks.heading)}"
}

pub const badge_radius = 10.0

pub fn badge(ring: Int, center: Point) -> Html {
  """
    <g transform="translate({coordinates(center)})">
    <circle r="{number(badge_radius)}" fill="{colors_of(ring).edge}"/>
    <text y="4" font-size="11" font-weight="bold" fill="#ffffff">{ring + 1}</text>
    </g>

    """
}

fn arrow(ring: Int, center: Point, heading: Point) -> Html {
  shape = [vec2(9.0, 0.0), vec2(-7.0, 9.0), vec2(-3.0, 0.0), vec2(-7.0, -9.0)]
  outline = shape.map(corner => center + corner.rotate(heading))
  "<path fill=\"{colors_of(ring).edge}\" d=\"{path_data(outline)}\"/>\n"
}

fn patch_markup(outline: [Point]) -> Html {
  "<path class=\"twist\" fill=\"#dcd9e6\" d=\"{path_data(outline)}\"/>\n"
}

fn label_markup(label: Label) -> Html {
  """
    <text transform="translate({coordinates(label.anchor_point())})" y="4" font-size="{number(labels.font_size)}"
      text-anchor="{label.anchor.name}" font-weight="bold" fill="#26221c">{label.words}</text>

    """
}

fn rope_markup(step: Int, ring: Int, rope: Rope) -> Html {
  colors = colors_of(ring)
  path = rope.arcs.map(arc => path_data(arc)).join(" ")

  // All the pictures in a web page share their ids, so only ropes of one shape may have the same.
  shape = Int(fnv.hash_64(path.bytes) >> 1)
  """
    <g class="rope" fill="none" stroke-linecap="round" stroke-linejoin="round">
    <defs><path id="rope-{step}-{ring}-{shape}" d="{path}"/></defs>
    <use href="#rope-{step}-{ring}-{shape}" stroke="{colors.edge}" stroke-width="{number(rope_width)}"/>
    <use href="#rope-{step}-{ring}-{shape}" stroke="{colors.body}" stroke-width="{number(rope_width - 3.0)}"/>
    <use href="#rope-{step}-{ring}-{shape}" stroke="{colors.shine}" stroke-width="3"/>
    </g>

    """
}

fn path_data(points: [Point]) -> Text { "M{points.map(point => coordinates(point)).join(" ")}" }

// A picture's y points up and SVG's points down. Without this flip, every knot would be mirrored.
fn coordinates(point: Point) -> Text { "{number(point.x)},{number(-point.y)}" }

pub fn number(value: F64) -> Text { "{(value * 100.0).round() / 100.0}" }
