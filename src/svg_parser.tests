// Reads a finished SVG as a viewer paints it, with each mark at its place on the page. It shares no
// code with the program, and panics at any SVG that it doesn't know, which might move or hide ink.
import vectors { Vec2, vec2 }

// In pixels from the page's top left corner, so y points down.
pub type Point = Vec2<F64>

pub data Bounds { low: Point, high: Point }

// `width` and `color` are those of the rope's widest stroke.
pub data Rope { arcs: List<List<Point>>, width: F64, color: Text }
pub data Words { text: Text, bounds: Bounds }
pub data Badge { number: Int, center: Point, radius: F64, color: Text }
pub data Shape { outline: List<Point>, color: Text }

pub type Mark = rope(Rope) | words(Words) | badge(Badge) | arrow(Shape) | shading(Shape)

// The marks are in the order that they're painted.
pub data Page { size: Point, marks: List<Mark> }

data Tag { name: Text, attributes: Map<Text, Text>, text: Text }

// What an element inherits from those around it.
data Context { origin: Point, anchor: Text, has_round_ends: Bool, class: Text = "" }

// `above` is what comes earlier in the same web page, where an id means the first element with it.
pub fn open(svg: Str, above: Str = "") -> Page {
  earlier = above.split('<').list()[1..].map(source => Tag(source))
  var page = Page { size: Point.zero(), marks: [] }, paths = Map<Text, Text>(), stroked = ""
  var around: List<Context> = [
    Context { origin: Point.zero(), anchor: "start", has_round_ends: false },
  ]
  for source in svg.split('<').list()[1..] {
    if source.starts_with("/") {
      _ = around.pop()
      continue
    }

    tag = Tag(source)
    context = tag.inside(around[around.size - 1])
    if not source.contains("/>") { around.push(context) }
    match tag.name {
      "svg" => {
        page.size = vec2(tag.number("width"), tag.number("height"))
        expect tag.get("viewBox") == "0 0 {page.size.x} {page.size.y}"
      }
      "rect" => expect page.marks.is_empty()  // This is the paper.
      "g" | "defs" | "title" => {}
      "path" if tag.attributes.has("id") => expect paths.put(tag.get("id"), tag.get("d")) is none
      "path" => page.add_shape(tag, context)
      "use" if tag.get("href") == stroked => page.add_stroke(tag)
      "use" => {
        stroked = tag.get("href")
        id = stroked.trim_prefix("#")
        path = earlier.first_where(other => other.get("id") == id)?.get("d")
          else paths.get(id)
          else panic("a rope has a path")
        page.add_rope(tag, path, context)
      }
      "circle" => page.marks.push(:badge(Badge {
        number: 0,
        center: context.origin,
        radius: tag.number("r"),
        color: tag.get("fill"),
      }))
      "text" => page.add_text(tag, context)
      else => panic("an unknown element")
    }
  }

  expect around.size == 1
  page
}

const known_attributes: List<Text> = [
  "xmlns", "width", "height", "viewBox", "transform", "class", "id", "href", "d", "x", "y", "r",
  "fill", "stroke", "stroke-width", "stroke-linecap", "stroke-linejoin", "font-family", "font-size",
  "font-weight", "text-anchor",
]

fn Tag.new(source: Str) -> Tag {
  (inside, some(text)) = source.cut('>') else panic("a tag ends")
  parts = inside.split('"').list()
  var attributes = Map<Text, Text>()
  for i in 1..parts.size by 2 {
    name = (parts[i - 1].words().last() else "").trim_suffix("=")
    expect known_attributes.has(name)
    attributes[name] = parts[i]
  }

  Tag { name: parts[0].words().first() else "", attributes, text }
}

fn Tag.get(self, name: Str) -> Text { @attributes.get(name) else "" }

fn Tag.number(self, name: Str) -> F64 {
  (@attributes.get(name) else "0").to_float() else panic("a number")
}

fn Tag.inside(self, outer: Context) -> Context {
  var context = outer
  if @attributes.get("transform") is some(move) {
    context.origin += point_of(move.trim_prefix("translate(").trim_suffix(")"))
  }

  if @attributes.get("class") is some(class) { context.class = class }
  if @attributes.get("text-anchor") is some(anchor) { context.anchor = anchor }
  if @attributes.get("stroke-linecap") is some(cap) { context.has_round_ends = cap == "round" }
  context
}

fn point_of(pair: Str) -> Point {
  [some(x), some(y)] = pair.split(',').map(part => part.to_float()) else panic("two numbers")
  vec2(x, y)
}

fn lines_of(path: Str, origin: Point) -> List<List<Point>> {
  path.trim_prefix("M").split('M').map(line => line.words().map(pair => origin + point_of(pair)))
}

fn Page.add_shape(edit self, tag: Tag, context: Context) {
  [outline] = lines_of(tag.get("d"), context.origin) else panic("a shape has one outline")
  shape = Shape { outline, color: tag.get("fill") }
  @marks.push(if tag.get("class") == "twist" { :shading(shape) } else { :arrow(shape) })
}

fn Page.add_rope(edit self, tag: Tag, path: Str, context: Context) {
  expect context.has_round_ends and context.class == "rope"
  arcs = lines_of(path, context.origin)
  @marks.push(:rope(Rope { arcs, width: tag.number("stroke-width"), color: tag.get("stroke") }))
}

fn Page.add_stroke(edit self, tag: Tag) {
  expect @marks.last() is some(:rope(rope)) and tag.number("stroke-width") < rope.width
}

// In Helvetica, a typical character is under 0.6 of the font's size wide, and 0.75 of it tall.
fn Page.add_text(edit self, tag: Tag, context: Context) {
  font_size = tag.number("font-size")
  size = vec2(0.6 * F64(tag.text.char_count()), 0.75).scale(font_size)
  share_before = match context.anchor {
    "start" => 0.0
    "middle" => 0.5
    "end" => 1.0
    else => panic("an unknown anchor")
  }

  low = context.origin
    + vec2(tag.number("x"), tag.number("y"))
    - vec2(share_before * size.x, size.y)
  bounds = Bounds { low, high: low + size }
  if @marks.last() is some(:badge(disc)) and disc.number == 0 {
    expect (bounds.center() - disc.center).length() < 1.0
    number = tag.text.to_int() else panic("a badge has a number")
    @marks[@marks.size - 1] = :badge(Badge { ..disc, number })
  } else {
    @marks.push(:words(Words { text: tag.text, bounds }))
  }
}

pub fn Bounds.around(points: [Point], reach: F64 = 0.0) -> Bounds {
  var low = points[0], high = points[0]
  for point in points { (low, high) = (low.min(point), high.max(point)) }
  Bounds { low: low - vec2(reach, reach), high: high + vec2(reach, reach) }
}

pub fn Bounds.of_all(marks: [Mark]) -> Bounds {
  Bounds.around(marks.map(mark => mark.bounds()).flat_map(part => [part.low, part.high]))
}

pub fn Bounds.center(self) -> Point { @low.mix(@high, 0.5) }

pub fn Bounds.distance_to(self, other: Bounds) -> F64 {
  (@low - other.high).max(other.low - @high).max(Point.zero()).length()
}

pub fn Mark.bounds(self) -> Bounds {
  match self {
    :rope(rope) => Bounds.around(rope.arcs.flat_map(arc => arc), rope.width / 2.0)
    :words(words) => words.bounds
    :badge(badge) => Bounds.around([badge.center], badge.radius)
    :arrow(shape) | :shading(shape) => Bounds.around(shape.outline)
  }
}

// One picture, and the one or two lines under it.
pub data Panel { marks: List<Mark>, caption: Words, note: Words? }

// A page's title, if it has one, its pictures, and the report on its rings.
pub data Parts { title: Words?, panels: List<Panel>, report: List<Mark> }

pub fn Page.parts(self) -> Parts {
  var parts = Parts { title: none, panels: [], report: [] }, marks = List<Mark>()
  for index, mark in @marks {
    :words(words) = mark else {
      marks.push(mark)
      continue
    }

    if index == 0 {
      parts.title = words
    } else if words.text.contains(": ") {
      parts.panels.push(Panel { marks: replace(edit marks, []), caption: words, note: none })
    } else if words.text.starts_with("Next, ") or words.text.starts_with("No kinks") {
      parts.panels[parts.panels.size - 1].note = words
    } else {
      marks.push(mark)
    }
  }

  expect not marks.any(mark => mark is :rope(_))
  Parts { ..parts, report: marks }
}

pub fn Panel.ropes(self) -> List<Rope> {
  @marks.filter_map(mark => if mark is :rope(rope) { rope } else { none })
}
