// Plays an SVG as a browser would, so that tests can ask what's on screen at a moment. It knows
// only the parts of SVG that the picture uses, and panics at any other. It leaves out the style
// sheet and the width of lines, and takes a text to be a point.

pub data Area { left: F64, top: F64, right: F64, bottom: F64 }

pub fn Area.width(self) -> F64 { @right - @left }
pub fn Area.height(self) -> F64 { @bottom - @top }

// Something that's drawn, in the pixels of the whole picture.
pub data Shape {
  tag: Text,
  class: Text,
  fill: Text,
  text: Text,
  opacity: F64,
  area: Area,
  length: F64,  // Its width before it's turned.
  clip: Area?,
  group: Text,    // The id of the group that it's in.
  is_copy: Bool,  // It's drawn by a `use`.
}

pub type Svg { root: Element, by_id: Map<Text, Element> }

data Element {
  tag: Text,
  attributes: Map<Text, Text>,
  text: Text,
  corners: List<(F64, F64)> = [],
  animation: Animation? = none,
  children: List<Element> = [],
}

data Animation { effect: Text, seconds: F64, shares: List<F64>, values: List<List<F64>> }

pub fn Svg.read(source: Str) -> Svg {
  var open: List<Element> = [start_element("document", "")], by_id = Map<Text, Element>()
  for piece in source.split('<').list()[1..] {
    (inside, some(text)) = piece.cut('>') else panic("a tag isn't closed")
    if not inside.starts_with("/") { open.push(start_element(inside, text)) }
    if not (inside.starts_with("/") or inside.ends_with("/")) { continue }

    element = open.pop() else panic("nothing is open")
    if element.attributes.get("id") is some(id) { by_id[id] = element }
    edit parent = open[open.size - 1]
    if element.tag.starts_with("animate") {
      parent.animation = element.as_animation()
    } else {
      parent.children.push(element)
    }
  }

  Svg { root: open[0].children[0], by_id }
}

const known_attributes = Set.of(
  """
    attributeName class clip-path cx cy d dur dx fill fill-opacity height href id keyTimes offset
    opacity r repeatCount rx shape-rendering stop-color stop-opacity stroke stroke-dasharray
    stroke-width transform type values width x y
    """.words()
    .map(word => Text(word))
)

fn start_element(inside: Str, text: Str) -> Element {
  (tag, rest) = inside.cut(' ')
  var element = Element { tag: tag.trim_suffix("/"), attributes: Map(), text }
  if tag == "svg" { return element }

  quoted = (rest else "").replace("\"", "'")
  parts = quoted.split('\'').list()
  for index in 1..parts.size by 2 {
    name = parts[index - 1].trim().trim_suffix("=")
    if not known_attributes.has(name) { panic("the viewer doesn't know {name}") }
    element.attributes[name] = parts[index]
  }

  element.corners = element.find_corners()
  element
}

fn numbers(text: Str, separator: u8 = ' ') -> List<F64> {
  text.split(separator).map(part => part.to_float() else panic("{part} is no number"))
}

fn Element.get(self, name: Str) -> Text { @attributes.get(name) else "" }

fn Element.number(self, name: Str, default: F64 = 0) -> F64 {
  if @attributes.get(name) is some(text) { numbers(text)[0] } else { default }
}

fn Element.as_animation(self) -> Animation {
  Animation {
    effect: if @tag == "animate" { @get("attributeName") } else { @get("type") },
    seconds: numbers(@get("dur").trim_suffix("s"))[0],
    shares: numbers(@get("keyTimes"), ';'),
    values: @get("values").split(';').map(value => numbers(value)),
  }
}

fn Element.find_corners(self) -> List<(F64, F64)> {
  match @tag {
    "rect" => box(@number("x"), @number("y"), @number("width"), @number("height"))
    "circle" => {
      radius = @number("r")
      box(@number("cx") - radius, @number("cy") - radius, 2 * radius, 2 * radius)
    }
    "text" => [(@number("x"), @number("y"))]
    "path" => path_corners(@get("d"))
    else => []
  }
}

fn box(x: F64, y: F64, width: F64, height: F64) -> List<(F64, F64)> {
  [(x, y), (x + width, y), (x, y + height), (x + width, y + height)]
}

fn path_corners(path: Str) -> List<(F64, F64)> {
  var corners = List<(F64, F64)>(), x = 0.0, y = 0.0
  steps = path.split_in(ascii_set_where(c => c.is_letter())).list()
  for index, command in path.bytes.filter(c => c.is_letter()) {
    if command is 'z' | 'Z' { continue }
    given = numbers(steps[index + 1])
    (x, y) = match command {
      'M' | 'L' => (given[0], given[1])
      'H' => (given[0], y)
      'V' => (x, given[0])
      'h' => (x + given[0], y)
      'v' => (x, y + given[0])
      else => panic("the viewer doesn't know the path {path}")
    }

    corners.push((x, y))
  }

  corners
}

fn Animation.value_at(self, seconds: F64) -> List<F64> {
  share = (seconds / @seconds).clamp(0, 1)
  next = @shares.partition_point(key => key <= share)
  if next == @shares.size { return @values[next - 1] }
  part = (share - @shares[next - 1]) / (@shares[next] - @shares[next - 1])
  (before, after) = (@values[next - 1], @values[next])
  List.filled_by(before.size, index => before[index] + (after[index] - before[index]) * part)
}

// Takes (x, y) to (a x + c y + e, b x + d y + f).
data Matrix { a: F64 = 1, b: F64 = 0, c: F64 = 0, d: F64 = 1, e: F64 = 0, f: F64 = 0 }

fn Matrix.then(self, effect: Str, by: [F64]) -> Matrix {
  match effect {
    "translate" => {
      (x, y) = (by[0], by.get(1) else 0)
      Matrix { ..self, e: @a * x + @c * y + @e, f: @b * x + @d * y + @f }
    }
    "scale" => Matrix { ..self, a: @a * by[0], b: @b * by[0], c: @c * by[1], d: @d * by[1] }
    "rotate" => {
      (cos, sin) = (by[0].to_radians().cos(), by[0].to_radians().sin())
      Matrix {
        ..self,
        a: @a * cos + @c * sin,
        b: @b * cos + @d * sin,
        c: @c * cos - @a * sin,
        d: @d * cos - @b * sin,
      }
    }
    else => panic("the viewer doesn't know {effect}")
  }
}

fn Matrix.area_of(self, corners: [(F64, F64)]) -> Area {
  far = F64.infinity()
  var area = Area { left: far, top: far, right: -far, bottom: -far }
  for (x, y) in corners {
    (across, down) = (@a * x + @c * y + @e, @b * x + @d * y + @f)
    area = Area {
      left: min(area.left, across),
      top: min(area.top, down),
      right: max(area.right, across),
      bottom: max(area.bottom, down),
    }
  }

  area
}

// What an element takes from those that it's in.
data Inherited {
  matrix: Matrix = Matrix {},
  opacity: F64 = 1,
  fill: Text = "",
  clip: Area? = none,
  group: Text = "",
  is_copy: Bool = false,
}

// What's drawn this far into the first playing, from back to front. With no time, it's what a
// viewer that can't animate draws.
pub fn Svg.frame(self, seconds: F64?) -> List<Shape> {
  var shapes = List<Shape>()
  @paint(@root, Inherited {}, seconds, edit shapes)
  shapes
}

fn Svg.paint(self, element: Element, outer: Inherited, seconds: F64?, edit shapes: List<Shape>) {
  if element.tag is "title" | "style" | "clipPath" | "linearGradient" { return }
  own = @inherit(element, outer, seconds)
  if own.opacity == 0 { return }

  match element.tag {
    "svg" | "g" => for child in element.children { @paint(child, own, seconds, edit shapes) }
    "use" => {
      @paint(@named(element.get("href")), Inherited { ..own, is_copy: true }, seconds, edit shapes)
    }
    "rect" | "circle" | "path" | "text" => shapes.push(Shape {
      tag: element.tag,
      class: element.get("class"),
      fill: own.fill,
      text: element.text,
      opacity: own.opacity,
      area: own.matrix.area_of(element.corners),
      length: Matrix {}.area_of(element.corners).width() * own.matrix.a.hypot(own.matrix.b),
      clip: own.clip,
      group: own.group,
      is_copy: own.is_copy,
    })
    else => panic("the viewer doesn't know {element.tag}")
  }
}

// An animation stands in for the attribute that it changes.
fn Svg.inherit(self, element: Element, outer: Inherited, seconds: F64?) -> Inherited {
  var own = copy outer
  own.opacity *= element.number("opacity", 1)
  if element.get("transform").cut('(') is (effect, some(by)) {
    own.matrix = outer.matrix.then(effect, numbers(by.trim_suffix(")")))
  }

  if seconds is some(now) and element.animation is some(animation) {
    value = animation.value_at(now)
    if animation.effect == "opacity" {
      own.opacity = outer.opacity * value[0]
    } else {
      own.matrix = outer.matrix.then(animation.effect, value)
    }
  }

  if element.attributes.get("fill") is some(fill) { own.fill = fill }
  if element.attributes.get("id") is some(id) { own.group = id }
  if element.attributes.get("clip-path") is some(url) {
    own.clip = own.matrix.area_of(@named(url).children[0].corners)
  }

  own
}

// Takes `#id` or `url(#id)`.
fn Svg.named(self, reference: Str) -> read Element {
  id = reference.trim_prefix("url(").trim_prefix("#").trim_suffix(")")
  @by_id.get(id) else panic("nothing has the id {id}")
}

test "the viewer moves, fades and copies shapes" {
  svg = Svg.read("""
    <svg><g id='a' fill='red' transform='translate(7 0)'>
    <animateTransform attributeName='transform' type='translate' values='0 0;8 4' keyTimes='0;1' dur='4s'/>
    <g opacity='1'><animate attributeName='opacity' values='0;0;1;1' keyTimes='0;0.5;0.5;1' dur='4s'/>
    <path d='M1 2h3v4'/></g></g><use href='#a' transform='scale(2 1)'/></svg>
    """)
  expect svg.frame(1.9).is_empty()
  expect svg.frame(3.0).map(shape => shape.area) == [
    Area { left: 7, top: 5, right: 10, bottom: 9 },
    Area { left: 14, top: 5, right: 20, bottom: 9 },
  ]
  expect svg.frame(none).map(shape => (shape.area.left, shape.fill, shape.is_copy))
    == [(8, "red", false), (16, "red", true)]
}
