// Plays an SVG for a test, by the rules of SVG and with none of the code that wrote it. It knows
// only the elements that a film uses.
import ./canvas { Canvas, Color, rgb }
import ./geometry { Plate, Point, circle, direction, plate, xy }

pub data Node { tag: Text, attributes: Map<Text, Text>, children: List<Size> = [] }

data Animation { attribute: Text, kind: Text, is_added: Bool, times: List<F64>, values: List<Text> }

pub type Player {
  pub readonly nodes: List<Node>,  // The first is the document, which holds the outermost elements.
  animations: List<List<Animation>>,
  ids: Map<Text, Size>,
}

pub fn number(text: Str) -> F64 {
  text.trim_suffix("s").to_float() else panic("a number: {text}")
}

pub fn Node.get(self, attribute: Str) -> Str {
  @attributes.get(attribute) else panic("{@tag} has no {attribute}")
}

pub fn Player.new(svg: Str) -> Player {
  var player = Player { nodes: [Node { tag: "", attributes: Map() }], animations: [[]], ids: Map() }
  var open: List<Size> = [0]
  for piece in svg.split('<').list()[1..] {
    (inside, some(_)) = piece.cut('>') else panic("a tag ends")
    parent = open[open.size - 1]
    if inside.strip_prefix("/") is some(tag) {
      if player.nodes[parent].tag != tag { panic("tags are balanced") }
      _ = open.pop()
      continue
    }

    node = read_tag(inside.trim_suffix("/"))
    if node.tag.starts_with("animate") {
      player.animations[parent].push(read_animation(node))
      continue
    }

    id = player.nodes.size
    if node.attributes.get("id") is some(name) { player.ids["#{name}"] = id }
    if not inside.ends_with("/") { open.push(id) }
    player.nodes[parent].children.push(id)
    player.nodes.push(node)
    player.animations.push([])
  }

  if open.size != 1 { panic("every element is closed") }
  player
}

fn read_tag(inside: Str) -> Node {
  (tag, rest) = inside.cut(' ')
  pieces = (rest else "").split('"').list()
  var attributes = Map<Text, Text>()
  for at in 1..pieces.size by 2 {
    name = pieces[at - 1].trim().trim_suffix("=")
    if attributes.has(name) { panic("{name} is given twice") }
    attributes[name] = pieces[at]
  }

  Node { tag, attributes }
}

fn read_animation(node: Node) -> Animation {
  if node.get("calcMode") != "discrete" or node.get("fill") != "freeze" {
    panic("an animation jumps from value to value, and keeps its last")
  }

  values: List<Text> = node.get("values").split(';').map(value => "{value}")
  shares = if node.attributes.get("keyTimes") is some(listed) {
    listed.split(';').map(share => number(share))
  } else {
    List.filled_by(values.size, at => F64(at) / F64(values.size))
  }

  (begin, length) = (number(node.get("begin")), number(node.get("dur")))
  Animation {
    attribute: node.get("attributeName"),
    kind: node.attributes.get("type") else "",
    is_added: node.attributes.has("additive"),
    times: shares.map(share => begin + share * length),
    values,
  }
}

// A node's attributes this many seconds in. A viewer that can't animate is always at -1.
pub fn Player.node_at(self, id: Size, seconds: F64) -> Node {
  var node = @nodes[id]
  for animation in @animations[id] {
    begun = animation.times.partition_point(time => time <= seconds)
    if begun == 0 { continue }

    value = animation.values[begun - 1]
    under = if animation.is_added { "{node.get(animation.attribute)} " } else { "" }
    node.attributes[animation.attribute] = if animation.kind == "" {
      value
    } else {
      "{under}{animation.kind}({value})"
    }
  }

  node
}

pub fn Player.linked(self, link: Str) -> Size { @ids.get(link) else panic("{link} is in the file") }

// What a node inherits from those around it.
data Setting {
  classes: Text = "",
  origin: Point = xy(0.0, 0.0),
  axis: Point = xy(1.0, 0.0),
  window: Plate = plate(-9999.0, -9999.0, 9999.0, 9999.0),
  style: Map<Text, Text> = Map(),
}

// A shape that's on show, in the units of the `viewBox`. It has either a plate or runs of lines.
pub data Mark {
  classes: Text,  // Of the groups around it, as in "/upper/view".
  origin: Point,
  window: Plate,
  color: Color,
  thickness: F64?,  // It's filled if this is none.
  shape: Plate?,
  runs: List<List<Point>>,
}

pub fn Player.marks_at(self, seconds: F64) -> List<Mark> {
  var marks = List<Mark>()
  @visit(0, seconds, Setting {}, edit marks)
  marks
}

fn Player.visit(self, id: Size, seconds: F64, take outer: Setting, edit marks: List<Mark>) {
  node = @node_at(id, seconds)
  if node.tag is "defs" | "clipPath" or node.attributes.get("display") == "none" { return }

  var setting = outer
  for name, value in node.attributes {
    match name {
      "class" => setting.classes.add("/{value}")
      "transform" => for step in value.trim_suffix(")").split(')') { setting.transform(step) }
      "clip-path" => {
        clip = @nodes[@linked(value.trim_prefix("url(").trim_suffix(")"))]
        setting.window = setting.plate_of(@nodes[clip.children[0]]) else panic("a window's a plate")
      }
      else => if name.starts_with("fill") or name.starts_with("stroke") {
        setting.style[name] = value
      }
    }
  }

  match node.tag {
    "" | "svg" | "title" | "g" => for child in node.children {
      @visit(child, seconds, setting, edit marks)
    }
    "use" => {
      if node.attributes.get("x") is some(x) { setting.transform("translate({x}") }
      @visit(@linked(node.get("xlink:href")), seconds, setting, edit marks)
    }
    else => marks.push(setting.mark(node))
  }
}

fn Setting.transform(edit self, step: Str) {
  (kind, some(inside)) = step.trim().cut('(') else panic("a transform has arguments")
  (shift, turn) = match (kind, inside.words().map(word => number(word))) {
    ("translate", [x]) => (xy(x, 0.0), xy(1.0, 0.0))
    ("translate", [x, y]) => (xy(x, y), xy(1.0, 0.0))
    ("rotate", [degrees]) => (xy(0.0, 0.0), direction(degrees.to_radians()))
    ("matrix", [a, b, c, d, x, y]) if c == -b and d == a => (xy(x, y), xy(a, b))
    else => panic("an unknown transform: {step}")
  }

  @origin = @place(shift)
  @axis = turn.along(@axis)
}

fn Setting.place(self, point: Point) -> Point { point.along(@axis).plus(@origin) }

fn Setting.plate_of(self, node: Node) -> Plate? {
  scale = @axis.length()
  match node.tag {
    "circle" => {
      center = xy(number(node.get("cx")), number(node.get("cy")))
      circle(@place(center), number(node.get("r")) * scale)
    }
    "rect" => {
      half = xy(number(node.get("width")), number(node.get("height"))).times(0.5)
      center = @place(xy(number(node.get("x")), number(node.get("y"))).plus(half))
      Plate {
        low: center.minus(half.times(scale)),
        high: center.plus(half.times(scale)),
        radius: number(node.get("rx")) * scale,
      }
    }
    else => none
  }
}

fn Setting.mark(self, node: Node) -> Mark {
  property = if @style.has("stroke") { "stroke" } else { "fill" }
  code = (@style.get(property) else "")[1..].parse_digits(16) else panic("a color")
  var runs = match node.tag {
    "circle" | "rect" => List<List<Point>>()
    "path" => read_path(node.get("d"))
    "polyline" => [read_points(node.get("points"))]
    else => panic("an unknown element: {node.tag}")
  }

  // The dashes begin again with each run, and this leaves only a dot of it.
  if @style.get("stroke-dasharray") is some(dashes) {
    if dashes != ".01 999" { panic("unknown dashes") }
    for edit run in runs { run = [run[0], run[0]] }
  }

  Mark {
    classes: @classes,
    origin: @origin,
    window: @window,
    color: rgb(u32(code)).faded(number(@style.get("{property}-opacity") else "1")),
    thickness: @style.get("stroke-width").map(width => number(width) * @axis.length()),
    shape: @plate_of(node),
    runs: runs.map(run => run.map(point => @place(point))),
  }
}

fn read_points(text: Str) -> List<Point> {
  numbers = text.replace("-", " -").words().map(word => number(word))
  numbers.chunks(2).map(pair => xy(pair[0], pair[1]))
}

fn read_path(text: Str) -> List<List<Point>> {
  var runs = List<List<Point>>(), pen = xy(0.0, 0.0)
  for steps in text.split('m').list()[1..] {
    var run = List<Point>()
    for step in read_points(steps) {
      pen = pen.plus(step)
      run.push(pen)
    }

    if run.size > 1 { runs.push(run) }
  }

  runs
}

// Paints what's on show, with a pixel for each unit.
pub fn Player.picture_at(self, seconds: F64, width: Size, height: Size) -> Canvas {
  var picture = Canvas(width, height)
  for mark in @marks_at(seconds) {
    picture.through(mark.window, (edit pen) => mark.paint(edit pen))
  }

  picture
}

fn Mark.paint(self, edit canvas: Canvas) {
  if @thickness is some(thickness) {
    if @shape is some(shape) { canvas.outline(shape, thickness, @color) }
    for run in @runs { canvas.path(run, thickness, @color) }
  } else {
    if @shape is some(shape) { canvas.fill(shape, @color) }
    for run in @runs {
      var corners = copy run
      corners.dedup()
      if corners.size > 3 { canvas.polygon(corners[1..], @color) }
    }
  }
}
