// Shapes as SVG markup. Whatever holds it has to fill nothing by default, and give lines round
// ends.
import ./canvas { Color }
import ./geometry { Plate, Point }
import ./reel { Places, numeral }

// The `d` of a path. Points are rounded before each step is measured, so errors don't add up.
pub type Outline { places: Places, text: Text = "", pen: Point = Point { x: 0.0, y: 0.0 } }

pub fn Outline.new(places: Places) -> Outline { Outline { places } }

// Adds a run of straight lines.
pub fn Outline.add(edit self, points: [Point]) {
  @text.push('m')
  @go_through(points)
}

// The same, but joined to the last run if it starts where that ended.
fn Outline.join(edit self, points: [Point]) {
  is_joined = not @text.is_empty() and @rounded(points[0]) == @pen
  if is_joined { @go_through(points[1..]) } else { @add(points) }
}

fn Outline.go_through(edit self, points: [Point]) {
  for point in points {
    next = @rounded(point)
    for step in [next.x - @pen.x, next.y - @pen.y] {
      digits = numeral(step, @places)
      if not digits.starts_with("-") and not @text.ends_with("m") { @text.push(' ') }
      @text.add(digits)
    }

    @pen = next
  }
}

pub fn Outline.data(self) -> Str {
  if @text.is_empty() { "m0 0" } else { @text }
}

fn Outline.rounded(self, point: Point) -> Point {
  Point { x: point.x.round_to(@places), y: point.y.round_to(@places) }
}

pub fn filled(color: Color) -> Text { painted("fill", color) }

pub fn stroked(color: Color, thickness: F64) -> Text {
  "{painted("stroke", color)} stroke-width=\"{numeral(thickness, 2)}\""
}

fn painted(property: Str, color: Color) -> Text {
  code = (Int(color.red) << 16) | (Int(color.green) << 8) | Int(color.blue)
  ink = "{property}=\"#{code.hex(6)}\""
  if color.opacity == 1.0 {
    ink
  } else {
    "{ink} {property}-opacity=\"{numeral(color.opacity, 3)}\""
  }
}

// Runs of lines that follow one another in the same style share a path, which plays faster.
pub type Sketch { finished: Text = "", style: Text = "", outline: Outline = Outline(1) }

pub fn Sketch.new() -> Sketch { Sketch {} }

pub fn Sketch.add_path(edit self, points: [Point], style: Str) {
  if style != @style {
    @end_path()
    @style = style
  }

  @outline.join(points)
}

pub fn Sketch.add_plate(edit self, shape: Plate, style: Str) {
  @end_path()
  size = shape.high.minus(shape.low)
  radius = numeral(shape.radius, 2)
  if max(size.x, size.y).is_near(2.0 * shape.radius, 0.001) {
    center = shape.low.toward(shape.high, 0.5)
    @finished.add("<circle cx=\"{numeral(center.x, 1)}\" cy=\"{numeral(center.y, 1)}\"")
    @finished.add(" r=\"{radius}\" {style}/>")
  } else {
    @finished.add("<rect x=\"{numeral(shape.low.x, 1)}\" y=\"{numeral(shape.low.y, 1)}\"")
    @finished.add(" width=\"{numeral(size.x, 1)}\" height=\"{numeral(size.y, 1)}\"")
    @finished.add(" rx=\"{radius}\" {style}/>")
  }
}

// Returns what has been drawn, and leaves the sketch blank.
pub fn Sketch.tear_off(edit self) -> Text {
  @end_path()
  replace(edit @finished, "")
}

fn Sketch.end_path(edit self) {
  if @style.is_empty() { return }
  @finished.add("<path d=\"{@outline.data()}\" {@style}/>")
  @style = ""
  @outline = Outline(1)
}
