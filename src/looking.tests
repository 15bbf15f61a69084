// Ways for a test to look at a picture. A unit is a pixel, as on a frame that's 1200 wide.
import ./canvas { Canvas, Color, rgb }
import ./geometry { Plate, Point, plate }

pub fn color_under(frame: Canvas, point: Point) -> Color {
  frame.color_at(point.x.to_int_clamped(), point.y.to_int_clamped())
}

// The pixels within an area whose color passes a test.
pub fn count_where(frame: Canvas, area: Plate, is_wanted: fn(Color) -> Bool) -> Int {
  var count = 0
  each_pixel(area, (column, row) => {
    if is_wanted(frame.color_at(column, row)) { count += 1 }
  })

  count
}

pub fn count_in(frame: Canvas, area: Plate, color: Color) -> Int {
  count_where(frame, area, found => found == color)
}

// Whether an area has this drawing on this background and nothing else. A color's levels may each
// be off by `slack`, which allows for rounding.
pub fn shows_only(
  frame: Canvas,
  area: Plate,
  background: Color,
  draw: fn(edit Canvas),
  slack: Int = 1,
) -> Bool {
  worst_difference(frame, drawn_on(frame, area, background, draw), area) <= slack
}

// The most that a color's level differs between two pictures, within an area.
pub fn worst_difference(one: Canvas, other: Canvas, area: Plate) -> Int {
  var worst = 0
  each_pixel(area, (column, row) => {
    worst = max(worst, difference(one.color_at(column, row), other.color_at(column, row)))
  })

  worst
}

// The share of a drawing's solid pixels in an area that the frame has too, whatever is behind it.
pub fn share_shown(frame: Canvas, area: Plate, draw: fn(edit Canvas)) -> F64 {
  on_black = drawn_on(frame, area, rgb(0x000000), draw)
  on_white = drawn_on(frame, area, rgb(0xffffff), draw)
  var solid = 0, shown = 0
  each_pixel(area, (column, row) => {
    color = on_black.color_at(column, row)
    if color != on_white.color_at(column, row) { return }
    solid += 1
    if difference(color, frame.color_at(column, row)) <= 1 { shown += 1 }
  })

  F64(shown) / F64(solid)
}

fn drawn_on(frame: Canvas, area: Plate, background: Color, draw: fn(edit Canvas)) -> Canvas {
  var picture = Canvas(frame.width, frame.height)
  picture.fill(
    plate(area.low.x - 2.0, area.low.y - 2.0, area.high.x + 2.0, area.high.y + 2.0),
    background,
  )
  draw(edit picture)
  picture
}

fn each_pixel(area: Plate, visit: fn(Int, Int)) {
  for row in area.low.y.to_int_clamped()..area.high.y.to_int_clamped() {
    for column in area.low.x.to_int_clamped()..area.high.x.to_int_clamped() { visit(column, row) }
  }
}

fn difference(one: Color, other: Color) -> Int {
  red = (Int(one.red) - Int(other.red)).abs()
  green = (Int(one.green) - Int(other.green)).abs()
  blue = (Int(one.blue) - Int(other.blue)).abs()
  max(red, max(green, blue))
}
