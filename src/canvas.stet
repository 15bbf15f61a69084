// A picture that shapes are painted on, with smooth edges, and that's saved as a PPM. The same
// drawing code can also be filmed for an SVG.
part filming

import markup
import ./geometry { Plate, Point, bounds, circle, direction, plate, xy }
import ./reel { Places, Reel, numeral }
import ./sketch { Outline, Sketch, filled, stroked }

pub data Color { red: u8, green: u8, blue: u8, opacity: F64 = 1.0 }

pub fn rgb(code: u32) -> Color {
  Color { red: u8.wrap(code >> 16), green: u8.wrap(code >> 8), blue: u8.wrap(code) }
}

pub fn Color.faded(self, opacity: F64) -> Color { Color { ..self, opacity } }

// Where a drawing's origin lands among the pixels, and what becomes of its unit to the right.
data Placement { origin: Point, axis: Point }

const unmoved = Placement { origin: xy(0.0, 0.0), axis: xy(1.0, 0.0) }

fn Placement.pixel_of(self, point: Point) -> Point { point.along(@axis).plus(@origin) }

// The placement has to be upright.
fn Placement.pixels_of(self, shape: Plate) -> Plate {
  Plate { low: @pixel_of(shape.low), high: @pixel_of(shape.high), radius: @size_of(shape.radius) }
}

fn Placement.size_of(self, length: F64) -> F64 { length * @axis.length() }

// One row of pixels in every `step`, one of which is the row `including`.
pub data Rows { step: Step, including: Size }

type Step = Int where it >= 1

pub const every_row = Rows { step: 1, including: 0 }

// The first of them that's at or below this row.
fn Rows.first_from(self, row: Size) -> Int {
  if @step == 1 { row } else { row + (@including - row).floor_mod(@step) }
}

pub type Canvas {
  pub readonly width: Size,
  pub readonly height: Size,
  pixels: List<u8>,  // Red, green and blue, a row at a time from the top.
  placement: Placement,
  window: Plate,  // In pixels. Nothing is painted outside it.
  rows: Rows,     // Only these are painted.
  pub readonly is_filming: Bool = false,
  reel: Reel = Reel(),
  sketch: Sketch = Sketch(),  // What has been drawn since the reel was last given a picture.
  stills: Map<Text, Text> = Map(),
}
  claim @pixels.size == @width * @height * 3

// A white picture, on which a unit is a pixel.
pub fn Canvas.new(width: Size, height: Size, rows: Rows = every_row) -> Canvas {
  Canvas {
    width,
    height,
    pixels: List.filled(width * height * 3, u8(255)),
    placement: unmoved,
    window: plate(0.0, 0.0, F64(width), F64(height)),
    rows,
  }
}

pub fn Canvas.ppm(self) -> List<u8> { concat([ppm_header(@width, @height), @pixels]) }

pub fn ppm_header(width: Size, height: Size) -> Text { "P6\n{width} {height}\n255\n" }

pub fn ppm_size(width: Size, height: Size) -> Int {
  ppm_header(width, height).size + width * height * 3
}

// Whether a PPM is of this size, and has the same pixels in the rows that are painted.
pub fn Canvas.agrees_with(self, ppm: [u8]) -> Bool {
  pixels = ppm.strip_prefix(ppm_header(@width, @height)) else return false
  if pixels.size != @pixels.size { return false }

  for row in @rows.first_from(0)..@height by @rows.step {
    (start, end) = (row * @width * 3, (row + 1) * @width * 3)
    if pixels[start..end] != @pixels[start..end] { return false }
  }

  true
}

pub fn Canvas.color_at(self, column: Size, row: Size) -> Color {
  require column < @width and row < @height

  at = (row * @width + column) * 3
  Color { red: @pixels[at], green: @pixels[at + 1], blue: @pixels[at + 2] }
}

// Runs `draw` with its origin here, enlarged by `scale` and turned clockwise by `angle`.
pub fn Canvas.placed(edit self, origin: Point, scale: F64, angle: F64, draw: fn(edit Canvas)) {
  outer = @placement
  axis = direction(angle).times(scale).along(outer.axis)
  @placement = Placement { origin: outer.pixel_of(origin), axis }
  draw(edit self)
  @placement = outer
}

// Runs `draw` behind a window, which takes the place of any other. The canvas has to be upright.
pub fn Canvas.through(edit self, window: Plate, draw: fn(edit Canvas)) {
  outer = @window
  @window = @placement.pixels_of(window)
  if @is_filming { @open_window() }
  draw(edit self)
  if @is_filming { @close() }
  @window = outer
}

pub fn Canvas.fill(edit self, shape: Plate, color: Color) {
  if @is_filming { return @sketch_plate(shape, filled(color)) }
  @paint(shape, color, point => shape.distance(point))
}

pub fn Canvas.disc(edit self, center: Point, radius: F64, color: Color) {
  @fill(circle(center, radius), color)
}

pub fn Canvas.outline(edit self, shape: Plate, thickness: F64, color: Color) {
  if @is_filming { return @sketch_plate(shape, @stroke(color, thickness)) }
  @paint(bounds(shape.corners(), thickness), color, point => {
    shape.distance(point).abs() - thickness / 2.0
  })
}

// A straight line with round ends.
pub fn Canvas.line(edit self, from: Point, to: Point, thickness: F64, color: Color) {
  if @is_filming { return @path([from, to], thickness, color) }

  run = to.minus(from)
  square = run.dot(run)
  @paint(bounds([from, to], thickness / 2.0), color, point => {
    offset = point.minus(from)
    share = if square > 0.0 { (offset.dot(run) / square).clamp(0.0, 1.0) } else { 0.0 }
    offset.minus(run.times(share)).length() - thickness / 2.0
  })
}

pub fn Canvas.path(edit self, points: [Point], thickness: F64, color: Color) {
  if points.size < 2 { return }
  if @is_filming { return @sketch_path(points, @stroke(color, thickness)) }
  for at in 1..points.size { @line(points[at - 1], points[at], thickness, color) }
}

// A convex shape, whose corners go clockwise.
pub fn Canvas.polygon(edit self, corners: [Point], color: Color) {
  if @is_filming { return @sketch_path(corners + [corners[0]], filled(color)) }

  sides = List.filled_by(corners.size, at => {
    run = corners[(at + 1) % corners.size].minus(corners[at])
    (corners[at], xy(run.y, -run.x).times(1.0 / run.length()))
  })

  @paint(bounds(corners, 0.0), color, point => {
    var distance = F64.min_value()
    for (corner, outward) in sides { distance = max(distance, point.minus(corner).dot(outward)) }
    distance
  })
}

// Paints a shape that lies within `extent`, given how far each point is outside its edge.
inline fn Canvas.paint(edit self, extent: Plate, color: Color, distance: fn(Point) -> F64) {
  (placement, window) = (@placement, @window)
  scale = placement.axis.length()
  inverse = xy(placement.axis.x, -placement.axis.y).times(1.0 / (scale * scale))
  var corners = extent.corners()
  for edit corner in corners { corner = placement.pixel_of(corner) }
  reach = bounds(corners, 0.5)
  is_cut = reach.corners().any(corner => window.distance(corner) > -1.0)

  left = max(reach.low.x, window.low.x).floor().to_int_clamped(0, @width)
  right = min(reach.high.x, window.high.x).ceil().to_int_clamped(0, @width)
  top = max(reach.low.y, window.low.y).floor().to_int_clamped(0, @height)
  bottom = min(reach.high.y, window.high.y).ceil().to_int_clamped(0, @height)
  for row in @rows.first_from(top)..bottom by @rows.step {
    for column in left..right {
      center = xy(F64(column) + 0.5, F64(row) + 0.5)
      var depth = -distance(center.minus(placement.origin).along(inverse)) * scale
      if is_cut { depth = min(depth, -window.distance(center)) }
      if depth <= -0.5 { continue }

      cover = (min(depth + 0.5, 1.0) * color.opacity * 256.0).to_int_clamped(0, 256)
      at = (row * @width + column) * 3
      @pixels[at] = mix(@pixels[at], color.red, cover)
      @pixels[at + 1] = mix(@pixels[at + 1], color.green, cover)
      @pixels[at + 2] = mix(@pixels[at + 2], color.blue, cover)
    }
  }
}

type Cover = Int where 0 <= it <= 256

fn mix(under: u8, over: u8, cover: Cover) -> u8 {
  u8((Int(under) * (256 - cover) + Int(over) * cover + 128) / 256)
}
