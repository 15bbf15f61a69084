// A canvas that has no pixels, and records one frame after another for an SVG. Whatever is drawn
// between two pieces becomes a picture, which is stored once however many frames show it.
part of canvas

// A browser paints these about twice as fast as round ones.
const square_ends = ` stroke-linecap="butt" stroke-linejoin="bevel"`

// A blank film, in the units of the SVG's `viewBox`.
pub fn Canvas.filming(width: F64, height: F64) -> Canvas {
  Canvas { ..Canvas(0, 0), window: plate(0.0, 0.0, width, height), is_filming: true }
}

pub fn Canvas.end_frame(edit self) {
  @show_sketch()
  @reel.end_frame()
}

// The whole film, to be shown at this size in pixels.
pub fn Canvas.svg(self, width: Size, height: Size, title: Html, frames_per_second: F64) -> Text {
  """
    <svg xmlns="http://www.w3.org/2000/svg" xmlns:xlink="http://www.w3.org/1999/xlink"
     width="{width}" height="{height}" viewBox="0 0 {@window.high.x} {@window.high.y}"
     fill="none" stroke-linecap="round" stroke-linejoin="round">
    <title>{title.xml()}</title>
    {@reel.markup(frames_per_second)}</svg>

    """
}

// Runs `draw` with its origin here. In a film, that's a piece which moves and changes by itself.
pub fn Canvas.piece(edit self, name: Str, origin: Point, draw: fn(edit Canvas)) {
  if @is_filming { @move(name, origin, 1, draw) } else { @placed(origin, 1.0, 0.0, draw) }
}

// A piece that also turns. There are many of these, so they keep to whole units and degrees.
pub fn Canvas.joint(edit self, name: Str, origin: Point, angle: F64, draw: fn(edit Canvas)) {
  require @is_filming

  @move(name, origin, 0, (edit pen) => {
    pen.open("g")
    pen.reel.set(:angle, numeral(angle.to_degrees(), 0))
    draw(edit pen)
    pen.close()
  })
}

fn Canvas.move(edit self, name: Str, origin: Point, places: Places, draw: fn(edit Canvas)) {
  (placement, window) = (@placement, @window)
  at = placement.pixel_of(origin)
  @show_sketch()
  @reel.open_at("g class=\"{name}\"", at, places)
  @placement.origin = xy(0.0, 0.0)
  @window = Plate { ..window, low: window.low.minus(at), high: window.high.minus(at) }
  draw(edit self)
  @close()
  @placement = placement
  @window = window
}

// Runs `draw`. A film does that once for each name, and repeats the picture, which can't have
// pieces.
pub fn Canvas.still(edit self, name: Str, draw: fn(edit Canvas)) {
  if not @is_filming { return draw(edit self) }

  placement = @placement
  @show_sketch()
  if not @stills.has(name) {
    @placement = unmoved
    draw(edit self)
    @placement = placement
    @stills[name] = @reel.keep(@sketch.tear_off())
  }

  picture = @stills.get(name) else panic("it has been drawn")
  if placement == unmoved { return @reel.show(picture) }

  (origin, axis) = (placement.origin, placement.axis)
  matrix = [axis.x, axis.y, -axis.y, axis.x, origin.x, origin.y].map(entry => numeral(entry, 3))
  @reel.open("g transform=\"matrix({matrix.join(" ")})\"")
  @reel.show(picture)
  @reel.close()
}

// Whether things are drawn larger than life, so that their finer points are worth playing.
pub fn Canvas.is_close_up(self) -> Bool { @placement.size_of(1.0) > 1.5 }

// A path whose points move from frame to frame, by whole units.
pub fn Canvas.limb(edit self, points: [Point], thickness: F64, color: Color) {
  require @is_filming

  places = points.map(point => @placement.pixel_of(point))
  ends = if @is_close_up() { "" } else { square_ends }
  @open("polyline {@stroke(color, thickness)}{ends}")
  @reel.set(:points, places.map(at => "{numeral(at.x, 0)} {numeral(at.y, 0)}").join(" "))
  @close()
}

// A level line with round ends. `left` and `right` are measured from the start of its pin.
pub data PinHead { left: F64, right: F64, thickness: F64, color: Color }

// Lines that move by whole units, each with a head where it starts. The heads take no room in the
// file: they're the same lines again, dashed so that only a first dot of each is left.
pub fn Canvas.pins(edit self, pins: [[Point; 2]], thickness: F64, color: Color, head: PinHead) {
  require @is_filming

  var outline = Outline(0)
  for pin in pins { outline.add(pin.map(end => @placement.pixel_of(end))) }
  @open("g {@stroke(color, thickness)}{square_ends}")
  @open("path")
  link = @reel.link()
  @reel.set(:outline, outline.data())
  @close()
  @close()

  @open("g {@stroke(head.color, head.thickness)} stroke-dasharray=\".01 999\"")
  shares: List<F64> = if @is_close_up() { [0.0, 0.33, 0.67, 1.0] } else { [0.1, 0.9] }
  for share in shares {
    x = head.left + (head.right - head.left) * share
    @open("use xlink:href=\"{link}\" x=\"{numeral(@placement.size_of(x), 1)}\"")
    @close()
  }

  @close()
}

// Whether anything this near to a point would show through the window.
pub fn Canvas.can_see(self, point: Point, reach: F64) -> Bool {
  @window.distance(@placement.pixel_of(point)) < @placement.size_of(reach)
}

fn Canvas.stroke(self, color: Color, thickness: F64) -> Text {
  stroked(color, @placement.size_of(thickness))
}

fn Canvas.sketch_path(edit self, points: [Point], style: Str) {
  @sketch.add_path(points.map(point => @placement.pixel_of(point)), style)
}

// A film turns things by their pieces, so a box never has to be drawn at an angle.
fn Canvas.sketch_plate(edit self, shape: Plate, style: Str) {
  if @placement.axis.y != 0.0 { panic("a filmed plate is upright") }
  @sketch.add_plate(@placement.pixels_of(shape), style)
}

// Opens a group that shows only what's inside the window.
fn Canvas.open_window(edit self) {
  @open("clipPath")
  link = @reel.link()
  @sketch.add_plate(@window, "")
  @close()
  @open("g clip-path=\"url({link})\"")
}

fn Canvas.open(edit self, start: Str) {
  @show_sketch()
  @reel.open(start)
}

fn Canvas.close(edit self) {
  @show_sketch()
  @reel.close()
}

fn Canvas.show_sketch(edit self) {
  markup = @sketch.tear_off()
  if not markup.is_empty() { @reel.show(@reel.keep(markup)) }
}
