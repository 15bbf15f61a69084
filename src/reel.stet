// Makes one SVG that plays a series of frames. Each frame is described in full, as nested elements.
// An element that's in several frames is written once, with an animation for whatever changes.
import ./geometry { Point }

// A frame comes on this many seconds early, so that a viewer's rounding can't show the one before.
const lead = 0.002

// What moves is hidden by moving it here, which a browser does much faster than hiding it outright.
const offstage = Point { x: 0.0, y: -9999.0 }

pub table Attribute | markup: Str {
  display           | "display"
  offset            | "transform"
  angle             | "transform"
  outline           | "d"
  points            | "points"
  picture           | "xlink:href"
}

data Change { frame: Int, value: Text }

// The first change gives the value that a viewer shows if it can't animate.
data Track { attribute: Attribute, changes: List<Change> }

data Element {
  start: Text,  // Its tag and the attributes that never change, by which later frames find it.
  first_frame: Int,
  home: Point? = none,  // Offsets are measured from here, which keeps them short.
  is_linked: Bool = false,
  tracks: List<Track> = [],
  children: List<Size> = [],
}

// An element that's open, and how many of its children this frame has got past.
data Cursor { element: Size, passed: Size = 0 }

pub type Reel {
  frame: Int = 0,
  elements: List<Element> = [Element { start: "g", first_frame: 0 }],
  cursors: List<Cursor> = [Cursor { element: 0 }],
  pictures: Map<Text, Text> = Map(),  // From a picture's markup to its link.
}

pub fn Reel.new() -> Reel { Reel {} }

// Opens an element inside the open one. `start` is what goes between the brackets of its first tag.
pub fn Reel.open(edit self, start: Str) {
  @enter(start, none)
  @set(:display, "inline")
}

// Opens an element that moves, with its origin here, to this many decimal places.
pub fn Reel.open_at(edit self, start: Str, origin: Point, places: Places) {
  @enter(start, origin)
  @elements[@cursor().element].move_to(origin, places, @frame)
}

fn Reel.enter(edit self, start: Str, origin: Point?) {
  cursor = @cursor()
  siblings = @elements[cursor.element].children[cursor.passed..]

  // Pictures have nothing to tell them apart, so looking ahead for one would find the wrong one.
  candidates = if start == "use" { siblings.first_items(1) } else { siblings }
  skipped = candidates.find_where(sibling => @elements[sibling].start == start)
  if skipped is none {
    var added = Element { start, first_frame: @frame, home: origin }
    parents_first = @elements[cursor.element].first_frame
    if parents_first < @frame {
      added.home = origin.map(_ => offstage)
      added.hide(parents_first)
    }

    @elements.push(added)
    @elements[cursor.element].children.insert(cursor.passed, @elements.size - 1)
  }

  at = cursor.passed + (skipped else 0)
  @hide_until(at)
  @cursors[@cursors.size - 1].passed = at + 1
  @cursors.push(Cursor { element: @elements[cursor.element].children[at] })
}

pub fn Reel.close(edit self) {
  @hide_until(@elements[@cursor().element].children.size)
  _ = @cursors.pop()
}

pub fn Reel.end_frame(edit self) {
  require @cursors.size == 1

  @close()
  @cursors.push(Cursor { element: 0 })
  @frame += 1
}

// Gives the open element a value for this frame.
pub fn Reel.set(edit self, attribute: Attribute, value: Str) {
  @elements[@cursor().element].set(attribute, value, @frame)
}

// Returns a link by which other elements can refer to the open one.
pub fn Reel.link(edit self) -> Text {
  id = @cursor().element
  @elements[id].is_linked = true
  "#e{id}"
}

// Stores markup that doesn't move, and returns the link to `show` it by.
pub fn Reel.keep(edit self, markup: Str) -> Text {
  @pictures.get_or_insert(markup, "#p{@pictures.size}")
}

pub fn Reel.show(edit self, picture: Str) {
  @open("use")
  @set(:picture, picture)
  @close()
}

fn Reel.cursor(self) -> Cursor { @cursors[@cursors.size - 1] }

// Hides the children that this frame has left out.
fn Reel.hide_until(edit self, end: Size) {
  cursor = @cursor()
  for at in cursor.passed..end {
    @elements[@elements[cursor.element].children[at]].hide(@frame)
  }
}

fn Element.hide(edit self, frame: Int) {
  if @home is none { @set(:display, "none", frame) } else { @move_to(offstage, 0, frame) }
}

fn Element.move_to(edit self, origin: Point, places: Places, frame: Int) {
  home = @home else panic("an element that moves is always opened with an origin")
  (x, y) = (numeral(origin.x - home.x, places), numeral(origin.y - home.y, places))
  @set(:offset, if y == "0" { x } else { "{x} {y}" }, frame)
}

fn Element.set(edit self, attribute: Attribute, value: Str, frame: Int) {
  if edit @tracks.first_where(track => track.attribute == attribute) is some(track) {
    if track.changes[track.changes.size - 1].value != value {
      track.changes.push(Change { frame, value })
    }
  } else {
    @tracks.push(Track { attribute, changes: [Change { frame, value }] })
  }
}

// What goes inside the `svg` element. It plays once, and stays on the last frame.
pub fn Reel.markup(self, frames_per_second: F64) -> Text {
  var printer = Printer {
    frames_per_second,
    pictures: Map.of_pairs(@pictures.map((markup, link) => (link, markup))),
  }

  printer.print(@elements, 0)
  var text = "<defs>\n"
  for link in printer.used {
    text.add("<g id=\"{link[1..]}\">{printer.picture(link)}</g>\n")
  }

  text + "</defs>\n" + printer.text
}

data Printer {
  frames_per_second: F64,
  pictures: Map<Text, Text>,  // From a link to its markup.
  used: Set<Text> = Set(),    // The links that were printed.
  text: Text = "",
}

fn Printer.picture(self, link: Str) -> Str { @pictures.get(link) else panic("it was kept") }

fn Printer.print(edit self, elements: [Element], id: Size) {
  element = elements[id]
  if element.tracks.first_where(track => track.attribute is :picture) is some(shown) {
    // A picture that never changes is quicker to play if it's written in place.
    if element.tracks.all(track => track.changes.size == 1) {
      @text.add(copy @picture(shown.changes[0].value))
      return
    }

    for change in shown.changes { @used.add(change.value) }
  }

  @text.add("<{element.start}")
  if element.is_linked { @text.add(" id=\"e{id}\"") }
  if element.home is some(home) {
    @text.add(" transform=\"translate({numeral(home.x, 1)} {numeral(home.y, 1)})\"")
  }

  for track in element.tracks { @text.add(track.first_value()) }
  @text.add(">")
  for track in element.tracks { @text.add(track.animation(@frames_per_second)) }
  for child in element.children { @print(elements, child) }
  @text.add("</{element.start.cut(' ').0}>\n")
}

fn Track.first_value(self) -> Text {
  value = @changes[0].value
  match @attribute {
    :offset => ""
    :display if value == "inline" => ""
    :angle => if value == "0" { "" } else { " transform=\"rotate({value})\"" }
    else => " {@attribute.markup}=\"{value}\""
  }
}

// It begins at the first real change, since a browser works on every animation that has begun.
fn Track.animation(self, frames_per_second: F64) -> Text {
  changes = @changes[1..]
  if changes.is_empty() { return "" }

  first = changes[0].frame
  frames = changes[changes.size - 1].frame + 1 - first
  var each_frame = List<Str>()
  for at, change in changes {
    end = if at + 1 < changes.size { changes[at + 1].frame } else { first + frames }
    for _ in change.frame..end { each_frame.push(change.value) }
  }

  // It can list a value for every frame, or just the changes and their times.
  times = changes.map(change => numeral(F64(change.frame - first) / F64(frames), 5))
  dense = "values=\"{each_frame.join(";")}\""
  sparse =
    "values=\"{changes.map(change => change.value).join(";")}\" keyTimes=\"{times.join(";")}\""

  start = match @attribute {
    :offset => "animateTransform type=\"translate\" additive=\"sum\""
    :angle => "animateTransform type=\"rotate\""
    else => "animate"
  }

  begin = (F64(first) / frames_per_second - lead).to_fixed(3)
  length = (F64(frames) / frames_per_second).to_fixed(3)
  "<{start} attributeName=\"{@attribute.markup}\" begin=\"{begin}s\" dur=\"{length}s\""
    + " calcMode=\"discrete\" fill=\"freeze\" {if dense.size <= sparse.size { dense } else { sparse }}/>"
}

pub type Places = Int where 0 <= it <= 5

// A number to this many decimal places, with no zeros that it can do without.
pub fn numeral(value: F64, places: Places) -> Text {
  unit = 10.pow(places)
  scaled = (value * F64(unit)).round().to_int() else panic("what's drawn is near the card")
  if scaled % unit == 0 { return "{scaled / unit}" }

  var fraction = (scaled.abs() % unit).zero_pad(places)
  while fraction.ends_with("0") { _ = fraction.pop() }
  whole = if scaled.abs() < unit { "" } else { "{scaled.abs() / unit}" }
  "{if scaled < 0 { "-" } else { "" }}{whole}.{fraction}"
}
