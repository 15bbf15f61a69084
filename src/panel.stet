// One of the card's two panels: a caption, the bridge, a close-up and three readings.
import math { tau }
import ./canvas { Canvas, Color, rgb }
import ./crossing { Crossing, duration }
import ./deck { seconds_per_tick, span }
import ./film { Film, Tick }
import ./geometry { Point, circle, direction, ease, plate, xy }
import ./lettering { write }
import ./palette { green, grey, navy, orange, red, white }
import ./scene { Spot, draw_lane, draw_scene, ground, middle_of }
import ./walker { Walker }

pub table Panel | top: F64 | color: Color | light: Color {
  upper         | 92.0     | red          | rgb(0xfff27a)
  lower         | 480.0    | green        | rgb(0xa6f0bc)
}

pub const ring_radius = 24.0
const view_middle = xy(480.0, 210.0)
const lens_middle = xy(1060.0, 160.0)
const lens_radius = 104.0
const lens_zoom = 2.4

// A view shows 48 m of the path. The crowd is 28 m long, and walks at about 1.4 m a second. Both
// views pan this many metres to the middle of the bridge, so they open on the whole queue.
const approach_metres = 28.0
const approach_start_tick = -40.0  // Before the first, so that they're moving when the crowd is.
const approach_end_tick = 440.0    // By now the last row has come within sight of the middle.

// The lower view goes on this many metres, to have the whole crowd in it when they've all arrived.
const following_metres = 37.0

// A pan starts gently, so this is some 200 ticks before the front row would walk out of sight.
const following_start_tick = 560.0

// If that pan was held back until the slow motion ended, it makes up the ground without a jump.
const catching_up_ticks = 120

pub fn Panel.draw(self, edit canvas: Canvas, film: Film, tick: Tick) {
  // The view, the close-up and the readings are all of this panel's own crossing, at this tick.
  claim before draw_scene(_, shown, culprit, banned, _) {
    @is_showing(film, tick, shown) and culprit == film.verdict.culprit and banned == film.banned
  }

  claim before draw_readings(_, shown) { @is_showing(film, tick, shown) }
  claim before Panel.caption(panel, _, captioned) { panel == self and captioned == tick }

  canvas.piece(@name, xy(0.0, @top), (edit pen) => {
    frame = plate(20.0, 0.0, 1180.0, 376.0, 12.0)
    pen.fill(frame, white)
    pen.through(plate(20.0, 40.0, 940.0, 376.0, 12.0), (edit view) => {
      view.piece("view", view_middle.minus(@camera(film, tick)), (edit scene) => {
        @draw_view(edit scene, film, tick, 1.0)
      })
    })

    pen.through(circle(lens_middle, lens_radius), (edit lens) => {
      origin = lens_middle.minus(@subject(film, tick).times(lens_zoom))
      lens.piece("close-up", origin, (edit scene) => @draw_view(edit scene, film, tick, lens_zoom))
    })

    pen.outline(circle(lens_middle, lens_radius), 4.0, navy)
    pen.outline(frame, 4.0, @color)
    pen.fill(plate(18.0, -2.0, 1182.0, 44.0, 12.0), @color)
    pen.fill(plate(18.0, 30.0, 1182.0, 44.0), @color)
    @draw_badge(edit pen, xy(48.0, 21.0))
    write(edit pen, @caption(film, tick), xy(78.0, 21.0), 17.0, white)
    draw_readings(edit pen, @crossing(film, tick))
  })
}

spec fn Panel.is_showing(self, film: Film, tick: Tick, shown: Crossing) -> Bool {
  if self is :upper {
    identical(shown, film.upper[tick])
  } else {
    identical(shown, film.lower[tick])
  }
}

// Where on the card the ring is.
pub fn Panel.ring_center(self, film: Film, tick: Tick) -> Point {
  @subject(film, tick).minus(@camera(film, tick)).plus(view_middle).plus(xy(0.0, @top))
}

fn Panel.crossing(self, film: Film, tick: Tick) -> read Crossing {
  match self {
    :upper => film.upper[tick]
    :lower => film.lower[tick]
  }
}

// The place in the scene that's in the middle of the view. The views follow the crowd to the bridge
// together, and stay together until the slow motion ends. Only the lower has a reason to go on.
fn Panel.camera(self, film: Film, tick: Tick) -> Point {
  if not film.upper[tick].was_wild() { return shared_camera(film, tick) }

  parting = film.first_wild_tick()
  match self {
    :upper => shared_camera(film, parting)
    :lower => {
      catching_up = ease(F64(tick), F64(parting), F64(parting + catching_up_ticks))
      progress = ease(F64(tick), following_start_tick, F64(duration))
      following = ground(span / 2.0 + following_metres * progress, 0.0)
      shared = shared_camera(film, tick)
      xy(max(shared.x, shared.toward(following, catching_up).x), 0.0)
    }
  }
}

// It stops at the middle of the bridge, unless the dashed ring would walk out of sight.
fn shared_camera(film: Film, tick: Tick) -> Point {
  onward = max(0.0, ghost(film, tick).position - span)
  progress = ease(F64(tick), approach_start_tick, approach_end_tick)
  ground(span / 2.0 - approach_metres * (1.0 - progress) + onward, 0.0)
}

// The culprit, where he would have been in the lower crowd.
fn ghost(film: Film, tick: Tick) -> Walker {
  start = film.verdict.crowd[film.verdict.culprit]
  metres_per_tick = start.speed * seconds_per_tick
  Walker { ..start, position: start.position + metres_per_tick * F64(tick) }
}

// The middle of the culprit, or in the lower panel, of the gap where he would have been.
fn Panel.subject(self, film: Film, tick: Tick) -> Point {
  crossing = @crossing(film, tick)
  culprit = match self {
    :upper => crossing.walkers[film.verdict.culprit]
    :lower => ghost(film, tick)
  }

  middle_of(culprit, crossing.deck)
}

// The views are lined up for as long as there's any slow motion to come.
claim every film: Film, tick: Tick {
  if film.act_at(tick) is :introduction | :boarding | :spreading {
    identical(Panel.upper.camera(film, tick), Panel.lower.camera(film, tick))
  }
}

fn Panel.draw_view(self, edit canvas: Canvas, film: Film, tick: Tick, zoom: F64) {
  crossing = @crossing(film, tick)
  center = @subject(film, tick)
  canvas.placed(xy(0.0, 0.0), zoom, 0.0, (edit pen) => {
    spot = Spot { center, radius: ring_radius, color: @light }
    culprit = film.verdict.culprit
    draw_scene(edit pen, crossing, culprit, film.banned, spot)
    if self is :upper {
      // He's drawn again, so that the crowd never hides him.
      draw_lane(edit pen, [crossing.walkers[culprit]], crossing.deck, culprit, film.banned)
    }

    thickness = 1.0 + 3.6 / zoom
    pen.piece("ring", center, (edit ring) => match self {
      :upper => ring.outline(circle(xy(0.0, 0.0), ring_radius), thickness, red)
      :lower => draw_dashed_ring(edit ring, xy(0.0, 0.0), ring_radius, 12, thickness)
    })
  })
}

// The dashes lie on an unbroken white band, which keeps them apart from the crowd's clothes.
pub fn draw_dashed_ring(
  edit canvas: Canvas,
  center: Point,
  radius: F64,
  dashes: Size,
  thickness: F64,
) {
  canvas.outline(circle(center, radius), 1.6 * thickness, white)
  for dash in 0..dashes {
    arc = [0.06, 0.25, 0.44].map(part => {
      center.plus(direction((F64(dash) + part) * tau / F64(dashes)).times(radius))
    })

    canvas.path(arc, thickness, green)
  }
}

fn Panel.caption(self, film: Film, tick: Tick) -> Text {
  // It says that everyone has arrived only below, and just when they have.
  claim (result == "EVERYONE HAS ARRIVED NORMALLY.")
    == (self is :lower and every walker in film.lower[tick].walkers { walker.position >= 40.0 })

  // It speaks of a spreading rhythm or a moving bridge only above, and once that has happened.
  claim if result == "NEARBY PASSENGERS MAY ADOPT HIS RHYTHM." {
    self is :upper and film.upper[tick].most_in_step > 0
  }

  claim if result == "YOU MAY NOTICE SOME MOVEMENT OF THE BRIDGE." {
    self is :upper and film.upper[tick].was_wild()
  }

  if self is :lower {
    lower = film.lower[tick]
    if lower.arrived() == lower.walkers.size { return "EVERYONE HAS ARRIVED NORMALLY." }
    if lower.arrived() >= lower.walkers.size / 4 { return "PASSENGERS ARRIVE NORMALLY." }
    return "THE SAME PASSENGERS, WITHOUT HIM."
  }

  match film.act_at(tick) {
    :introduction => "THIS PASSENGER HAS BROUGHT HIS {film.banned.name.upper_ascii()}."
    :boarding => "HE WALKS IN HIS USUAL WAY."
    :spreading => "NEARBY PASSENGERS MAY ADOPT HIS RHYTHM."
    :swinging => "YOU MAY NOTICE SOME MOVEMENT OF THE BRIDGE."
    :stranded => "CONTINUE TO SMILE UNTIL HELP ARRIVES."
  }
}

fn Panel.draw_badge(self, edit canvas: Canvas, center: Point) {
  canvas.placed(center, 1.0, 0.0, (edit pen) => {
    pen.disc(xy(0.0, 0.0), 16.0, white)
    match self {
      :upper => for side in [-6.5, 6.5] { pen.line(xy(side, -6.5), xy(-side, 6.5), 4.5, red) }
      :lower => pen.path([xy(-8.0, 0.5), xy(-2.5, 6.5), xy(8.0, -6.5)], 4.5, green)
    }
  })
}

fn draw_readings(edit canvas: Canvas, crossing: Crossing) {
  headcount = F64(crossing.walkers.size)
  millimetres = crossing.worst_sway * 1000.0
  readings: List<(Text, Text, F64, Color)> = [
    ("WORST SWAY", "{millimetres.to_fixed(0)} MM", min(1.0, millimetres / 300.0), red),
    ("IN STEP", "{crossing.in_step()}", F64(crossing.in_step()) / headcount, orange),
    ("ARRIVED", "{crossing.arrived()}", F64(crossing.arrived()) / headcount, green),
  ]

  for row, (label, value, share, color) in readings {
    canvas.piece("reading", xy(0.0, 285.0 + 31.0 * F64(row)), (edit pen) => {
      write(edit pen, label, xy(960.0, 0.0), 10.5, navy)
      write(edit pen, value, xy(1160.0, -1.0), 13.0, navy, :right)
      pen.fill(plate(959.0, 10.0, 1161.0, 16.0, 3.0), grey.faded(0.25))
      if share > 0.0 {
        pen.fill(plate(959.0, 10.0, 965.0 + 196.0 * share, 16.0, 3.0), color)
      }
    })
  }
}
