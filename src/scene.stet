// The river, the bridge and the crowd, seen from above and to one side. The origin is where the
// middle of the path meets the bridge.
import ./belongings { Belonging, carried_by }
import ./canvas { Canvas, Color, rgb }
import ./crossing { Crossing, calm_sway }
import ./deck { Deck, share_at, span }
import ./figure { draw_figure, figure_middle }
import ./geometry { Point, plate, xy }
import ./lettering { write }
import ./palette { green, navy, red, white }
import ./puppets { draw_puppets }
import ./walker { Walker, lanes }

pub const units_per_metre = 19.0
pub const exaggeration = 8  // Sway is drawn this many times larger than life, in both panels.

const lane_width = 17.5
const edge = 92.0  // From the middle of the path to each side.
const planks = 40

// A place on the ground, at a position in metres and this many units toward the viewer.
pub fn ground(position: F64, across: F64) -> Point {
  xy(position * units_per_metre - 0.28 * across, across)
}

// The same on the path, which the deck carries sideways.
fn underfoot(position: F64, across: F64, deck: Deck) -> Point {
  ground(position, across - deck.offset * share_at(position) * units_per_metre * F64(exaggeration))
}

pub fn feet_of(walker: Walker, deck: Deck) -> Point {
  underfoot(walker.position, (F64(walker.lane) - F64(lanes - 1) / 2.0) * lane_width + 2.0, deck)
}

pub fn middle_of(walker: Walker, deck: Deck) -> Point { feet_of(walker, deck).plus(figure_middle) }

// A round patch of light on the ground. People stand in front of it, so it dims none of them.
pub data Spot { center: Point, radius: F64, color: Color }

pub fn draw_scene(
  edit canvas: Canvas,
  crossing: Crossing,
  culprit: Size,
  banned: Belonging,
  spot: Spot? = none,
) {
  // The planks, the railings and the people are all carried by the same deck.
  claim before draw_deck(_, deck) { identical(deck, crossing.deck) }
  claim before draw_railing(_, deck, _) { identical(deck, crossing.deck) }
  claim before draw_figure(_, _, deck, _) { identical(deck, crossing.deck) }

  // He's drawn holding the banned thing, and nobody else is.
  claim before draw_figure(_, walker, _, carrying) {
    (carrying == banned) == (walker.ticket == culprit)
  }

  // The same goes for an SVG's puppets.
  claim before draw_puppets(_, _, deck, blamed, item) {
    identical(deck, crossing.deck) and blamed == culprit and item == banned
  }

  // A film draws the bridge anew only for each half unit that it has swung.
  deck = crossing.deck
  swing = (2.0 * underfoot(span / 2.0, 0.0, deck).y).round()
  canvas.still("landscape", (edit pen) => draw_landscape(edit pen))
  canvas.still("deck {swing}", (edit pen) => draw_deck(edit pen, deck))
  if spot is some(light) {
    canvas.piece("spot", light.center, (edit pen) => {
      pen.disc(xy(0.0, 0.0), light.radius, light.color)
    })
  }

  canvas.still("far railing {swing}", (edit pen) => draw_railing(edit pen, deck, -edge))
  for lane in 0..lanes {
    walkers = crossing.walkers.filter(walker => walker.lane == lane)
    draw_lane(edit canvas, walkers, deck, culprit, banned)
  }

  canvas.still("near railing {swing}", (edit pen) => draw_railing(edit pen, deck, edge))
  if deck.sway() > 4.0 * calm_sway { draw_sway_arrows(edit canvas, deck) }
}

// Draws people who are in one lane.
pub fn draw_lane(
  edit canvas: Canvas,
  walkers: [Walker],
  deck: Deck,
  culprit: Size,
  banned: Belonging,
) {
  if canvas.is_filming {
    return draw_puppets(edit canvas, walkers, deck, culprit, banned)
  }

  for walker in walkers {
    canvas.placed(feet_of(walker, deck), 1.0, 0.0, (edit pen) => {
      draw_figure(edit pen, walker, deck, carried_by(walker.ticket, culprit, banned))
    })
  }
}

// Paints the ground between two positions, as far as `reach` to each side of the path's middle.
fn draw_strip(edit canvas: Canvas, from: F64, to: F64, reach: F64, color: Color) {
  canvas.polygon(
    [ground(from, -reach), ground(to, -reach), ground(to, reach), ground(from, reach)],
    color,
  )
}

fn draw_landscape(edit canvas: Canvas) {
  draw_strip(edit canvas, -0.5, span + 0.5, 240.0, rgb(0xb4dcec))
  for at in 0..14 {
    crest = ground(2.0 + 2.75 * F64(at), [-150.0, 150.0, -122.0, 130.0, 156.0][at % 5])
    ripple = List.filled_by(9, i => crest.plus(xy(2.5 * F64(i), 1.5 * (F64(i) * 1.57).sin())))
    canvas.path(ripple, 1.4, white)
  }

  for (from, to) in [(-50.0, 0.0), (span, span + 60.0)] {
    draw_strip(edit canvas, from, to, 240.0, rgb(0xcfe3b9))
    draw_strip(edit canvas, from, to, edge, rgb(0xebe7db))
  }

  for position in [-27.0, -21.0, -15.0, 56.0, 62.0, 68.0, 74.0] {
    foot = ground(position, -108.0)
    canvas.line(foot, foot.minus(xy(0.0, 20.0)), 4.0, rgb(0x8c7458))
    canvas.disc(foot.minus(xy(0.0, 30.0)), 16.0, rgb(0x8fbe83))
  }

  for position in [-24.0, -16.0, -8.0, 48.0, 56.0, 64.0, 72.0] {
    draw_arrow(
      edit canvas,
      ground(position - 1.5, 128.0),
      ground(position + 1.5, 128.0),
      6.0,
      green,
    )
  }

  draw_signpost(edit canvas, ground(-9.5, -104.0), "DEPARTURES")
  draw_signpost(edit canvas, ground(span + 8.0, -104.0), "ARRIVALS")
}

fn draw_signpost(edit canvas: Canvas, foot: Point, text: Str) {
  canvas.line(foot, foot.minus(xy(0.0, 24.0)), 3.0, navy)
  canvas.fill(plate(foot.x - 58.0, foot.y - 46.0, foot.x + 58.0, foot.y - 20.0, 4.0), green)
  write(edit canvas, text, foot.minus(xy(0.0, 33.0)), 11.0, white, :center)
}

// It's drawn a color at a time, so that an SVG has few shapes to replace whenever it moves.
fn draw_deck(edit canvas: Canvas, deck: Deck) {
  length = span / F64(planks)
  side = List.filled_by(planks, plank => {
    // Each piece reaches a little under the next, so that no water shows between them.
    from = length * F64(plank)
    (underfoot(from, edge, deck), underfoot(min(span, from + length + 0.06), edge, deck))
  })

  for (top, depth, color) in [(8.0, 20.0, rgb(0x93c4da)), (-1.0, 9.0, rgb(0x5d7187))] {
    (upper, lower) = (xy(0.0, top), xy(0.0, depth))
    for (from, to) in side {
      canvas.polygon([from.plus(upper), to.plus(upper), to.plus(lower), from.plus(lower)], color)
    }
  }

  // In the same way, the white planks reach under the grey ones.
  for (first, overlap, color) in [(0, 0.06, white), (1, 0.0, rgb(0xf0f2f3))] {
    for plank in first..planks by 2 {
      (from, to) = (max(0.0, length * F64(plank) - overlap), length * F64(plank + 1) + overlap)
      corners = [(from, -edge), (to, -edge), (to, edge), (from, edge)]
      canvas.polygon(corners.map(((position, across)) => underfoot(position, across, deck)), color)
    }
  }
}

// A handrail, and the cable that hangs between a mast on each bank.
fn draw_railing(edit canvas: Canvas, deck: Deck, across: F64) {
  steel = rgb(0x5d7187)
  var rail = List<Point>(), cable = List<Point>()
  for post in 0..=planks / 2 {
    position = span * F64(post) / F64(planks / 2)
    foot = underfoot(position, across, deck)
    top = foot.minus(xy(0.0, 10.0 + 48.0 * (1.0 - share_at(position))))
    canvas.line(foot, top, 0.7, steel)
    rail.push(foot.minus(xy(0.0, 7.0)))
    cable.push(top)
  }

  canvas.path(rail, 1.0, steel)
  canvas.path(cable, 1.8, navy)
  for (position, anchor) in [(0.0, -2.2), (span, span + 2.2)] {
    foot = ground(position, across)
    canvas.line(foot.minus(xy(0.0, 58.0)), ground(anchor, across), 1.8, navy)
    canvas.line(foot.plus(xy(0.0, 8.0)), foot.minus(xy(0.0, 61.0)), 5.0, navy)
  }
}

// Marks how far the deck's near edge travels.
fn draw_sway_arrows(edit canvas: Canvas, deck: Deck) {
  for position in [10.0, 20.0, 30.0] {
    middle = ground(position, edge + 14.0)
    for side in [-1.0, 1.0] {
      tip = underfoot(position, edge + 14.0, Deck { offset: side * deck.sway() })
      draw_arrow(edit canvas, middle, tip, min(6.0, tip.minus(middle).length() / 3.5), red)
    }
  }
}

fn draw_arrow(edit canvas: Canvas, tail: Point, tip: Point, thickness: F64, color: Color) {
  forward = tip.minus(tail).times(thickness / tip.minus(tail).length())
  neck = tip.minus(forward.times(2.4))
  barb = forward.along(xy(0.0, 1.6))
  canvas.line(tail, neck, thickness, color)
  canvas.polygon([tip, neck.plus(barb), neck.minus(barb)], color)
}
