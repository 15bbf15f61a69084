// The innocent things that people carry. They weigh nothing, and the physics never hears of them.
import ./canvas { Canvas, rgb }
import ./geometry { circle, direction, plate, xy }
import ./palette { green, navy, white }

pub table Belonging | plural: Str {
  fern              | "FERNS"
  balloon           | "BALLOONS"
  baguette          | "BAGUETTES"
  umbrella          | "UMBRELLAS"
  teapot            | "TEAPOTS"
  goldfish          | "GOLDFISH"
}

// What the holder of a ticket carries. The culprit's belonging is his alone.
pub fn carried_by(ticket: Size, culprit: Size, banned: Belonging) -> Belonging? {
  claim (result == banned) == (ticket == culprit)

  if ticket == culprit { return banned }
  if ticket % 13 != 5 { return none }
  item = Belonging.all[ticket / 13 % Belonging.all.size]
  if item == banned { none } else { item }
}

// Draws it within 8 units of the origin.
pub fn Belonging.draw(self, edit canvas: Canvas) {
  match self {
    :fern => draw_fern(edit canvas)
    :balloon => draw_balloon(edit canvas)
    :baguette => draw_baguette(edit canvas)
    :umbrella => draw_umbrella(edit canvas)
    :teapot => draw_teapot(edit canvas)
    :goldfish => draw_goldfish(edit canvas)
  }
}

fn draw_fern(edit canvas: Canvas) {
  // Each frond leaves the pot at an angle to the upright, and droops further as it goes.
  for (tilt, length) in [(-0.75, 6.6), (0.75, 6.6), (-0.33, 8.6), (0.33, 8.6), (0.02, 9.6)] {
    color = if length == 8.6 { rgb(0x3fae49) } else { green }
    var at = xy(tilt, 2.4)
    for joint in 0..11 {
      grown = F64(joint) / 10.0
      heading = tilt * (1.0 + 1.7 * grown * grown) - 90.0.to_radians()
      next = at.plus(direction(heading).times(length / 11.0))
      canvas.line(at, next, 0.26, color)
      leaflet = 1.35 * (0.45 + 2.55 * grown).sin()
      for side in [-1.1, 1.1] {
        if joint > 0 {
          canvas.line(next, next.plus(direction(heading + side).times(leaflet)), 0.44, color)
        }
      }

      at = next
    }
  }

  canvas.polygon([xy(-2.3, 3.0), xy(2.3, 3.0), xy(1.6, 7.0), xy(-1.6, 7.0)], rgb(0x9a5b40))
  canvas.fill(plate(-2.7, 2.3, 2.7, 3.6, 0.3), rgb(0x7d4630))
}

fn draw_balloon(edit canvas: Canvas) {
  color = rgb(0x9c5fc4)
  canvas.path([xy(0.0, 2.0), xy(0.4, 4.0), xy(-0.3, 5.8), xy(0.0, 7.5)], 0.3, navy)
  canvas.polygon([xy(0.0, 1.2), xy(0.8, 2.7), xy(-0.8, 2.7)], color)
  canvas.line(xy(0.0, -3.3), xy(0.0, -2.3), 8.2, color)
  canvas.line(xy(-2.4, -4.0), xy(-1.5, -5.3), 0.8, white.faded(0.7))
}

fn draw_baguette(edit canvas: Canvas) {
  (heel, tip) = (xy(-2.2, 5.6), xy(2.2, -5.6))
  canvas.line(heel, tip, 3.2, rgb(0xc79a54))
  for share in [0.1, 0.37, 0.63, 0.9] {
    cut = heel.toward(tip, share)
    canvas.line(cut.minus(xy(0.8, -0.4)), cut.plus(xy(0.8, -0.4)), 0.55, rgb(0xf3e2b8))
  }
}

fn draw_umbrella(edit canvas: Canvas) {
  canvas.path(
    [xy(0.0, -7.3), xy(0.0, 6.2), xy(-0.5, 7.1), xy(-1.5, 7.1), xy(-2.0, 6.2)],
    0.55,
    navy,
  )
  dome = List.filled_by(17, at => {
    rim = direction((180.0 + 11.25 * F64(at)).to_radians())
    xy(6.6 * rim.x, 5.2 * rim.y - 1.2)
  })

  canvas.polygon(dome, rgb(0x2f6fc0))
  canvas.polygon(
    [xy(0.0, -6.4), xy(1.6, -4.2), xy(2.2, -1.2), xy(-2.2, -1.2), xy(-1.6, -4.2)],
    rgb(0x8fbcf0),
  )
}

fn draw_teapot(edit canvas: Canvas) {
  color = rgb(0x4a6fc0)
  canvas.outline(circle(xy(-4.2, 1.2), 2.1), 0.9, color)
  canvas.path([xy(3.0, 2.8), xy(5.0, 1.6), xy(5.8, -1.0), xy(6.5, -1.4)], 1.2, color)
  canvas.fill(plate(-4.0, -2.4, 4.0, 5.0, 3.3), color)
  canvas.line(xy(-2.0, 4.9), xy(2.0, 4.9), 0.9, navy)
  canvas.line(xy(-1.8, -2.3), xy(1.8, -2.3), 0.9, navy)
  canvas.disc(xy(0.0, -3.3), 0.8, navy)
  canvas.disc(xy(0.0, 1.4), 1.4, white)
}

fn draw_goldfish(edit canvas: Canvas) {
  (water, gold) = (rgb(0x7cc6e6), rgb(0xf2c21b))
  canvas.disc(xy(0.0, 1.0), 5.4, water)
  canvas.fill(plate(-3.4, -4.9, 3.4, -3.2, 0.7), rgb(0x4f9fc6))
  canvas.polygon([xy(-0.6, 1.2), xy(-3.4, 2.9), xy(-3.4, -0.5)], gold)
  canvas.line(xy(0.3, 1.2), xy(1.6, 1.2), 3.0, gold)
  canvas.disc(xy(2.0, 0.8), 0.3, navy)
  canvas.disc(xy(3.2, -1.3), 0.45, white)
}
