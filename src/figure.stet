// How a passenger looks: 30 units tall, with the origin between the feet, and faintly smiling.
import ./belongings { Belonging }
import ./canvas { Canvas, rgb }
import ./deck { Deck }
import ./geometry { Point, xy }
import ./palette { navy, orange }
import ./walker { Walker }

// The lists' sizes share no factor, so that neighbors are seldom dressed alike.
const skins: List<u32> = [0xf3d3b5, 0xb9835c, 0xe8bd98, 0x8d5e41, 0xf7dfc8, 0xd6a67c, 0xeec9a8]
const hairs: List<u32> = [0x3a2c25, 0x6e4f35, 0x23252b, 0xa7a9ab]

const shirts: List<u32> = [
  0x5b87b5, 0x8fb0cc, 0x4f8f96, 0x6f7fa3, 0x9db8b4, 0x3f6796, 0x7d9cc0, 0xa9b4c6, 0x6aa0b0,
]

const trousers = rgb(0x53657c)

pub fn draw_figure(edit canvas: Canvas, walker: Walker, deck: Deck, carrying: Belonging?) {
  claim before draw_shoe(_, _, is_in_step) { is_in_step == walker.is_in_step() }
  claim before Belonging.draw(item, _) { carrying == item }

  waddle = walker.waddle(deck)
  (weight, reach) = (walker.phase.sin(), walker.phase.cos())

  // The body rocks over whichever foot bears the weight, while the other is in the air.
  hips = xy(2.2 * waddle * weight, -11.0 + waddle - 0.7 * weight.abs())
  for side in [-1.0, 1.0] {
    lift = max(0.0, -side * weight) * (1.6 + 3.0 * waddle)
    foot = xy(side * (0.8 + 4.0 * waddle + reach * (3.4 - 2.8 * waddle)), -1.6 - lift)
    canvas.line(hips.plus(xy(side * 1.5, 0.0)), foot, 2.7, trousers)
    draw_shoe(edit canvas, foot, walker.is_in_step())
  }

  canvas.placed(hips, 1.0, (0.03 + 0.3 * waddle) * weight, (edit pen) => {
    draw_upper_body(edit pen, walker.ticket, waddle, reach, carrying)
  })
}

pub fn draw_shoe(edit canvas: Canvas, ankle: Point, is_in_step: Bool) {
  color = if is_in_step { orange } else { navy }
  canvas.line(ankle.plus(xy(-0.6, 0.0)), ankle.plus(xy(2.6, 0.2)), 3.6, color)
}

// The origin is at the hips. Arms swing on a walk, and go out for balance in a waddle.
fn draw_upper_body(
  edit canvas: Canvas,
  ticket: Size,
  waddle: F64,
  reach: F64,
  carrying: Belonging?,
) {
  skin = rgb(skins[ticket % skins.size])
  shirt = rgb(shirts[ticket % shirts.size])
  for side in [-1.0, 1.0] {
    swinging = xy(side * (4.4 - 1.2 * reach), -1.5).toward(xy(side * 8.2, -6.5), waddle)
    hand = if side > 0.0 and carrying is not none { xy(8.0, -3.8) } else { swinging }
    canvas.line(xy(side * 2.8, -8.2), hand, 2.1, shirt)
    canvas.disc(hand, 1.2, skin)
  }

  canvas.line(xy(0.0, -2.6), xy(0.0, -6.8), 7.0, shirt)
  canvas.disc(xy(-0.1, -15.0), 4.3, rgb(hairs[ticket % hairs.size]))
  canvas.disc(xy(0.4, -13.9), 3.8, skin)
  canvas.disc(xy(-0.5, -14.4), 0.5, navy)
  canvas.disc(xy(2.3, -14.4), 0.5, navy)
  canvas.path([xy(-0.4, -12.4), xy(0.4, -12.05), xy(1.4, -12.05), xy(2.2, -12.4)], 0.42, navy)

  if carrying is some(item) {
    canvas.placed(xy(9.8, -9.0), 1.05, 0.0, (edit pen) => item.draw(edit pen))
  }
}
