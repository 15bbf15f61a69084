// How a passenger looks: 30 units tall, with the origin between the feet, and faintly smiling.
import ./belongings { Belonging }
import ./canvas { Canvas, Color, rgb }
import ./deck { Deck }
import ./geometry { Point, xy }
import ./palette { navy, orange }
import ./walker { Walker }

// The lists' sizes share no factor, so that neighbors are seldom dressed alike.
const skins: List<u32> = [0xf3d3b5, 0xb9835c, 0xe8bd98, 0x8d5e41, 0xf7dfc8, 0xd6a67c, 0xeec9a8]
const hairs: List<u32> = [0x3a2c25, 0x6e4f35, 0x23252b, 0xa7a9ab]

const shirts: List<u32> = [
  0x5b87b5, 0x8fb0cc, 0x4f8f96, 0x6f7fa3, 0x9db8b4, 0x3f6796, 0x7d9cc0, 0xa9b4c6, 0x6aa0b0,
]

pub const trousers = rgb(0x53657c)

// These measurements are shared with an SVG's puppets.
pub const leg_thickness = 2.7
pub const arm_thickness = 2.1

// A shoe is a line with round ends, from the heel to the toe. They're measured from the ankle.
pub const heel = xy(-0.6, 0.0)
pub const toe = xy(2.6, 0.2)
pub const shoe_thickness = 3.6

// From the feet. It's a little to the right, since that's where a belonging is held.
pub const figure_middle = xy(3.0, -15.0)

pub fn skin_of(ticket: Size) -> Color { rgb(skins[ticket % skins.size]) }

pub fn shirt_of(ticket: Size) -> Color { rgb(shirts[ticket % shirts.size]) }

pub fn shoe_color(is_in_step: Bool) -> Color {
  if is_in_step { orange } else { navy }
}

// The body rocks over whichever foot bears the weight, while the other is in the air. A side is -1
// for the left of the picture, and 1 for the right.
pub data Pose { waddle: F64, weight: F64, reach: F64 }

pub fn Pose.new(walker: Walker, deck: Deck) -> Pose {
  Pose { waddle: walker.waddle(deck), weight: walker.phase.sin(), reach: walker.phase.cos() }
}

pub fn Pose.hips(self) -> Point {
  xy(2.2 * @waddle * @weight, -11.0 + @waddle - 0.7 * @weight.abs())
}

pub fn Pose.hip(self, side: F64) -> Point { @hips().plus(xy(side * 1.5, 0.0)) }

pub fn Pose.foot(self, side: F64) -> Point {
  lift = max(0.0, -side * @weight) * (1.6 + 3.0 * @waddle)
  xy(side * (0.8 + 4.0 * @waddle + @reach * (3.4 - 2.8 * @waddle)), -1.6 - lift)
}

// The angle by which a waddle tips the body.
pub fn Pose.rocking(self) -> F64 { 0.3 * @waddle * @weight }

pub fn draw_figure(edit canvas: Canvas, walker: Walker, deck: Deck, carrying: Belonging?) {
  claim before draw_shoe(_, _, is_in_step) { is_in_step == walker.is_in_step() }
  claim before Belonging.draw(item, _) { carrying == item }

  pose = Pose(walker, deck)
  for side in [-1.0, 1.0] {
    canvas.line(pose.hip(side), pose.foot(side), leg_thickness, trousers)
    draw_shoe(edit canvas, pose.foot(side), walker.is_in_step())
  }

  canvas.placed(pose.hips(), 1.0, 0.03 * pose.weight + pose.rocking(), (edit pen) => {
    for side in [-1.0, 1.0] {
      hand = hand_of(side, pose.waddle, pose.reach, carrying)
      pen.line(shoulder_of(side), hand, arm_thickness, shirt_of(walker.ticket))
      pen.disc(hand, 1.2, skin_of(walker.ticket))
    }

    draw_trunk(edit pen, walker.ticket, carrying)
  })
}

pub fn draw_shoe(edit canvas: Canvas, ankle: Point, is_in_step: Bool) {
  canvas.line(ankle.plus(heel), ankle.plus(toe), shoe_thickness, shoe_color(is_in_step))
}

// From the hips.
pub fn shoulder_of(side: F64) -> Point { xy(side * 2.8, -8.2) }

// From the hips. Arms swing on a walk, and go out for balance in a waddle.
pub fn hand_of(side: F64, waddle: F64, reach: F64, carrying: Belonging?) -> Point {
  if side > 0.0 and carrying is not none { return xy(8.0, -3.8) }
  xy(side * (4.4 - 1.2 * reach), -1.5).toward(xy(side * 8.2, -6.5), waddle)
}

// All that's above the hips, where the origin is, apart from the arms.
pub fn draw_trunk(edit canvas: Canvas, ticket: Size, carrying: Belonging?) {
  claim before Belonging.draw(item, _) { carrying == item }

  canvas.line(xy(0.0, -2.6), xy(0.0, -6.8), 7.0, shirt_of(ticket))
  canvas.disc(xy(-0.1, -15.0), 4.3, rgb(hairs[ticket % hairs.size]))
  canvas.disc(xy(0.4, -13.9), 3.8, skin_of(ticket))
  canvas.disc(xy(-0.5, -14.4), 0.5, navy)
  canvas.disc(xy(2.3, -14.4), 0.5, navy)
  canvas.path([xy(-0.4, -12.4), xy(0.4, -12.05), xy(1.4, -12.05), xy(2.2, -12.4)], 0.42, navy)

  if carrying is some(item) {
    canvas.placed(xy(9.8, -9.0), 1.05, 0.0, (edit pen) => item.draw(edit pen))
  }
}
