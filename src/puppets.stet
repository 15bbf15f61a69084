// The simpler figures of an SVG. Six hundred whole ones would be too much to store or to play, so
// each is a stiff body that rocks, and a whole lane shares one drawing of its legs.
import ./belongings { Belonging, carried_by }
import ./canvas { Canvas, Color, PinHead }
import ./deck { Deck }
import ./figure {
  Pose, arm_thickness, draw_trunk, hand_of, heel, leg_thickness, shirt_of, shoe_color,
  shoe_thickness, shoulder_of, skin_of, toe, trousers,
}
import ./geometry { Point }
import ./palette { navy, orange }
import ./scene { feet_of, middle_of }
import ./walker { Walker }

// All of a figure, and of what it carries, is this near to its middle.
const reach = 24.0

// In a close-up, a sleeve is drawn over a bare arm, and has to hide it.
const sleeve_thickness = 2.4

// Draws people who are in one lane.
pub fn draw_puppets(
  edit canvas: Canvas,
  walkers: [Walker],
  deck: Deck,
  culprit: Size,
  banned: Belonging,
) {
  // He's drawn holding the banned thing, and nobody else is.
  claim before draw_body(_, walker, carried_on, _, carrying) {
    identical(carried_on, deck) and (carrying == banned) == (walker.ticket == culprit)
  }

  // Shoes are orange just on those who are in step.
  claim before draw_legs(_, wearers, carried_on, _, shoes) {
    identical(carried_on, deck) and every walker in wearers {
      shoes == if walker.is_in_step() { orange } else { navy }
    }
  }

  // A lane keeps one speed, so there's little to record about places that are measured from it.
  last = walkers.last() else return
  origin = feet_of(last, Deck {})
  seen = walkers.filter(walker => canvas.can_see(middle_of(walker, deck), reach))
  canvas.piece("lane", origin, (edit pen) => {
    for is_in_step in [false, true] {
      wearers = seen.filter(walker => walker.is_in_step() == is_in_step)
      draw_legs(edit pen, wearers, deck, origin, shoe_color(is_in_step))
    }

    for walker in seen {
      draw_body(edit pen, walker, deck, origin, carried_by(walker.ticket, culprit, banned))
    }
  })
}

fn draw_legs(edit canvas: Canvas, walkers: [Walker], deck: Deck, origin: Point, shoes: Color) {
  var legs = List<[Point; 2]>()
  for walker in walkers {
    (pose, place) = (Pose(walker, deck), feet_of(walker, deck).minus(origin))
    for side in [-1.0, 1.0] {
      legs.push([place.plus(pose.foot(side)), place.plus(pose.hip(side))])
    }
  }

  // Each leg is a pin, and its head is the figure's shoe, laid level.
  shoe = PinHead { left: heel.x, right: toe.x, thickness: shoe_thickness, color: shoes }
  canvas.pins(legs, leg_thickness, trousers, shoe)
}

// The arms don't swing and the body doesn't rock on a walk, so neither costs anything until the
// waddling starts.
fn draw_body(edit canvas: Canvas, walker: Walker, deck: Deck, origin: Point, carrying: Belonging?) {
  claim before draw_trunk(_, ticket, item) { ticket == walker.ticket and item == carrying }

  pose = Pose(walker, deck)
  hips = feet_of(walker, deck).minus(origin).plus(pose.hips())
  name = "passenger-{walker.ticket}"
  canvas.joint(name, hips, pose.rocking(), (edit pen) => {
    (left, right) = (shoulder_of(-1.0), shoulder_of(1.0))
    hands = [-1.0, 1.0].map(side => hand_of(side, pose.waddle, 0.0, carrying))
    arms = [hands[0], left, right, hands[1]]
    if pen.is_close_up() {
      pen.limb(arms, arm_thickness, skin_of(walker.ticket))
      sleeves = [left.toward(hands[0], 0.7), left, right, right.toward(hands[1], 0.7)]
      pen.limb(sleeves, sleeve_thickness, shirt_of(walker.ticket))
    } else {
      pen.limb(arms, arm_thickness, shirt_of(walker.ticket))
    }

    pen.still(name, (edit trunk) => draw_trunk(edit trunk, walker.ticket, carrying))
  })
}
