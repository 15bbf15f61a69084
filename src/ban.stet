// The ending, in which the red circle leaves the culprit and becomes a sign that bans his
// belonging.
import ./belongings { Belonging }
import ./canvas { Canvas }
import ./crossing { duration }
import ./film { Film }
import ./geometry { circle, ease, xy }
import ./layout { band, below_card, card_width, heading_bottom, key_top }
import ./lettering { write }
import ./palette { green, navy, paper, red, white }
import ./panel { Panel, ring_radius }

const center_line = card_width / 2.0
pub const sign_center = xy(center_line, 322.0)
pub const sign_radius = 200.0

// Draws over the finished card, this many seconds into the ending.
pub fn draw_ban(edit canvas: Canvas, film: Film, seconds: F64) {
  claim before draw_sign(_, item, _, _) { item == film.banned }

  // The heading stays as it is, the panels fade to a trace, and the key goes altogether.
  growth = ease(seconds, 0.5, 1.7)
  canvas.fill(band(heading_bottom, key_top), paper.faded(0.94 * growth))
  canvas.fill(band(key_top, below_card), paper.faded(growth))

  center = Panel.upper.ring_center(film, duration).toward(sign_center, growth)
  radius = ring_radius + (sign_radius - ring_radius) * growth
  canvas.placed(center, radius / 10.0, 0.0, (edit pen) => {
    draw_sign(edit pen, film.banned, ease(seconds, 0.0, 0.5), ease(seconds, 1.8, 2.2))
  })

  if seconds >= 2.2 {
    write(edit canvas, "NO {film.banned.plural}", xy(center_line, 604.0), 64.0, navy, :center)
  }

  if seconds >= 3.0 { draw_small_print(edit canvas, film) }
}

// A sign with a radius of 10. `stroke` is how much of its bar has been drawn.
fn draw_sign(edit canvas: Canvas, item: Belonging, opacity: F64, stroke: F64) {
  canvas.disc(xy(0.0, 0.0), 10.0, white.faded(opacity))
  canvas.placed(xy(0.0, 0.0), 1.08 * max(opacity, 0.01), 0.0, (edit pen) => item.draw(edit pen))
  canvas.outline(circle(xy(0.0, 0.0), 10.0), 1.9, red)

  corner = xy(-7.0, -7.0)
  if stroke > 0.0 {
    canvas.line(corner, corner.toward(xy(7.0, 7.0), stroke), 1.4, red)
  }
}

fn draw_small_print(edit canvas: Canvas, film: Film) {
  // The banned thing is never shown as permitted.
  claim before Belonging.draw(item, _) { item != film.banned }

  others = film.verdict.crowd.size - 1
  assurance = "WE ALSO TRIED REMOVING EACH OF THE OTHER {others} PASSENGERS. IT DID NOT HELP."
  write(edit canvas, assurance, xy(center_line, 676.0), 15.0, navy, :center)

  write(edit canvas, "STILL PERMITTED", xy(center_line, 728.0), 13.0, green, :center)
  permitted = Belonging.all.filter(item => item != film.banned)
  for at, item in permitted {
    center = xy(center_line + 104.0 * (F64(at) - F64(permitted.size - 1) / 2.0), 792.0)
    canvas.disc(center, 41.0, white)
    canvas.outline(circle(center, 41.0), 5.0, green)
    canvas.placed(center, 4.2, 0.0, (edit pen) => item.draw(edit pen))
  }

  write(edit canvas, "THANK YOU FOR YOUR COOPERATION.", xy(center_line, 872.0), 13.0, navy, :center)
}
