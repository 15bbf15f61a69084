// A whole frame: the heading, the two panels and the key.
import ./ban { draw_ban }
import ./canvas { Canvas, Rows, every_row, ppm_header, ppm_size }
import ./figure { draw_shoe }
import ./film { Film, Shot, frames_per_second }
import ./geometry { circle, xy }
import ./layout { above_card, band, below_card, card_height, card_width, heading_bottom }
import ./lettering { write }
import ./palette { navy, paper, red, white }
import ./panel { Panel, draw_dashed_ring }
import ./scene { exaggeration }

// In pixels. The upper limit is that of an 8K screen, and keeps a frame within memory.
pub type Width = Int where 4 <= it <= 7680

// In pixels. A picture has the card's shape, rounded down to a whole row.
fn height_for(width: Width) -> Size { width * 3 / 4 }

// This many rows are close enough together to cross whatever tells one film's frame from another's.
const rows_to_compare = 48

pub fn draw_frame(film: Film, shot: Shot, width: Width, rows: Rows = every_row) -> Canvas
    uses nothing {
  claim before Panel.draw(_, _, _, tick) { tick == shot.tick }

  var canvas = Canvas(width, height_for(width), rows)
  canvas.placed(
    xy(0.0, 0.0),
    F64(width) / card_width,
    0.0,
    (edit pen) => draw_card(edit pen, film, shot),
  )
  canvas
}

pub fn frame_header(width: Width) -> Text { ppm_header(width, height_for(width)) }

// In bytes, as a PPM.
pub fn frame_size(width: Width) -> Int { ppm_size(width, height_for(width)) }

// Whether a PPM is this frame. To be much quicker than drawing it, this only compares evenly spaced
// rows, which shift as the film goes on.
pub fn is_frame_of(ppm: [u8], film: Film, shot: Shot, width: Width) -> Bool uses nothing {
  rows = Rows { step: max(1, height_for(width) / rows_to_compare), including: shot.tick }
  draw_frame(film, shot, width, rows).agrees_with(ppm)
}

// An SVG that plays these shots. It's made by the same drawing as the frames.
pub fn draw_svg(film: Film, shots: [Shot], width: Width) -> Text uses nothing {
  var canvas = Canvas.filming(card_width, card_height)
  for shot in shots {
    draw_card(edit canvas, film, shot)
    canvas.end_frame()
  }

  canvas.svg(width, height_for(width), "Do Not Be This Passenger", F64(frames_per_second))
}

fn draw_card(edit canvas: Canvas, film: Film, shot: Shot) {
  claim before Panel.draw(_, _, _, tick) { tick == shot.tick }

  canvas.fill(band(above_card, below_card), paper)
  draw_heading(edit canvas, film)
  for panel in Panel.all { panel.draw(edit canvas, film, shot.tick) }
  draw_key(edit canvas, film, shot)
  canvas.piece("ban", xy(0.0, 0.0), (edit pen) => {
    if shot.ending is some(seconds) { draw_ban(edit pen, film, seconds) }
  })
}

fn draw_heading(edit canvas: Canvas, film: Film) {
  canvas.fill(band(above_card, heading_bottom), navy)
  write(edit canvas, "DO NOT BE THIS PASSENGER", xy(26.0, 39.0), 37.0, white)
  write(edit canvas, "FOOTBRIDGE SAFETY CARD", xy(1178.0, 27.0), 12.5, white, :right)
  edition = "CROWD {film.verdict.crowd_number + 1}, PASSENGER {film.verdict.culprit + 1}"
  write(edit canvas, edition, xy(1178.0, 52.0), 12.5, white, :right)
}

fn draw_key(edit canvas: Canvas, film: Film, shot: Shot) {
  y = 879.0
  for (x, is_in_step, label) in [(32.0, false, "OWN RHYTHM"), (210.0, true, "IN STEP")] {
    canvas.placed(xy(x, y), 3.2, 0.0, (edit pen) => draw_shoe(edit pen, xy(0.0, 0.0), is_in_step))
    write(edit canvas, label, xy(x + 24.0, y), 11.5, navy)
  }

  canvas.outline(circle(xy(342.0, y), 9.0), 3.5, red)
  write(edit canvas, "THE CAUSE", xy(362.0, y), 11.5, navy)
  draw_dashed_ring(edit canvas, xy(502.0, y), 9.0, 6, 3.0)
  write(edit canvas, "WHERE HE WOULD BE", xy(522.0, y), 11.5, navy)

  pace = if film.act_at(shot.tick) is :spreading { "SLOW MOTION. " } else { "" }
  write(
    edit canvas,
    "{pace}SWAY IS DRAWN {exaggeration} TIMES LIFE SIZE.",
    xy(1178.0, y),
    11.5,
    navy,
    :right,
  )
}
