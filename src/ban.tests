import ./card { draw_frame }
import ./geometry { Point, plate }
import ./looking { share_shown, shows_only }
import ./samples { sample_film }

// The card still shows faintly through the paper that's laid over it.
const show_through = 16

fn last_frame(banned: Belonging) -> Canvas {
  film = sample_film(banned)
  shots = film.shots()
  draw_frame(film, shots[shots.size - 1], 1200)
}

fn shows_line(frame: Canvas, text: Str, y: F64, height: F64, color: canvas.Color) -> Bool {
  strip = plate(0.0, y - 0.7 * height, 1200.0, y + 0.7 * height)
  shows_only(
    frame,
    strip,
    paper,
    (edit pen) => write(edit pen, text, xy(600.0, y), height, color, :center),
    show_through,
  )
}

fn share_of_item(frame: Canvas, item: Belonging, center: Point, scale: F64) -> F64 {
  share_shown(frame, circle(center, 9.0 * scale), (edit blank) => {
    blank.placed(center, scale, 0.0, (edit pen) => item.draw(edit pen))
  })
}

test "the last frame names and pictures what he carries, and permits each of the other things" {
  set_time_limit(120s)
  (banned, headline) = each(
    (Belonging.fern, "NO FERNS"),
    (Belonging.balloon, "NO BALLOONS"),
    (Belonging.baguette, "NO BAGUETTES"),
    (Belonging.umbrella, "NO UMBRELLAS"),
    (Belonging.teapot, "NO TEAPOTS"),
    (Belonging.goldfish, "NO GOLDFISH"),
  )
  frame = last_frame(banned)
  expect shows_line(frame, headline, 604.0, 64.0, navy)
  expect shows_line(
    frame,
    "WE ALSO TRIED REMOVING EACH OF THE OTHER 299 PASSENGERS. IT DID NOT HELP.",
    676.0,
    15.0,
    navy,
  )
  expect shows_line(frame, "STILL PERMITTED", 728.0, 13.0, green)

  // The sign's bar hides a part of it.
  for item in Belonging.all {
    share = share_of_item(frame, item, sign_center, 21.6)
    expect if item == banned { share > 0.7 } else { share < 0.1 }
  }

  var permitted = List<Belonging>()
  for x in [392.0, 496.0, 600.0, 704.0, 808.0] {
    permitted.extend(
      Belonging.all.filter(item => share_of_item(frame, item, xy(x, 792.0), 4.2) == 1.0)
    )
  }

  expect permitted.size == 5
  for item in Belonging.all { expect permitted.has(item) == (item != banned) }
}
