import math { pi }
import ./looking { worst_difference }
import ./player { Player }

const black = rgb(0x000000)

// How many pixels' worth of black has been painted.
fn Canvas.inked_area(self) -> F64 { @pixels.sum(level => F64(255 - level)) / 255.0 / 3.0 }

test "a PPM is its header, and then its pixels in reading order" {
  var canvas = Canvas(2, 1)
  canvas.fill(plate(1.0, 0.0, 2.0, 1.0), rgb(0x414243))
  expect canvas.ppm() == concat(["P6\n2 1\n255\n", [255, 255, 255], "ABC"])
}

test "a canvas that paints only some rows notices a change in just those rows" (including: u8) {
  step = each(1..=4)
  var whole = Canvas(5, 8), partial = Canvas(5, 8, Rows { step, including })
  whole.disc(xy(2.0, 4.5), 3.0, black)
  partial.disc(xy(2.0, 4.5), 3.0, black)
  expect partial.agrees_with(whole.ppm())

  for at in 0..whole.pixels.size {
    var changed = copy whole
    changed.pixels[at] ^= 1
    expect partial.agrees_with(changed.ppm()) == ((at / 15 - Int(including)) % step != 0)
  }
}

test "a canvas doesn't agree with a PPM of another shape or length" {
  ppm = Canvas(2, 3).ppm()
  expect not Canvas(3, 2).agrees_with(ppm)
  expect not Canvas(2, 3).agrees_with(ppm[..ppm.size - 1])
  expect not Canvas(2, 3).agrees_with(concat([ppm, [255]]))
}

test "a PPM's size is known without drawing it" {
  (width, height) = each((4, 3), (12, 9))
  expect Canvas(width, height).ppm().size == ppm_size(width, height)
}

test "each shape covers its area, however it's turned" (turn: u8) {
  (shape, area) = each((0, pi * 25.0), (1, 32.0 + pi * 4.0), (2, 24.0), (3, pi * 20.0))
  var canvas = Canvas(40, 40)
  canvas.placed(xy(20.0, 20.0), 2.0, F64(turn), (edit pen) => match shape {
    0 => pen.disc(xy(1.0, 1.0), 5.0, black)
    1 => pen.line(xy(-4.0, 0.0), xy(4.0, 0.0), 4.0, black)
    2 => pen.polygon([xy(0.0, 0.0), xy(8.0, 0.0), xy(0.0, 6.0)], black)
    else => pen.outline(circle(xy(0.0, 0.0), 5.0), 2.0, black)
  })

  expect canvas.inked_area().is_near(4.0 * area, 2.0)
}

test "placements nest, and end with their drawing" {
  var canvas = Canvas(20, 20)
  canvas.placed(xy(10.0, 0.0), 2.0, pi / 2.0, (edit outer) => {
    outer.placed(xy(3.0, 1.0), 1.0, 0.0, (edit pen) => pen.disc(xy(1.0, 0.0), 1.0, black))
  })

  canvas.disc(xy(17.0, 17.0), 2.0, black)
  expect canvas.color_at(8, 8) == black and canvas.color_at(17, 17) == black
}

test "a window keeps paint inside it, and faded paint lets the picture through" {
  var canvas = Canvas(20, 20)
  everywhere = plate(-50.0, -50.0, 50.0, 50.0)
  canvas.through(circle(xy(10.0, 10.0), 6.0), (edit pen) => pen.fill(everywhere, black))
  expect canvas.inked_area().is_near(pi * 36.0, 1.0)

  canvas.fill(everywhere, black.faded(0.5))
  expect canvas.color_at(0, 0) == rgb(0x808080)
}

test "a line anywhere, even off the picture, is safe to draw" (from: Point, to: Point, width: F64) {
  var canvas = Canvas(8, 6)
  canvas.line(from, to, width, black)
  expect canvas.ppm().size == 11 + 8 * 6 * 3
}

// Every kind of shape, some of which move, change, come or go.
fn draw_sampler(edit canvas: Canvas, frame: Int) {
  (step, blue) = (F64(frame), rgb(0x0a40c0))
  canvas.fill(plate(2.0, 2.0, 30.0, 12.0 + step, 3.0), blue.faded(0.5))
  canvas.through(circle(xy(30.0, 30.0), 22.0), (edit view) => {
    view.piece("moving", xy(20.0 + 3.33 * step, 25.0), (edit moved) => {
      moved.placed(xy(1.0, 2.0), 2.0, 0.0, (edit pen) => {
        pen.still("post", (edit post) => post.line(xy(0.0, -20.0), xy(2.0, 20.0), 1.5, black))
        if frame != 1 { pen.outline(circle(xy(0.0, 0.0), 6.0), 1.0, blue) }
      })
    })
  })

  canvas.path([xy(5.0, 55.0), xy(15.0, 45.0 - step), xy(25.0, 55.0)], 2.0, black)
  canvas.path([], 2.0, black)
  canvas.line(xy(25.0, 55.0), xy(35.0, 56.0), 2.0, black)
  canvas.line(xy(55.0, 5.0), xy(55.0, 5.0), 2.0, black)
  canvas.polygon([xy(40.0, 40.0), xy(58.0, 44.0), xy(44.0, 58.0)], blue)
}

test "a filmed drawing plays back as it would have been painted" {
  var film = Canvas.filming(60.0, 60.0)
  for frame in 0..4 {
    draw_sampler(edit film, frame)
    film.end_frame()
  }

  player = Player(film.svg(60, 60, "Shapes", 20.0))
  for frame in 0..4 {
    var painted = Canvas(60, 60)
    draw_sampler(edit painted, frame)

    // A place may be rounded by a twentieth of a pixel.
    played = player.picture_at(F64(frame) / 20.0, 60, 60)
    expect worst_difference(played, painted, plate(0.0, 0.0, 60.0, 60.0)) <= 13
  }
}
