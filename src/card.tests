import ./ban { sign_center, sign_radius }
import ./belongings
import ./crossing { duration }
import ./geometry { Plate, direction, plate }
import ./inquiry { Sample }
import ./looking { count_in, count_where, shows_only, worst_difference }
import ./palette { green, orange }
import ./panel { ring_radius, view_of }
import ./player { Player }
import ./samples { sample_film }

// Only a fern has this green. Its fronds are so fine that few pixels have exactly their ink.
fn leaves_in(frame: Canvas, area: Plate) -> Int {
  count_where(frame, area, color => color.red < 110 and color.green > 150 and color.blue < 95)
}

test "the red circle follows the fern, and shoes turn orange only above" {
  set_time_limit(120s)
  film = sample_film(:fern, each(Sample.all))
  for tick in [0, 300, 700, 900, duration] {
    frame = draw_frame(film, Shot { tick }, 1200)
    center = Panel.upper.ring_center(film, tick)
    expect view_of(:upper).distance(center) < -ring_radius
    for angle in 0..6 {
      expect count_in(
        frame,
        circle(center.plus(direction(F64(angle)).times(ring_radius)), 0.5),
        red,
      ) == 1
    }

    leaves = leaves_in(frame, circle(center, ring_radius))
    expect leaves > 0 and leaves_in(frame, view_of(:upper)) == leaves
    expect leaves_in(frame, plate(956.0, 148.0, 1164.0, 356.0)) > 10
    expect leaves_in(frame, plate(0.0, 480.0, 1200.0, 860.0)) == 0

    shoes = count_in(frame, view_of(:upper), orange)
    expect if tick <= 300 { shoes == 0 } else { shoes > 1000 }
    expect count_in(frame, view_of(:lower), orange) == 0
  }
}

test "the last frame prohibits what he carries" {
  set_time_limit(120s)
  verdict = sample_film(:fern).verdict
  var signs = Set<List<u8>>()
  for banned in belongings.Belonging.all {
    film = Film(verdict, banned)
    shots = film.shots()
    frame = draw_frame(film, shots[shots.size - 1], 1200)
    for step in 0..=20 {
      on_bar = sign_center.plus(xy(14.0, 14.0).times(F64(step - 10)))
      on_ring = sign_center.plus(direction(F64(step)).times(sign_radius))
      for point in [on_bar, on_ring] { expect count_in(frame, circle(point, 1.0), red) == 4 }
    }

    expect (leaves_in(frame, circle(sign_center, sign_radius)) > 3000) == (banned == :fern)
    signs.add(frame.ppm()[1200 * 3 * 250..1200 * 3 * 400].map(level => level))
  }

  expect signs.size == belongings.Belonging.all.size
}

test "the panels begin as the same picture, apart from him" {
  set_time_limit(120s)
  film = sample_film(:fern, each(Sample.all))
  frame = draw_frame(film, Shot { tick: 0 }, 1200)
  center = Panel.upper.ring_center(film, 0)
  for row in 138..455 {
    for column in 24..938 {
      if xy(F64(column), F64(row)).minus(center).length() < ring_radius + 5.0 { continue }
      expect frame.color_at(column, row) == frame.color_at(column, row + 388)
    }
  }
}

test "the heading names him, and the key explains the shoes and owns up to slow motion" {
  set_time_limit(120s)
  film = sample_film(:fern)
  shots = film.shots()
  for (tick, pace) in [(500, ""), (700, "SLOW MOTION. "), (900, "")] {
    expect shots.has(Shot { tick: tick + 1 }) == (pace != "")

    frame = draw_frame(film, Shot { tick }, 1200)
    expect shows_only(frame, plate(850.0, 40.0, 1200.0, 70.0), navy, (edit pen) => {
      write(edit pen, "CROWD 11, PASSENGER 132", xy(1178.0, 52.0), 12.5, white, :right)
    })

    expect shows_only(frame, plate(710.0, 865.0, 1200.0, 895.0), paper, (edit pen) => {
      write(
        edit pen,
        "{pace}SWAY IS DRAWN 8 TIMES LIFE SIZE.",
        xy(1178.0, 879.0),
        11.5,
        navy,
        :right,
      )
    })

    for (x, shoe, label) in [(32.0, navy, "OWN RHYTHM"), (210.0, orange, "IN STEP")] {
      expect count_in(frame, circle(xy(x, 879.0), 2.0), shoe) == 16
      expect shows_only(frame, plate(x + 20.0, 865.0, x + 115.0, 895.0), paper, (edit pen) => {
        write(edit pen, label, xy(x + 24.0, 879.0), 11.5, navy)
      })
    }
  }
}

test "the key explains the dashed ring" {
  set_time_limit(120s)
  frame = draw_frame(sample_film(:fern), Shot { tick: 700 }, 1200)
  expect count_in(frame, circle(xy(502.0, 879.0), 11.0), green) > 30
  expect shows_only(frame, plate(516.0, 865.0, 710.0, 895.0), paper, (edit pen) => {
    write(edit pen, "WHERE HE WOULD BE", xy(522.0, 879.0), 11.5, navy)
  })
}

// Rounding moves a line in an SVG by up to a fifth of a pixel. A wrong letter would be far off
// this.
const rounding = 50

test "an SVG has its frame's heading, captions, readings and key, and its whole ending" {
  set_time_limit(120s)
  film = sample_film(:fern)
  crossing = [0, 500, 700, 701, 780, 1100, duration].map(tick => Shot { tick })
  ending = [0.25, 1.2, 2.0, 2.2, 3.0].map(seconds => Shot { tick: duration, ending: seconds })
  shots = crossing + ending
  player = Player(draw_svg(film, shots, 960))
  for number, shot in shots {
    (played, frame) =
      (player.picture_at(F64(number) / 20.0, 1200, 900), draw_frame(film, shot, 1200))
    for area in [
      plate(0.0, 0.0, 1200.0, 136.0),
      plate(0.0, 470.0, 1200.0, 524.0),
      plate(942.0, 360.0, 1200.0, 470.0),
      plate(942.0, 748.0, 1200.0, 860.0),
      plate(0.0, 858.0, 1200.0, 900.0),
    ] {
      expect worst_difference(played, frame, area) <= rounding
    }

    // The puppets differ from the figures, until the ban has all but covered them.
    if (shot.ending else 0.0) >= 2.0 {
      expect worst_difference(played, frame, plate(0.0, 0.0, 1200.0, 900.0)) <= rounding
    }
  }
}

test "an SVG stays on the ban of what he carries, and shows its first frame where it can't play" {
  set_time_limit(120s)
  film = sample_film(each(belongings.Belonging.all))
  shots = [Shot { tick: 0 }, Shot { tick: 900 }, Shot { tick: duration, ending: 6.0 }]
  player = Player(draw_svg(film, shots, 960))
  (played, frame) = (player.picture_at(9999.0, 1200, 900), draw_frame(film, shots[2], 1200))
  expect worst_difference(played, frame, plate(0.0, 0.0, 1200.0, 900.0)) <= rounding

  alone = Player(draw_svg(film, shots[..1], 960))
  expect player.picture_at(-1.0, 1200, 900).ppm() == alone.picture_at(0.0, 1200, 900).ppm()
}

// The compared rows are furthest apart at 255 and 383 pixels. Below 128, they're all compared.
test "a frame is told from that of another belonging or crowd" {
  set_time_limit(300s)
  width: Width = each(4, 127, 255, 383)
  films =
    belongings.Belonging.all.map(item => sample_film(item)) + [sample_film(:fern, :latest_to_tip)]
  for shot in [0, 1, 302, 703, duration].map(tick => Shot { tick }) {
    frames = films.map(film => draw_frame(film, shot, width).ppm())
    for at, film in films {
      for frame in frames {
        expect is_frame_of(frame, film, shot, width) == (frame == frames[at])
      }
    }
  }
}

// Another --every gives a frame's number to another moment, and the next one is the most like it.
test "a frame is told from the one before it, unless they're the same" {
  set_time_limit(300s)
  film = sample_film(:fern)
  shots = film.shots()
  for at, shot in shots {
    is_still = at < 38 or shot.ending is some(seconds) and seconds > 3.1
    if is_still or shot.ending is none and at % 20 != 0 { continue }

    earlier = draw_frame(film, shots[at - 1], 383).ppm()
    expect is_frame_of(earlier, film, shot, 383) == (earlier == draw_frame(film, shot, 383).ppm())
  }
}
