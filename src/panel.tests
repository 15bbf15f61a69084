import ./belongings { Belonging, carried_by }
import ./card { draw_frame }
import ./figure { draw_figure }
import ./film { Shot }
import ./geometry { Plate }
import ./inquiry { Sample }
import ./looking { color_under, count_in, share_shown, shows_only }
import ./samples { sample_film }
import ./scene { feet_of }

// The part of the card where a panel's scene shows, clear of its frame and its caption.
pub table view_of(panel: Panel) -> Plate {
  :upper => plate(24.0, 138.0, 938.0, 464.0)
  :lower => plate(24.0, 526.0, 938.0, 852.0)
}

// Where a place in the scene appears on the card.
pub fn on_card(panel: Panel, film: Film, tick: Tick, place: Point) -> Point {
  place.minus(panel.camera(film, tick)).plus(xy(480.0, panel.top + 210.0))
}

// The place in the scene that a panel's ring and close-up follow, for other modules' tests.
pub fn subject_of(panel: Panel, film: Film, tick: Tick) -> Point { panel.subject(film, tick) }

test "the lower view keeps the whole crowd in sight as it arrives, unless it's held back" {
  set_time_limit(120s)
  film = sample_film(:fern, each(Sample.all))
  for tick in 600..=duration {
    lower = film.lower[tick]
    middle = Panel.lower.camera(film, tick)
    lost = lower.walkers.count(walker => (feet_of(walker, lower.deck).x - middle.x).abs() >= 450.0)

    // If the slow motion ends late, the front rows walk out of the picture until it catches up.
    is_held_back = 740 < tick < film.first_wild_tick() + 80
    expect lost <= if is_held_back { 50 } else { 0 }
  }
}

test "the views are lined up until the slow motion ends, and neither jumps or loses its ring" {
  set_time_limit(120s)
  film = sample_film(:fern, each(Sample.all))
  last_slow = film.shots().last_where(shot => shot.tick % 2 == 1) else panic("some of it is slow")
  for tick in 0..=last_slow.tick + 1 {
    expect Panel.upper.camera(film, tick) == Panel.lower.camera(film, tick)
  }

  for panel in Panel.all {
    for tick in 1..=duration {
      expect view_of(panel).distance(panel.ring_center(film, tick)) < -ring_radius - 4.0
      expect 0.0 <= panel.camera(film, tick).x - panel.camera(film, tick - 1).x < 6.0
    }
  }
}

test "the red circle is around him, and in view, at every tick" {
  set_time_limit(120s)
  film = sample_film(:fern, each(Sample.all))
  for tick, upper in film.upper {
    him = upper.walkers.first_where(walker => walker.ticket == film.verdict.culprit)
      else panic("he's in the upper crowd")
    feet = feet_of(him, upper.deck)
    center = Panel.upper.subject(film, tick)
    for part in [feet, feet.minus(xy(0.0, 30.0))] {
      expect part.minus(center).length() < ring_radius - 5.0
    }

    expect view_of(:upper).distance(Panel.upper.ring_center(film, tick)) < -ring_radius
  }
}

fn shows_caption(frame: Canvas, top: F64, background: Color, caption: Str) -> Bool {
  shows_only(frame, plate(70.0, top + 4.0, 1160.0, top + 40.0), background, (edit pen) => {
    write(edit pen, caption, xy(78.0, top + 21.0), 17.0, white)
  })
}

test "each panel's caption says what's happening in it" {
  set_time_limit(120s)
  film = sample_film(:teapot)
  for (tick, above, below) in [
    (0, "THIS PASSENGER HAS BROUGHT HIS TEAPOT.", "THE SAME PASSENGERS, WITHOUT HIM."),
    (500, "HE WALKS IN HIS USUAL WAY.", "THE SAME PASSENGERS, WITHOUT HIM."),
    (700, "NEARBY PASSENGERS MAY ADOPT HIS RHYTHM.", "THE SAME PASSENGERS, WITHOUT HIM."),
    (780, "YOU MAY NOTICE SOME MOVEMENT OF THE BRIDGE.", "THE SAME PASSENGERS, WITHOUT HIM."),
    (1100, "CONTINUE TO SMILE UNTIL HELP ARRIVES.", "PASSENGERS ARRIVE NORMALLY."),
    (duration, "CONTINUE TO SMILE UNTIL HELP ARRIVES.", "EVERYONE HAS ARRIVED NORMALLY."),
  ] {
    frame = draw_frame(film, Shot { tick }, 1200)
    expect shows_caption(frame, 92.0, red, above)
    expect shows_caption(frame, 480.0, green, below)
  }
}

// Checks a reading's words, and that its bar is filled this far.
fn expect_reading(frame: Canvas, y: F64, label: Str, value: Str, share: F64, color: Color) {
  expect shows_only(frame, plate(950.0, y - 10.0, 1170.0, y + 9.0), white, (edit pen) => {
    write(edit pen, label, xy(960.0, y), 10.5, navy)
    write(edit pen, value, xy(1160.0, y - 1.0), 13.0, navy, :right)
  })

  length = count_in(frame, plate(950.0, y + 13.0, 1170.0, y + 14.0), color)
  expect if share == 0.0 { length == 0 } else { F64(length).is_near(4.0 + 196.0 * share, 1.5) }
}

test "each panel's readings are those of its own crossing so far" {
  set_time_limit(120s)
  film = sample_film(:fern)
  for tick in [0, 700, 1000, duration] {
    frame = draw_frame(film, Shot { tick }, 1200)
    for (y, history) in [(377.0, film.upper[..=tick]), (765.0, film.lower[..=tick])] {
      worst =
        history.map(moment => moment.deck.sway() * 1000.0).max() else panic("there's a first tick")
      walkers = history[tick].walkers
      in_step = walkers.count(walker => walker.is_in_step())
      arrived = walkers.count(walker => walker.position >= 40.0)
      expect_reading(frame, y, "WORST SWAY", "{worst.round()} MM", worst / 300.0, red)
      expect_reading(
        frame,
        y + 31.0,
        "IN STEP",
        "{in_step}",
        F64(in_step) / F64(walkers.size),
        orange,
      )
      expect_reading(
        frame,
        y + 62.0,
        "ARRIVED",
        "{arrived}",
        F64(arrived) / F64(walkers.size),
        green,
      )
    }
  }
}

test "the dashed ring stays on the gap where he would have been" {
  set_time_limit(120s)
  film = sample_film(:fern, each(Sample.all))

  // He walks the lower crossing as a ghost, who feels the deck and doesn't push it.
  var ghost = film.verdict.crowd[film.verdict.culprit]
  for tick, lower in film.lower {
    middle = feet_of(ghost, lower.deck).plus(xy(3.0, -15.0))
    expect Panel.lower.subject(film, tick).minus(middle).length() < 0.001

    lane = lower.walkers.filter(walker => walker.lane == ghost.lane)
    expect lane.count(walker => walker.position > ghost.position) == ghost.ticket / 10
    expect lane.all(walker => (walker.position - ghost.position).abs() > 0.5)

    if tick % 675 == 0 {
      frame = draw_frame(film, Shot { tick }, 1200)
      for dash in 0..12 {
        // The dashes are broad, and none of the crowd shows between them.
        for (part, color) in [(0.25, green), (0.75, white)] {
          toward = direction((F64(dash) + part) * tau / 12.0)
          for radius in [ring_radius - 1.0, ring_radius, ring_radius + 1.0] {
            spot = on_card(:lower, film, tick, middle.plus(toward.times(radius)))
            expect color_under(frame, spot) == color
          }
        }
      }
    }

    ghost = ghost.stepped(lower.deck)
  }
}

test "each panel shows its own people, where and as they are at that tick" {
  set_time_limit(120s)
  film = sample_film(:umbrella)
  for tick in [300, 680, 900, duration] {
    frame = draw_frame(film, Shot { tick }, 1200)
    for (panel, now) in [(Panel.upper, film.upper[tick]), (Panel.lower, film.lower[tick])] {
      share = share_shown(frame, view_of(panel), (edit blank) => {
        for walker in now.walkers.sorted_by(walker => walker.lane) {
          carrying = carried_by(walker.ticket, film.verdict.culprit, :umbrella)
          blank.placed(
            on_card(panel, film, tick, feet_of(walker, now.deck)),
            1.0,
            0.0,
            (edit pen) => { draw_figure(edit pen, walker, now.deck, carrying) },
          )
        }
      })

      // The ring and the near railing hide the rest.
      expect share > 0.9
    }
  }
}

test "the close-up shows all of him, holding the thing that will be banned" {
  set_time_limit(120s)
  banned = each(Belonging.all)
  film = sample_film(banned)
  for tick in [0, 900] {
    frame = draw_frame(film, Shot { tick }, 1200)
    upper = film.upper[tick]
    (middle, feet) = (xy(1060.0, 252.0), xy(1052.8, 288.0))
    share = share_shown(frame, circle(middle, 60.0), (edit blank) => {
      blank.placed(feet, 2.4, 0.0, (edit pen) => {
        draw_figure(edit pen, upper.walkers[film.verdict.culprit], upper.deck, banned)
      })
    })

    expect share > 0.99
  }
}

test "in the close-up, he stands in a spot of light and his neighbors' shoes keep their color" {
  set_time_limit(120s)
  film = sample_film(:fern, each(Sample.all))
  inside_ring = plate(1024.0, 216.0, 1096.0, 288.0)
  for tick in [0, 700, 900] {
    frame = draw_frame(film, Shot { tick }, 1200)
    expect count_in(frame, inside_ring, Panel.upper.light) > 500

    upper = film.upper[tick]
    him = upper.walkers[film.verdict.culprit]
    share = share_shown(frame, inside_ring, (edit blank) => {
      for walker in upper.walkers.sorted_by(walker => walker.lane) + [him] {
        offset = feet_of(walker, upper.deck).minus(feet_of(him, upper.deck))
        blank.placed(xy(1052.8, 288.0).plus(offset.times(2.4)), 2.4, 0.0, (edit pen) => {
          draw_figure(edit pen, walker, upper.deck, carried_by(walker.ticket, him.ticket, :fern))
        })
      }
    })

    expect share == 1.0
  }
}
