import ./belongings { Belonging, carried_by }
import ./card { draw_frame, draw_svg }
import ./figure { Pose, draw_figure, shirt_of }
import ./film { Shot }
import ./geometry { bounds }
import ./inquiry { Sample }
import ./looking { color_under, count_in, share_shown, shows_only }
import ./player { Mark, Player }
import ./samples { sample_film }
import ./scene { feet_of }

test "the lower view keeps the whole crowd in sight as it arrives, unless it's held back" {
  set_time_limit(120s)
  film = sample_film(:fern, each(Sample.all))
  for tick in 600..=duration {
    lower = film.lower[tick]
    middle = Panel.lower.camera(film, tick)
    lost = lower.walkers.count(walker => (feet_of(walker, lower.deck).x - middle.x).abs() >= 450.0)

    // If the slow motion ends late, the front rows walk out of the picture until it catches up.
    is_held_back = 740 < tick < film.first_wild_tick() + 80
    expect lost <= if is_held_back { 50 } else { 0 }
  }
}

test "the views are lined up until the slow motion ends, and neither jumps or loses its ring" {
  set_time_limit(120s)
  film = sample_film(:fern, each(Sample.all))
  last_slow = film.shots().last_where(shot => shot.tick % 2 == 1) else panic("some of it is slow")
  for tick in 0..=last_slow.tick + 1 {
    expect Panel.upper.camera(film, tick) == Panel.lower.camera(film, tick)
  }

  for panel in Panel.all {
    view = plate(24.0, panel.top + 46.0, 938.0, panel.top + 372.0)
    for tick in 1..=duration {
      expect view.distance(panel.ring_center(film, tick)) < -ring_radius - 4.0
      expect 0.0 <= panel.camera(film, tick).x - panel.camera(film, tick - 1).x < 6.0
    }
  }
}

test "the red circle is around him, and in view, at every tick" {
  set_time_limit(120s)
  film = sample_film(:fern, each(Sample.all))
  for tick, upper in film.upper {
    him = upper.walkers.first_where(walker => walker.ticket == film.verdict.culprit)
      else panic("he's in the upper crowd")
    feet = feet_of(him, upper.deck)
    center = Panel.upper.subject(film, tick)
    for part in [feet, feet.minus(xy(0.0, 30.0))] {
      expect part.minus(center).length() < ring_radius - 5.0
    }

    expect plate(24.0, 138.0, 938.0, 464.0).distance(Panel.upper.ring_center(film, tick))
      < -ring_radius
  }
}

fn shows_caption(frame: Canvas, top: F64, background: Color, caption: Str) -> Bool {
  shows_only(frame, plate(70.0, top + 4.0, 1160.0, top + 40.0), background, (edit pen) => {
    write(edit pen, caption, xy(78.0, top + 21.0), 17.0, white)
  })
}

test "each panel's caption says what's happening in it" {
  set_time_limit(120s)
  film = sample_film(:teapot)
  for (tick, above, below) in [
    (0, "THIS PASSENGER HAS BROUGHT HIS TEAPOT.", "THE SAME PASSENGERS, WITHOUT HIM."),
    (500, "HE WALKS IN HIS USUAL WAY.", "THE SAME PASSENGERS, WITHOUT HIM."),
    (700, "NEARBY PASSENGERS MAY ADOPT HIS RHYTHM.", "THE SAME PASSENGERS, WITHOUT HIM."),
    (780, "YOU MAY NOTICE SOME MOVEMENT OF THE BRIDGE.", "THE SAME PASSENGERS, WITHOUT HIM."),
    (1100, "CONTINUE TO SMILE UNTIL HELP ARRIVES.", "PASSENGERS ARRIVE NORMALLY."),
    (duration, "CONTINUE TO SMILE UNTIL HELP ARRIVES.", "EVERYONE HAS ARRIVED NORMALLY."),
  ] {
    frame = draw_frame(film, Shot { tick }, 1200)
    expect shows_caption(frame, 92.0, red, above)
    expect shows_caption(frame, 480.0, green, below)
  }
}

// Checks a reading's words, and that its bar is filled this far.
fn expect_reading(frame: Canvas, y: F64, label: Str, value: Str, share: F64, color: Color) {
  expect shows_only(frame, plate(950.0, y - 10.0, 1170.0, y + 9.0), white, (edit pen) => {
    write(edit pen, label, xy(960.0, y), 10.5, navy)
    write(edit pen, value, xy(1160.0, y - 1.0), 13.0, navy, :right)
  })

  length = count_in(frame, plate(950.0, y + 13.0, 1170.0, y + 14.0), color)
  expect if share == 0.0 { length == 0 } else { F64(length).is_near(4.0 + 196.0 * share, 1.5) }
}

test "each panel's readings are those of its own crossing so far" {
  set_time_limit(120s)
  film = sample_film(:fern)
  for tick in [0, 700, 1000, duration] {
    frame = draw_frame(film, Shot { tick }, 1200)
    for (y, history) in [(377.0, film.upper[..=tick]), (765.0, film.lower[..=tick])] {
      worst =
        history.map(moment => moment.deck.sway() * 1000.0).max() else panic("there's a first tick")
      walkers = history[tick].walkers
      in_step = walkers.count(walker => walker.is_in_step())
      arrived = walkers.count(walker => walker.position >= 40.0)
      expect_reading(frame, y, "WORST SWAY", "{worst.round()} MM", worst / 300.0, red)
      expect_reading(
        frame,
        y + 31.0,
        "IN STEP",
        "{in_step}",
        F64(in_step) / F64(walkers.size),
        orange,
      )
      expect_reading(
        frame,
        y + 62.0,
        "ARRIVED",
        "{arrived}",
        F64(arrived) / F64(walkers.size),
        green,
      )
    }
  }
}

// Where a place in the scene appears on the card.
fn Panel.on_card(self, film: Film, tick: Tick, place: Point) -> Point {
  place.minus(@camera(film, tick)).plus(xy(480.0, @top + 210.0))
}

test "the dashed ring stays on the gap where he would have been" {
  set_time_limit(120s)
  film = sample_film(:fern, each(Sample.all))

  // He walks the lower crossing as a ghost, who feels the deck and doesn't push it.
  var ghost = film.verdict.crowd[film.verdict.culprit]
  for tick, lower in film.lower {
    middle = feet_of(ghost, lower.deck).plus(xy(3.0, -15.0))
    expect Panel.lower.subject(film, tick).minus(middle).length() < 0.001

    lane = lower.walkers.filter(walker => walker.lane == ghost.lane)
    expect lane.count(walker => walker.position > ghost.position) == ghost.ticket / 10
    expect lane.all(walker => (walker.position - ghost.position).abs() > 0.5)

    if tick % 675 == 0 {
      frame = draw_frame(film, Shot { tick }, 1200)
      for dash in 0..12 {
        // The dashes are broad, and none of the crowd shows between them.
        for (part, color) in [(0.25, green), (0.75, white)] {
          toward = direction((F64(dash) + part) * tau / 12.0)
          for radius in [ring_radius - 1.0, ring_radius, ring_radius + 1.0] {
            spot = Panel.lower.on_card(film, tick, middle.plus(toward.times(radius)))
            expect color_under(frame, spot) == color
          }
        }
      }
    }

    ghost = ghost.stepped(lower.deck)
  }
}

test "each panel shows its own people, where and as they are at that tick" {
  set_time_limit(120s)
  film = sample_film(:umbrella)
  for tick in [300, 680, 900, duration] {
    frame = draw_frame(film, Shot { tick }, 1200)
    for (panel, now) in [(Panel.upper, film.upper[tick]), (Panel.lower, film.lower[tick])] {
      view = plate(24.0, panel.top + 46.0, 938.0, panel.top + 372.0)
      share = share_shown(frame, view, (edit blank) => {
        for walker in now.walkers.sorted_by(walker => walker.lane) {
          carrying = carried_by(walker.ticket, film.verdict.culprit, :umbrella)
          blank.placed(
            panel.on_card(film, tick, feet_of(walker, now.deck)),
            1.0,
            0.0,
            (edit pen) => { draw_figure(edit pen, walker, now.deck, carrying) },
          )
        }
      })

      // The ring and the near railing hide the rest.
      expect share > 0.9
    }
  }
}

test "the close-up shows all of him, holding the thing that will be banned" {
  set_time_limit(120s)
  banned = each(Belonging.all)
  film = sample_film(banned)
  for tick in [0, 900] {
    frame = draw_frame(film, Shot { tick }, 1200)
    upper = film.upper[tick]
    (middle, feet) = (xy(1060.0, 252.0), xy(1052.8, 288.0))
    share = share_shown(frame, circle(middle, 60.0), (edit blank) => {
      blank.placed(feet, 2.4, 0.0, (edit pen) => {
        draw_figure(edit pen, upper.walkers[film.verdict.culprit], upper.deck, banned)
      })
    })

    expect share > 0.99
  }
}

test "in the close-up, he stands in a spot of light and his neighbors' shoes keep their color" {
  set_time_limit(120s)
  film = sample_film(:fern, each(Sample.all))
  inside_ring = plate(1024.0, 216.0, 1096.0, 288.0)
  for tick in [0, 700, 900] {
    frame = draw_frame(film, Shot { tick }, 1200)
    expect count_in(frame, inside_ring, Panel.upper.light) > 500

    upper = film.upper[tick]
    him = upper.walkers[film.verdict.culprit]
    share = share_shown(frame, inside_ring, (edit blank) => {
      for walker in upper.walkers.sorted_by(walker => walker.lane) + [him] {
        offset = feet_of(walker, upper.deck).minus(feet_of(him, upper.deck))
        blank.placed(xy(1052.8, 288.0).plus(offset.times(2.4)), 2.4, 0.0, (edit pen) => {
          draw_figure(edit pen, walker, upper.deck, carried_by(walker.ticket, him.ticket, :fern))
        })
      }
    })

    expect share == 1.0
  }
}

// A panel's view or close-up at one tick, with what an SVG shows in it.
data Sight { origin: Point, zoom: F64, window: geometry.Plate, marks: List<Mark> }

fn Sight.on_card(self, place: Point) -> Point { @origin.plus(place.times(@zoom)) }

fn Panel.sights(self, film: Film, tick: Tick, marks: [Mark]) -> [Sight; 2] {
  lens = xy(1060.0, @top + 160.0)
  [
    Sight {
      origin: @on_card(film, tick, xy(0.0, 0.0)),
      zoom: 1.0,
      window: plate(20.0, @top + 40.0, 940.0, @top + 376.0),
      marks: marks.filter(mark => mark.classes.starts_with("/{@name}/view")),
    },
    Sight {
      origin: lens.minus(@subject(film, tick).times(2.4)),
      zoom: 2.4,
      window: circle(lens, 104.0),
      marks: marks.filter(mark => mark.classes.starts_with("/{@name}/close-up")),
    },
  ]
}

// In units, which are 0.8 of a pixel at width 960. The ticket allows two pixels.
const leeway = 1.5

fn is_at(found: Point, wanted: Point) -> Bool { found.minus(wanted).length() <= leeway }

fn Sight.expect_people(self, crossing: Crossing) {
  var bodies = Map<Text, Point>(), shirts = Map<Text, Color>(), shoes = List<(Point, Color)>()
  for mark in @marks {
    if mark.classes.cut_text("/passenger-").1 is some(ticket) {
      if @window.distance(mark.origin) > 50.0 * @zoom { continue }
      bodies[ticket] = mark.origin
      if mark.thickness is some(thickness) and thickness > 6.9 * @zoom and not shirts.has(ticket) {
        shirts[ticket] = mark.color
      }
    } else if mark.classes.ends_with("/lane") and mark.color != figure.trousers {
      for run in mark.runs { shoes.push((run[0], mark.color)) }
    }
  }

  var heels_and_toes = List<(Point, Color)>()
  for walker in crossing.walkers {
    (feet, pose) = (feet_of(walker, crossing.deck), Pose(walker, crossing.deck))
    hips = @on_card(feet.plus(pose.hips()))
    is_inside = @window.distance(hips) < 10.0 * @zoom
    body = bodies.swap_remove("{walker.ticket}")
    expect if body is some(place) { is_at(place, hips) } else { not is_inside }
    if is_inside {
      expect shirts.get("{walker.ticket}") == shirt_of(walker.ticket)
    }

    color = if walker.is_in_step() { orange } else { navy }
    for side in [-1.0, 1.0] {
      for along in [-0.6, 0.5, 1.5, 2.6] {
        spot = @on_card(feet.plus(pose.foot(side)).plus(xy(along, 0.0)))
        heels_and_toes.push((spot, color))
        if is_inside {
          expect shoes.any(((place, ink)) => is_at(place, spot) and ink == color)
        }
      }
    }
  }

  // There's nobody else, and no other shoe.
  expect bodies.is_empty()
  for (place, ink) in shoes {
    expect heels_and_toes.any(((spot, color)) => is_at(place, spot) and ink == color)
  }
}

fn Sight.expect_deck(self, deck: deck.Deck) {
  shift = -8.0 * 19.0 * deck.offset
  planks = @marks.filter(mark => mark.color == rgb(0xf0f2f3)).flat_map(mark => mark.runs.join([]))
  extent = bounds(planks, 0.0)
  expect extent.low.y.is_near(@on_card(xy(0.0, min(shift, 0.0) - 92.0)).y, leeway)
  expect extent.high.y.is_near(@on_card(xy(0.0, max(shift, 0.0) + 92.0)).y, leeway)
  for side in [-92.0, 92.0] {
    dip = @on_card(ground(20.0, side + shift).minus(xy(0.0, 10.0)))
    expect @marks.any(mark => mark.color == navy and mark.runs.join([]).any(at => is_at(at, dip)))
  }

  expect @marks.any(mark => mark.color == red and mark.shape is none) == (deck.sway() > 0.04)
}

// Plays an SVG of these shots, and looks at one frame in `interval`.
fn expect_same_crossing(film: Film, shots: [Shot], interval: Size) {
  player = Player(draw_svg(film, shots, 960))
  for frame, shot in shots {
    if frame % interval != 0 { continue }

    marks = player.marks_at(F64(frame) / 20.0)
    for (panel, history) in [(Panel.upper, film.upper[..]), (Panel.lower, film.lower[..])] {
      for sight in panel.sights(film, shot.tick, marks) {
        sight.expect_people(history[shot.tick])
        sight.expect_deck(history[shot.tick].deck)
        ring = sight.marks.last() else panic("the ring is on top")
        expect ring.classes.ends_with("/ring") and ring.color == panel.color
        expect is_at(ring.origin, sight.on_card(panel.subject(film, shot.tick)))
      }
    }
  }
}

test "an SVG has the frames' people, shoes, deck and rings, all through a whole film" {
  set_time_limit(300s)
  film = sample_film(:fern)
  expect_same_crossing(film, film.shots(), 13)
}

test "an SVG has them in every frame of a short cut of each crowd's film" {
  set_time_limit(120s)
  film = sample_film(:teapot, each(Sample.all))
  ticks = [0, 0, 2, 400, 640, 641, 642, 700, 701, 800, 802, 1100, duration]
  expect_same_crossing(film, ticks.map(tick => Shot { tick }), 1)
}
