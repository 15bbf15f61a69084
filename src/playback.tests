// Plays an SVG back, and checks that it shows the same crossing as the frames.
import ./canvas { Color, rgb }
import ./card { draw_svg }
import ./crossing { Crossing, duration }
import ./deck { Deck }
import ./figure { Pose, shirt_of, trousers }
import ./film { Film, Shot, Tick }
import ./geometry { Plate, Point, bounds, circle, plate, xy }
import ./inquiry { Sample }
import ./palette { navy, orange, red }
import ./panel { Panel, on_card, subject_of }
import ./player { Mark, Player }
import ./samples { sample_film }
import ./scene { feet_of, ground }

// A panel's view or close-up at one tick, with what an SVG shows in it.
data Sight { origin: Point, zoom: F64, window: Plate, marks: List<Mark> }

fn Sight.on_card(self, place: Point) -> Point { @origin.plus(place.times(@zoom)) }

fn sights_of(panel: Panel, film: Film, tick: Tick, marks: [Mark]) -> [Sight; 2] {
  lens = xy(1060.0, panel.top + 160.0)
  [
    Sight {
      origin: on_card(panel, film, tick, xy(0.0, 0.0)),
      zoom: 1.0,
      window: plate(20.0, panel.top + 40.0, 940.0, panel.top + 376.0),
      marks: marks.filter(mark => mark.classes.starts_with("/{panel.name}/view")),
    },
    Sight {
      origin: lens.minus(subject_of(panel, film, tick).times(2.4)),
      zoom: 2.4,
      window: circle(lens, 104.0),
      marks: marks.filter(mark => mark.classes.starts_with("/{panel.name}/close-up")),
    },
  ]
}

// In units, which are 0.8 of a pixel at width 960. The rule in NOTES.md allows two pixels.
const leeway = 1.5

fn is_at(found: Point, wanted: Point) -> Bool { found.minus(wanted).length() <= leeway }

fn Sight.expect_people(self, crossing: Crossing) {
  var bodies = Map<Text, Point>(), shirts = Map<Text, Color>(), shoes = List<(Point, Color)>()
  for mark in @marks {
    if mark.classes.cut_text("/passenger-").1 is some(ticket) {
      if @window.distance(mark.origin) > 50.0 * @zoom { continue }
      bodies[ticket] = mark.origin
      if mark.thickness is some(thickness) and thickness > 6.9 * @zoom and not shirts.has(ticket) {
        shirts[ticket] = mark.color
      }
    } else if mark.classes.ends_with("/lane") and mark.color != trousers {
      for run in mark.runs { shoes.push((run[0], mark.color)) }
    }
  }

  var heels_and_toes = List<(Point, Color)>()
  for walker in crossing.walkers {
    (feet, pose) = (feet_of(walker, crossing.deck), Pose(walker, crossing.deck))
    hips = @on_card(feet.plus(pose.hips()))
    is_inside = @window.distance(hips) < 10.0 * @zoom
    body = bodies.swap_remove("{walker.ticket}")
    expect if body is some(place) { is_at(place, hips) } else { not is_inside }
    if is_inside {
      expect shirts.get("{walker.ticket}") == shirt_of(walker.ticket)
    }

    color = if walker.is_in_step() { orange } else { navy }
    for side in [-1.0, 1.0] {
      for along in [-0.6, 0.5, 1.5, 2.6] {
        spot = @on_card(feet.plus(pose.foot(side)).plus(xy(along, 0.0)))
        heels_and_toes.push((spot, color))
        if is_inside {
          expect shoes.any(((place, ink)) => is_at(place, spot) and ink == color)
        }
      }
    }
  }

  // There's nobody else, and no other shoe.
  expect bodies.is_empty()
  for (place, ink) in shoes {
    expect heels_and_toes.any(((spot, color)) => is_at(place, spot) and ink == color)
  }
}

fn Sight.expect_deck(self, deck: Deck) {
  shift = -8.0 * 19.0 * deck.offset
  planks = @marks.filter(mark => mark.color == rgb(0xf0f2f3)).flat_map(mark => mark.runs.join([]))
  extent = bounds(planks, 0.0)
  expect extent.low.y.is_near(@on_card(xy(0.0, min(shift, 0.0) - 92.0)).y, leeway)
  expect extent.high.y.is_near(@on_card(xy(0.0, max(shift, 0.0) + 92.0)).y, leeway)
  for side in [-92.0, 92.0] {
    dip = @on_card(ground(20.0, side + shift).minus(xy(0.0, 10.0)))
    expect @marks.any(mark => mark.color == navy and mark.runs.join([]).any(at => is_at(at, dip)))
  }

  expect @marks.any(mark => mark.color == red and mark.shape is none) == (deck.sway() > 0.04)
}

// Plays an SVG of these shots, and looks at one frame in `interval`.
fn expect_same_crossing(film: Film, shots: [Shot], interval: Size) {
  player = Player(draw_svg(film, shots, 960))
  for frame, shot in shots {
    if frame % interval != 0 { continue }

    marks = player.marks_at(F64(frame) / 20.0)
    for (panel, history) in [(Panel.upper, film.upper[..]), (Panel.lower, film.lower[..])] {
      for sight in sights_of(panel, film, shot.tick, marks) {
        sight.expect_people(history[shot.tick])
        sight.expect_deck(history[shot.tick].deck)
        ring = sight.marks.last() else panic("the ring is on top")
        expect ring.classes.ends_with("/ring") and ring.color == panel.color
        expect is_at(ring.origin, sight.on_card(subject_of(panel, film, shot.tick)))
      }
    }
  }
}

test "an SVG has the frames' people, shoes, deck and rings, all through a whole film" {
  set_time_limit(300s)
  film = sample_film(:fern)
  expect_same_crossing(film, film.shots(), 13)
}

test "an SVG has them in every frame of a short cut of each crowd's film" {
  set_time_limit(120s)
  film = sample_film(:teapot, each(Sample.all))
  ticks = [0, 0, 2, 400, 640, 641, 642, 700, 701, 800, 802, 1100, duration]
  expect_same_crossing(film, ticks.map(tick => Shot { tick }), 1)
}
