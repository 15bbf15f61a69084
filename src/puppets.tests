import ./figure { draw_figure, figure_middle }
import ./geometry { plate, xy }
import ./palette
import ./looking { count_in, count_where, share_shown }
import ./player { Player }
import ./samples { at_midspan }

const whole = plate(0.0, 0.0, 200.0, 160.0)

// Runs `draw` four times life size, with this walker's feet at the foot of the picture.
fn close_up(edit canvas: Canvas, walker: Walker, deck: Deck, draw: fn(edit Canvas)) {
  canvas.placed(xy(80.0, 150.0).minus(feet_of(walker, deck).times(4.0)), 4.0, 0.0, draw)
}

fn played(walker: Walker, deck: Deck) -> Canvas {
  var film = Canvas.filming(200.0, 160.0)
  close_up(
    edit film,
    walker,
    deck,
    (edit pen) => draw_puppets(edit pen, [walker], deck, 0, :teapot),
  )
  film.end_frame()
  Player(film.svg(200, 160, "", 20.0)).picture_at(0.0, 200, 160)
}

test "a puppet looks like its figure, all through a stride and a waddle" {
  (ticket, deck) = (each(0, 1, 5), Deck { offset: each(0.0, 0.03, 0.2) })
  for step in 0..7 {
    walker = at_midspan(ticket, F64(step), F64(step % 2))
    puppet = played(walker, deck)
    shares = [0.0, 3.14].map(later => share_shown(puppet, whole, (edit blank) => {
      blank.placed(xy(80.0, 150.0), 4.0, 0.0, (edit pen) => {
        posed = Walker { ..walker, phase: walker.phase + later }
        draw_figure(edit pen, posed, deck, carried_by(ticket, 0, :teapot))
      })
    }))

    // Its arms don't swing, and it doesn't lean on a walk, which is enough to move a fern's fronds.
    expect shares[0] > 0.75 and shares[0] > shares[1]
    expect (count_in(puppet, whole, orange) > 250) == walker.is_in_step()
  }
}

test "a puppet has two eyes and a faint smile" {
  puppet = played(at_midspan(1, 0.0, 0.0), Deck {})
  for (x, y) in [(-0.5, -25.4), (2.3, -25.4), (-0.4, -23.4), (0.9, -23.05), (2.2, -23.4)] {
    feature = geometry.circle(xy(80.0 + 4.0 * x, 150.0 + 4.0 * y), 1.0)
    expect count_where(puppet, feature, color => color.red < 80) > 0
  }
}

test "nothing of a figure is so far out that it could be missed at the edge of a window" {
  deck = Deck { offset: each(0.0, 0.2) }
  for item in Belonging.all {
    for phase in [0.0, 1.57, 3.14, 4.71] {
      walker = at_midspan(0, phase, 0.0)
      var picture = Canvas(80, 80)
      picture.placed(xy(40.0, 40.0).minus(figure_middle), 1.0, 0.0, (edit pen) => {
        draw_figure(edit pen, walker, deck, item)
      })

      picture.disc(xy(40.0, 40.0), reach + 1.0, palette.white)
      expect count_in(picture, plate(0.0, 0.0, 80.0, 80.0), palette.white) == 80 * 80
    }
  }
}
