import ./crowd
import ./geometry { circle }
import ./looking { color_under, count_in, count_where }
import ./palette { orange }

test "people ride the deck at midspan, and stand firm on the banks" {
  walker = Walker { ..crowd.gather(1, 0)[0], position: 20.0 }
  swung = Deck { offset: 0.25 }
  expect feet_of(walker, Deck {}).y - feet_of(walker, swung).y == 38.0

  ashore = Walker { ..walker, position: each(-4.0, 44.0) }
  expect feet_of(ashore, Deck {}) == feet_of(ashore, swung)
}

const origin = xy(70.0, 165.0)

fn picture_of(crossing: Crossing) -> Canvas {
  var picture = Canvas(900, 330)
  picture.placed(origin, 1.0, 0.0, (edit pen) => draw_scene(edit pen, crossing, 0, :fern))
  picture
}

fn count_pixels(color: Color, crossing: Crossing) -> Int {
  count_in(picture_of(crossing), plate(0.0, 0.0, 900.0, 330.0), color)
}

test "the shoes of a crowd in step show through it, and nothing else is orange" {
  on_bridge =
    crowd.gather(1, 0).map(walker => Walker { ..walker, position: walker.position + 34.0 })
  expect count_pixels(orange, Crossing(on_bridge)) == 0
  expect count_pixels(orange, Crossing(on_bridge.map(walker => Walker { ..walker, unison: 1.0 })))
    > 2000
}

// A giant marks time at midspan, until the deck has swung this far to that side.
fn swung_to(offset: F64) -> Crossing {
  giant = Walker { ..crowd.gather(1, 0)[0], position: 20.0, speed: 0.0, footfall: 20_000.0 }
  var crossing = Crossing([giant])
  while crossing.deck.offset * offset < offset * offset { crossing.step() }
  crossing
}

test "the planks and the cables swing with the deck, eight times as far as it does" {
  crossing = swung_to(each(0.0, 0.15, -0.15))
  picture = picture_of(crossing)

  // These are the middles of grey planks, which nothing else has the color of.
  for position in [5.5, 15.5, 23.5, 33.5] {
    bend = 1.0 - (position / 20.0 - 1.0).powi(2)
    shift = -8.0 * 19.0 * crossing.deck.offset * bend
    on_plank = List.filled_by(300, at => F64(at) - 149.5).filter(across => {
      color_under(picture, origin.plus(ground(position, across))) == rgb(0xf0f2f3)
    })

    expect on_plank[0].is_near(shift - 92.0, 2.0)
    expect on_plank[on_plank.size - 1].is_near(shift + 92.0, 2.0)
    for side in [-92.0, 92.0] {
      cable = origin.plus(ground(position, side + shift)).minus(xy(0.0, 58.0 - 48.0 * bend))
      expect count_where(picture, circle(cable, 2.0), color => color.red < 60 and color.green < 90)
        > 0
    }
  }
}

test "red arrows mark a deck that swings, and not a calm one" {
  expect count_pixels(red, swung_to(0.15)) > 500
  expect count_pixels(red, crossing.after(crowd.gather(1, 0)[..40], 500)) == 0
}
