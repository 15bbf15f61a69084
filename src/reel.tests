import ./geometry { xy }
import ./player { Player }

test numeral {
  0.0, 1    => "0"
  -0.04, 1  => "0"
  12.0, 2   => "12"
  -0.5, 2   => "-.5"
  3.046, 2  => "3.05"
  -19.96, 1 => "-20"
  2.5, 0    => "3"
}

// What's shown below a node, with each picture in its place.
fn shown(player: Player, id: Size, seconds: F64) -> Text {
  node = player.node_at(id, seconds)
  if node.tag == "defs" or node.attributes.get("display") == "none" { return "" }
  if node.tag == "use" {
    return shown(player, player.linked(node.get("xlink:href")), seconds)
  }

  inside = node.children.map(child => shown(player, child, seconds)).join("")
  if node.tag is "" | "g" { return inside }
  "{node.tag}{node.attributes.get("d") else ""}({inside})"
}

type Few = Int where 0 <= it <= 2

// An element, which may have a picture inside it and one after it.
data Item { name: Few, outline: Few, inner: Few?, next: Few? }

test "it plays back whatever came, went, changed or was put in another order" (
  frames: List<List<Item>>,
) {
  var reel = Reel(), expected = List<Text>()
  for items in frames {
    var text = ""
    for item in items {
      reel.open("e{item.name}")
      reel.set(:outline, "M{item.outline}")
      text.add("e{item.name}M{item.outline}(")
      if item.inner is some(inner) {
        reel.show(reel.keep("<i{inner}/>"))
        text.add("i{inner}()")
      }

      reel.close()
      text.add(")")
      if item.next is some(next) {
        reel.show(reel.keep("<i{next}/>"))
        text.add("i{next}()")
      }
    }

    reel.end_frame()
    expected.push(text)
  }

  player = Player(reel.markup(20.0))
  for frame, text in expected {
    for late in [0.0, 0.045] { expect shown(player, 0, F64(frame) / 20.0 + late) == text }
  }

  expect shown(player, 0, -1.0) == (expected.first() else "")
  expect shown(player, 0, 9999.0) == (expected.last() else "")
}

test "a long wait costs no more than a short one, and ends on the right frame" {
  var reel = Reel()
  for frame in 0..1500 {
    reel.open_at("a", xy(10.0, if frame < 7 { 5.0 } else if frame < 1498 { 6.5 } else { 3.0 }), 1)
    reel.close()
    reel.end_frame()
  }

  markup = reel.markup(20.0)
  expect markup.size < 300

  player = Player(markup)
  id = player.nodes.size - 1
  for (frame, offset) in [
    (6.0, ""),
    (7.0, " translate(0 1.5)"),
    (1497.0, " translate(0 1.5)"),
    (1498.0, " translate(0 -2)"),
  ] {
    expect player.node_at(id, frame / 20.0).get("transform") == "translate(10 5){offset}"
  }
}

test "what moves is far above the picture until it enters, and after it has left" {
  var reel = Reel()
  for frame in 0..4 {
    if frame is 1 | 2 {
      reel.open_at("g", xy(10.0, F64(frame)), 0)
      reel.show(reel.keep("<circle cx=\"0\" cy=\"0\" r=\"1\" fill=\"#000000\"/>"))
      reel.close()
    }

    reel.end_frame()
  }

  player = Player(reel.markup(20.0))
  for (seconds, place) in [
    (-1.0, offstage),
    (0.0, offstage),
    (0.05, xy(10.0, 1.0)),
    (0.1, xy(10.0, 2.0)),
    (0.15, offstage),
  ] {
    expect player.marks_at(seconds).map(mark => mark.origin) == [place]
  }
}
