// Plays an SVG for a test, by the rules of SVG and with none of the code that wrote it. It knows
// only the elements that a film uses.

pub data Node { tag: Text, attributes: Map<Text, Text>, children: List<Size> = [] }

data Animation { attribute: Text, kind: Text, is_added: Bool, times: List<F64>, values: List<Text> }

pub type Player {
  pub readonly nodes: List<Node>,  // The first is the document, which holds the outermost elements.
  animations: List<List<Animation>>,
  ids: Map<Text, Size>,
}

pub fn number(text: Str) -> F64 { text.trim_suffix("s").to_float() else panic("a number: {text}") }

pub fn Node.get(self, attribute: Str) -> Str {
  @attributes.get(attribute) else panic("{@tag} has no {attribute}")
}

pub fn Player.new(svg: Str) -> Player {
  var player = Player { nodes: [Node { tag: "", attributes: Map() }], animations: [[]], ids: Map() }
  var open: List<Size> = [0]
  for piece in svg.split('<').list()[1..] {
    (inside, some(_)) = piece.cut('>') else panic("a tag ends")
    parent = open[open.size - 1]
    if inside.strip_prefix("/") is some(tag) {
      if player.nodes[parent].tag != tag { panic("tags are balanced") }
      _ = open.pop()
      continue
    }

    node = read_tag(inside.trim_suffix("/"))
    if node.tag.starts_with("animate") {
      player.animations[parent].push(read_animation(node))
      continue
    }

    id = player.nodes.size
    if node.attributes.get("id") is some(name) { player.ids["#{name}"] = id }
    if not inside.ends_with("/") { open.push(id) }
    player.nodes[parent].children.push(id)
    player.nodes.push(node)
    player.animations.push([])
  }

  if open.size != 1 { panic("every element is closed") }
  player
}

fn read_tag(inside: Str) -> Node {
  (tag, rest) = inside.cut(' ')
  pieces = (rest else "").split('"').list()
  var attributes = Map<Text, Text>()
  for at in 1..pieces.size by 2 {
    name = pieces[at - 1].trim().trim_suffix("=")
    if attributes.has(name) { panic("{name} is given twice") }
    attributes[name] = pieces[at]
  }

  Node { tag, attributes }
}

fn read_animation(node: Node) -> Animation {
  if node.get("calcMode") != "discrete" or node.get("fill") != "freeze" {
    panic("an animation jumps from value to value, and keeps its last")
  }

  values: List<Text> = node.get("values").split(';').map(value => "{value}")
  shares = if node.attributes.get("keyTimes") is some(listed) {
    listed.split(';').map(share => number(share))
  } else {
    List.filled_by(values.size, at => F64(at) / F64(values.size))
  }

  (begin, length) = (number(node.get("begin")), number(node.get("dur")))
  Animation {
    attribute: node.get("attributeName"),
    kind: node.attributes.get("type") else "",
    is_added: node.attributes.has("additive"),
    times: shares.map(share => begin + share * length),
    values,
  }
}

// A node's attributes this many seconds in. A viewer that can't animate is always at -1.
pub fn Player.node_at(self, id: Size, seconds: F64) -> Node {
  var node = @nodes[id]
  for animation in @animations[id] {
    begun = animation.times.partition_point(time => time <= seconds)
    if begun == 0 { continue }

    value = animation.values[begun - 1]
    under = if animation.is_added { "{node.get(animation.attribute)} " } else { "" }
    node.attributes[animation.attribute] =
      if animation.kind == "" { value } else { "{under}{animation.kind}({value})" }
  }

  node
}

pub fn Player.linked(self, link: Str) -> Size { @ids.get(link) else panic("{link} is in the file") }
