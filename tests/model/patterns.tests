// Draws random patterns. Each is a tree, so that the model needn't parse its text.
import random
import ../samples { random_plain_token, words }

// The tokens of the one choice, which is called stop.
pub const stops: List<Text> = [";", "["]

// A pattern is a list of nodes, and a group is one of its parts.
pub type Element = literal(Text) | word | string | stop | hole | group(Group)
pub data Group { nodes: List<Node>, mark: Text, separator: Text?, is_named: Bool }
pub data Node { name: Text, element: Element }

fn random_token(edit rng: random.Rng) -> Element {
  match rng.below(8) {
    0 | 1 => :word
    2 => :string
    3 => :stop
    else => :literal(random_plain_token(edit rng))
  }
}

pub fn random_pattern(edit rng: random.Rng) -> List<Node> {
  var nodes = List<Node>()
  for count in 0..1 + rng.below(3) {
    if count > 0 and rng.below(3) > 0 { nodes.push(Node { name: "h{count}", element: :hole }) }
    nodes.push(Node { name: "c{count}", element: random_token(edit rng) })
  }

  nodes
}

// Its holes may be anywhere but first, so it may be one that has to be refused.
pub fn random_pattern_with_parts(edit rng: random.Rng) -> List<Node> {
  var parts_left = 3
  var nodes: List<Node> = [Node { name: "first", element: random_token(edit rng) }]
  nodes += random_nodes(edit rng, "c", edit parts_left)
  if rng.below(3) > 0 {
    nodes.push(Node { name: "last", element: random_token(edit rng) })
  }

  nodes
}

fn random_nodes(edit rng: random.Rng, prefix: Str, edit parts_left: Int) -> List<Node> {
  var nodes = List<Node>()
  for index in 0..1 + rng.below(3) {
    name = "{prefix}{index}"
    element: Element = if parts_left > 0 and rng.below(2) == 0 {
      parts_left -= 1
      mark = ["?", "*", "+"][rng.below(3)]
      separator = if mark != "?" and rng.below(2) == 0 {
        some(random_plain_token(edit rng))
      } else {
        none
      }

      inner = random_nodes(edit rng, name, edit parts_left)
      :group(Group { nodes: inner, mark, separator, is_named: rng.below(2) == 0 })
    } else if rng.below(3) == 0 {
      :hole
    } else {
      random_token(edit rng)
    }

    nodes.push(Node { name, element })
  }

  nodes
}

// Returns tokens that are likely to fit.
pub fn random_spelling(edit rng: random.Rng, nodes: [Node]) -> List<Text> {
  var texts = List<Text>()
  for node in nodes {
    match node.element {
      :literal(text) => texts.push(text)
      :word => texts.push(words[rng.below(words.size)])
      :string => texts.push(`"a"`)
      :stop => texts.push(stops[rng.below(stops.size)])
      :hole => for _ in 0..rng.below(3) { texts.push(random_plain_token(edit rng)) }
      :group(group) => for round in 0..rng.below(if group.mark == "?" { 2 } else { 4 }) {
        if round > 0 and group.separator is some(separator) { texts.push(separator) }
        texts += random_spelling(edit rng, group.nodes)
      }
    }
  }

  texts
}

pub fn written(nodes: [Node]) -> Text {
  var text = ""
  for node in nodes {
    text.add(match node.element {
      :literal(token) => "{token} "
      :word => "${node.name}:word "
      :string => "${node.name}:string "
      :stop => "$_:stop "
      :hole => "${node.name} "
      :group(group) => {
        separator = group.separator.map(token => "$/ {token} ") else ""
        opening = if group.is_named { "$<{node.name}>(" } else { "$(" }
        "{opening} {written(group.nodes)}{separator}$){group.mark} "
      }
    })
  }

  text
}

pub fn names_in(nodes: [Node]) -> List<Text> {
  nodes.flat_map(node => match node.element {
    :word | :string | :hole => [node.name]
    :literal(_) | :stop => List<Text>()
    :group(group) if group.is_named => names_in(group.nodes) + [node.name]
    :group(group) => names_in(group.nodes)
  })
}

pub fn without_part_names(nodes: [Node]) -> List<Node> {
  nodes.map(node => {
    :group(group) = node.element else return node
    unnamed = Group { ..group, nodes: without_part_names(group.nodes), is_named: false }
    Node { ..node, element: :group(unnamed) }
  })
}
