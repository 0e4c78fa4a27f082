// Draws trees, rules, tables and adjustments. There are few kinds and signs, so that rules often
// match and requests often meet.

import neighbors { Adjustment, Entry, Node, Place, Reach, Rule, Side, Style }
import random { Rng }

pub type Kind = a | b | c
pub type Sign = space | comma | colon | period | dash
pub type Tree = Node<Kind, Int>

pub fn pick<T: Copy>(edit rng: Rng, choices: [T]) -> T { choices[rng.below(choices.size)] }

// About a third of the items are empty, or all of them if `is_empty` says so.
pub fn draw_tree(edit rng: Rng, levels: Size, is_empty: Bool = false) -> Tree {
  kind = pick(edit rng, Kind.all)
  if levels == 0 or rng.below(3) == 0 {
    return :item(kind, if is_empty or rng.below(3) == 0 { none } else { rng.below(1000) })
  }

  :group(kind, List.filled_by(rng.below(4), _ => draw_tree(edit rng, levels - 1, is_empty)))
}

pub fn draw_trees(edit rng: Rng) -> List<Tree> {
  List.filled_by(rng.below(5), _ => draw_tree(edit rng, 4))
}

// Wraps small trees in long runs of groups. A run is all of one kind, so that the nearest group of
// another kind is often far out.
pub fn draw_deep_trees(edit rng: Rng, runs: Size) -> List<Tree> {
  var nodes = List.filled_by(3, _ => draw_tree(edit rng, 2))
  for _ in 0..runs {
    kind = pick(edit rng, Kind.all)
    for _ in 0..rng.below(20) { nodes = [:group(kind, take nodes)] }
    nodes.insert(rng.below(2), draw_tree(edit rng, 2))
  }

  nodes
}

// There are fewer than `count` rules, and one that asks for a depth asks for less than `levels`.
pub fn draw_rules(edit rng: Rng, count: Size = 24, levels: Size = 4) -> List<Rule<Kind, Sign>> {
  List.filled_by(rng.below(count), _ => {
    (first, second) = (pick(edit rng, Kind.all), pick(edit rng, Kind.all))
    places: List<Place<Kind>> = [
      :before(first),
      :after(first),
      :between(first, second),
      :between_any,
      :between_last_two,
      :between_only_two,
    ]
    Rule {
      place: pick(edit rng, places),
      wants: pick(edit rng, Sign.all),
      parent: if rng.below(5) == 0 { pick(edit rng, Kind.all) } else { none },
      inside: if rng.below(5) == 0 { pick(edit rng, Kind.all) } else { none },
      depth: if rng.below(5) == 0 { rng.below(levels) } else { none },
      reach: pick(edit rng, Reach.all),
    }
  })
}

// These may contradict each other.
pub fn draw_entries(edit rng: Rng) -> List<Entry<Sign>> {
  List.filled_by(rng.below(7), _ => {
    (first, second) = (pick(edit rng, Sign.all), pick(edit rng, Sign.all))
    if rng.below(3) == 0 {
      Entry<Sign>.absorbs(first, second)
    } else {
      :combines(first, second, pick(edit rng, Sign.all))
    }
  })
}

// These have one, two, three and four bytes, and the last two are blank.
const alphabet: List<Char> = ['.', '»', '”', '𝄂', ' ', '\u{2069}']

pub fn draw_chars(edit rng: Rng, count: Size) -> List<Char> {
  List.filled_by(count, _ => pick(edit rng, alphabet))
}

fn draw_text(edit rng: Rng, count: Size) -> Text {
  draw_chars(edit rng, count).map(char => "{char}").join("")
}

// Gives each item that has a number a short text in its place, which may be blank.
pub fn draw_texts(edit rng: Rng, nodes: [Tree]) -> List<Node<Kind, Text>> {
  nodes.map(node => match node {
    :item(kind, none) => Node<Kind, Text>.item(kind, none)
    :item(kind, _) => :item(kind, draw_text(edit rng, rng.below(6)))
    :group(kind, children) => :group(kind, draw_texts(edit rng, children))
  })
}

// These may disagree, and a few have no marks or an empty one.
pub fn draw_adjustments(edit rng: Rng) -> List<Adjustment<Kind, Sign>> {
  List.filled_by(rng.below(40), _ => Adjustment {
    side: pick(edit rng, Side.all),
    marks: List.filled_by(draw_count(edit rng), _ => draw_text(edit rng, draw_count(edit rng))),
    separator: pick(edit rng, Sign.all),
    becomes: pick(edit rng, Sign.all),
    kind: if rng.below(3) == 0 { pick(edit rng, Kind.all) } else { none },
  })
}

fn draw_count(edit rng: Rng) -> Size {
  if rng.below(100) == 0 { 0 } else { pick<Size>(edit rng, [1, 1, 2, 3]) }
}
