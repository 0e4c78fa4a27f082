// Rules, and the requests that they make at one boundary.

part definitions/rules, lemmas/rules

import ./pairs { Pair }

// Where a rule wants its separator. A kind may be an item's or a group's.
pub type Place<Kind: Owned> =
  | before(Kind)
  | after(Kind)
  | between(Kind, Kind)
  | between_any
  | between_last_two  // These are the last two children of a group that aren't empty.
  | between_only_two  // The same, if the group has just two.

// How far a rule looks for something on the other side of its separator. With `siblings`, both
// sides have to be children of one group. With `neighbors`, the request also passes through the
// edges of groups. With `ends`, it even stands at the start or the end of the output.
pub type Reach = siblings | neighbors | ends

// `parent`, `inside` and `depth` are about the groups around the item or group that the rule names.
// For a rule between two, they're about the groups around both. All that are given have to hold.
pub data Rule<Kind: Owned, Separator: Owned> {
  place: Place<Kind>,
  wants: Separator,
  parent: Kind? = none,  // The nearest group is of this kind.
  inside: Kind? = none,  // Some group, however far out, is of this kind.
  depth: Size? = none,   // There are this many groups.
  reach: Reach = :neighbors,
}

// Whether any of the rules depends on a boundary's `pair`.
pub fn needs_pairs<Kind: Owned, Separator: Owned>(rules: [Rule<Kind, Separator>]) -> Bool {
  rules.any(rule => rule.place is :between_last_two | :between_only_two)
}

// One rule's wish at one boundary. `rule` is the rule's index, and `depth` counts the groups around
// what it names. Between two kinds, that's the lesser for the outermost of each, and for other
// rules between two, it's the groups around both. A request holds no position in the tree, since an
// empty piece would shift that.
pub data Request<Kind: Owned, Separator: Owned> {
  rule: Size,
  place: Place<Kind>,
  wants: Separator,
  depth: Size,
}

pub Request<Kind: Owned + Shown, Separator: Owned + Shown> is Shown {
  fn text(self) -> Text {
    place = match @place {
      :before(kind) => "before {kind}"
      :after(kind) => "after {kind}"
      :between(first, second) => "between {first} and {second}"
      :between_any => "between any two"
      :between_last_two => "between the last two"
      :between_only_two => "between the only two"
    }

    "rule {@rule} wants '{@wants}' {place}"
  }
}

// The gap between two items. `left` and `right` have the kinds on the way down to each, ending with
// the item's own, and their first `shared` are the groups that hold both. At an end of the output,
// one side is empty.
pub data Boundary<Kind: Owned> { left: [Kind], right: [Kind], shared: Size, pair: Pair = :other }
  where shared <= left.size and shared <= right.size

fn Boundary.is_end(self) -> Bool { @left.is_empty() or @right.is_empty() }

// Lists the requests in reading order: after what ends here, from the inside out, then between the
// two sides, and then before what starts here, from the outside in.
pub fn requests_at<Kind: Owned + Copy + Equal, Separator: Owned + Copy>(
  boundary: Boundary<Kind>,
  rules: [Rule<Kind, Separator>],
) -> List<Request<Kind, Separator>> {
  claim every request in result { request.is_from(rules, at_end: boundary.is_end()) }
  claim asks_in(result) == asks_at(boundary.gap(), rules)
  claim if has_fallback(rules) and not boundary.is_end() { result.size > 0 }

  var requests = List<Request<Kind, Separator>>()
  for depth in reverse boundary.shared..boundary.left.size {
    invariant asks_in(requests) == asks_after(boundary.gap(), rules, depth)

    add_requests(edit requests, boundary, rules, :left, depth)
  }

  add_requests(edit requests, boundary, rules, :middle, boundary.shared)
  for depth in boundary.shared..boundary.right.size {
    invariant asks_in(requests)
      == asks_after(boundary.gap(), rules, boundary.shared)
        + asks_of(boundary.gap(), rules, :middle, boundary.shared)
        + asks_before(boundary.gap(), rules, depth)

    add_requests(edit requests, boundary, rules, :right, depth)
  }

  requests
}

// Where at a boundary a rule asks: after what's on the left, between the two sides, or before
// what's on the right.
type Zone = left | middle | right

// Whether something at this depth is in that zone of the boundary.
fn Boundary.has_level(self, zone: Zone, depth: Size) -> Bool {
  match zone {
    :left => @shared <= depth < @left.size
    :middle => depth == @shared
    :right => @shared <= depth < @right.size
  }
}

// Inlining gives each zone a loop of its own, so the places between two cost the others nothing.
inline fn add_requests<Kind: Owned + Copy + Equal, Separator: Owned + Copy>(
  edit requests: List<Request<Kind, Separator>>,
  boundary: Boundary<Kind>,
  rules: [Rule<Kind, Separator>],
  zone: Zone,
  depth: Size,
) {
  require boundary.has_level(zone, depth)

  claim if every request in old requests { request.is_from(rules, at_end: boundary.is_end()) } {
    every request in requests { request.is_from(rules, at_end: boundary.is_end()) }
  }

  claim asks_in(requests) == asks_in(old requests) + asks_of(boundary.gap(), rules, zone, depth)

  groups = if zone == :right { boundary.right[..depth] } else { boundary.left[..depth] }
  for index, rule in rules {
    invariant asks_in(requests)
      == asks_in(old requests) + asks_of(boundary.gap(), rules[..index], zone, depth)

    named = rule.named_depth(boundary, zone, depth) else continue
    if rule.reaches(boundary, depth) and rule.fits(groups) {
      requests.push(Request { rule: index, place: rule.place, wants: rule.wants, depth: named })
    }
  }
}

// If the rule's place is in this zone of the boundary, at this depth, returns how deep what it
// names is. Between two kinds that can be further in, so that a rule between their groups outranks
// it.
fn Rule.named_depth<Kind: Owned + Equal, Separator: Owned>(
  self,
  boundary: Boundary<Kind>,
  zone: Zone,
  depth: Size,
) -> Size? {
  require boundary.has_level(zone, depth)

  // This runs for every rule at every level, and is faster with the zone tested first.
  match zone {
    :left if @place is :after(kind) and boundary.left[depth] == kind => depth
    :right if @place is :before(kind) and boundary.right[depth] == kind => depth
    :middle if not boundary.is_end() => match @place {
      :between(first, second) => min(
        try @outermost_depth(first, boundary.left, depth),
        try @outermost_depth(second, boundary.right, depth),
      )
      :between_any => depth
      :between_last_two if boundary.pair != :other => depth
      :between_only_two if boundary.pair == :only => depth
      else => none
    }
    else => none
  }
}

// Looks down one side of a boundary. The first `shared` of `path` hold both sides, so they don't
// touch it.
fn Rule.outermost_depth<Kind: Owned + Equal, Separator: Owned>(
  self,
  kind: Kind,
  path: [Kind],
  shared: Size,
) -> Size? {
  require shared <= path.size

  edge = if @reach == :siblings { path[shared..].first_items(1) } else { path[shared..] }
  shared + try edge.find(kind)
}

fn Rule.reaches(self, boundary: Boundary<Kind>, depth: Size) -> Bool {
  match @reach {
    :siblings => not boundary.is_end() and depth == boundary.shared
    :neighbors => not boundary.is_end()
    :ends => true
  }
}

// Whether the rule's conditions on nesting hold within these groups, which are outermost first.
fn Rule.fits<Kind: Owned + Equal, Separator: Owned>(self, groups: [Kind]) -> Bool {
  if @depth is some(depth) and groups.size != depth { return false }
  if @parent is some(kind) and not groups.last_items(1).has(kind) { return false }
  if @inside is some(kind) and not groups.has(kind) { return false }
  true
}
