// A slow model of the package, which calls none of its code.

import neighbors { Clash, Entry, Request, Rule }
import ./samples { Kind, Sign, Tree }

// An item or a group that isn't empty. It covers the items from `first` up to `end`.
type Span { kind: Kind, first: Int, end: Int, groups: List<Kind> }

pub type Survey {
  pub items: List<(Kind, Int)> = [],
  spans: List<Span> = [],
  // For each group, and for the top, the first item of each child that isn't empty.
  lists: List<List<Int>> = [],
}

pub fn Survey.new(nodes: [Tree]) -> Survey {
  var survey = Survey {}
  survey.add(nodes, [])
  survey
}

fn Survey.add(edit self, nodes: [Tree], groups: [Kind]) {
  var starts = List<Int>()
  for node in nodes {
    first = @items.size
    (:item(kind, _) | :group(kind, _)) = node
    if node is :item(_, some(value)) { @items.push((kind, value)) }
    if node is :group(_, children) { @add(children, groups + [kind]) }
    if @items.size > first {
      @spans.push(Span { kind, first, end: @items.size, groups })
      starts.push(first)
    }
  }

  @lists.push(starts)
}

// What the rules ask for just before the item at `gap`, or after the last one.
pub fn Survey.requests(self, rules: [Rule<Kind, Sign>], gap: Int) -> List<Request<Kind, Sign>> {
  ending = @spans.filter(span => span.end == gap).sorted_by(span => -span.groups.size)
  starting = @spans.filter(span => span.first == gap).sorted_by(span => span.groups.size)
  around = @spans
    .filter(span => span.first < gap < span.end)
    .sorted_by(span => span.groups.size)
    .map(span => span.kind)
  is_inner = 0 < gap < @items.size

  var requests = List<Request<Kind, Sign>>()
  for span in ending {
    requests += asked(rules, span.groups, rule => {
      rule.place == :after(span.kind) and is_in_reach(rule, span, around, is_inner)
    })
  }

  var between = asked(rules, around, rule => match rule.place {
    :between(left, right) => ending.any(
      span => span.kind == left and is_in_reach(rule, span, around, is_inner)
    ) and starting.any(span => span.kind == right and is_in_reach(rule, span, around, is_inner))
    :between_any => is_inner
    :between_last_two => @lists.any(starts => starts.size >= 2 and starts.last() == gap)
    :between_only_two => @lists.any(starts => starts.size == 2 and starts.last() == gap)
    :before(_) | :after(_) => false
  })

  for edit request in between {
    if request.place is :between(left, right) {
      request.depth = min(outermost_depth(ending, left), outermost_depth(starting, right))
    }
  }

  requests += between

  for span in starting {
    requests += asked(rules, span.groups, rule => {
      rule.place == :before(span.kind) and is_in_reach(rule, span, around, is_inner)
    })
  }

  requests
}

fn outermost_depth(spans: [Span], kind: Kind) -> Size {
  depths = spans.filter(span => span.kind == kind).map(span => span.groups.size)
  depths.min() else panic("the rule found one")
}

fn is_in_reach(rule: Rule<Kind, Sign>, span: Span, around: [Kind], is_inner: Bool) -> Bool {
  rule.reach == :ends or (is_inner and (rule.reach == :neighbors or span.groups == around))
}

fn asked(
  rules: [Rule<Kind, Sign>],
  groups: [Kind],
  is_in_place: fn(Rule<Kind, Sign>) -> Bool,
) -> List<Request<Kind, Sign>> {
  var requests = List<Request<Kind, Sign>>()
  for index, rule in rules {
    if is_in_place(rule)
        and (rule.depth is none or rule.depth == groups.size)
        and (rule.parent is none or (groups.size > 0 and rule.parent == groups[groups.size - 1]))
        and (rule.inside is none or groups.any(kind => rule.inside == kind)) {
      requests.push(Request {
        rule: index,
        place: rule.place,
        wants: rule.wants,
        depth: groups.size,
      })
    }
  }

  requests
}

// Whether a chain of entries, each about two different signs, leads from strong to weak.
pub fn absorbs(entries: [Entry<Sign>], strong: Sign, weak: Sign, links: Int = 5) -> Bool {
  links > 0 and entries.any(entry => {
    entry is :absorbs(first, next)
      and first == strong
      and next != strong
      and (next == weak or absorbs(entries, next, weak, links - 1))
  })
}

pub fn combination(entries: [Entry<Sign>], first: Sign, second: Sign) -> Sign? {
  for (left, right) in [(first, second), (second, first)] {
    for into in Sign.all {
      if entries.has(:combines(left, right, into)) { return into }
    }
  }

  none
}

pub fn is_contradictory(entries: [Entry<Sign>]) -> Bool {
  Sign.all.any(sign => absorbs(entries, sign, sign)) or entries.any(entry => {
    :combines(a, b, into) = entry else return false
    absorbs(entries, a, b)
      or absorbs(entries, b, a)
      or entries.has(:absorbs(a, b))
      or Sign.all.any(other => other != into and entries.has(:combines(a, b, other)))
  })
}

pub fn has_clash(entries: [Entry<Sign>], entry: Entry<Sign>, clash: Clash) -> Bool {
  match clash {
    :absorb_each_other => entry is :absorbs(a, b) and a != b and absorbs(entries, b, a)
    :absorb_and_combine => entry is :combines(a, b, _)
      and (absorbs(entries, a, b) or absorbs(entries, b, a) or entries.has(:absorbs(a, b)))
    :combine_two_ways => entry is :combines(a, b, into)
      and Sign.all.any(other => other != into and entries.has(:combines(a, b, other)))
  }
}

type Entrant { sign: Sign, rank: (Size, Size), stands_for_best: Bool }

pub fn winner(requests: [Request<Kind, Sign>], entries: [Entry<Sign>]) -> Sign? {
  var left = requests.map(request => Entrant {
    sign: request.wants,
    rank: (request.depth, request.rule),
    stands_for_best: false,
  })

  left[try left.find_min_by(entrant => entrant.rank)].stands_for_best = true
  loop {
    signs = left.filter(entrant => entrant.stands_for_best).map(entrant => entrant.sign)
    for edit strong in left {
      if signs.any(weak => absorbs(entries, strong.sign, weak)) { strong.stands_for_best = true }
    }

    left = left.filter(weak => not left.any(strong => absorbs(entries, strong.sign, weak.sign)))
    var pairs = List<(Int, Int)>()
    for i in 0..left.size {
      for j in i + 1..left.size { pairs.push((i, j)) }
    }

    repeat = pairs.first_where(((i, j)) => {
      left[i].sign == left[j].sign and combination(entries, left[i].sign, left[j].sign) is none
    })

    combinable =
      pairs.first_where(((i, j)) => combination(entries, left[i].sign, left[j].sign) is not none)
    (i, j) = repeat else combinable else break
    second = left.remove(j)
    left[i] = Entrant {
      sign: combination(entries, left[i].sign, second.sign) else second.sign,
      rank: min(left[i].rank, second.rank),
      stands_for_best: left[i].stands_for_best or second.stands_for_best,
    }
  }

  left.filter(entrant => entrant.stands_for_best).min_by(entrant => entrant.rank)?.sign
}
