// Tries the package, as a user sees it, on drawn trees, rules, tables and adjustments.

import neighbors { Adjustment, Entry, Place, Reason, Rule, Side, Style }
import random { Rng }
import ./model { Survey }
import ./model_adjustments
import ./samples {
  Kind, Sign, Tree, draw_adjustments, draw_chars, draw_deep_trees, draw_entries, draw_rules,
  draw_texts, draw_tree, draw_trees, pick,
}

fn draw_sound_entries(edit rng: Rng) -> List<Entry<Sign>> {
  var entries = draw_entries(edit rng)
  while model.is_contradictory(entries) { _ = entries.pop() }
  entries
}

test "a table is refused exactly when it contradicts itself" (seed: u64) {
  var rng = random.new(seed)
  entries = draw_entries(edit rng)
  is_refused = {
    _ = Style<Kind, Sign>.new([], entries)
    false
  } catch _ {
    true
  }

  expect is_refused == model.is_contradictory(entries)
}

test "a refusal's clash is true of the entry that it names" (seed: u64) {
  var rng = random.new(seed)
  entries = draw_entries(edit rng)
  _ = Style<Kind, Sign>.new([], entries) catch refusal {
    expect model.has_clash(entries, entries[refusal.entry], refusal.clash)
  }
}

test "the items, requests and separators are the model's, and each reason is true" (seed: u64) {
  var rng = random.new(seed)
  for _ in 0..10 {
    (rules, entries, nodes) =
      (draw_rules(edit rng), draw_sound_entries(edit rng), draw_trees(edit rng))
    expect_as_modeled(rules, entries, nodes)
  }
}

test "they're the model's with hundreds of rules" (seed: u64) {
  var rng = random.new(seed)
  rules = draw_rules(edit rng, count: 300)
  expect_as_modeled(rules, draw_sound_entries(edit rng), [draw_tree(edit rng, 2)])
}

test "they're the model's under dozens of groups" (seed: u64) {
  var rng = random.new(seed)
  rules = draw_rules(edit rng, levels: 40)
  expect_as_modeled(rules, draw_sound_entries(edit rng), draw_deep_trees(edit rng, runs: 4))
}

test "they're the model's for hundreds of items" (seed: u64) {
  var rng = random.new(seed)
  nodes = List.filled_by(rng.below(400), _ => draw_tree(edit rng, 2))
  expect_as_modeled(draw_rules(edit rng), draw_sound_entries(edit rng), nodes)
}

// Few of the trees above leave more than one separator standing after a combination.
test "they're the model's for a few requests, in any order of rank and of the table" (seed: u64) {
  var rng = random.new(seed)
  nodes: List<Tree> = [:item(:a, 1), :item(:b, 2)]
  places: List<Place<Kind>> = [:after(:a), :between_any, :before(:b)]
  for _ in 0..100 {
    rules = List.filled_by(3 + rng.below(4), _ => Rule<Kind, Sign> {
      place: pick(edit rng, places),
      wants: pick(edit rng, Sign.all),
    })

    var entries = draw_sound_entries(edit rng)
    expect_as_modeled(rules, entries, nodes)
    pieces = Style.new(rules, entries).arrange(nodes)
    rng.shuffle(edit entries)
    expect Style.new(rules, entries).arrange(nodes) == pieces
  }
}

fn expect_as_modeled(rules: [Rule<Kind, Sign>], entries: [Entry<Sign>], nodes: [Tree]) {
  survey = Survey(nodes)
  var pieces = Style.new(rules, entries).arrange(nodes).reversed()
  for gap in 0..=survey.items.size {
    requests = survey.requests(rules, gap)
    if model.winner(requests, entries) is some(expected) {
      some(:separator(separator, reason)) = pieces.pop() else panic("a separator is missing")
      expect separator == expected and reason.requests == requests
      expect replay(reason, entries) == [separator] and reason.replacements.is_empty()
    }

    if survey.items.get(gap) is some((kind, value)) { expect pieces.pop() == :item(kind, value) }
  }

  expect pieces.is_empty()
}

// Takes a reason's steps on its requests, checks each against the table, and returns what's left.
fn replay(reason: Reason<Kind, Sign>, entries: [Entry<Sign>]) -> List<Sign> {
  var left = reason.requests.map(request => request.wants)
  for step in reason.steps {
    (first, second, kept, is_allowed) = match step {
      :absorbs(a, b) => (a, b, a, model.absorbs(entries, a, b))
      :repeats(a) => (a, a, a, model.combination(entries, a, a) is none)
      :combines(a, b, into) => (a, b, into, model.combination(entries, a, b) == into)
      :overrules(a, b) => (a, b, a, is_silent(entries, a, b))
    }

    expect is_allowed
    for used in [first, second] {
      _ = left.remove(left.find(used) else panic("it wasn't there"))
    }

    left.push(kept)
  }

  left
}

fn is_silent(entries: [Entry<Sign>], a: Sign, b: Sign) -> Bool {
  a != b
    and model.combination(entries, a, b) is none
    and not (model.absorbs(entries, a, b) or model.absorbs(entries, b, a))
}

test "empty pieces, added anywhere, change nothing" (seed: u64) {
  var rng = random.new(seed)
  style = Style.new(draw_rules(edit rng), draw_sound_entries(edit rng))
  nodes = draw_trees(edit rng)
  var padded = copy nodes
  pad(edit padded, edit rng)
  expect style.arrange(padded) == style.arrange(nodes)
}

fn pad(edit nodes: List<Tree>, edit rng: Rng) {
  for edit node in nodes {
    if edit node is :group(_, children) { pad(edit children, edit rng) }
  }

  nodes.insert(rng.below(nodes.size + 1), draw_tree(edit rng, 2, is_empty: true))
}

fn draw_sound_adjustments(edit rng: Rng) -> List<Adjustment<Kind, Sign>> {
  var sound = List<Adjustment<Kind, Sign>>()
  for adjustment in draw_adjustments(edit rng) {
    sound.push(adjustment)
    if not model_adjustments.flaws(sound, sound.size - 1).is_empty() { _ = sound.pop() }
  }

  sound
}

test "adjustments are refused exactly when one has a flaw, and the first is named" (seed: u64) {
  var rng = random.new(seed)
  adjustments = draw_adjustments(edit rng)
  flaws = List.filled_by(adjustments.size, index => model_adjustments.flaws(adjustments, index))
  first = flaws.find_where(found => not found.is_empty())
  plain = Style<Kind, Sign>.new([])
  _ = plain.with_adjustments(adjustments) catch refusal {
    expect first == refusal.adjustment and flaws[refusal.adjustment].has(refusal.flaw)
    return
  }

  expect first is none
}

test "adjustments make the model's replacements, and change nothing else" (seed: u64) {
  var rng = random.new(seed)
  for _ in 0..10 {
    plain = Style.new(draw_rules(edit rng), draw_sound_entries(edit rng))
    (adjustments, looks_past) =
      (draw_sound_adjustments(edit rng), draw_chars(edit rng, rng.below(3)))
    nodes = draw_texts(edit rng, draw_trees(edit rng))

    var expected = plain.arrange(nodes), seen = 0
    items =
      expected.filter_map(piece => if piece is :item(kind, text) { (kind, text) } else { none })
    for edit piece in expected {
      if edit piece is :separator(separator, reason) {
        for (side, at) in [(Side.ends_with, seen - 1), (Side.starts_with, seen)] {
          item = items.get(at) else continue
          made = model_adjustments.replacement(adjustments, looks_past, separator, side, item)
            else continue
          separator = made.becomes
          reason.replacements.push(made)
        }
      } else {
        seen += 1
      }
    }

    expect plain.with_adjustments(adjustments, looks_past).arrange(nodes) == expected
  }
}

test "empty pieces change nothing where there are adjustments" (seed: u64) {
  var rng = random.new(seed)
  style = Style.new(draw_rules(edit rng), draw_sound_entries(edit rng))
    .with_adjustments(draw_sound_adjustments(edit rng), draw_chars(edit rng, 1))
  nodes = draw_trees(edit rng)
  var padded = copy nodes
  pad(edit padded, edit rng)

  // An empty item draws no text, so both trees get the same ones.
  var first = random.new(seed), second = random.new(seed)
  expect style.arrange(draw_texts(edit first, padded))
    == style.arrange(draw_texts(edit second, nodes))
}
