import ./entries { Entry }

const sample_entries: List<Entry<Text>> = [
  :absorbs(".", ","),
  :absorbs(",", " "),
  :absorbs("\n\n", "."),
  :combines(")", ",", "),"),
  :combines(")", ".", ")."),
  :combines(")", ")", "))"),
  :combines("))", ".", "))."),
  :combines("\n", "\n", "\n\n"),
  :combines("\n\n", "*", "\n\n*"),
  :combines("*", "\n\n", "*\n\n"),
]

// Settles requests that are each given as a separator, a depth and a rule's index.
fn settle_ranked(wishes: [(Str, Size, Size)]) -> Verdict<Text>? {
  requests = wishes.map(((wants, depth, rule)) => Request<Int, Text> {
    rule,
    place: :between_any,
    wants,
    depth,
  })

  settle(requests, Table.new(sample_entries))
}

// Settles requests of one depth, where the earlier ones are from earlier rules.
fn settled(wishes: [Str]) -> Verdict<Text> {
  var ranked = List<(Str, Size, Size)>()
  for rule, wants in wishes { ranked.push((wants, 0, rule)) }
  settle_ranked(ranked) else panic("there are requests")
}

expect settle_ranked([]) is none
expect settled([","]) == Verdict { separator: ",", steps: [] }
expect settled([",", ","]) == Verdict { separator: ",", steps: [:repeats(",")] }
expect settled([",", "."]) == Verdict { separator: ".", steps: [:absorbs(".", ",")] }
expect settled([")", ","]) == Verdict { separator: "),", steps: [:combines(")", ",", "),")] }
expect settled(["/", ","]) == Verdict { separator: "/", steps: [:overrules("/", ",")] }

test "the strongest absorbs the rest, in any order" {
  var wishes: List<Str> = [" ", ",", "."]
  wishes.swap(0, each(0..3))
  wishes.swap(1, each(1..3))
  expect settled(wishes).separator == "."
}

test "a separator is absorbed before it can combine" {
  expect settled([")", ",", "."]).steps == [:absorbs(".", ","), :combines(")", ".", ").")]
}

test "a reason can list a repeat of a separator that's then absorbed" {
  expect settled([",", ",", "."]).steps == [:repeats(","), :absorbs(".", ",")]
}

test "a repeat isn't combined a second time" {
  expect settled([".", ")", "."]).steps == [:repeats("."), :combines(".", ")", ").")]
}

test "a separator that combines with itself isn't a repeat" {
  expect settled([")", ")", "."]).separator == "))."
}

test "a combination meets the others as a request would" {
  expect settled([".", "\n", "\n"]).steps == [:combines("\n", "\n", "\n\n"), :absorbs("\n\n", ".")]
  expect settled(["\n\n", "\n", "\n"]).steps == [:combines("\n", "\n", "\n\n"), :repeats("\n\n")]
}

test "a repeated separator stands where it came first, even if it came as a combination" {
  expect settled(["\n\n", "*", "\n\n"]).separator == "\n\n*"
  expect settled(["\n", "\n", "*", "\n\n"]).separator == "\n\n*"
}

test "where the table is silent, the outer request wins, and then the earlier rule" {
  expect settle_ranked([("/", 2, 0), ("|", 1, 1)])?.separator == "|"
  expect settle_ranked([("/", 1, 1), ("|", 1, 0)])?.separator == "|"
}

test "a repeat or a combination ranks as the best of its parts" {
  expect settle_ranked([("/", 3, 0), ("|", 2, 0), ("/", 1, 0)])?.separator == "/"
  expect settle_ranked([(")", 3, 0), ("|", 2, 0), (",", 1, 0)])?.separator == "),"
  expect settle_ranked([(")", 1, 0), ("|", 2, 0), (",", 3, 0)])?.separator == "),"
}
