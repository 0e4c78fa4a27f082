// Users copy README.md's first style, so it has to suit other citations than those that are shown.

fn cite(author: Text?, title: Text?, year: Text?) -> Node<Field, Text> {
  :group(:citation, [:item(:author, author), :item(:title, title), :item(:year, year)])
}

fn cited(nodes: [Node<Field, Text>]) -> Text { neighbors.join(citation_style().arrange(nodes)) }

test "the first style keeps citations apart, and ends each with a period" {
  expect cited([cite("Okafor", "On tides", none), cite("Lind", "Salt", none)])
    == "Okafor. On tides. Lind. Salt."
  expect cited([cite("Okafor", none, none), cite(none, none, none), cite(none, none, "2004")])
    == "Okafor. 2004."
  expect cited([cite("Okafor", "On tides", "1999")]) == "Okafor. On tides, 1999."
}

// A citation with any of its fields missing, and how it reads alone.
fn any_citation() -> (Node<Field, Text>, Str) {
  each(
    (cite(none, none, none), ""),
    (cite("A", none, none), "A."),
    (cite(none, "T", none), "T."),
    (cite(none, none, "Y"), "Y."),
    (cite("A", "T", none), "A. T."),
    (cite("A", none, "Y"), "A, Y."),
    (cite(none, "T", "Y"), "T, Y."),
    (cite("A", "T", "Y"), "A. T, Y."),
  )
}

test "each of three citations reads as it does alone, with a space between two" {
  three = [any_citation(), any_citation(), any_citation()]
  alone = three.map(((_, text)) => text).filter(text => not text.is_empty())
  expect cited(three.map(((node, _)) => node)) == alone.join(" ")
}
