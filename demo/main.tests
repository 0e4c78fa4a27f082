import system { FakeLog, FakeStdout }

test "no stray punctuation or divider is left where a piece is missing" {
  var stdout = FakeStdout.new()
  code = with Console = edit stdout, Log = FakeLog.new() { main() }
  expect code == 0
  expect stdout.out.utf8_lossy().lines() == [
    "Okafor, Lind. On tides. Coasts (1999).",
    "Okafor, Mori. Coasts.",
    "Salt marshes (2004).",
    "(2004).",
    "Why the third one is written so:",
    "  ' (': rule 2 wants '. ' before source; rule 3 wants ' (' before year; "
      + "rule 4 wants '(' before year; ' (' absorbs '. '; ' (' absorbs '('",
    "  ').': rule 5 wants ')' after year; rule 6 wants '.' after citation; "
      + "')' and '.' combine into ').'",
    "",
    "[Open] [Print] | [Cut] [Paste] | [Share]",
    "[Open] [Print] | [Share]",
    "[Open] [Print]",
  ]
}

fn written(papers: [Paper]) -> Text {
  neighbors.join(citation_style().arrange(papers.map(paper => citation(paper))))
}

test "a year has a space before its bracket only if something comes before it" {
  dated = Paper { authors: [], title: "", year: "2004" }
  expect written([dated]) == "(2004)."
  expect written([Paper { ..dated, authors: ["Okafor"] }]) == "Okafor (2004)."
  expect written([Paper { ..dated, journal: "Coasts" }]) == "Coasts (2004)."
  expect written([Paper { ..dated, year: none }]) == ""
}

fn any_paper() -> Paper {
  Paper {
    authors: each([], ["A"], ["A", "B"]),
    title: each("", "T"),
    journal: each("", "J"),
    year: each(none, "Y"),
  }
}

// Writes a citation without the package.
fn by_hand(paper: Paper) -> Text {
  fields = joined([paper.authors.join(", "), paper.title, paper.journal], ". ")
  text = joined([fields, paper.year.map(year => "({year})") else ""], " ")
  if text.is_empty() { "" } else { "{text}." }
}

fn joined(texts: [Text], separator: Str) -> Text {
  texts.filter(text => not text.is_empty()).join(separator)
}

test "a citation reads as it would by hand, whichever fields are missing" {
  paper = any_paper()
  expect written([paper]) == by_hand(paper)
}

test "two citations in one call don't run together" {
  coasts = Paper { authors: [], title: "", journal: "Coasts" }
  expect written([coasts, Paper { authors: ["Lind"], title: "Salt" }]) == "Coasts. Lind. Salt."
}

test "each of two citations reads as it does alone, with one space between them" {
  (first, second) = (any_paper(), any_paper())
  expect written([first, second]) == joined([by_hand(first), by_hand(second)], " ")
}
