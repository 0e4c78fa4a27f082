import system { FakeLog, FakeStdout }

test "no stray punctuation or divider is left where a piece is missing" {
  var stdout = FakeStdout.new()
  code = with Console = edit stdout, Log = FakeLog.new() { main() }
  expect code == 0
  expect stdout.out.utf8_lossy().lines() == [
    "Okafor, Lind. On tides. Coasts (1999).",
    "Okafor, Mori. Coasts.",
    "Salt marshes (2004).",
    "Why the last one is written so:",
    "  ' (': rule 2 wants '. ' before source; rule 3 wants ' (' before year; ' (' absorbs '. '",
    "  ').': rule 4 wants ')' after year; rule 5 wants '.' after citation; "
      + "')' and '.' combine into ').'",
    "",
    "[Open] [Print] | [Cut] [Paste] | [Share]",
    "[Open] [Print] | [Share]",
    "[Open] [Print]",
  ]
}

fn written(papers: [Paper]) -> Text {
  neighbors.join(citation_style().arrange(papers.map(paper => citation(paper))))
}

test "a year has a space before its bracket only if something comes before it" {
  dated = Paper { authors: [], title: "", year: "2004" }
  expect written([dated]) == "(2004)."
  expect written([Paper { ..dated, authors: ["Okafor"] }]) == "Okafor (2004)."
  expect written([Paper { ..dated, journal: "Coasts" }]) == "Coasts (2004)."
  expect written([Paper { ..dated, year: none }]) == ""
}
