// Reads a report or a page back, going only by its text.

const titles: List<Text> = ["Incomplete", "Applications", "Alias loops", "Plan", "Drawing list"]

// ## The report

// Returns the lines under a heading, without the margin that they share, or "" if there's no such
// heading. It checks the report's layout on the way.
pub fn section(report: Str, title: Str) -> Text {
  text = report.strip_suffix("\n") else panic("a report ends with a newline")
  parts = text.split_text("\n\n").list()[1..].map(part => part.cut_text(":\n"))
  found = parts.map(part => Text(part.0))
  expect titles.has(title) and found == titles.filter(known => found.has(known))

  body = parts.first_where(part => part.0 == title)?.1 else return ""
  body.split('\n').map(line => line.strip_prefix("  ") else panic("a line has a margin")).join("\n")
}

// ## The page

// Returns the lines of markup under a heading, to the end of its list, with apostrophes unescaped.
pub fn page_section(page: Str, title: Str) -> List<Text> {
  rest = page.cut_text("<h2>{title}</h2>").1 else return []
  rest.trim_prefix("<ol>\n").cut_text("</ol>").0.lines().map(line => line.replace("&#39;", "'"))
}

// Returns the words that the lines of markup show, leaving out any line that has none.
pub fn words_in(markup: [Text]) -> List<Text> {
  markup
    .map(line => line.split('<').map(part => part.cut('>').1 else part).join(""))
    .filter(words => words != "")
}

// Returns the page's last line for a list that was cut. It has no number in front of it.
pub fn more_item(count: Int) -> Text { "<li style='list-style: none'>and {count} more</li>" }

// Returns the markup of each request's tile.
pub fn tiles_in(page: Str) -> List<Text> {
  page.split_text("<figure ").list()[1..].map(tile => Text(tile))
}

// Returns the files that the markup shows, each once, by their paths in the preview.
pub fn files_in(markup: Str) -> List<Text> {
  Set.of(markup.split_text("src='").list()[1..].map(rest => Text(rest.cut('\'').0))).keys()
}
