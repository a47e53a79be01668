// Lays out the report as plain text.
import ./outline { Line, Outline, Section }
import ./wording

const indent = "  "

// The lines under a numbered entry start past a number of one digit, even if it has more.
const past_number = " ".repeat("1. ".size)

pub fn text(report: Outline) -> Text {
  var out = "{report.summary.join("\n")}\n"
  add_section(edit out, report.problems)
  add_section(edit out, report.applications)
  add_section(edit out, report.loops)
  add_section(edit out, report.plan)
  add_section(edit out, report.drawing_list, is_numbered: true)
  out
}

fn add_section(edit out: Text, section: Section, is_numbered: Bool = false) {
  if section.is_empty() { return }
  out.add("\n{section.title}:\n")
  if section.intro is some(intro) { out.add("{indent}{intro}\n") }

  deeper = "{indent}{if is_numbered { past_number } else { "" }}{indent}"
  for at, entry in section.entries.shown {
    add_line(edit out, if is_numbered { "{indent}{at + 1}. " } else { indent }, entry.line)
    for line in entry.under { add_line(edit out, deeper, line) }
  }

  if section.entries.more > 0 {
    out.add("{indent}{wording.describe_more(section.entries.more)}\n")
  }
}

fn add_line(edit out: Text, start: Str, line: Line) {
  out.add(start)
  if line.icon is some(name) { out.add("{name}: ") }
  out.add("{line.words}\n")
}
