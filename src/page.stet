// The preview's web page, which shows each application with the icons that it would get.
import markup
import ./coverage { Answer, Coverage }
import ./outline { Entry, Line, Outline, Section }
import ./pictures { Pictures }
import ./resolve { Pick, Status }
import ./survey { Survey }
import ./themes { Lineage }
import ./wording

const style: Html = embed "style.html"

// In place of the report's table of applications, the page has each one's tiles.
pub fn render(report: Outline, found: Survey, shown: Pictures) -> Html {
  summary = report.summary.map(line => paragraph(line))
  apps = found.apps.map(app => app_section(app, found.lineage, shown))
  """
    <!doctype html>
    <html lang="en">
    <meta charset="utf-8">
    <meta name="viewport" content="width=device-width, initial-scale=1">
    <title>Icon coverage of {found.theme}</title>
    {style}
    <h1>Icon coverage of {found.theme}</h1>
    {summary}
    {numbered_list(report.problems, item)}
    {numbered_list(report.loops, item)}
    {plan_list(report.plan)}{numbered_list(report.drawing_list, drawing_item)}
    {apps}
    </html>

    """
}

fn paragraph(text: Str) -> Html { "<p>{text}</p>" }

// ## The report's sections

fn numbered_list(section: Section, item_for: fn(Entry) -> Html) -> Html {
  if section.is_empty() { return "" }
  "{heading(section)}<ol>\n{items(section, item_for)}</ol>"
}

// The steps have their numbers in their words, so the list shows none of its own.
fn plan_list(section: Section) -> Html {
  if section.is_empty() { return "" }
  "{heading(section)}\n<ol style='list-style: none'>\n{items(section, item)}</ol>\n"
}

fn heading(section: Section) -> Html {
  intro: Html = if section.intro is some(line) { paragraph(line) } else { "" }
  "<h2>{section.title}</h2>{intro}"
}

// The count of those that were cut isn't an entry, so it gets no number.
fn items(section: Section, item_for: fn(Entry) -> Html) -> List<Html> {
  var all = section.entries.shown.map(item_for)
  if section.entries.more > 0 {
    all.push("<li style='list-style: none'>{wording.describe_more(section.entries.more)}</li>\n")
  }

  all
}

fn item(entry: Entry) -> Html {
  if entry.under.is_empty() { return "<li>{line_markup(entry.line)}</li>\n" }
  under = entry.under.map<Html>(line => "<li>{line_markup(line)}</li>\n")
  "<li>{line_markup(entry.line)}<ul>\n{under}</ul></li>\n"
}

// An entry of the drawing list is set on one line, and ends with what's under it in small type.
fn drawing_item(entry: Entry) -> Html {
  under = entry.under.map<Html>(line => " <small>{capitalized(line.words)}</small>")
  "<li>{line_markup(entry.line, after_name: " ")}{under}</li>\n"
}

fn line_markup(line: Line, after_name: Str = ": ") -> Html {
  if line.icon is some(name) { "<b>{name}</b>{after_name}{line.words}" } else { "{line.words}" }
}

fn capitalized(words: Str) -> Text {
  first = words.first_bytes(1)
  first.upper_ascii() + words[first.size..]
}

// ## The applications

fn app_section(app: Coverage, lineage: Lineage, shown: Pictures) -> Html {
  counts = Status.all
    .filter(status => app.count(status) > 0)
    .map(status => "{app.count(status)} {status.label}")
  tally: Text = if app.is_complete() { "complete" } else { counts.join(", ") }
  tiles = app.answers.map(answer => tile(answer, lineage, shown))
  "<h2>{app.id} <small>{tally}</small></h2><div class='tiles'>\n{tiles}</div>\n"
}

// The icon is shown at the size that was asked for, on its variant's background.
fn tile(answer: Answer, lineage: Lineage, shown: Pictures) -> Html {
  (request, status) = (answer.request, answer.status())
  var picture: Html = "", origin: Html = ""
  if answer.outcome is :found(pick) {
    picture = image(pick, request.form.size, lineage, shown)
    origin = "<small>{pick.name} in {lineage.themes[pick.theme].id}</small>"
  }

  """
    <figure class="{status.name}"><div class="{request.form.variant.name}">{picture}</div>
    <figcaption><b>{request.name}</b> <small>{wording.describe_form(request.form)}</small>
    <em>{status.label}</em> {origin}</figcaption></figure>

    """
}

fn image(pick: Pick, size: Int, lineage: Lineage, shown: Pictures) -> Html {
  source = pictures.source_of(pick, lineage)
  if shown.xpms.has(source) { return "XPM, not shown" }
  file = shown.file_names.get(source) else return "not downloaded"
  "<img src='pictures/{file}' width='{size}' height='{size}' alt='' loading='lazy'>"
}
