// The preview's web page, which shows each application with the icons that it would get.
import markup
import ./coverage { Answer, Coverage }
import ./excerpts { EntryLimit, Excerpt }
import ./pictures { Pictures }
import ./plans { Extra, Plan }
import ./ranking { Icon, Suggestion }
import ./report { LeftOut }
import ./resolve { Pick, Status }
import ./survey { Survey }
import ./themes { Lineage }
import ./wording

const style: Html = embed "style.html"

pub fn render(found: Survey, shown: Pictures, top: EntryLimit?) -> Html {
  summary = wording.summary(found).map(line => paragraph(line))
  problems = report.problems(found, shown, top).map(problem => list_item(problem))
  loops = found.loops.map(chain => list_item(wording.describe_loop(chain)))
  plan: Html = if found.plan is some(made) { plan_section(made, top) } else { "" }
  suggestions = excerpts.of(found.suggestions.map(suggestion => suggestion_item(suggestion)), top)
  apps = found.apps.map(app => app_section(app, found.lineage, shown))
  """
    <!doctype html>
    <html lang="en">
    <meta charset="utf-8">
    <meta name="viewport" content="width=device-width, initial-scale=1">
    <title>Icon coverage of {found.theme}</title>
    {style}
    <h1>Icon coverage of {found.theme}</h1>
    {summary}
    {list_section("Incomplete", with_more(problems))}
    {list_section("Alias loops", loops)}
    {plan}{list_section("Drawing list", with_more(suggestions))}
    {apps}
    </html>

    """
}

fn paragraph(text: Str) -> Html { "<p>{text}</p>" }
fn list_item(text: Str) -> Html { "<li>{text}</li>\n" }

fn list_section(title: Str, items: [Html]) -> Html {
  if items.is_empty() { "" } else { "<h2>{title}</h2><ol>\n{items}</ol>" }
}

// The last line isn't an entry, so it gets no number.
fn with_more(take excerpt: Excerpt<Html>) -> List<Html> {
  var items = take excerpt.shown
  if excerpt.more > 0 {
    items.push("<li style='list-style: none'>{wording.describe_more(excerpt.more)}</li>\n")
  }

  items
}

// The steps have their numbers in their words, so the list shows none of its own.
fn plan_section(plan: Plan, top: EntryLimit?) -> Html {
  var items = List<Html>()
  for at, step in plan.steps {
    icons = step.icons.map(icon => icon_item(icon))
    items.push("<li>{wording.describe_step(at, step)}<ul>\n{icons}</ul></li>\n")
  }

  items.append(with_more(excerpts.of(report.left_out(plan), top).map(app => left_out_item(app))))
  summary = paragraph(wording.describe_plan(plan))
  "<h2>Plan</h2>{summary}\n<ol style='list-style: none'>\n{items}</ol>\n"
}

fn icon_item(icon: Icon) -> Html {
  "<li><b>{icon.name}</b>: draw at {wording.describe_drawings(icon)}</li>\n"
}

fn left_out_item(app: LeftOut) -> Html {
  if app.extras.is_empty() { return list_item(app.line) }
  extras = app.extras.map(extra => extra_item(extra))
  "<li>{app.line}<ul>\n{extras}</ul></li>\n"
}

fn extra_item(extra: Extra) -> Html {
  "<li><b>{extra.name}</b>: {wording.describe_extra(extra)}</li>\n"
}

fn suggestion_item(suggestion: Suggestion) -> Html {
  benefit = wording.describe_benefit(suggestion)
  drawings = wording.describe_drawings(suggestion.icon)
  "<li><b>{suggestion.icon.name}</b> {benefit} <small>Draw at {drawings}</small></li>\n"
}

fn app_section(app: Coverage, lineage: Lineage, shown: Pictures) -> Html {
  counts = Status.all
    .filter(status => app.count(status) > 0)
    .map(status => "{app.count(status)} {status.label}")
  tally: Text = if app.is_complete() { "complete" } else { counts.join(", ") }
  tiles = app.answers.map(answer => tile(answer, lineage, shown))
  "<h2>{app.id} <small>{tally}</small></h2><div class='tiles'>\n{tiles}</div>\n"
}

// The icon is shown at the size that was asked for, on its variant's background.
fn tile(answer: Answer, lineage: Lineage, shown: Pictures) -> Html {
  (request, status) = (answer.request, answer.status())
  var picture: Html = "", origin: Html = ""
  if answer.outcome is :found(pick) {
    picture = image(pick, request.form.size, lineage, shown)
    origin = "<small>{pick.name} in {lineage.themes[pick.theme].id}</small>"
  }

  """
    <figure class="{status.name}"><div class="{request.form.variant.name}">{picture}</div>
    <figcaption><b>{request.name}</b> <small>{wording.describe_form(request.form)}</small>
    <em>{status.label}</em> {origin}</figcaption></figure>

    """
}

fn image(pick: Pick, size: Int, lineage: Lineage, shown: Pictures) -> Html {
  source = pictures.source_of(pick, lineage)
  if shown.xpms.has(source) { return "XPM, not shown" }
  file = shown.file_names.get(source) else return "not downloaded"
  "<img src='pictures/{file}' width='{size}' height='{size}' alt='' loading='lazy'>"
}
