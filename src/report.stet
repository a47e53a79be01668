// The survey in words, and as a plain text report.
import unicode
import ./drawings { Form }
import ./excerpts { EntryLimit, Excerpt }
import ./loops { Loop }
import ./names { Id }
import ./pictures { Pictures }
import ./plans { Extra, Plan, Step }
import ./ranking { Icon, Suggestion }
import ./resolve { Status }
import ./survey { Survey }

pub fn text(found: Survey, shown: Pictures, top: EntryLimit?) -> Text {
  var out = "{summary(found).join("\n")}\n"
  add_section(edit out, "Incomplete", with_more(problems(found, shown, top)))
  add_section(edit out, "Applications", application_table(found, top))

  // `top` doesn't apply here, since every loop has to be reported.
  add_section(edit out, "Alias loops", found.loops.map(chain => describe_loop(chain)))
  if found.plan is some(plan) { add_section(edit out, "Plan", plan_lines(plan, top)) }
  add_section(edit out, "Drawing list", drawing_list(found.suggestions, top))
  out
}

fn add_section(edit out: Text, title: Str, lines: [Text]) {
  if lines.is_empty() { return }
  out.add("\n{title}:\n")
  for line in lines { out.add("  {line}\n") }
}

fn with_more(take excerpt: Excerpt<Text>) -> List<Text> {
  var lines = take excerpt.shown
  if excerpt.more > 0 { lines.push(describe_more(excerpt.more)) }
  lines
}

pub fn describe_more(count: Size) -> Text { "and {count.with_commas()} more" }

// Returns the lines that head a report.
pub fn summary(found: Survey) -> List<Text> {
  complete = found.apps.count(app => app.is_complete()).with_commas()
  total = found.apps.size.with_noun("application", "applications")
  var lines: List<Text> = [
    "{found.theme} completes {complete} of {total}.",
    "Themes searched: {list_ids(found.lineage.themes.map(theme => theme.id))}",
  ]
  if not found.lineage.absent.is_empty() {
    lines.push("Parents that don't exist: {list_ids(found.lineage.absent)}")
  }

  lines
}

// Says which files couldn't be read. `top` never hides a picture, since a selected one that isn't
// shown or marked has to be named.
pub fn problems(found: Survey, shown: Pictures, top: EntryLimit?) -> Excerpt<Text> {
  claim every problem in shown.problems { result.shown.has(problem) }
  claim result.shown.size + result.more == found.problems.size + shown.problems.size

  var excerpt = excerpts.of(found.problems, top)
  excerpt.shown.extend(shown.problems)
  excerpt
}

// The whole table is laid out before it's cut, so that its columns keep their widths.
fn application_table(found: Survey, top: EntryLimit?) -> List<Text> {
  if found.apps.is_empty() { return [] }
  var rows: List<List<Text>> = [[""] + Status.all.map(status => Text(status.label))]
  for app in found.apps {
    rows.push(["{app.id}"] + Status.all.map(status => "{app.count(status)}"))
  }

  alignments = [unicode.Align.left] + Status.all.map(_ => unicode.Align.right)
  var lines = unicode.format_table(rows, alignments).lines().map(line => Text(line))
  entries = lines.split_off(1)
  lines + with_more(excerpts.of(entries, top))
}

// An icon's two lines are one entry, so the second carries all of its own indentation.
fn drawing_list(suggestions: [Suggestion], top: EntryLimit?) -> List<Text> {
  var entries = List<Text>()
  for at, suggestion in suggestions {
    entries.push("""
      {at + 1}. {suggestion.icon.name}: {describe_benefit(suggestion)}
             draw at {describe_drawings(suggestion.icon)}
      """)
  }

  with_more(excerpts.of(entries, top))
}

fn plan_lines(plan: Plan, top: EntryLimit?) -> List<Text> {
  var lines: List<Text> = [describe_plan(plan)]
  for at, step in plan.steps {
    lines.push(describe_step(at, step))
    for icon in step.icons {
      lines.push("  {icon.name}: draw at {describe_drawings(icon)}")
    }
  }

  lines + with_more(excerpts.of(left_out(plan), top).map(app => left_out_entry(app)))
}

// An application's lines are one entry, so those after the first carry all of their indentation.
fn left_out_entry(app: LeftOut) -> Text {
  var entry = copy app.line
  for extra in app.extras { entry.add("\n    {extra.name}: {describe_extra(extra)}") }
  entry
}

pub fn describe_plan(plan: Plan) -> Text {
  if plan.steps.is_empty() {
    return "Nothing more can be completed with {plan.max_icons.with_noun("icon")}."
  }

  completed = plan.steps.sum(step => step.completes.size).with_noun("more application")
  "Draw {plan.icon_count().with_noun("icon")} to complete {completed}."
}

pub fn describe_step(at: Size, step: Step) -> Text {
  "Step {at + 1} completes {list_ids(step.completes)}"
}

// An application that the plan doesn't complete. `extras` go under its line.
pub data LeftOut { line: Text, extras: List<Extra> = [] }

pub fn left_out(plan: Plan) -> List<LeftOut> {
  short = plan.short.map(app => LeftOut {
    line: "{app.id} needs {app.lacking.size.with_noun("more icon")}",
    extras: app.extras,
  })

  unplannable = plan.unplannable.map(id => LeftOut {
    line: "{id} can't be planned, since a file couldn't be read",
  })

  short + unplannable
}

pub fn describe_extra(extra: Extra) -> Text { "also draw at {describe_forms(extra.forms)}" }

// The first name is repeated at the end, as in "a -> b -> a".
pub fn describe_loop(chain: Loop) -> Text {
  (chain + chain[..1]).map(name => "{name}").join(" -> ")
}

pub fn describe_benefit(suggestion: Suggestion) -> Text {
  completed = Set.of(suggestion.completes)
  others = suggestion.helps.filter(id => not completed.has(id))
  var parts = List<Text>()
  if not completed.is_empty() { parts.push("completes {list_ids(suggestion.completes)}") }
  if not others.is_empty() { parts.push("helps {list_ids(others)}") }
  parts.join("; ")
}

// Returns the forms to draw the icon in, and then any warning.
pub fn describe_drawings(icon: Icon) -> Text {
  forms = describe_forms(icon.forms)
  alias = icon.warning else return forms
  listed = alias.variant.other()
  "{forms} ({listed.name} only: in {alias.variant.name} it's an alias of {alias.target})"
}

fn describe_forms(forms: [Form]) -> Text { forms.map(form => describe_form(form)).join(", ") }

pub fn describe_form(form: Form) -> Text {
  scale = if form.scale == 1 { "" } else { "@{form.scale}x" }
  "{form.size}{scale} {form.variant.name}"
}

fn list_ids(ids: [Id]) -> Text { ids.map(id => "{id}").join(", ") }
