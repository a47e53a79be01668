// The survey as a plain text report.
import unicode
import ./drawings { Form }
import ./excerpts { EntryLimit, Excerpt }
import ./loops { Loop }
import ./pictures { Pictures }
import ./plans { Extra, Plan, Step }
import ./ranking { Icon, Suggestion }
import ./resolve { Status }
import ./survey { Survey }
import ./wording

pub fn text(found: Survey, shown: Pictures, top: EntryLimit?) -> Text {
  var out = "{wording.summary(found).join("\n")}\n"
  add_section(edit out, "Incomplete", with_more(problems(found, shown, top)))
  add_section(edit out, "Applications", application_table(found, top))

  // `top` doesn't apply here, since every loop has to be reported.
  add_section(edit out, "Alias loops", found.loops.map(chain => wording.describe_loop(chain)))
  if found.plan is some(plan) { add_section(edit out, "Plan", plan_lines(plan, top)) }
  add_section(edit out, "Drawing list", drawing_list(found.suggestions, top))
  out
}

fn add_section(edit out: Text, title: Str, lines: [Text]) {
  if lines.is_empty() { return }
  out.add("\n{title}:\n")
  for line in lines { out.add("  {line}\n") }
}

fn with_more(take excerpt: Excerpt<Text>) -> List<Text> {
  var lines = take excerpt.shown
  if excerpt.more > 0 { lines.push(wording.describe_more(excerpt.more)) }
  lines
}

// Says which files couldn't be read. `top` never hides a picture, since a selected one that isn't
// shown or marked has to be named.
pub fn problems(found: Survey, shown: Pictures, top: EntryLimit?) -> Excerpt<Text> {
  claim every problem in shown.problems { result.shown.has(problem) }
  claim result.shown.size + result.more == found.problems.size + shown.problems.size

  var excerpt = excerpts.of(found.problems, top)
  excerpt.shown.extend(shown.problems)
  excerpt
}

// The whole table is laid out before it's cut, so that its columns keep their widths.
fn application_table(found: Survey, top: EntryLimit?) -> List<Text> {
  if found.apps.is_empty() { return [] }
  var rows: List<List<Text>> = [[""] + Status.all.map(status => Text(status.label))]
  for app in found.apps {
    rows.push(["{app.id}"] + Status.all.map(status => "{app.count(status)}"))
  }

  alignments = [unicode.Align.left] + Status.all.map(_ => unicode.Align.right)
  var lines = unicode.format_table(rows, alignments).lines().map(line => Text(line))
  entries = lines.split_off(1)
  lines + with_more(excerpts.of(entries, top))
}

// An icon's two lines are one entry, so the second carries all of its own indentation.
fn drawing_list(suggestions: [Suggestion], top: EntryLimit?) -> List<Text> {
  var entries = List<Text>()
  for at, suggestion in suggestions {
    entries.push("""
      {at + 1}. {suggestion.icon.name}: {wording.describe_benefit(suggestion)}
             draw at {wording.describe_drawings(suggestion.icon)}
      """)
  }

  with_more(excerpts.of(entries, top))
}

fn plan_lines(plan: Plan, top: EntryLimit?) -> List<Text> {
  var lines: List<Text> = [wording.describe_plan(plan)]
  for at, step in plan.steps {
    lines.push(wording.describe_step(at, step))
    for icon in step.icons {
      lines.push("  {icon.name}: draw at {wording.describe_drawings(icon)}")
    }
  }

  lines + with_more(excerpts.of(left_out(plan), top).map(app => left_out_entry(app)))
}

// An application's lines are one entry, so those after the first carry all of their indentation.
fn left_out_entry(app: LeftOut) -> Text {
  var entry = copy app.line
  for extra in app.extras {
    entry.add("\n    {extra.name}: {wording.describe_extra(extra)}")
  }

  entry
}

// An application that the plan doesn't complete. `extras` go under its line.
pub data LeftOut { line: Text, extras: List<Extra> = [] }

pub fn left_out(plan: Plan) -> List<LeftOut> {
  short = plan.short.map(app => LeftOut {
    line: "{app.id} needs {app.lacking.size.with_noun("more icon")}",
    extras: app.extras,
  })

  unplannable = plan.unplannable.map(id => LeftOut {
    line: "{id} can't be planned, since a file couldn't be read",
  })

  short + unplannable
}
