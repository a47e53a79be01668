// A report's sections and their entries, as `--top` leaves them. The plain text and the page are
// two layouts of one outline, so neither decides what's in a section.
import unicode
import ./coverage { Coverage }
import ./excerpts { EntryLimit, Excerpt }
import ./loops { Loop }
import ./names { Name }
import ./pictures { Pictures }
import ./plans { Plan, Shortfall, Step }
import ./ranking { Suggestion }
import ./resolve { Status }
import ./survey { Survey }
import ./wording

// A section that's empty isn't shown.
pub data Outline {
  summary: List<Text>,
  problems: Section,
  applications: Section,
  loops: Section,
  plan: Section,
  drawing_list: Section,
}

// `intro` is a line above the entries, which is never cut.
pub data Section { title: Text, intro: Text? = none, entries: Excerpt<Entry> = excerpts.whole([]) }

// What `--top` counts as one: a line, with any lines that go under it.
pub data Entry { line: Line, under: List<Line> = [] }

// A line that's about one icon begins with that icon's name.
pub data Line { icon: Name? = none, words: Text }

pub fn Section.is_empty(self) -> Bool { @intro is none and @entries.shown.is_empty() }

pub fn of(found: Survey, shown: Pictures, top: EntryLimit?) -> Outline {
  Outline {
    summary: wording.summary(found),
    problems: problem_section(found, shown, top),
    applications: application_section(found.apps, top),
    loops: loop_section(found.loops),
    plan: plan_section(found.plan, top),
    drawing_list: drawing_section(found.suggestions, top),
  }
}

fn plain_entry(take words: Text) -> Entry { Entry { line: Line { words } } }

// Says which files couldn't be read. `top` never hides a picture, since a selected one that isn't
// shown or marked has to be named.
fn problem_section(found: Survey, shown: Pictures, top: EntryLimit?) -> Section {
  claim every problem in shown.problems {
    result.entries.shown.any(entry => entry.line.words == problem)
  }

  claim result.entries.shown.size + result.entries.more == found.problems.size + shown.problems.size

  var lines = excerpts.of(found.problems, top)
  lines.shown.extend(shown.problems)
  Section { title: "Incomplete", entries: lines.map(line => plain_entry(line)) }
}

// The whole table is lined up before it's cut, so that its columns keep their widths.
fn application_section(apps: [Coverage], top: EntryLimit?) -> Section {
  title = "Applications"
  if apps.is_empty() { return Section { title } }

  var rows: List<List<Text>> = [[""] + Status.all.map(status => Text(status.label))]
  for app in apps {
    rows.push(["{app.id}"] + Status.all.map(status => "{app.count(status)}"))
  }

  alignments = [unicode.Align.left] + Status.all.map(_ => unicode.Align.right)
  lined_up = unicode.format_table(rows, alignments)
  lines = lined_up.lines()
  entries = excerpts.of(lines[1..].map(line => plain_entry(line)), top)
  Section { title, intro: lines[0], entries }
}

// `top` doesn't apply here, since every loop has to be reported.
fn loop_section(chains: [Loop]) -> Section {
  entries = chains.map(chain => plain_entry(wording.describe_loop(chain)))
  Section { title: "Alias loops", entries: excerpts.whole(entries) }
}

// `top` cuts only the applications that the plan leaves out, and never a step.
fn plan_section(made: Plan?, top: EntryLimit?) -> Section {
  title = "Plan"
  plan = made else return Section { title }

  left_out = plan.short.map(app => short_entry(app))
    + plan.unplannable.map(id => plain_entry(wording.describe_unplannable(id)))
  var entries = excerpts.of(left_out, top)
  steps = List.filled_by(plan.steps.size, at => step_entry(at, plan.steps[at]))
  entries.shown = steps + take entries.shown
  Section { title, intro: wording.describe_plan(plan), entries }
}

fn step_entry(at: Size, step: Step) -> Entry {
  Entry {
    line: Line { words: wording.describe_step(at, step) },
    under: step.icons.map(icon => Line { icon: icon.name, words: wording.describe_drawings(icon) }),
  }
}

fn short_entry(app: Shortfall) -> Entry {
  Entry {
    line: Line { words: wording.describe_shortfall(app) },
    under: app.extras.map(extra => Line { icon: extra.name, words: wording.describe_extra(extra) }),
  }
}

fn drawing_section(suggestions: [Suggestion], top: EntryLimit?) -> Section {
  entries = suggestions.map(suggestion => Entry {
    line: Line { icon: suggestion.icon.name, words: wording.describe_benefit(suggestion) },
    under: [Line { words: wording.describe_drawings(suggestion.icon) }],
  })

  Section { title: "Drawing list", entries: excerpts.of(entries, top) }
}
