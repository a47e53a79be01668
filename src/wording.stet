// The words that the report and the page share.
import ./drawings { Form }
import ./loops { Loop }
import ./names { Id }
import ./plans { Extra, Plan, Shortfall, Step }
import ./ranking { Icon, Suggestion }
import ./survey { Survey }

// Returns the lines that head a report.
pub fn summary(found: Survey) -> List<Text> {
  complete = found.apps.count(app => app.is_complete()).with_commas()
  total = found.apps.size.with_noun("application", "applications")
  var lines: List<Text> = [
    "{found.theme} completes {complete} of {total}.",
    "Themes searched: {list_ids(found.lineage.themes.map(theme => theme.id))}",
  ]
  if not found.lineage.absent.is_empty() {
    lines.push("Parents that don't exist: {list_ids(found.lineage.absent)}")
  }

  lines
}

pub fn describe_plan(plan: Plan) -> Text {
  if plan.steps.is_empty() {
    return "Nothing more can be completed with {plan.max_icons.with_noun("icon")}."
  }

  completed = plan.steps.sum(step => step.completes.size).with_noun("more application")
  "Draw {plan.icon_count().with_noun("icon")} to complete {completed}."
}

pub fn describe_step(at: Size, step: Step) -> Text {
  "Step {at + 1} completes {list_ids(step.completes)}"
}

pub fn describe_shortfall(app: Shortfall) -> Text {
  "{app.id} needs {app.lacking.size.with_noun("more icon")}"
}

pub fn describe_unplannable(id: Id) -> Text {
  "{id} can't be planned, since a file couldn't be read"
}

pub fn describe_extra(extra: Extra) -> Text { "also draw at {describe_forms(extra.forms)}" }

// The first name is repeated at the end, as in "a -> b -> a".
pub fn describe_loop(chain: Loop) -> Text {
  (chain + chain[..1]).map(name => "{name}").join(" -> ")
}

pub fn describe_benefit(suggestion: Suggestion) -> Text {
  completed = Set.of(suggestion.completes)
  others = suggestion.helps.filter(id => not completed.has(id))
  var parts = List<Text>()
  if not completed.is_empty() { parts.push("completes {list_ids(suggestion.completes)}") }
  if not others.is_empty() { parts.push("helps {list_ids(others)}") }
  parts.join("; ")
}

// Says which forms to draw the icon in, and then gives any warning.
pub fn describe_drawings(icon: Icon) -> Text {
  words = "draw at {describe_forms(icon.forms)}"
  alias = icon.warning else return words
  listed = alias.variant.other()
  "{words} ({listed.name} only: in {alias.variant.name} it's an alias of {alias.target})"
}

fn describe_forms(forms: [Form]) -> Text { forms.map(form => describe_form(form)).join(", ") }

pub fn describe_form(form: Form) -> Text {
  scale = if form.scale == 1 { "" } else { "@{form.scale}x" }
  "{form.size}{scale} {form.variant.name}"
}

pub fn describe_more(count: Size) -> Text { "and {count.with_commas()} more" }

fn list_ids(ids: [Id]) -> Text { ids.map(id => "{id}").join(", ") }
