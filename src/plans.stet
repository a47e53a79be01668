// A plan: which icons to draw, and in what order, when there's time for only so many.
import ./coverage { Coverage }
import ./drawings { Form }
import ./names { Id, Name }
import ./picking { Picker, Round }
import ./ranking { Icon }
import ./themes { Lineage }

pub type IconLimit = Int where 1 <= it

// What the artist asks of a plan. `first` names the applications to complete before any others.
pub data Goal { max_icons: IconLimit, first: List<Text> = [] }

// `short` has the applications that the steps leave incomplete, with the nearest first.
pub data Plan {
  max_icons: IconLimit,
  steps: List<Step>,
  short: List<Shortfall>,
  unplannable: List<Id>,
}

// Once these icons and those of the earlier steps are drawn, these applications are complete.
pub data Step { completes: List<Id>, icons: List<Icon> }

// `lacking` has the icons that the application needs beyond the whole plan.
pub data Shortfall { id: Id, lacking: Set<Name> }

// An incomplete application that can be planned.
data Candidate { id: Id, needs: Map<Name, List<Form>> }

pub fn Plan.icon_count(self) -> Int { @steps.sum(step => step.icons.size) }

// `unread` has the applications whose lists couldn't be read.
pub fn make(goal: Goal, apps: [Coverage], unread: [Id], lineage: Lineage) -> Plan {
  candidates = candidates_in(apps, lineage)
  first = goal.first.filter_map(id => candidates.find_where(each => each.id == id))
  picked = picking.pick(candidates.map(each => Set.of(each.needs.keys())), goal.max_icons, first)
  forms = forms_to_draw(candidates, picked)
  unsure = apps.filter(app => app.count(:unknown) > 0).map(app => app.id)
  Plan {
    max_icons: goal.max_icons,
    steps: picked.rounds.map(round => step_for(round, candidates, forms, lineage)),
    short: shortfalls(candidates, picked),
    unplannable: (unsure + unread).sorted(),
  }
}

// They're sorted by id, which settles the picker's ties.
fn candidates_in(apps: [Coverage], lineage: Lineage) -> List<Candidate> {
  var candidates = List<Candidate>()
  for app in apps {
    if app.is_complete() or app.count(:unknown) > 0 { continue }
    candidates.push(Candidate { id: app.id, needs: ranking.gaps(app, lineage) })
  }

  candidates.sort_by(each => each.id[..])
  candidates
}

// An icon is drawn once, so it gets the forms that later steps need as well.
fn forms_to_draw(candidates: [Candidate], picked: Picker) -> Map<Name, List<Form>> {
  var forms = Map<Name, List<Form>>()
  for at, candidate in candidates {
    if not picked.lacking[at].is_empty() { continue }
    for name, needed in candidate.needs { forms.get_or_insert(name, []).extend(needed) }
  }

  forms
}

fn step_for(
  round: Round,
  candidates: [Candidate],
  forms: Map<Name, List<Form>>,
  lineage: Lineage,
) -> Step {
  Step {
    completes: round.completed.map(at => candidates[at].id).sorted(),
    icons: round.names.sorted().map(name => Icon(name, forms[name], lineage)),
  }
}

fn shortfalls(candidates: [Candidate], picked: Picker) -> List<Shortfall> {
  var short = List<Shortfall>()
  for at, lacking in picked.lacking {
    if not lacking.is_empty() { short.push(Shortfall { id: candidates[at].id, lacking }) }
  }

  short.sort_by(each => (each.lacking.size, each.id[..]))
  short
}
