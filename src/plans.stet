// A plan: which icons to draw, and in what order, when there's time for only so many.
part proofs/plans

import ./coverage { Coverage }
import ./drawings { Form }
import ./names { Id, Name }
import ./picking { Picker, Round }
import ./ranking { Icon }
import ./themes { Lineage }

pub type IconLimit = Int where 1 <= it

// What the artist asks of a plan. `first` names the applications to complete before any others.
pub data Goal { max_icons: IconLimit, first: List<Text> = [] }

// `short` has the applications that the steps leave incomplete, with the nearest first.
pub data Plan {
  max_icons: IconLimit,
  steps: List<Step>,
  short: List<Shortfall>,
  unplannable: List<Id>,
}

// Once these icons and those of the earlier steps are drawn, these applications are complete.
pub data Step { completes: List<Id>, icons: List<Icon> }

// `lacking` has the icons that the application needs beyond the whole plan. `extras` has what else
// it needs of the plan's own icons, by name.
pub data Shortfall { id: Id, lacking: Set<Name>, extras: List<Extra> }

// Forms of a planned icon that its line in the plan lacks.
pub data Extra { name: Name, forms: List<Form> }

// An incomplete application that can be planned.
data Candidate { id: Id, needs: Map<Name, List<Form>> }

// Each planned icon's forms. They're sets, since a thousand applications may want the same icon,
// and each form of a short one is looked up here.
type Planned = Map<Name, Set<Form>>

pub fn Plan.icon_count(self) -> Int { @steps.sum(step => step.icons.size) }

// `unread` has the applications whose lists couldn't be read.
pub fn make(goal: Goal, apps: [Coverage], unread: [Id], lineage: Lineage) -> Plan {
  claim is_sound(result.steps, apps, lineage)
  claim result.steps.sum(step => step.icons.size) <= goal.max_icons

  // No application is left out if it can be planned and would fit.
  claim every app in apps {
    if can_be_planned(app) {
      any step in result.steps { step.completes.has(app.id) }
        or any each in result.short { is_out_of_reach(app, each, result.steps, goal, lineage) }
    }
  }

  // Nothing that a short application needs goes unsaid.
  claim every each in result.short {
    any app in apps {
      app.id == each.id and is_accounted_for(app, each, result.steps, lineage)
    }
  }

  candidates = candidates_in(apps, lineage)
  first = goal.first.filter_map(id => candidates.find_where(each => each.id == id))
  needs = candidates.map(each => Set.of(each.needs.keys()))
  picked = picking.pick(needs, goal.max_icons, first)
  planned = forms_to_draw(candidates, picked)
  steps = picked.rounds.map(round => step_for(round, candidates, planned, lineage))
  short = shortfalls(candidates, picked, planned)
  proof steps_are_sound(candidates, needs, picked, planned, steps, goal, apps, lineage)
  proof nothing_else_fits(candidates, needs, picked, planned, steps, short, goal, apps, lineage)
  proof planned_is_drawn(candidates, needs, picked, planned, steps, goal, lineage)
  proof needs_are_told(candidates, planned, steps, short, apps, lineage)

  unsure = apps.filter(app => app.has_unknown()).map(app => app.id)
  Plan { max_icons: goal.max_icons, steps, short, unplannable: (unsure + unread).sorted() }
}

// Whether each icon is wanted as it's described, and each application that a step is said to
// complete lacks nothing but the icons so far.
pub spec fn is_sound(steps: [Step], apps: [Coverage], lineage: Lineage) -> Bool {
  every at, step in steps {
    every icon in step.icons { ranking.is_fit_to_draw(icon, lineage) }
      and every id in step.completes { is_done(id, apps, steps, at + 1, lineage) }
  }
}

pub spec fn is_done(id: Id, apps: [Coverage], steps: [Step], count: Int, lineage: Lineage) -> Bool {
  opaque
  any app in apps { app.id == id and is_covered(app, steps, count, lineage) }
}

// Whether the first `count` steps close every one of the application's gaps.
pub spec fn is_covered(app: Coverage, steps: [Step], count: Int, lineage: Lineage) -> Bool {
  every answer in app.answers {
    answer.status() is :own or any at, step in steps {
      at < count and any icon in step.icons { ranking.closes(icon, answer.request, lineage) }
    }
  }
}

pub spec fn can_be_planned(app: Coverage) -> Bool {
  any answer in app.answers { answer.status() is not :own }
    and every answer in app.answers { answer.status() is not :unknown }
}

// Whether the application needs each of these icons, no step has one, and they wouldn't all fit.
pub spec fn is_out_of_reach(
  app: Coverage,
  shortfall: Shortfall,
  steps: [Step],
  goal: Goal,
  lineage: Lineage,
) -> Bool {
  shortfall.id == app.id
    and steps.sum(step => step.icons.size) + shortfall.lacking.size > goal.max_icons
    and every name in shortfall.lacking {
      ranking.is_needed(name, app, lineage) and every step in steps {
        every icon in step.icons { icon.name != name }
      }
    }
}

// Whether each of the application's gaps is closed by a step or an extra, or is in a counted icon.
pub spec fn is_accounted_for(
  app: Coverage,
  shortfall: Shortfall,
  steps: [Step],
  lineage: Lineage,
) -> Bool {
  every answer in app.answers {
    answer.status() is :own
      or any step in steps {
        any icon in step.icons { ranking.closes(icon, answer.request, lineage) }
      }
      or any extra in shortfall.extras {
        ranking.ends_at(answer.request, extra.name, lineage)
          and extra.forms.has(answer.request.form)
      }
      or any name in shortfall.lacking { ranking.ends_at(answer.request, name, lineage) }
  }
}

// They're sorted by id, which settles the picker's ties.
fn candidates_in(apps: [Coverage], lineage: Lineage) -> List<Candidate> {
  claim every each in result {
    any app in apps { describes(each, app, lineage) }
  }

  claim every app in apps {
    if can_be_planned(app) {
      any each in result { describes(each, app, lineage) }
    }
  }

  var candidates = List<Candidate>()
  for at, app in apps {
    invariant every i in 0..at {
      if can_be_planned(apps[i]) {
        any each in candidates { describes(each, apps[i], lineage) }
      }
    }

    if app.is_complete() or app.has_unknown() { continue }
    candidate = Candidate { id: app.id, needs: ranking.gaps(app, lineage) }
    candidates.push(candidate)
  }

  candidates.sort_by(each => each.id[..])
  candidates
}

// An icon is drawn once, so it gets the forms that later steps need as well.
fn forms_to_draw(candidates: [Candidate], picked: Picker) -> Planned {
  require picked.lacking.size == candidates.size

  claim every at, candidate in candidates {
    if picked.lacking[at].is_empty() { is_within(candidate.needs, result) }
  }

  claim are_from(result, candidates, picked)

  var planned: Planned = Map()
  for at, candidate in candidates {
    if picked.lacking[at].is_empty() { add_forms(edit planned, candidate.needs) }
  }

  planned
}

fn add_forms(edit planned: Planned, needs: Map<Name, List<Form>>) {
  claim every name: Name {
    every form: Form {
      is_planned(planned, name, form)
        == (is_planned(old planned, name, form) or has_form(needs, name, form))
    }
  }

  for name, needed in needs {
    invariant every each: Name {
      every form: Form {
        is_planned(planned, each, form)
          == (is_planned(old planned, each, form)
            or (has_form(needs, each, form) and not _rest.has(each)))
      }
    }

    planned.get_or_insert(name, Set()).extend(needed)
  }
}

fn step_for(round: Round, candidates: [Candidate], planned: Planned, lineage: Lineage) -> Step {
  claim is_step_for(result, round, candidates, planned, lineage)

  Step {
    completes: round.completed.map(at => candidates[at].id).sorted(),
    icons: round.names.sorted().map(name => Icon(name, planned[name].keys(), lineage)),
  }
}

fn shortfalls(candidates: [Candidate], picked: Picker, planned: Planned) -> List<Shortfall> {
  require picked.lacking.size == candidates.size

  claim every at, lacking in picked.lacking {
    lacking.is_empty() or any each in result {
      each.id == candidates[at].id and identical(each.lacking, lacking)
    }
  }

  claim every each in result {
    any candidate in candidates {
      candidate.id == each.id and is_told(candidate, each.lacking, each.extras, planned)
    }
  }

  var short = List<Shortfall>()
  for at, lacking in picked.lacking {
    invariant every i in 0..at {
      picked.lacking[i].is_empty() or any each in short {
        each.id == candidates[i].id and identical(each.lacking, picked.lacking[i])
      }
    }

    if lacking.is_empty() { continue }
    extras = extras_of(candidates[at], lacking, planned)
    short.push(Shortfall { id: candidates[at].id, lacking, extras })
  }

  short.sort_by(each => (each.lacking.size, each.id[..]))
  short
}

fn extras_of(candidate: Candidate, lacking: Set<Name>, planned: Planned) -> List<Extra> {
  claim is_told(candidate, lacking, result, planned)

  var extras = List<Extra>()
  for name, needed in candidate.needs {
    if lacking.has(name) { continue }
    drawn = planned[name]
    forms = drawings.in_order(needed.filter(form => not drawn.has(form)))
    if not forms.is_empty() { extras.push(Extra { name, forms }) }
  }

  extras.sort_by(extra => extra.name[..])
  extras
}
