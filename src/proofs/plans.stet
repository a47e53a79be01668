// The proof that a plan keeps its promise after each step, and leaves out nothing that would fit.
part of plans

// The artist has drawn the icons of the first `count` steps. As for the drawing list, `after` may
// have read more themes than `before`.
pub proof fn steps_complete(
  goal: Goal,
  apps: [Coverage],
  unread: [Id],
  plan: Plan,
  count: Int,
  before: Lineage,
  after: Lineage,
) {
  require every app in apps { app.is_from(before) }
  require identical(plan, make(goal, apps, unread, before)), 0 <= count <= plan.steps.size
  require ranking.are_drawn(
    plan.steps[..count].flat_map(step => step.icons),
    before.themes,
    after.themes,
  )

  claim every step in plan.steps[..count] {
    every id in step.completes {
      any app in apps { app.id == id and ranking.is_complete_in(app, after) }
    }
  }

  claim every app in apps {
    if app.is_complete() { ranking.is_complete_in(app, after) }
  }

  icons = plan.steps[..count].flat_map(step => step.icons)
  prove is_sound(plan.steps, apps, before)
  prove every icon in icons { ranking.is_fit_to_draw(icon, before) }
  prove every i in 0..count {
    every icon in plan.steps[i].icons { icons.has(icon) }
  }

  prove every app in apps {
    if is_covered(app, plan.steps, count, before) { ranking.is_complete_in(app, after) }
  } by {
    ranking.icons_complete(app, icons, before, after)
  }
}

spec fn has_form(forms: Map<Name, List<Form>>, name: Name, form: Form) -> Bool {
  forms.get(name) is some(listed) and listed.has(form)
}

spec fn is_planned(planned: Planned, name: Name, form: Form) -> Bool {
  planned.get(name) is some(listed) and listed.has(form)
}

spec fn is_within(needs: Map<Name, List<Form>>, planned: Planned) -> Bool {
  every name: Name {
    every form: Form {
      if has_form(needs, name, form) { is_planned(planned, name, form) }
    }
  }
}

// Whether each planned form is needed by a candidate that the plan completes.
spec fn are_from(planned: Planned, candidates: [Candidate], picked: Picker) -> Bool {
  every name: Name {
    every form: Form {
      if is_planned(planned, name, form) {
        any at, each in candidates {
          at < picked.lacking.size
            and picked.lacking[at].is_empty()
            and has_form(each.needs, name, form)
        }
      }
    }
  }
}

// Whether the candidate's needs are this application's gaps.
spec fn describes(candidate: Candidate, app: Coverage, lineage: Lineage) -> Bool {
  opaque
  candidate.id == app.id
    and can_be_planned(app)
    and every answer in app.answers { ranking.is_listed(answer, candidate.needs, lineage) }
    and every name, forms in candidate.needs {
      ranking.is_needed(name, app, lineage)
        and every form in forms { ranking.is_wanted(name, form, lineage) }
    }
}

spec fn is_icon_for(icon: Icon, planned: Planned, lineage: Lineage) -> Bool {
  ranking.is_warned_rightly(icon, lineage)
    and every form: Form { icon.forms.has(form) == is_planned(planned, icon.name, form) }
}

// Whether the step has the round's icons, each with its forms, and the round's applications.
spec fn is_step_for(
  step: Step,
  round: Round,
  candidates: [Candidate],
  planned: Planned,
  lineage: Lineage,
) -> Bool {
  step.icons.size == round.names.size
    and every icon in step.icons {
      round.names.has(icon.name) and is_icon_for(icon, planned, lineage)
    }
    and every name in round.names {
      any icon in step.icons { icon.name == name }
    }
    and every at in round.completed {
      0 <= at < candidates.size and step.completes.has(candidates[at].id)
    }
    and every id in step.completes {
      any at in round.completed { 0 <= at < candidates.size and candidates[at].id == id }
    }
}

// What `make` knows once it has its steps.
spec fn are_steps_for(
  steps: [Step],
  picked: Picker,
  candidates: [Candidate],
  needs: [Set<Name>],
  planned: Planned,
  lineage: Lineage,
) -> Bool {
  steps.size == picked.rounds.size
    and every at, step in steps {
      is_step_for(step, picked.rounds[at], candidates, planned, lineage)
    }
    and needs.size == candidates.size
    and every at, each in candidates {
      every name: Name { needs[at].has(name) == each.needs.has(name) }
    }
}

// A round completes an application only once all its icons are picked, and each has its forms.
proof fn steps_are_sound(
  candidates: [Candidate],
  needs: [Set<Name>],
  picked: Picker,
  planned: Planned,
  steps: [Step],
  goal: Goal,
  apps: [Coverage],
  lineage: Lineage,
) {
  require picked.is_true_to(needs, goal.max_icons)
  require are_steps_for(steps, picked, candidates, needs, planned, lineage)
  require every each in candidates {
    any app in apps { describes(each, app, lineage) }
  }

  require every at, candidate in candidates {
    if picked.lacking[at].is_empty() { is_within(candidate.needs, planned) }
  }

  require are_from(planned, candidates, picked)

  claim is_sound(steps, apps, lineage)

  prove every name: Name {
    every form: Form {
      if is_planned(planned, name, form) { ranking.is_wanted(name, form, lineage) }
    }
  }

  prove every step in steps {
    every icon in step.icons { ranking.is_fit_to_draw(icon, lineage) }
  }

  prove every step in steps {
    every icon in step.icons { is_icon_for(icon, planned, lineage) }
  }

  prove every at, round in picked.rounds {
    every done in round.completed { is_done(candidates[done].id, apps, steps, at + 1, lineage) }
  } by {
    prove every name in needs[done] { picking.is_picked(picked.rounds, at + 1, name) }
    prove every name: Name { not picked.lacking[done].has(name) }
    prove picked.lacking[done].is_empty()
    prove every name in needs[done] { has_icon(steps, at + 1, name) } by {
      picked_is_drawn(name, at + 1, steps, picked, candidates, needs, planned, lineage)
    }

    gaps_are_covered(candidates[done], apps, planned, steps, at + 1, lineage)
  }

  prove every at, step in steps {
    every id in step.completes { is_done(id, apps, steps, at + 1, lineage) }
  } by {
    prove is_step_for(step, picked.rounds[at], candidates, planned, lineage)
  }
}

spec fn has_icon(steps: [Step], count: Int, name: Name) -> Bool {
  any at, step in steps {
    at < count and any icon in step.icons { icon.name == name }
  }
}

proof fn picked_is_drawn(
  name: Name,
  count: Int,
  steps: [Step],
  picked: Picker,
  candidates: [Candidate],
  needs: [Set<Name>],
  planned: Planned,
  lineage: Lineage,
) {
  require are_steps_for(steps, picked, candidates, needs, planned, lineage)
  require picking.is_picked(picked.rounds, count, name)

  claim has_icon(steps, count, name)
}

proof fn gaps_are_covered(
  candidate: Candidate,
  apps: [Coverage],
  planned: Planned,
  steps: [Step],
  count: Int,
  lineage: Lineage,
) {
  require any app in apps { describes(candidate, app, lineage) }
  require is_within(candidate.needs, planned)
  require every step in steps {
    every icon in step.icons { is_icon_for(icon, planned, lineage) }
  }

  require every name, _ in candidate.needs { has_icon(steps, count, name) }

  claim is_done(candidate.id, apps, steps, count, lineage)

  prove every app in apps {
    if describes(candidate, app, lineage) {
      app.id == candidate.id and is_covered(app, steps, count, lineage)
    }
  }
}

// A candidate that lacks nothing is in a round, and any other lacks more than there's room for.
proof fn nothing_else_fits(
  candidates: [Candidate],
  needs: [Set<Name>],
  picked: Picker,
  planned: Planned,
  steps: [Step],
  short: [Shortfall],
  goal: Goal,
  apps: [Coverage],
  lineage: Lineage,
) {
  require picked.is_true_to(needs, goal.max_icons)
  require every names in picked.lacking { names.is_empty() or names.size > picked.room }
  require are_steps_for(steps, picked, candidates, needs, planned, lineage)
  require every app in apps {
    if can_be_planned(app) {
      any each in candidates { describes(each, app, lineage) }
    }
  }

  require every at, lacking in picked.lacking {
    lacking.is_empty() or any each in short {
      each.id == candidates[at].id and identical(each.lacking, lacking)
    }
  }

  claim steps.sum(step => step.icons.size) <= goal.max_icons
  claim every app in apps {
    if can_be_planned(app) {
      any step in steps { step.completes.has(app.id) }
        or any each in short { is_out_of_reach(app, each, steps, goal, lineage) }
    }
  }

  prove steps.sum(step => step.icons.size) == picked.rounds.sum(round => round.names.size)
  prove every at, candidate in candidates {
    every app in apps {
      if describes(candidate, app, lineage) {
        any step in steps { step.completes.has(app.id) }
          or any each in short { is_out_of_reach(app, each, steps, goal, lineage) }
      }
    }
  } by {
    if describes(candidate, app, lineage) {
      if picked.lacking[at].is_empty() {
        prove any name, _ in candidate.needs { needs[at].has(name) }
      } else {
        prove every name in picked.lacking[at] { ranking.is_needed(name, app, lineage) }
        prove every name in picked.lacking[at] {
          every step in steps {
            every icon in step.icons { icon.name != name }
          }
        }
      }
    }
  }
}

// Whether each planned form is on its icon's line in a step.
spec fn is_in_steps(planned: Planned, steps: [Step]) -> Bool {
  every name: Name {
    every form: Form {
      if is_planned(planned, name, form) {
        any step in steps {
          any icon in step.icons { icon.name == name and icon.forms.has(form) }
        }
      }
    }
  }
}

// A planned form comes from a candidate that lacks nothing, so a round has picked its icon.
proof fn planned_is_drawn(
  candidates: [Candidate],
  needs: [Set<Name>],
  picked: Picker,
  planned: Planned,
  steps: [Step],
  goal: Goal,
  lineage: Lineage,
) {
  require picked.is_true_to(needs, goal.max_icons)
  require are_steps_for(steps, picked, candidates, needs, planned, lineage)
  require are_from(planned, candidates, picked)

  claim is_in_steps(planned, steps)

  prove every step in steps {
    every icon in step.icons { is_icon_for(icon, planned, lineage) }
  }

  prove every name: Name {
    every form: Form {
      if is_planned(planned, name, form) { has_icon(steps, steps.size, name) }
    }
  }
}

// Whether each form that the candidate needs is counted, planned or an extra.
spec fn is_told(
  candidate: Candidate,
  lacking: Set<Name>,
  extras: [Extra],
  planned: Planned,
) -> Bool {
  every name, forms in candidate.needs {
    every form in forms {
      lacking.has(name)
        or is_planned(planned, name, form)
        or any extra in extras { extra.name == name and extra.forms.has(form) }
    }
  }
}

// A candidate's needs are its application's gaps, so what's told of them is told of those.
proof fn needs_are_told(
  candidates: [Candidate],
  planned: Planned,
  steps: [Step],
  short: [Shortfall],
  apps: [Coverage],
  lineage: Lineage,
) {
  require every each in candidates {
    any app in apps { describes(each, app, lineage) }
  }

  require is_in_steps(planned, steps)
  require every each in short {
    any candidate in candidates {
      candidate.id == each.id and is_told(candidate, each.lacking, each.extras, planned)
    }
  }

  claim every each in short {
    any app in apps {
      app.id == each.id and is_accounted_for(app, each, steps, lineage)
    }
  }
}
