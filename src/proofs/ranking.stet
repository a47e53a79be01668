// The proof that drawing icons completes the applications that lack only those.
part of ranking

// `after` may have read more themes than `before`. If it has read fewer, `resolve.answer_is_final`
// says that its answers are the same, or unknown.
pub proof fn drawing_completes(
  apps: [Coverage],
  suggestion: Suggestion,
  before: Lineage,
  after: Lineage,
) {
  require every app in apps { app.is_from(before) }
  require rank(apps, before).has(suggestion)
  require are_drawn([suggestion.icon], before.themes, after.themes)

  claim every id in suggestion.completes {
    any app in apps { app.id == id and is_complete_in(app, after) }
  }

  // Each named application lacks only this icon.
  prove is_sound(suggestion, apps, before) and is_warned_rightly(suggestion.icon, before)
  prove every app in apps {
    if lacks_only(app, suggestion.icon.name, suggestion.icon.forms, before) {
      is_complete_in(app, after)
    }
  } by {
    icons_complete(app, [suggestion.icon], before, after)
  }
}

// The application's gaps are closed, and the rest is kept.
pub proof fn icons_complete(app: Coverage, icons: [Icon], before: Lineage, after: Lineage) {
  require app.is_from(before), are_drawn(icons, before.themes, after.themes)
  require every icon in icons { is_fit_to_draw(icon, before) }
  require every answer in app.answers {
    answer.status() is :own or any icon in icons { closes(icon, answer.request, before) }
  }

  claim is_complete_in(app, after)

  prove every answer in app.answers { is_own_in(answer.request, after) } by {
    if resolve.resolve(after, answer.request) returns _ {
      if answer.status() is :own {
        own_is_kept(answer.request, icons, before, after)
      } else {
        prove every icon in icons {
          if closes(icon, answer.request, before) { is_own_in(answer.request, after) }
        } by {
          gap_is_closed(answer.request, icon, icons, before, after)
        }
      }
    }
  }
}

pub spec fn is_complete_in(app: Coverage, lineage: Lineage) -> Bool {
  every answer in app.answers { is_own_in(answer.request, lineage) }
}

pub spec fn is_own_in(request: Request, lineage: Lineage) -> Bool {
  if resolve.resolve(lineage, request) returns outcome { outcome.status(request.form) is :own }
}

// Whether all that has changed is that the artist has added drawings of these icons, which cover
// each listed form.
pub spec fn are_drawn(icons: [Icon], before: [Theme], after: [Theme]) -> Bool {
  0 < before.size <= after.size
    and every i in 1..before.size { identical(before[i], after[i]) }
    and before[0].index.aliases == after[0].index.aliases
    and every icon in icons { has_forms(themes.drawings_of(after[0], icon.name), icon) }
    and every name: Name {
      adds_only(
        icons,
        name,
        themes.drawings_of(before[0], name),
        themes.drawings_of(after[0], name),
      )
    }
}

pub spec fn has_forms(drawn: [Drawing], icon: Icon) -> Bool {
  every form in icon.forms {
    any drawing in drawn {
      drawing.suits(form.variant) and drawings.is_made_for(drawing, form)
    }
  }
}

pub spec fn adds_only(icons: [Icon], name: Name, before: [Drawing], after: [Drawing]) -> Bool {
  every drawing in before { after.has(drawing) } and every drawing in after {
    before.has(drawing) or any icon in icons { icon.name == name and allows(icon, drawing) }
  }
}

// An icon that has a warning may be drawn only for the listed variant.
pub spec fn allows(icon: Icon, drawing: Drawing) -> Bool {
  icon.warning is none or every variant: Variant {
    if drawing.suits(variant) { lists(icon, variant) }
  }
}

proof fn gap_is_closed(
  request: Request,
  icon: Icon,
  icons: [Icon],
  before: Lineage,
  after: Lineage,
) {
  require are_drawn(icons, before.themes, after.themes), icons.has(icon)
  require every each in icons { is_fit_to_draw(each, before) }
  require closes(icon, request, before)

  claim resolve.resolve(after, request).status(request.form) is :own

  variant = request.form.variant
  prove every trail: aliases.Trail {
    if aliases.is_trail(before.themes, request.name, variant, trail)
        and trail.names.has(icon.name) {
      resolve.resolve(after, request).status(request.form) is :own
    }
  } by {
    if trail.names.find(icon.name) is some(at) {
      path = trail.names[..at + 1]
      path_is_kept(request.name, variant, path, icons, before, after)
      resolve.is_own_along(after, request, path)
    }
  }
}

proof fn own_is_kept(request: Request, icons: [Icon], before: Lineage, after: Lineage) {
  require are_drawn(icons, before.themes, after.themes)
  require every icon in icons { is_fit_to_draw(icon, before) }
  require resolve.resolve(before, request).status(request.form) is :own

  claim resolve.resolve(after, request).status(request.form) is :own

  variant = request.form.variant
  resolve.own_has_path(before, request)
  path = aliases.follow(before.themes, request.name, variant).names
  prove aliases.look_up(before.themes, path[path.size - 1], variant) == :drawn(0)
  path_is_kept(request.name, variant, path, icons, before, after)
  resolve.is_own_along(after, request, path)
}

// An icon is listed only where aliases end, so none overrides an alias on the way to another end.
proof fn path_is_kept(
  name: Name,
  variant: Variant,
  path: [Name],
  icons: [Icon],
  before: Lineage,
  after: Lineage,
) {
  require are_drawn(icons, before.themes, after.themes)
  require every icon in icons { is_fit_to_draw(icon, before) }
  require aliases.is_path(before.themes, name, variant, path)
  require aliases.is_end(before.themes, path[path.size - 1], variant)

  claim aliases.is_path(after.themes, name, variant, path)

  prove every i in 0..path.size - 1 {
    aliases.look_up(after.themes, path[i], variant) == :alias(path[i + 1])
  } by {
    aliases.has_one_end(before.themes, name, variant, path, i)
    alias_is_kept(path[i], variant, icons, before, after)
  }
}

proof fn alias_is_kept(
  name: Name,
  variant: Variant,
  icons: [Icon],
  before: Lineage,
  after: Lineage,
) {
  require are_drawn(icons, before.themes, after.themes)
  require every icon in icons { is_fit_to_draw(icon, before) }
  require not aliases.is_end(before.themes, name, variant)

  claim aliases.look_up(after.themes, name, variant)
    == aliases.look_up(before.themes, name, variant)

  prove aliases.look_up(before.themes, name, variant) is :alias(_)
  prove every icon in icons {
    if icon.name == name { not lists(icon, variant) and icon.warning is not none }
  }

  (old_own, new_own) = (before.themes[0], after.themes[0])
  prove adds_only(icons, name, themes.drawings_of(old_own, name), themes.drawings_of(new_own, name))
  prove old_own.draws(name, variant) == new_own.draws(name, variant)
  prove old_own.index.aliases.get(name) == new_own.index.aliases.get(name)
}
