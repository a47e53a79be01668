// The proof that drawing an icon from the list completes the applications that it names.
part of ranking

// `after` may have read more themes than `before`. If it has read fewer, `resolve.answer_is_final`
// says that its answers are the same, or unknown.
pub proof fn drawing_completes(
  apps: [Coverage],
  suggestion: Suggestion,
  before: Lineage,
  after: Lineage,
) {
  require every app in apps { app.is_from(before) }
  require rank(apps, before).has(suggestion), is_drawn(suggestion.icon, before.themes, after.themes)

  claim every id in suggestion.completes {
    any app in apps { app.id == id and is_complete_in(app, after) }
  }

  // Each named application lacks only this icon. So its gaps are closed, and the rest is kept.
  prove is_sound(suggestion, apps, before) and is_warned_rightly(suggestion.icon, before)
  prove every app in apps {
    if lacks_only(app, suggestion.icon.name, suggestion.icon.forms, before) {
      is_complete_in(app, after)
    }
  } by {
    prove every answer in app.answers { is_own_in(answer.request, after) } by {
      if resolve.resolve(after, answer.request) returns _ {
        if answer.status() is :own {
          own_is_kept(answer.request, suggestion.icon, before, after)
        } else {
          gap_is_closed(answer.request, suggestion.icon, before, after)
        }
      }
    }
  }
}

pub spec fn is_complete_in(app: Coverage, lineage: Lineage) -> Bool {
  every answer in app.answers { is_own_in(answer.request, lineage) }
}

pub spec fn is_own_in(request: Request, lineage: Lineage) -> Bool {
  if resolve.resolve(lineage, request) returns outcome { outcome.status(request.form) is :own }
}

// Whether all that has changed is that the artist has added drawings of the icon, which
// cover each listed form. If it has a warning, they're for no other variant.
pub spec fn is_drawn(icon: Icon, before: [Theme], after: [Theme]) -> Bool {
  0 < before.size <= after.size
    and every i in 1..before.size { identical(before[i], after[i]) }
    and before[0].index.aliases == after[0].index.aliases
    and every name: Name {
      name == icon.name or before[0].index.icons.get(name) == after[0].index.icons.get(name)
    }
    and adds_forms(
      themes.drawings_of(before[0], icon.name),
      themes.drawings_of(after[0], icon.name),
      icon,
    )
}

pub spec fn adds_forms(before: [Drawing], after: [Drawing], icon: Icon) -> Bool {
  every drawing in before { after.has(drawing) }
    and every form in icon.forms {
      any drawing in after {
        drawing.suits(form.variant) and drawings.is_made_for(drawing, form)
      }
    }
    and every drawing in after {
      before.has(drawing) or icon.warning is none or every variant: Variant {
        if drawing.suits(variant) { lists(icon, variant) }
      }
    }
}

proof fn gap_is_closed(request: Request, icon: Icon, before: Lineage, after: Lineage) {
  require is_drawn(icon, before.themes, after.themes), is_warned_rightly(icon, before)
  require ends_at(request, icon.name, before), icon.forms.has(request.form)

  claim resolve.resolve(after, request).status(request.form) is :own

  variant = request.form.variant
  prove every trail: aliases.Trail {
    if aliases.is_trail(before.themes, request.name, variant, trail)
        and trail.names.has(icon.name) {
      resolve.resolve(after, request).status(request.form) is :own
    }
  } by {
    if trail.names.find(icon.name) is some(at) {
      path = trail.names[..at + 1]
      prove every i in 0..at {
        aliases.look_up(after.themes, path[i], variant) == :alias(path[i + 1])
      } by {
        alias_is_kept(path[i], variant, icon, before.themes, after.themes)
      }

      resolve.is_own_along(after, request, path)
    }
  }
}

proof fn own_is_kept(request: Request, icon: Icon, before: Lineage, after: Lineage) {
  require is_drawn(icon, before.themes, after.themes), is_warned_rightly(icon, before)
  require every form in icon.forms { is_wanted(icon.name, form, before) }
  require resolve.resolve(before, request).status(request.form) is :own

  claim resolve.resolve(after, request).status(request.form) is :own

  variant = request.form.variant
  resolve.own_has_path(before, request)
  path = aliases.follow(before.themes, request.name, variant).names
  prove every i in 0..path.size - 1 {
    aliases.look_up(after.themes, path[i], variant) == :alias(path[i + 1])
  } by {
    prove every other: Request {
      if other.form.variant == variant and path[i] == icon.name {
        not ends_at(other, icon.name, before)
      }
    } by {
      prove every trail: aliases.Trail {
        if aliases.is_trail(before.themes, other.name, variant, trail) and trail.end is :alias(_) {
          not trail.names.has(path[i])
        }
      } by {
        aliases.never_joins_loop(before.themes, variant, request.name, path, other.name, trail, i)
      }
    }

    alias_is_kept(path[i], variant, icon, before.themes, after.themes)
  }

  resolve.is_own_along(after, request, path)
}

// An alias is overridden only if it's the drawn icon, in a listed variant or with no warning.
proof fn alias_is_kept(name: Name, variant: Variant, icon: Icon, before: [Theme], after: [Theme]) {
  require is_drawn(icon, before, after), aliases.look_up(before, name, variant) is :alias(_)
  require name != icon.name or (icon.warning is not none and not lists(icon, variant))

  claim aliases.look_up(after, name, variant) == aliases.look_up(before, name, variant)

  prove before[0].index.aliases.get(name) == after[0].index.aliases.get(name)
}
