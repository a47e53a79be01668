// The drawing list: which icons the artist should draw, and in what order.
part proofs/ranking

import ./aliases
import ./coverage { Answer, Coverage }
import ./drawings { Drawing, Form, Variant }
import ./names { Id, Name }
import ./resolve { Request }
import ./themes { Lineage, Theme }

// Once the icon is drawn, the applications in `completes` are complete. `helps` has every
// application that it improves, including those.
pub data Suggestion { icon: Icon, completes: List<Id> = [], helps: List<Id> = [] }

// An icon to draw in all of `forms`.
pub data Icon { name: Name, forms: List<Form> = [], warning: AliasAtRisk? = none }

// An icon's alias in a variant that isn't listed. A drawing with no variant would override it.
pub data AliasAtRisk { variant: Variant, target: Name }

// Returns the icons that complete the most applications first, then those that help the most, and
// then goes by name.
pub fn rank(apps: [Coverage], lineage: Lineage) -> List<Suggestion> {
  claim every suggestion in result { is_sound(suggestion, apps, lineage) }
  claim every suggestion in result { is_warned_rightly(suggestion.icon, lineage) }

  var by_name = Map<Name, Suggestion>()
  for app in apps {
    invariant every key, each in by_name { each.icon.name == key and is_sound(each, apps, lineage) }

    needed = gaps(app, lineage)

    // An unknown answer may be hiding another gap.
    is_one_short = needed.size == 1 and not app.has_unknown()
    for name, forms in needed {
      edit suggestion = by_name.get_or_insert(name, Suggestion { icon: Icon { name } })
      suggestion.icon.forms.extend(forms)
      suggestion.helps.push(app.id)
      if is_one_short { suggestion.completes.push(app.id) }
    }
  }

  var ranked = by_name.values()
  for edit suggestion in ranked {
    suggestion.icon = Icon(suggestion.icon.name, suggestion.icon.forms, lineage)
  }

  ranked.sort_by(each => (-each.completes.size, -each.helps.size, each.icon.name[..]))
  ranked
}

// Sorts the forms, drops any repeats, and adds the warning that they call for.
pub fn Icon.new(name: Name, wanted: [Form], lineage: Lineage) -> Icon {
  claim result.name == name and is_warned_rightly(result, lineage)
  claim every form in wanted { result.forms.has(form) }
  claim every form in result.forms { wanted.has(form) }

  forms = drawings.in_order(wanted)
  Icon { name, warning: alias_at_risk(name, forms, lineage), forms }
}

fn alias_at_risk(name: Name, forms: [Form], lineage: Lineage) -> AliasAtRisk? {
  for variant in Variant.all {
    if forms.any(form => form.variant == variant) { continue }
    if aliases.look_up(lineage.themes, name, variant) is :alias(target) {
      return AliasAtRisk { variant, target }
    }
  }

  none
}

// Whether each form is wanted under this name, and each application that the suggestion is said to
// complete lacks nothing else.
pub spec fn is_sound(suggestion: Suggestion, apps: [Coverage], lineage: Lineage) -> Bool {
  every form in suggestion.icon.forms { is_wanted(suggestion.icon.name, form, lineage) }
    and every id in suggestion.completes {
      any app in apps {
        app.id == id and lacks_only(app, suggestion.icon.name, suggestion.icon.forms, lineage)
      }
    }
}

// Whether there's a warning just when the name is an alias in a variant that isn't listed, and it
// gives that alias.
pub spec fn is_warned_rightly(icon: Icon, lineage: Lineage) -> Bool {
  match icon.warning {
    some(alias) => not lists(icon, alias.variant)
      and aliases.look_up(lineage.themes, icon.name, alias.variant) == :alias(alias.target)
    none => every variant: Variant {
      lists(icon, variant) or aliases.look_up(lineage.themes, icon.name, variant) is not :alias(_)
    }
  }
}

pub spec fn is_fit_to_draw(icon: Icon, lineage: Lineage) -> Bool {
  is_warned_rightly(icon, lineage)
    and every form in icon.forms { is_wanted(icon.name, form, lineage) }
}

pub spec fn closes(icon: Icon, request: Request, lineage: Lineage) -> Bool {
  ends_at(request, icon.name, lineage) and icon.forms.has(request.form)
}

pub spec fn lists(icon: Icon, variant: Variant) -> Bool {
  any form in icon.forms { form.variant == variant }
}

pub spec fn is_wanted(name: Name, form: Form, lineage: Lineage) -> Bool {
  any request: Request { request.form == form and ends_at(request, name, lineage) }
}

pub spec fn lacks_only(app: Coverage, name: Name, forms: [Form], lineage: Lineage) -> Bool {
  every answer in app.answers {
    answer.status() is :own
      or (ends_at(answer.request, name, lineage) and forms.has(answer.request.form))
  }
}

// Whether the request's aliases end at this name, or reach a loop whose first name it is.
pub spec fn ends_at(request: Request, name: Name, lineage: Lineage) -> Bool {
  opaque
  any trail: aliases.Trail {
    aliases.is_trail(lineage.themes, request.name, request.form.variant, trail)
      and trail.names.has(name)
      and aliases.is_end(lineage.themes, name, request.form.variant)
  }
}

// Returns the icons that the application is known to need, each with its forms.
pub fn gaps(app: Coverage, lineage: Lineage) -> Map<Name, List<Form>> {
  claim every name, forms in result {
    every form in forms { is_wanted(name, form, lineage) }
  }

  claim every name, _ in result { is_needed(name, app, lineage) }
  claim every answer in app.answers { is_listed(answer, result, lineage) }

  var needed = Map<Name, List<Form>>()
  for at, answer in app.answers {
    invariant every i in 0..at { is_listed(app.answers[i], needed, lineage) }

    match answer.status() {
      :own | :unknown => {}
      :wrong_size | :generic | :borrowed | :missing =>
        needed.get_or_insert(name_to_draw(answer.request, lineage), []).push(answer.request.form)
    }
  }

  needed
}

pub spec fn is_needed(name: Name, app: Coverage, lineage: Lineage) -> Bool {
  any answer in app.answers {
    answer.status() is not :own and ends_at(answer.request, name, lineage)
  }
}

pub spec fn is_listed(answer: Answer, needed: Map<Name, List<Form>>, lineage: Lineage) -> Bool {
  answer.status() is :own | :unknown or any name, forms in needed {
    ends_at(answer.request, name, lineage) and forms.has(answer.request.form)
  }
}

// Requests whose aliases meet can share a drawing, so this is the name that the aliases end at. For
// a loop it's the alphabetically first, wherever the request came in.
fn name_to_draw(request: Request, lineage: Lineage) -> Name {
  claim ends_at(request, result, lineage)

  trail = aliases.follow(lineage.themes, request.name, request.form.variant)
  :alias(repeated) = trail.end else return trail.last_name()
  start = trail.names.find(repeated) else panic("a trail that ends in an alias has its target")
  ring = trail.names[start..]
  first = ring.min_by(name => name[..]) else panic("a loop has a name")
  proof aliases.first_is_end(lineage.themes, request.form.variant, ring, first)
  first
}
