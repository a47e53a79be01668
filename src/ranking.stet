// The drawing list: which icons the artist should draw, and in what order.
import ./aliases
import ./coverage { Coverage }
import ./drawings { Form }
import ./names { Id, Name }
import ./resolve { Request }
import ./themes { Lineage }

// An icon to draw. Once it's drawn in all of `forms`, the applications in `completes` are complete.
// `helps` has every application that it improves, including those.
pub data Suggestion {
  name: Name,
  forms: List<Form> = [],
  completes: List<Id> = [],
  helps: List<Id> = [],
}

// Returns the icons that complete the most applications first, then those that help the most, and
// then goes by name.
pub fn rank(apps: [Coverage], lineage: Lineage) -> List<Suggestion> {
  var by_name = Map<Name, Suggestion>()
  for app in apps {
    needed = gaps(app, lineage)

    // An unknown answer may be hiding another gap.
    is_one_short = needed.size == 1 and app.count(:unknown) == 0
    for name, forms in needed {
      edit suggestion = by_name.get_or_insert(name, Suggestion { name })
      suggestion.forms.extend(forms)
      suggestion.helps.push(app.id)
      if is_one_short { suggestion.completes.push(app.id) }
    }
  }

  var ranked = by_name.values()
  for edit suggestion in ranked {
    suggestion.forms.sort_by(form => form.sort_key())
    suggestion.forms.dedup()
  }

  ranked.sort_by(each => (-each.completes.size, -each.helps.size, each.name[..]))
  ranked
}

// Returns the icons that the application is known to need, each with its forms.
fn gaps(app: Coverage, lineage: Lineage) -> Map<Name, List<Form>> {
  var needed = Map<Name, List<Form>>()
  for answer in app.answers {
    match answer.status() {
      :own | :unknown => {}
      :wrong_size | :generic | :borrowed | :missing =>
        needed.get_or_insert(name_to_draw(answer.request, lineage), []).push(answer.request.form)
    }
  }

  needed
}

// Requests whose aliases meet can share a drawing, so this is the name that the aliases end at. For
// a loop it's the alphabetically first, wherever the request came in.
fn name_to_draw(request: Request, lineage: Lineage) -> Name {
  trail = aliases.follow(lineage.themes, request.name, request.form.variant)
  :alias(repeated) = trail.end else return trail.last_name()
  start = trail.names.find(repeated) else panic("a trail that ends in an alias has its target")
  trail.names[start..].min_by(name => name[..]) else panic("a loop has a name")
}
