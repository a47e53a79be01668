// Decides which drawing a request gets, from the themes that have been read so far.
import ./aliases
import ./drawings { Drawing, Form, Variant }
import ./names { Name }
import ./themes { Lineage, Theme }

pub data Request { name: Name, form: Form }

// `theme` is a position in the lineage, so 0 is the artist's. `name` is the drawing's own, after
// any aliases and shortening.
pub data Pick { theme: Size, name: Name, drawing: Drawing, is_shortened: Bool }

// It's `unknown` while the answer depends on a theme that hasn't been read.
pub type Outcome = found(Pick) | missing | unknown

// A shorter name is tried only once every theme is known to lack the longer one.
pub fn resolve(lineage: Lineage, request: Request) -> Outcome {
  // Nothing is called missing or shortened while a theme is unread, or if a theme draws it.
  claim if result is :missing or (result is :found(pick) and pick.is_shortened) {
    lineage.is_complete()
      and every theme in lineage.themes { not theme.draws(request.name, request.form.variant) }
  }

  claim if lineage.is_complete() { result is not :unknown }

  // The pick is the best drawing that its theme lists under its name.
  claim if result is :found(pick) {
    pick.theme < lineage.themes.size
      and lineage.themes[pick.theme].index.icons.get(pick.name) is some(drawn)
      and drawings.choose(drawn, request.form) == pick.drawing
  }

  claim locate(lineage, request.name, request.form.variant) returns _
  claim match locate(lineage, request.name, request.form.variant) {
    :at(theme, name) =>
      result is :found(pick) and pick.theme == theme and pick.name == name and not pick.is_shortened
    :nowhere => if result is :found(pick) { pick.is_shortened }
    :unknown => result is :unknown
  }

  claim is_outcome_from(lineage, request, request.name, result)

  var name: Name = request.name
  loop {
    invariant every outcome: Outcome {
      if is_outcome_from(lineage, request, name, outcome) {
        is_outcome_from(lineage, request, request.name, outcome)
      }
    }

    invariant name == request.name or locate(lineage, request.name, request.form.variant) returns _

    match locate(lineage, name, request.form.variant) {
      :at(theme, drawn_name) => {
        drawing = best_drawing(lineage.themes[theme], drawn_name, request.form)
        is_shortened = name != request.name
        return :found(Pick { theme, name: drawn_name, drawing, is_shortened })
      }
      :nowhere => name = names.shorten(name) else return :missing
      :unknown => return :unknown
    }
  }
}

// Whether shortening can end in this outcome, once it has got as far as `name`.
spec fn is_outcome_from(lineage: Lineage, request: Request, name: Name, outcome: Outcome) -> Bool {
  decreases name.size

  variant = request.form.variant
  locate(lineage, name, variant) returns _ and match locate(lineage, name, variant) {
    :at(theme, drawn_name) => outcome is :found(pick)
      and pick.theme == theme
      and pick.name == drawn_name
      and pick.is_shortened == (name != request.name)
    :nowhere => match names.shorten(name) {
      some(shorter) => is_outcome_from(lineage, request, shorter, outcome)
      none => outcome is :missing
    }
    :unknown => outcome is :unknown
  }
}

// The order of an index's icons, aliases and drawings doesn't affect what a request gets.
pub proof fn order_is_ignored(a: Lineage, b: Lineage, request: Request) {
  require themes.are_alike(a.themes, b.themes), a.is_complete() == b.is_complete()

  claim resolve(a, request) == resolve(b, request)

  (from_a, from_b) = (resolve(a, request), resolve(b, request))
  shortening_ignores_order(a, b, request, request.name, from_a, from_b)
  if from_a is :found(pick) {
    drawings.order_is_ignored(
      themes.drawings_of(a.themes[pick.theme], pick.name),
      themes.drawings_of(b.themes[pick.theme], pick.name),
      request.form,
    )
  }
}

proof fn shortening_ignores_order(
  a: Lineage,
  b: Lineage,
  request: Request,
  name: Name,
  from_a: Outcome,
  from_b: Outcome,
) {
  require themes.are_alike(a.themes, b.themes), a.is_complete() == b.is_complete()
  require is_outcome_from(a, request, name, from_a), is_outcome_from(b, request, name, from_b)
  decreases name.size

  claim match from_a {
    :found(pick) => from_b is :found(other) and other == Pick { ..pick, drawing: other.drawing }
    :missing | :unknown => from_b == from_a
  }

  location_ignores_order(a, b, name, request.form.variant)
  if locate(a, name, request.form.variant) is :nowhere and names.shorten(name) is some(shorter) {
    shortening_ignores_order(a, b, request, shorter, from_a, from_b)
  }
}

proof fn location_ignores_order(a: Lineage, b: Lineage, name: Name, variant: Variant) {
  require themes.are_alike(a.themes, b.themes), a.is_complete() == b.is_complete()

  claim locate(a, name, variant) == locate(b, name, variant)

  aliases.trail_ignores_order(a.themes, b.themes, name, variant)
  prove every i in 0..a.themes.size {
    every each: Name {
      a.themes[i].draws(each, variant) == b.themes[i].draws(each, variant)
    }
  } by {
    themes.draw_alike(a.themes[i], b.themes[i], each, variant)
  }
}

// An answer that's given while some themes are unread is the one that they would have led to,
// whatever they hold.
pub proof fn answer_is_final(early: Lineage, late: Lineage, request: Request) {
  require not early.is_complete(), themes.begins(early.themes, late.themes)

  claim resolve(early, request) is :unknown or resolve(late, request) == resolve(early, request)

  location_is_final(early, late, request.name, request.form.variant)
}

proof fn location_is_final(early: Lineage, late: Lineage, name: Name, variant: Variant) {
  require not early.is_complete(), themes.begins(early.themes, late.themes)

  claim locate(early, name, variant) is not :nowhere
  claim locate(early, name, variant) is :unknown
    or locate(late, name, variant) == locate(early, name, variant)

  aliases.trail_is_kept(early.themes, late.themes, name, variant)
}

type Location = at(theme: Size, name: Name) | nowhere | unknown

// Finds a name's drawings without shortening it.
fn locate(lineage: Lineage, name: Name, variant: Variant) -> Location {
  claim if result is :at(theme, drawn_name) {
    theme < lineage.themes.size and lineage.themes[theme].draws(drawn_name, variant)
  }

  claim if result is :nowhere {
    lineage.is_complete() and every theme in lineage.themes { not theme.draws(name, variant) }
  }

  claim if result is :unknown { not lineage.is_complete() }
  claim aliases.follow(lineage.themes, name, variant) returns _
  claim is_located(lineage, aliases.follow(lineage.themes, name, variant), variant, result)

  trail = aliases.follow(lineage.themes, name, variant)
  if trail.end is :drawn(theme) { return :at(theme, trail.last_name()) }
  if trail.end is :absent and not lineage.is_complete() { return :unknown }

  // The aliases loop or lead nowhere, and a broken alias shouldn't hide a parent's drawing.
  for at, theme in lineage.themes {
    if trail.names.first_where(each => theme.draws(each, variant)) is some(drawn_name) {
      return :at(at, drawn_name)
    }
  }

  if lineage.is_complete() { :nowhere } else { :unknown }
}

spec fn is_located(lineage: Lineage, trail: aliases.Trail, variant: Variant, at: Location) -> Bool {
  if trail.end is :drawn(theme) { return at == :at(theme, trail.last_name()) }
  if trail.end is :absent and not lineage.is_complete() { return at is :unknown }
  nearest = lineage.themes.find_where(theme => trail.names.any(each => theme.draws(each, variant)))
  match at {
    :at(theme, name) => nearest == theme
      and trail.names.first_where(each => lineage.themes[theme].draws(each, variant)) == name
    :nowhere | :unknown => nearest is none
  }
}

fn best_drawing(theme: Theme, name: Name, form: Form) -> Drawing {
  drawn = theme.index.icons.get(name) else panic("the theme draws this name")
  drawings.choose(drawn, form) else panic("one of its drawings suits the variant")
}

// How an outcome looks to the artist.
pub table Status | label: Str {
  own            | "own"
  wrong_size     | "wrong size"
  generic        | "generic"
  borrowed       | "borrowed"
  missing        | "missing"
  unknown        | "unknown"
}

pub fn Outcome.status(self, form: Form) -> Status {
  match self {
    :found(pick) if pick.theme > 0 => :borrowed
    :found(pick) if pick.is_shortened => :generic
    :found(pick) if not pick.drawing.fits(form) => :wrong_size
    :found(_) => :own
    :missing => :missing
    :unknown => :unknown
  }
}

// Whether the request's aliases lead along `path` to a drawing of the artist's that's made for it.
pub spec fn leads_to_own(all: [Theme], request: Request, path: [Name]) -> Bool {
  aliases.is_path(all, request.name, request.form.variant, path)
    and all.size > 0
    and any drawing in themes.drawings_of(all[0], path[path.size - 1]) {
      drawing.suits(request.form.variant) and drawings.is_made_for(drawing, request.form)
    }
}

// These two say that a request is the artist's own exactly when there's such a path.
pub proof fn is_own_along(lineage: Lineage, request: Request, path: [Name]) {
  require leads_to_own(lineage.themes, request, path)

  claim resolve(lineage, request).status(request.form) is :own

  variant = request.form.variant
  trail = aliases.follow(lineage.themes, request.name, variant)
  prove aliases.look_up(lineage.themes, path[path.size - 1], variant) == :drawn(0)
  aliases.paths_agree(
    lineage.themes,
    request.name,
    variant,
    path,
    trail.names,
    min(path.size, trail.names.size),
  )
  prove trail.names.size == path.size
}

pub proof fn own_has_path(lineage: Lineage, request: Request) {
  require resolve(lineage, request).status(request.form) is :own

  claim leads_to_own(
    lineage.themes,
    request,
    aliases.follow(lineage.themes, request.name, request.form.variant).names,
  )
}
