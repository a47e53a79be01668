// Decides which drawing a request gets, from the themes that have been read so far.
import ./aliases
import ./drawings { Drawing, Form, Variant }
import ./names { Name }
import ./themes { Lineage, Theme }

pub data Request { name: Name, form: Form }

// `theme` is a position in the lineage, so 0 is the artist's. `name` is the drawing's own, after
// any aliases and shortening.
pub data Pick { theme: Size, name: Name, drawing: Drawing, is_shortened: Bool }

// It's `unknown` while the answer depends on a theme that hasn't been read.
pub type Outcome = found(Pick) | missing | unknown

// A shorter name is tried only once every theme is known to lack the longer one.
pub fn resolve(lineage: Lineage, request: Request) -> Outcome {
  var name: Name = request.name
  loop {
    match locate(lineage, name, request.form.variant) {
      :at(theme, drawn_name) => {
        drawing = best_drawing(lineage.themes[theme], drawn_name, request.form)
        is_shortened = name != request.name
        return :found(Pick { theme, name: drawn_name, drawing, is_shortened })
      }
      :nowhere => name = names.shorten(name) else return :missing
      :unknown => return :unknown
    }
  }
}

type Location = at(theme: Size, name: Name) | nowhere | unknown

// Finds a name's drawings without shortening it.
fn locate(lineage: Lineage, name: Name, variant: Variant) -> Location {
  trail = aliases.follow(lineage.themes, name, variant)
  if trail.end is :drawn(theme) { return :at(theme, trail.last_name()) }
  if trail.end is :absent and not lineage.is_complete() { return :unknown }

  // The aliases loop or lead nowhere, and a broken alias shouldn't hide a parent's drawing.
  for at, theme in lineage.themes {
    if trail.names.first_where(each => theme.draws(each, variant)) is some(drawn_name) {
      return :at(at, drawn_name)
    }
  }

  if lineage.is_complete() { :nowhere } else { :unknown }
}

fn best_drawing(theme: Theme, name: Name, form: Form) -> Drawing {
  drawn = theme.index.icons.get(name) else panic("the theme draws this name")
  drawings.choose(drawn, form) else panic("one of its drawings suits the variant")
}

// How an outcome looks to the artist.
pub table Status | label: Str {
  own            | "own"
  wrong_size     | "wrong size"
  generic        | "generic"
  borrowed       | "borrowed"
  missing        | "missing"
  unknown        | "unknown"
}

pub fn Outcome.status(self, form: Form) -> Status {
  match self {
    :found(pick) if pick.theme > 0 => :borrowed
    :found(pick) if pick.is_shortened => :generic
    :found(pick) if not pick.drawing.fits(form) => :wrong_size
    :found(_) => :own
    :missing => :missing
    :unknown => :unknown
  }
}
