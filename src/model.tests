// A slow, plain version of the rules in README.md and NOTES.md, for tests to compare with. It
// shares the program's types, and has to share none of its logic.
import ./drawings { Drawing, Form, Variant }

// ## Choosing a drawing

fn suits(drawing: Drawing, variant: Variant) -> Bool { (drawing.variant else variant) == variant }

// Returns every size and scale that the drawing can be shown at, for a request at this scale.
fn sizes_of(drawing: Drawing, scale: Int) -> List<(Int, Int)> {
  max_size = drawing.max_size else return [(drawing.size, drawing.scale)]
  List.filled_by(max_size - drawing.size + 1, step => (drawing.size + step, scale))
}

fn fits(drawing: Drawing, form: Form) -> Bool {
  sizes_of(drawing, form.scale).has((form.size, form.scale))
}

fn nearest_pixels(drawing: Drawing, form: Form) -> Int {
  widths = sizes_of(drawing, form.scale).map(((size, scale)) => size * scale)
  widths.min_by(width => (width - form.size * form.scale).abs()) else panic("it has a size")
}

fn keep_lowest(edit left: List<Drawing>, score: fn(Drawing) -> Int) {
  lowest = left.map(score).min()
  left.retain(drawing => score(drawing) == lowest)
}

pub fn choose(drawings: [Drawing], form: Form) -> Drawing? {
  var left = drawings.filter(drawing => suits(drawing, form.variant))
  keep_lowest(edit left, each => if fits(each, form) { 0 } else { 1 })
  keep_lowest(edit left, each => (nearest_pixels(each, form) - form.size * form.scale).abs())
  keep_lowest(edit left, each => -nearest_pixels(each, form))
  keep_lowest(edit left, each => if each.variant == form.variant { 0 } else { 1 })
  keep_lowest(edit left, each => if each.max_size is none { 0 } else { 1 })
  keep_lowest(edit left, each => each.max_size else 0)
  keep_lowest(edit left, each => each.size)
  keep_lowest(edit left, each => each.scale)
  left.min_by(each => each.file[..])
}
