// What an application asks for, what a theme offers, and which of an icon's drawings fits best.
import json { Json }
import ./names { FilePath, Name }

// A width before scaling. Neither this nor the scale can be wider than 16 bits, so that their
// product is always in range.
pub type IconSize = Int where 1 <= it <= 65_535
pub type Scale = Int where 1 <= it <= 65_535

// The color scheme of the desktop that an icon is shown on.
pub type Variant = light | dark

pub fn Variant.other(self) -> Variant {
  if self is :light { :dark } else { :light }
}

// One of the forms that an icon can be asked for in.
pub data Form { size: IconSize, scale: Scale, variant: Variant }

pub fn Form.sort_key(self) -> (Int, Int, Int) { (@size, @scale, Int(@variant)) }

// Sorts the forms, and drops any repeats.
pub fn in_order(forms: [Form]) -> List<Form> {
  claim every form in forms { result.has(form) }
  claim every form in result { forms.has(form) }

  var sorted = forms.sorted_by(form => form.sort_key())
  sorted.dedup()
  sorted
}

// A drawing with no variant suits both. One with a `max_size` is scalable, and covers the sizes
// from `size` to `max_size` at every scale.
pub data Drawing {
  file: FilePath,
  size: IconSize,
  scale: Scale = 1,
  max_size: IconSize? = none,
  variant: Variant? = none,
} where size <= (max_size else size), "max_size is below size"

pub Drawing is Json

pub fn Drawing.suits(self, variant: Variant) -> Bool {
  // Many other claims call this, and would share a slip in it.
  claim result == ((@variant else variant) == variant)

  @variant is none or @variant == variant
}

// Whether this was drawn for the form's size and scale.
pub fn Drawing.fits(self, form: Form) -> Bool {
  claim result == is_made_for(self, form)

  if @max_size is some(max_size) {
    @size <= form.size <= max_size
  } else {
    @size == form.size and @scale == form.scale
  }
}

// How many pixels wider than the form this is, at its closest. It's negative if it's narrower.
fn Drawing.excess_pixels(self, form: Form) -> Int {
  pixels = if @max_size is some(max_size) {
    form.size.clamp(@size, max_size) * form.scale
  } else {
    @size * @scale
  }

  pixels - form.size * form.scale
}

// The lowest rank wins. It ends with every field of the drawing, so two different drawings never
// tie, and their order in an index can't matter.
fn Drawing.rank(self, form: Form) -> (Bool, Int, Bool, Bool, Int, Int, Int, Str) {
  excess = @excess_pixels(form)
  is_stretched = excess < 0
  is_for_both_variants = @variant is none
  (
    not @fits(form),
    excess.abs(),
    is_stretched,
    is_for_both_variants,
    @max_size else 0,
    @size,
    @scale,
    @file[..],
  )
}

// Returns the best of an icon's drawings for this form, or none if they're all for the other
// variant.
pub fn choose(drawings: [Drawing], form: Form) -> Drawing? {
  claim (result is not none) == drawings.any(drawing => drawing.suits(form.variant))
  claim if result is some(best) { drawings.has(best) and best.suits(form.variant) }
  claim if result is some(best) {
    every other in drawings {
      if other.suits(form.variant) { best.rank(form) <= other.rank(form) }
    }
  }

  // A light desktop never gets a dark drawing, or the other way round.
  claim if result is some(best) and best.variant is some(variant) { variant == form.variant }

  // A drawing isn't resized if there's one for this size.
  claim if result is some(best) and not best.fits(form) {
    every other in drawings { not (other.suits(form.variant) and other.fits(form)) }
  }

  // The nearest in pixels wins, and a tie goes as README.md says.
  claim if result is some(best) {
    every other in drawings {
      if other.suits(form.variant) { not is_better(other, best, form) }
    }
  }

  drawings.filter(drawing => drawing.suits(form.variant)).min_by(drawing => drawing.rank(form))
}

// The order of preference as the artist is told it. It checks `rank`, so it uses none of that code.
spec fn is_better(a: Drawing, b: Drawing, form: Form) -> Bool {
  if is_made_for(a, form) != is_made_for(b, form) { return is_made_for(a, form) }

  (a_pixels, b_pixels) = (shown_pixels(a, form), shown_pixels(b, form))
  wanted = form.size * form.scale
  (a_gap, b_gap) =
    (max(a_pixels - wanted, wanted - a_pixels), max(b_pixels - wanted, wanted - b_pixels))
  if a_gap != b_gap { return a_gap < b_gap }
  if a_pixels != b_pixels { return a_pixels > b_pixels }
  if a.variant != b.variant { return a.variant == form.variant }
  a.max_size is none and b.max_size is not none
}

pub spec fn is_made_for(drawing: Drawing, form: Form) -> Bool {
  drawing.size <= form.size <= (drawing.max_size else drawing.size)
    and (drawing.max_size is not none or drawing.scale == form.scale)
}

// A scalable drawing is shown at the form's scale, and as near to its size as its range allows.
spec fn shown_pixels(drawing: Drawing, form: Form) -> Int {
  match drawing.max_size {
    none => drawing.size * drawing.scale
    some(_) if form.size < drawing.size => drawing.size * form.scale
    some(max_size) if form.size > max_size => max_size * form.scale
    some(_) => form.size * form.scale
  }
}

// The order of an icon's drawings doesn't affect which is chosen.
pub proof fn order_is_ignored(a: [Drawing], b: [Drawing], form: Form) {
  require every drawing in a { b.has(drawing) }
  require every drawing in b { a.has(drawing) }

  claim choose(a, form) == choose(b, form)
}
