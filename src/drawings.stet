// What an application asks for, what a theme offers, and which of an icon's drawings fits best.
import json { Json }
import ./names { FilePath, Name }

// A width before scaling. Neither this nor the scale can be wider than 16 bits, so that their
// product is always in range.
pub type IconSize = Int where 1 <= it <= 65_535
pub type Scale = Int where 1 <= it <= 65_535

// The color scheme of the desktop that an icon is shown on.
pub type Variant = light | dark

// One of the forms that an icon can be asked for in.
pub data Form { size: IconSize, scale: Scale, variant: Variant }

pub fn Form.sort_key(self) -> (Int, Int, Int) { (@size, @scale, Int(@variant)) }

// A drawing with no variant suits both. One with a `max_size` is scalable, and covers the sizes
// from `size` to `max_size` at every scale.
pub data Drawing {
  file: FilePath,
  size: IconSize,
  scale: Scale = 1,
  max_size: IconSize? = none,
  variant: Variant? = none,
} where size <= (max_size else size), "max_size is below size"

pub Drawing is Json

pub fn Drawing.suits(self, variant: Variant) -> Bool { @variant is none or @variant == variant }

// Whether this was drawn for the form's size and scale.
pub fn Drawing.fits(self, form: Form) -> Bool {
  if @max_size is some(max_size) {
    @size <= form.size <= max_size
  } else {
    @size == form.size and @scale == form.scale
  }
}

// How many pixels wider than the form this is, at its closest. It's negative if it's narrower.
fn Drawing.excess_pixels(self, form: Form) -> Int {
  pixels = if @max_size is some(max_size) {
    form.size.clamp(@size, max_size) * form.scale
  } else {
    @size * @scale
  }

  pixels - form.size * form.scale
}

// The lowest rank wins. It ends with every field of the drawing, so two different drawings never
// tie, and their order in an index can't matter.
fn Drawing.rank(self, form: Form) -> (Bool, Int, Bool, Bool, Int, Int, Int, Str) {
  excess = @excess_pixels(form)
  is_stretched = excess < 0
  is_for_both_variants = @variant is none
  (
    not @fits(form),
    excess.abs(),
    is_stretched,
    is_for_both_variants,
    @max_size else 0,
    @size,
    @scale,
    @file[..],
  )
}

// Returns the best of an icon's drawings for this form, or none if they're all for the other
// variant.
pub fn choose(drawings: [Drawing], form: Form) -> Drawing? {
  claim (result is not none) == drawings.any(drawing => drawing.suits(form.variant))
  claim if result is some(best) { drawings.has(best) and best.suits(form.variant) }
  claim if result is some(best) {
    every other in drawings {
      if other.suits(form.variant) { best.rank(form) <= other.rank(form) }
    }
  }

  // A light desktop never gets a dark drawing, or the other way round.
  claim if result is some(best) and best.variant is some(variant) { variant == form.variant }

  // A drawing isn't resized if there's one for this size.
  claim if result is some(best) and not best.fits(form) {
    every other in drawings { not (other.suits(form.variant) and other.fits(form)) }
  }

  drawings.filter(drawing => drawing.suits(form.variant)).min_by(drawing => drawing.rank(form))
}

// The order of an icon's drawings doesn't affect which is chosen.
pub proof fn order_is_ignored(a: [Drawing], b: [Drawing], form: Form) {
  require every drawing in a { b.has(drawing) }
  require every drawing in b { a.has(drawing) }

  claim choose(a, form) == choose(b, form)
}
