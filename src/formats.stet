// Tells a picture's format from its contents. A server may send a web page or an error with a 200,
// and a file's name may not match what's in it.
import gzip
import ./bitmaps
import ./svg

const max_unpacked_bytes = 16 << 20

// A browser goes by a local file's extension to tell an SVG, and by the contents for the rest.
// `old_extension` is one that no run gives any more, but that an earlier preview may have.
pub table Format | extension: Str | old_extension: Str? = none {
  svg            | "svg"
  png            | "png"
  jpeg           | "jpg"          | "jpeg"
  gif            | "gif"
  webp           | "webp"
  other          | "image"  // AVIF, BMP or ICO
}

// Whether a picture that a run saved could have this extension.
pub fn is_extension(text: Str) -> Bool {
  Format.all.any(format => format.extension == text or format.old_extension == text)
}

// An XPM is a sound picture that browsers don't show.
pub type Picture = viewable(Format, List<u8>) | xpm

// Unpacks a gzipped SVG. Returns none for a file that's neither viewable nor an XPM.
pub fn picture_in(take file: List<u8>) -> Picture? {
  // Whatever one file holds, the run goes on to the others.
  claim never panics

  if file.starts_with("/* XPM */") { return :xpm }
  if file is [0x1f, 0x8b, ..] {
    unpacked = gzip.decompress(file, max_output: max_unpacked_bytes) catch _ { return none }
    return if format_of(unpacked) == :svg { :viewable(:svg, unpacked) } else { none }
  }

  :viewable(try format_of(file), file)
}

// Returns none for a file that isn't a sound picture, as far as README.md says that's checked.
fn format_of(bytes: [u8]) -> Format? {
  if bitmap_format_of(bytes) is some(format) { return format }
  if svg.is_sound(bytes) { :svg } else { none }
}

fn bitmap_format_of(bytes: [u8]) -> Format? {
  // Text can spell a header, as "GIF89a is a format" does. Every real file has a zero in it.
  if not bytes.has(0) { return none }

  if bitmaps.is_png(bytes) { return :png }
  if bitmaps.is_jpeg(bytes) { return :jpeg }
  if bitmaps.is_gif(bytes) { return :gif }
  if bitmaps.is_webp(bytes) { return :webp }
  if bitmaps.is_avif(bytes) or bitmaps.is_bmp(bytes) or bitmaps.is_ico(bytes) { return :other }
  none
}
