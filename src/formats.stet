// Tells a picture's format from its contents. A server may send a web page or an error with a 200,
// and a file's name may not match what's in it.
import gzip

const max_unpacked_bytes = 16 << 20

// A browser goes by a local file's extension to tell an SVG, and by the contents for the rest.
pub table Format | extension: Str {
  svg            | "svg"
  png            | "png"
  jpeg           | "jpg"
  gif            | "gif"
  webp           | "webp"
  other          | "image"  // AVIF, BMP or ICO
}

// An XPM is a sound picture that browsers don't show.
pub type Picture = viewable(Format, List<u8>) | xpm

// Unpacks a gzipped SVG. Returns none for a file that's neither viewable nor an XPM.
pub fn picture_in(take file: List<u8>) -> Picture? {
  if file.starts_with("/* XPM */") { return :xpm }
  if file is [0x1f, 0x8b, ..] {
    unpacked = gzip.decompress(file, max_output: max_unpacked_bytes) catch _ { return none }
    return if format_of(unpacked) == :svg { :viewable(:svg, unpacked) } else { none }
  }

  :viewable(try format_of(file), file)
}

// Returns none for anything that a browser wouldn't show. It doesn't notice damage further in.
fn format_of(bytes: [u8]) -> Format? {
  match bytes {
    [0x89, 'P', 'N', 'G', ..] => :png
    [0xff, 0xd8, 0xff, ..] => :jpeg
    ['G', 'I', 'F', '8', ..] => :gif
    ['R', 'I', 'F', 'F', _, _, _, _, 'W', 'E', 'B', 'P', ..] => :webp
    [_, _, _, _, 'f', 't', 'y', 'p', 'a', 'v', 'i', ..] | ['B', 'M', ..] | [0, 0, 1, 0, ..] =>
      :other
    else => if is_svg(bytes) { :svg } else { none }
  }
}

// A browser shows an SVG only if it names this namespace. A web page may name it too, for a logo.
fn is_svg(bytes: [u8]) -> Bool {
  // Keeping just the ASCII drops a byte-order mark, and the zeros of UTF-16.
  ascii = bytes.filter(byte => 0 < byte < 128)
  (start, some(_)) = ascii.cut_bytes("http://www.w3.org/2000/svg") else return false
  markup = start.trim_start().lower_ascii()
  markup.starts_with("<") and not markup.contains("<html") and not markup.contains("<!doctype html")
}
