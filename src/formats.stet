// Tells a picture's format from its contents. A server may send a web page or an error with a 200,
// and a file's name may not match what's in it.
import gzip
import ./headers
import ./svg

const max_unpacked_bytes = 16 << 20
const png_signature: [u8; 8] = [0x89, 'P', 'N', 'G', '\r', '\n', 0x1a, '\n']

// A browser goes by a local file's extension to tell an SVG, and by the contents for the rest.
pub table Format | extension: Str {
  svg            | "svg"
  png            | "png"
  jpeg           | "jpg"
  gif            | "gif"
  webp           | "webp"
  other          | "image"  // AVIF, BMP or ICO
}

// An XPM is a sound picture that browsers don't show.
pub type Picture = viewable(Format, List<u8>) | xpm

// Unpacks a gzipped SVG. Returns none for a file that's neither viewable nor an XPM.
pub fn picture_in(take file: List<u8>) -> Picture? {
  // Whatever one file holds, the run goes on to the others.
  claim never panics

  if file.starts_with("/* XPM */") { return :xpm }
  if file is [0x1f, 0x8b, ..] {
    unpacked = gzip.decompress(file, max_output: max_unpacked_bytes) catch _ { return none }
    return if format_of(unpacked) == :svg { :viewable(:svg, unpacked) } else { none }
  }

  :viewable(try format_of(file), file)
}

// Returns none for a file that isn't a sound picture, as far as README.md says that's checked.
fn format_of(bytes: [u8]) -> Format? {
  if binary_format_of(bytes) is some(format) { return format }
  if svg.is_sound(bytes) { :svg } else { none }
}

fn binary_format_of(bytes: [u8]) -> Format? {
  // Text can spell a header, as "GIF89a is a format" does. Every real file has a zero in it.
  if not bytes.has(0) { return none }

  if is_whole_png(bytes) { return :png }
  if headers.is_jpeg(bytes) { return :jpeg }
  if headers.is_gif(bytes) { return :gif }
  if headers.is_webp(bytes) { return :webp }
  if headers.is_avif(bytes) or headers.is_bmp(bytes) or headers.is_ico(bytes) { return :other }
  none
}

// Each chunk has its contents' size, its kind, its contents and a checksum. It goes by the sizes,
// since the contents may spell "IEND" too.
fn is_whole_png(bytes: [u8]) -> Bool {
  var rest = bytes.strip_prefix(png_signature) else return false
  var has_header = false, has_pixels = false
  while rest.be32(0) is some(size) and Int(size) <= rest.size - 12 {
    match rest[4..8] {
      ['I', 'H', 'D', 'R'] => has_header = true
      ['I', 'D', 'A', 'T'] => has_pixels = true
      ['I', 'E', 'N', 'D'] => return has_header and has_pixels
      else => {}
    }

    rest = rest[12 + Int(size)..]
  }

  false
}
