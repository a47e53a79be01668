// Says whether a file is a sound picture in one of the binary formats. A PNG has to be whole, and
// each of the others needs only its whole header.

const png_signature: [u8; 8] = [0x89, 'P', 'N', 'G', '\r', '\n', 0x1a, '\n']

// Each chunk has its contents' size, its kind, its contents and a checksum. It goes by the sizes,
// since the contents may spell "IEND" too.
pub fn is_png(file: [u8]) -> Bool {
  var rest = file.strip_prefix(png_signature) else return false
  var has_header = false, has_pixels = false
  while rest.be32(0) is some(size) and Int(size) <= rest.size - 12 {
    match rest[4..8] {
      ['I', 'H', 'D', 'R'] => has_header = true
      ['I', 'D', 'A', 'T'] => has_pixels = true
      ['I', 'E', 'N', 'D'] => return has_header and has_pixels
      else => {}
    }

    rest = rest[12 + Int(size)..]
  }

  false
}

pub fn is_jpeg(file: [u8]) -> Bool {
  if file is not [0xff, 0xd8, 0xff, ..] { return false }

  // The header ends with the segment that gives the picture's size. Browsers pass over stray bytes
  // between segments.
  var rest = file[2..]
  while rest is [first, marker, ..] {
    if first != 0xff or marker is 0x00 | 0x01 | 0xd0..=0xd8 | 0xff {
      rest = rest[1..]
      continue
    }

    size = Int(rest.be16(2) else return false)
    if size > rest.size - 2 { return false }
    if marker is 0xc0..=0xcf and marker is not 0xc4 | 0xc8 | 0xcc { return size >= 11 }
    rest = rest[2 + size..]
  }

  false
}

pub fn is_gif(file: [u8]) -> Bool {
  file is ['G', 'I', 'F', '8', '7' | '9', 'a', ..] and file.size >= 13
}

pub fn is_webp(file: [u8]) -> Bool {
  if not file.starts_with("RIFF") or not has_at(file, 8, "WEBPVP8") { return false }
  match file.get(15) {
    some('L') => file.size >= 25
    some(' ' | 'X') => file.size >= 30
    else => false
  }
}

// Its first box lists the brands of file that it can be read as.
pub fn is_avif(file: [u8]) -> Bool {
  size = Int(file.be32(0) else return false)
  has_at(file, 4, "ftyp")
    and 16 <= size <= file.size
    and file[8..size].chunks(4).any(brand => brand is ['a', 'v', 'i', 'f' | 's'])
}

// A header of 14 bytes comes before one whose size depends on its version.
pub fn is_bmp(file: [u8]) -> Bool {
  size = Int(file.le32(14) else return false)
  file.starts_with("BM") and 12 <= size <= 124 and size <= file.size - 14
}

// The header has an entry for each of its pictures.
pub fn is_ico(file: [u8]) -> Bool {
  count = Int(file.le16(4) else return false)
  file is [0, 0, 1, 0, ..] and count > 0 and file.size >= 6 + 16 * count
}

fn has_at(file: [u8], at: Size, word: Str) -> Bool {
  at <= file.size and file[at..].starts_with(word)
}
