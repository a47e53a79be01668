// Sample pictures, for every test that needs one.
import codec
import crc
import ./formats { Format }

// ## SVG

// This is spelled out, and not taken from svg.stet, so that a slip there would show.
pub const namespace = "http://www.w3.org/2000/svg"

pub const start_tag = "<svg xmlns=\"{namespace}\">"
pub const empty_svg = "<svg xmlns=\"{namespace}\"/>"

// Makes an SVG that holds a label, such as its path on the server.
pub fn svg(label: Str) -> Text { "{start_tag}{label}</svg>" }

pub fn label_of(contents: Str) -> Text? {
  Text(try (try contents.strip_prefix(start_tag)).strip_suffix("</svg>"))
}

pub fn utf16_le(text: Str) -> List<u8> {
  text.to_utf16().flat_map(unit => concat([unit.le_bytes()]))
}

pub fn utf16_be(text: Str) -> List<u8> {
  text.to_utf16().flat_map(unit => concat([unit.be_bytes()]))
}

// ## The binary formats

pub fn hex(digits: Str) -> List<u8> {
  codec.from_hex(digits.replace(" ", "")) else panic("they're hex digits")
}

// Makes a PNG of one pixel, with the label as its title.
pub fn png(label: Str) -> List<u8> {
  hex("89504e470d0a1a0a")
    + png_chunk("IHDR", hex("00000001000000010800000000"))
    + png_chunk("tEXt", concat(["Title", [0], label]))
    + png_chunk("IDAT", hex("789c6360000000020001"))
    + png_chunk("IEND", [])
}

fn png_chunk(kind: Str, contents: [u8]) -> List<u8> {
  body = concat([kind, contents])
  concat([u32(contents.size).be_bytes(), body, crc.crc32(0, body).be_bytes()])
}

const jfif = "ffd8 ffe0 0010 4a46494600 0101 00 0001 0001 0000"
const riff = "52494646 4a000000 57454250"

// The least that each format needs: all of a PNG, and the header of any other.
pub const shortest_bitmaps: List<(Format, List<u8>)> = [
  (:png, png("IEND")),
  (:jpeg, hex("{jfif} ffc0 000b 08 0001 0001 01 011100")),
  (:jpeg, hex("{jfif} ffc4 0004 ffc0 ff ffc2 0011 08 0001 0001 03 012200 021101 031101")),
  (:jpeg, hex("{jfif} fffe 0003 61 6200 ffc1 000b 08 0001 0001 01 011100")),  // with stray bytes
  (:gif, concat(["GIF87a", hex("0100 0100 00 00 00")])),
  (:gif, concat(["GIF89a", hex("4141 4141 70 20 00")])),
  (:webp, hex("{riff} 56503820 16000000 300100 9d012a 0100 0100")),  // lossy
  (:webp, hex("{riff} 5650384c 0d000000 2f 00000010")),              // lossless
  (:webp, hex("{riff} 56503858 0a000000 10000000 000000 000000")),   // extended
  (:other, concat([hex("00000010"), "ftypavif", hex("00000000")])),
  (:other, concat([hex("00000018"), "ftypavif", hex("00000000"), "mif1miaf"])),
  (:other, concat([hex("00000014"), "ftypavis", hex("00000000"), "msf1"])),
  (:other, concat([hex("00000018"), "ftypmif1", hex("00000000"), "mif1avif"])),
  (:other, concat(["BM", hex("1e000000 00000000 1a000000 0c000000 0100 0100 0100 1800")])),
  (:other, concat(["BM", hex("3a000000 00000000 36000000 28000000 {"01000000".repeat(9)}")])),
  (:other, hex("0000 0100 0100 1010 0000 0100 2000 68040000 16000000")),  // ICO
  (:other, hex("0000 0100 0200 {"1010 0000 0100 2000 68040000 26000000".repeat(2)}")),
]
