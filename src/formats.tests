import ./helpers { hex }

fn format_in(file: [u8]) -> Format? {
  :viewable(format, _) = try picture_in(copy file) else return none
  format
}

// ## Formats other than SVG

const jfif = "ffd8 ffe0 0010 4a46494600 0101 00 0001 0001 0000"
const riff = "52494646 4a000000 57454250"

// The least that each format needs: all of a PNG, and the header of any other.
const shortest: List<(Format, List<u8>)> = [
  (:png, helpers.png("IEND")),
  (:jpeg, hex("{jfif} ffc0 000b 08 0001 0001 01 011100")),
  (:jpeg, hex("{jfif} ffc4 0004 ffc0 ff ffc2 0011 08 0001 0001 03 012200 021101 031101")),
  (:jpeg, hex("{jfif} fffe 0003 61 6200 ffc1 000b 08 0001 0001 01 011100")),  // with stray bytes
  (:gif, concat(["GIF87a", hex("0100 0100 00 00 00")])),
  (:gif, concat(["GIF89a", hex("4141 4141 70 20 00")])),
  (:webp, hex("{riff} 56503820 16000000 300100 9d012a 0100 0100")),  // lossy
  (:webp, hex("{riff} 5650384c 0d000000 2f 00000010")),              // lossless
  (:webp, hex("{riff} 56503858 0a000000 10000000 000000 000000")),   // extended
  (:other, concat([hex("00000018"), "ftypavif", hex("00000000"), "mif1miaf"])),
  (:other, concat([hex("00000014"), "ftypavis", hex("00000000"), "msf1"])),
  (:other, concat([hex("00000018"), "ftypmif1", hex("00000000"), "mif1avif"])),
  (:other, concat(["BM", hex("1e000000 00000000 1a000000 0c000000 0100 0100 0100 1800")])),
  (:other, concat(["BM", hex("3a000000 00000000 36000000 28000000 {"01000000".repeat(9)}")])),
  (:other, hex("0000 0100 0200 {"1010 0000 0100 2000 68040000 26000000".repeat(2)}")),  // ICO
]

test "a whole PNG or header is a picture, whatever follows it" (rest: List<u8>) {
  for (format, file) in shortest { expect format_in(file + rest) == format }
}

test "a PNG or a header that's cut short anywhere isn't a picture" {
  (_, file) = each(shortest)
  for size in 0..file.size { expect format_in(file[..size]) is none }
}

test "a PNG that lacks its header or its pixels isn't a picture" {
  expect format_in(helpers.png("").replace(each("IHDR", "IDAT"), "note")) is none
}

type Printable = u8 where it >= ' '

test "plain text isn't a picture, however much it looks like a header" (
  filler: Printable,
  words: List<Printable>,
) {
  for (_, file) in shortest {
    start = file.map(byte => if byte < ' ' { u8(filler) } else { byte })
    expect format_in(start + words.map(byte => u8(byte)) + List.filled(20_000, u8(filler))) is none
  }
}

test "a file of a kindred format isn't a picture" {
  expect format_in(concat([hex("00000018"), "ftypheic", hex("00000000"), "mif1heic"])) is none
  expect format_in(concat([hex("52494646 24000000"), "WAVEfmt ", [0; 24]])) is none
  expect format_in([0, 0, 1] + List.filled(100, u8(0))) is none
}
