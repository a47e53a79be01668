import ./helpers { hex }

fn format_in(file: [u8]) -> Format? {
  :viewable(format, _) = try picture_in(copy file) else return none
  format
}

// ## Formats other than SVG

const jfif = "ffd8 ffe0 0010 4a46494600 0101 00 0001 0001 0000"
const riff = "52494646 4a000000 57454250"

// The least that each format needs: all of a PNG, and the header of any other.
const shortest: List<(Format, List<u8>)> = [
  (:png, helpers.png("IEND")),
  (:jpeg, hex("{jfif} ffc0 000b 08 0001 0001 01 011100")),
  (:jpeg, hex("{jfif} ffc4 0004 ffc0 ff ffc2 0011 08 0001 0001 03 012200 021101 031101")),
  (:jpeg, hex("{jfif} fffe 0003 61 6200 ffc1 000b 08 0001 0001 01 011100")),  // with stray bytes
  (:gif, concat(["GIF87a", hex("0100 0100 00 00 00")])),
  (:gif, concat(["GIF89a", hex("4141 4141 70 20 00")])),
  (:webp, hex("{riff} 56503820 16000000 300100 9d012a 0100 0100")),  // lossy
  (:webp, hex("{riff} 5650384c 0d000000 2f 00000010")),              // lossless
  (:webp, hex("{riff} 56503858 0a000000 10000000 000000 000000")),   // extended
  (:other, concat([hex("00000018"), "ftypavif", hex("00000000"), "mif1miaf"])),
  (:other, concat([hex("00000014"), "ftypavis", hex("00000000"), "msf1"])),
  (:other, concat([hex("00000018"), "ftypmif1", hex("00000000"), "mif1avif"])),
  (:other, concat(["BM", hex("1e000000 00000000 1a000000 0c000000 0100 0100 0100 1800")])),
  (:other, concat(["BM", hex("3a000000 00000000 36000000 28000000 {"01000000".repeat(9)}")])),
  (:other, hex("0000 0100 0200 {"1010 0000 0100 2000 68040000 26000000".repeat(2)}")),  // ICO
]

test "a whole PNG or header is a picture, whatever follows it" (rest: List<u8>) {
  for (format, file) in shortest { expect format_in(file + rest) == format }
}

test "a PNG or a header that's cut short anywhere isn't a picture" {
  (_, file) = each(shortest)
  for size in 0..file.size { expect format_in(file[..size]) is none }
}

test "a PNG that lacks its header or its pixels isn't a picture" {
  expect format_in(helpers.png("").replace(each("IHDR", "IDAT"), "note")) is none
}

type Printable = u8 where it >= ' '

test "plain text isn't a picture, however much it looks like a header" (
  filler: Printable,
  words: List<Printable>,
) {
  for (_, file) in shortest {
    start = file.map(byte => if byte < ' ' { u8(filler) } else { byte })
    expect format_in(start + words.map(byte => u8(byte)) + List.filled(20_000, u8(filler))) is none
  }
}

test "a file of a kindred format isn't a picture" {
  expect format_in(concat([hex("00000018"), "ftypheic", hex("00000000"), "mif1heic"])) is none
  expect format_in(concat([hex("52494646 24000000"), "WAVEfmt ", [0; 24]])) is none
  expect format_in([0, 0, 1] + List.filled(100, u8(0))) is none
}

// ## SVG

const uri = "http://www.w3.org/2000/svg"

// Words that would matter if they were markup, or began a file of another format.
const phrases: List<Text> = [
  "",
  "ftypavif",
  "<html>",
  "<!doctype html>",
  "<g>",
  "</svg>",
  "<svg xmlns='{uri}'/>",
  "<c:use/>",
  "<?xml version='1.0'",
  "<!ENTITY ns 'other'>",
  "]> it's",
  "Zoë \u{3c3c} \u{1f3a8}",
]

type Phrase = Int where 0 <= it < 12
type Remark = comment(Phrase) | instruction(Phrase) | space
type Prefix = a | b | xml
data Tag { prefix: Prefix?, attribute: Prefix?, declares: Prefix?, title: Phrase }
type Part = open(Tag) | close | empty(Tag) | remark(Remark) | text(Phrase) | cdata(Phrase)
type Naming = default | prefixed | entity | nested_entities | doctype_default
type Encoding = utf8 | utf8_marked | latin1 | utf16_le | utf16_be | utf16_unmarked
type Parts = List<Part> where it.size <= 12

// An SVG whose elements are closed in order. The root declares the prefix a, and b may be
// undeclared.
data Sketch { has_declaration: Bool, remark: Remark, naming: Naming, parts: Parts }

fn Remark.text(self) -> Text {
  match self {
    :comment(phrase) => "<!--{phrases[phrase]}-->"
    :instruction(phrase) => "<?xml-stylesheet {phrases[phrase]}?>"
    :space => "\r\n\t "
  }
}

fn escaped(phrase: Phrase) -> Text { phrases[phrase].replace("<", "&lt;") }

fn qualified(prefix: Prefix?, name: Str) -> Text {
  if prefix is some(known) { "{known.name}:{name}" } else { Text(name) }
}

fn Tag.text(self, name: Str) -> Text {
  declared = if @declares is some(:b) { "xmlns:b = 'urn:b'" } else { "" }
  "<{name} {qualified(@attribute, "id")}=\"{escaped(@title)}\"\n{declared}"
}

// Returns what comes between the declaration and the root, and the root's name and namespace.
fn Sketch.head(self) -> (Text, Text, Text) {
  (subset, root, attribute) = match @naming {
    :default => return (@remark.text(), "svg", "xmlns=\"{uri}\"")
    :prefixed => return (@remark.text(), "s:svg", "xmlns='urn:other' xmlns:s='{uri}'")
    :entity => ("<!ENTITY % ns ''><!ENTITY ns '{uri}'><!ENTITY ns ']>'>", "svg", "xmlns='&ns;'")
    :nested_entities => (
      "<!ENTITY ns '&w3;/2000/&#x73;'><!ENTITY w3 'http://www.w3.org'>",
      "svg",
      "xmlns='&ns;v&#103;'",
    )
    :doctype_default =>
      ("<!ATTLIST svg fit (x | y) #IMPLIED xmlns CDATA #FIXED '{uri}'>", "svg", "")
  }

  ("<!DOCTYPE svg PUBLIC '-//W3C' \"[a>.dtd\" [{@remark.text()}{subset}] >", root, attribute)
}

// Returns the file in pieces, of which the root's start tag is the third and its end tag the last.
fn Sketch.pieces(self) -> List<Text> {
  (head, root, attribute) = @head()
  declaration = if @has_declaration { `<?xml version="1.0"?>` } else { "" }
  var pieces: List<Text> = [declaration, head, "<{root} xmlns:a='urn:a' {attribute}>"]
  var open: List<Text> = [root]
  for at, part in @parts {
    match part {
      :open(tag) => {
        open.push(qualified(tag.prefix, "g{at}"))
        pieces.push("{tag.text(open[open.size - 1])}>")
      }
      :close => if open.size > 1 { pieces.push("</{open.remove(open.size - 1)} >") }
      :empty(tag) => pieces.push("{tag.text(qualified(tag.prefix, "path"))}/>")
      :remark(remark) => pieces.push(remark.text())
      :text(phrase) => pieces.push(escaped(phrase))
      :cdata(phrase) => pieces.push("<![CDATA[{phrases[phrase]}]]>")
    }
  }

  pieces + open.reversed().map(name => "</{name}>")
}

fn Sketch.declares_its_prefixes(self) -> Bool {
  var around = List<Tag>()
  for part in @parts {
    if part is :close { _ = around.pop() }
    (:open(tag) | :empty(tag)) = part else continue
    uses_b = tag.prefix == :b or tag.attribute == :b
    if uses_b and not (around + [tag]).any(each => each.declares == :b) { return false }
    if part is :open(_) { around.push(tag) }
  }

  true
}

fn encoded(text: Str, encoding: Encoding) -> List<u8> {
  match encoding {
    :utf8 => concat([text])
    :utf8_marked => concat(["\u{feff}", text])
    :latin1 => text.chars.map(c => u8.of(Int(c)) else '?')
    :utf16_le => helpers.utf16_le("\u{feff}{text}")
    :utf16_be => helpers.utf16_be("\u{feff}{text}")
    :utf16_unmarked => helpers.utf16_be(text)
  }
}

test "an SVG that's in order is a picture just if it declares its prefixes, whatever its words" (
  sketch: Sketch,
  encoding: Encoding,
) {
  file = encoded(sketch.pieces().join("") + sketch.remark.text(), encoding)
  expected: Picture? = if sketch.declares_its_prefixes() { :viewable(:svg, file) } else { none }
  expect picture_in(file) == expected and picture_in(gzip.compress(file)) == expected
}

test "an SVG that's cut short anywhere isn't a picture" (sketch: Sketch, encoding: Encoding) {
  file = encoded(sketch.pieces().join(""), encoding)
  for size in 0..file.size { expect format_in(file[..size]) is none }
}

test "an SVG that has lost a tag, or has two end tags swapped, isn't a picture" (sketch: Sketch) {
  pieces = sketch.pieces()
  for at in 2..pieces.size {
    is_end = pieces[at].starts_with("</")
    is_start = pieces[at] is not ""
      and pieces[at].bytes is ['<', 'a'..='z', .., not_slash, '>']
      and not_slash != '/'
    if is_start or is_end {
      expect format_in((pieces[..at] + pieces[at + 1..]).join("")) is none
    }

    if is_end and pieces[at - 1].starts_with("</") {
      var swapped = copy pieces
      swapped.swap(at - 1, at)
      expect format_in(swapped.join("")) is none
    }
  }
}

test "an SVG has to be all of its file, with its namespace and any declaration first" (
  sketch: Sketch,
  encoding: Encoding,
) {
  pieces = sketch.pieces()
  (head, root) = (pieces[..2].join(""), pieces[2..].join(""))
  spoiled: List<Text> = [
    "{head}<body>{root}</body>",
    "{head}<html xmlns='{uri}'>{root}</html>",
    "{head}Sign in {root}",
    "{head}{root} Sign in",
    "{head}{root}{root}",
    "{head}{root}".replace("2000", "1999"),
    "{sketch.remark.text()}<?xml version='1.0'?>{pieces[1]}{root}",
    "{head}{pieces[2]}<?xml version='1.0'?>{pieces[3..].join("")}",
  ]
  for text in spoiled { expect format_in(encoded(text, encoding)) is none }
}

test "a DOCTYPE can declare a prefix, and an empty namespace doesn't" {
  subset = "%outside; <!ATTLIST svg xmlns:l CDATA {each("#FIXED", "")} 'urn:l'>"
  expect format_in("<!DOCTYPE svg [{subset}]><svg xmlns='{uri}'><a l:href=''/></svg>") == :svg
  expect format_in("<svg xmlns='{uri}' xmlns:l=''><a l:href=''/></svg>") is none
}

test "entities that lead nowhere or never end name no namespace" {
  subset = each("", "<!ENTITY ns '&ns;'>", "<!ENTITY ns '{uri}&ns;'>", "<!ENTITY ns '&#xd800;'>")
  expect format_in("<!DOCTYPE svg [{subset}]><svg xmlns='&ns;'/>") is none
}
