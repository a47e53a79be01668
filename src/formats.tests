import ./samples { hex, namespace, shortest_bitmaps }

fn format_in(file: [u8]) -> Format? {
  :viewable(format, _) = try picture_in(copy file) else return none
  format
}

// ## Formats other than SVG

test "a whole PNG or header is a picture, whatever follows it" (rest: List<u8>) {
  for (format, file) in shortest_bitmaps { expect format_in(file + rest) == format }
}

test "a PNG or a header that's cut short anywhere isn't a picture" {
  (_, file) = each(shortest_bitmaps)
  for size in 0..file.size { expect format_in(file[..size]) is none }
}

test "a PNG that lacks its header or its pixels isn't a picture" {
  expect format_in(samples.png("").replace(each("IHDR", "IDAT"), "note")) is none
}

type Printable = u8 where it >= ' '

test "plain text isn't a picture, however much it looks like a header" (
  filler: Printable,
  words: List<Printable>,
) {
  for (_, file) in shortest_bitmaps {
    start = file.map(byte => if byte < ' ' { u8(filler) } else { byte })
    expect format_in(start + words.map(byte => u8(byte)) + List.filled(20_000, u8(filler))) is none
  }
}

test "a file of a kindred format isn't a picture" {
  expect format_in(concat([hex("00000018"), "ftypheic", hex("00000000"), "mif1heic"])) is none
  expect format_in(concat([hex("52494646 24000000"), "WAVEfmt ", [0; 24]])) is none
  expect format_in([0, 0, 1] + List.filled(100, u8(0))) is none
}

// ## SVG

// Words that would matter if they were markup, or began a file of another format.
table Phrase        | text: Text {
  nothing           | ""
  avif_brand        | "ftypavif"
  html_tag          | "<html>"
  html_doctype      | "<!doctype html>"
  start_tag         | "<g>"
  root_end_tag      | "</svg>"
  whole_svg         | "<svg xmlns='{namespace}'/>"
  undeclared_prefix | "<c:use/>"
  declaration       | "<?xml version='1.0'"
  entity            | "<!ENTITY ns 'other'>"
  doctype_end       | "]> it's"
  not_ascii         | "Zoë \u{3c3c} \u{1f3a8}"
}

type Remark = comment(Phrase) | instruction(Phrase) | space
type Prefix = a | b | xml
data Tag { prefix: Prefix?, attribute: Prefix?, declares: Prefix?, title: Phrase }
type Part = open(Tag) | close | empty(Tag) | remark(Remark) | text(Phrase) | cdata(Phrase)
type Naming = default | prefixed | entity | nested_entities | doctype_default
type Encoding = utf8 | utf8_marked | latin1 | utf16_le | utf16_be | utf16_unmarked
type Parts = List<Part> where it.size <= 12

// An SVG whose elements are closed in order. The root declares the prefix a, and b may be
// undeclared.
data Sketch { has_declaration: Bool, remark: Remark, naming: Naming, parts: Parts }

fn Remark.text(self) -> Text {
  match self {
    :comment(phrase) => "<!--{phrase.text}-->"
    :instruction(phrase) => "<?xml-stylesheet {phrase.text}?>"
    :space => "\r\n\t "
  }
}

fn escaped(phrase: Phrase) -> Text { phrase.text.replace("<", "&lt;") }

fn qualified(prefix: Prefix?, name: Str) -> Text {
  if prefix is some(known) { "{known.name}:{name}" } else { Text(name) }
}

fn Tag.text(self, name: Str) -> Text {
  declared = if @declares is some(:b) { "xmlns:b = 'urn:b'" } else { "" }
  "<{name} {qualified(@attribute, "id")}=\"{escaped(@title)}\"\n{declared}"
}

// Returns what comes between the declaration and the root, and the root's name and namespace.
fn Sketch.head(self) -> (Text, Text, Text) {
  (subset, root, attribute) = match @naming {
    :default => return (@remark.text(), "svg", "xmlns=\"{namespace}\"")
    :prefixed => return (@remark.text(), "s:svg", "xmlns='urn:other' xmlns:s='{namespace}'")
    :entity =>
      ("<!ENTITY % ns ''><!ENTITY ns '{namespace}'><!ENTITY ns ']>'>", "svg", "xmlns='&ns;'")
    :nested_entities => (
      "<!ENTITY ns '&w3;/2000/&#x73;'><!ENTITY w3 'http://www.w3.org'>",
      "svg",
      "xmlns='&ns;v&#103;'",
    )
    :doctype_default =>
      ("<!ATTLIST svg fit (x | y) #IMPLIED xmlns CDATA #FIXED '{namespace}'>", "svg", "")
  }

  ("<!DOCTYPE svg PUBLIC '-//W3C' \"[a>.dtd\" [{@remark.text()}{subset}] >", root, attribute)
}

// Returns the file in pieces, of which the root's start tag is the third and its end tag the last.
fn Sketch.pieces(self) -> List<Text> {
  (head, root, attribute) = @head()
  declaration = if @has_declaration { `<?xml version="1.0"?>` } else { "" }
  var pieces: List<Text> = [declaration, head, "<{root} xmlns:a='urn:a' {attribute}>"]
  var open: List<Text> = [root]
  for at, part in @parts {
    match part {
      :open(tag) => {
        open.push(qualified(tag.prefix, "g{at}"))
        pieces.push("{tag.text(open[open.size - 1])}>")
      }
      :close => if open.size > 1 { pieces.push("</{open.remove(open.size - 1)} >") }
      :empty(tag) => pieces.push("{tag.text(qualified(tag.prefix, "path"))}/>")
      :remark(remark) => pieces.push(remark.text())
      :text(phrase) => pieces.push(escaped(phrase))
      :cdata(phrase) => pieces.push("<![CDATA[{phrase.text}]]>")
    }
  }

  pieces + open.reversed().map(name => "</{name}>")
}

fn Sketch.declares_its_prefixes(self) -> Bool {
  var around = List<Tag>()
  for part in @parts {
    if part is :close { _ = around.pop() }
    (:open(tag) | :empty(tag)) = part else continue
    uses_b = tag.prefix == :b or tag.attribute == :b
    if uses_b and not (around + [tag]).any(each => each.declares == :b) { return false }
    if part is :open(_) { around.push(tag) }
  }

  true
}

fn encoded(text: Str, encoding: Encoding) -> List<u8> {
  match encoding {
    :utf8 => concat([text])
    :utf8_marked => concat(["\u{feff}", text])
    :latin1 => text.chars.map(c => u8.of(Int(c)) else '?')
    :utf16_le => samples.utf16_le("\u{feff}{text}")
    :utf16_be => samples.utf16_be("\u{feff}{text}")
    :utf16_unmarked => samples.utf16_be(text)
  }
}

test "an SVG that's in order is a picture just if it declares its prefixes, whatever its words" (
  sketch: Sketch,
  encoding: Encoding,
) {
  file = encoded(sketch.pieces().join("") + sketch.remark.text(), encoding)
  expected: Picture? = if sketch.declares_its_prefixes() { :viewable(:svg, file) } else { none }
  expect picture_in(file) == expected and picture_in(gzip.compress(file)) == expected
}

test "an SVG that's cut short anywhere isn't a picture" (sketch: Sketch, encoding: Encoding) {
  file = encoded(sketch.pieces().join(""), encoding)
  for size in 0..file.size { expect format_in(file[..size]) is none }
}

test "an SVG that has lost a tag, or has two end tags swapped, isn't a picture" (sketch: Sketch) {
  pieces = sketch.pieces()
  for at in 2..pieces.size {
    is_end = pieces[at].starts_with("</")
    is_start = pieces[at] is not ""
      and pieces[at].bytes is ['<', 'a'..='z', .., not_slash, '>']
      and not_slash != '/'
    if is_start or is_end {
      expect format_in((pieces[..at] + pieces[at + 1..]).join("")) is none
    }

    if is_end and pieces[at - 1].starts_with("</") {
      var swapped = copy pieces
      swapped.swap(at - 1, at)
      expect format_in(swapped.join("")) is none
    }
  }
}

test "an SVG has to be all of its file, with its namespace and any declaration first" (
  sketch: Sketch,
  encoding: Encoding,
) {
  pieces = sketch.pieces()
  (head, root) = (pieces[..2].join(""), pieces[2..].join(""))
  spoiled: List<Text> = [
    "{head}<body>{root}</body>",
    "{head}<html xmlns='{namespace}'>{root}</html>",
    "{head}Sign in {root}",
    "{head}{root} Sign in",
    "{head}{root}{root}",
    "{head}{root}".replace("2000", "1999"),
    "{sketch.remark.text()}<?xml version='1.0'?>{pieces[1]}{root}",
    "{head}{pieces[2]}<?xml version='1.0'?>{pieces[3..].join("")}",
  ]
  for text in spoiled { expect format_in(encoded(text, encoding)) is none }
}

test "a DOCTYPE can declare a prefix, and an empty namespace doesn't" {
  subset = "%outside; <!ATTLIST svg xmlns:l CDATA {each("#FIXED", "")} 'urn:l'>"
  expect format_in("<!DOCTYPE svg [{subset}]><svg xmlns='{namespace}'><a l:href=''/></svg>") == :svg
  expect format_in("<svg xmlns='{namespace}' xmlns:l=''><a l:href=''/></svg>") is none
}

test "entities that lead nowhere or never end name no namespace" {
  subset =
    each("", "<!ENTITY ns '&ns;'>", "<!ENTITY ns '{namespace}&ns;'>", "<!ENTITY ns '&#xd800;'>")
  expect format_in("<!DOCTYPE svg [{subset}]><svg xmlns='&ns;'/>") is none
}
