import codec
import crc
import ./drawings { Drawing, Form, IconSize, Variant }
import ./names { FilePath, Id, Name }
import ./themes { Index, Lineage, Theme }

// Makes a theme from words. "a>b" is an alias, "a" is a drawing of size 16 for both variants, and
// "a:32" or "a:32:dark" is another drawing. A drawing's file is its word.
pub fn theme(id: Str, words: Str) -> Theme {
  var index = Index { icons: Map() }
  for word in words.words() {
    if word.cut('>') is (name, some(target)) {
      index.aliases[Name(name)] = Name(target)
    } else {
      parts = word.split(':').list()
      size = IconSize(parts.get(1)?.to_int() else 16)
      variant = Variant.from_name(parts.get(2) else "")
      edit drawn = index.icons.get_or_insert(Name(parts[0]), [])
      drawn.push(Drawing { file: FilePath(word), size, variant })
    }
  }

  Theme { id: Id(id), index }
}

// Makes themes named t0, t1 and so on, each from words as `theme` does.
pub fn themes_of(contents: [Str]) -> List<Theme> {
  List.filled_by(contents.size, at => theme("t{at}", contents[at]))
}

// Makes a lineage in which each theme is the parent of the one before, and reads only the first
// `read_count` of them.
pub fn lineage_of(all: [Theme], read_count: Int = Int.max_value()) -> Lineage {
  var lineage = Lineage(all[0].id)
  for at, each in all.first_items(min(read_count, all.size)) {
    parents: List<Id> = if all.get(at + 1) is some(parent) { [parent.id] } else { [] }
    lineage.add(Index { ..each.index, parents })
  }

  lineage
}

const svg_start = `<svg xmlns="http://www.w3.org/2000/svg">`

// Makes a picture that holds a label, such as its path on the server.
pub fn picture(label: Str) -> Text { "{svg_start}{label}</svg>" }

pub fn label_of(contents: Str) -> Text? {
  Text(try (try contents.strip_prefix(svg_start)).strip_suffix("</svg>"))
}

pub fn hex(digits: Str) -> List<u8> {
  codec.from_hex(digits.replace(" ", "")) else panic("they're hex digits")
}

pub fn utf16_le(text: Str) -> List<u8> {
  text.to_utf16().flat_map(unit => concat([unit.le_bytes()]))
}

pub fn utf16_be(text: Str) -> List<u8> {
  text.to_utf16().flat_map(unit => concat([unit.be_bytes()]))
}

// Makes a PNG of one pixel, with the label as its title.
pub fn png(label: Str) -> List<u8> {
  hex("89504e470d0a1a0a")
    + png_chunk("IHDR", hex("00000001000000010800000000"))
    + png_chunk("tEXt", concat(["Title", [0], label]))
    + png_chunk("IDAT", hex("789c6360000000020001"))
    + png_chunk("IEND", [])
}

fn png_chunk(kind: Str, contents: [u8]) -> List<u8> {
  body = concat([kind, contents])
  concat([u32(contents.size).be_bytes(), body, crc.crc32(0, body).be_bytes()])
}

// A small world for generated tests, in which names often meet and shorten to each other.
pub table Word | text: Str {
  a            | "a"
  a_b          | "a-b"
  a_b_c        | "a-b-c"
  d            | "d"
  d_e          | "d-e"
}

pub type Depth = Int where 0 <= it <= 2
pub data SmallForm { is_large: Bool, variant: Variant }
pub type Fact = drawing(Depth, Word, is_large: Bool, Variant?) | alias(Depth, Word, Word)

pub fn SmallForm.form(self) -> Form {
  Form { size: if @is_large { 32 } else { 16 }, scale: 1, variant: @variant }
}

// Makes three themes from the facts.
pub fn themes_from(facts: [Fact]) -> List<Theme> {
  var contents: List<Text> = ["", "", ""]
  for fact in facts {
    match fact {
      :drawing(depth, word, is_large, variant) => {
        contents[depth].add(" {word.text}:{if is_large { 32 } else { 16 }}")
        if variant is some(only) { contents[depth].add(":{only.name}") }
      }
      :alias(depth, word, target) => contents[depth].add(" {word.text}>{target.text}")
    }
  }

  themes_of(contents.map(words => words[..]))
}
