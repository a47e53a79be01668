import ./drawings { Drawing, Form, IconSize, Variant }
import ./names { FilePath, Id, Name }
import ./themes { Index, Lineage, Theme }

// Makes a theme from words. "a>b" is an alias, "a" is a drawing of size 16 for both variants, and
// "a:32" or "a:32:dark" is another drawing. A drawing's file is its word.
pub fn theme(id: Str, words: Str) -> Theme {
  var index = Index { icons: Map() }
  for word in words.words() {
    if word.cut('>') is (name, some(target)) {
      index.aliases[Name(name)] = Name(target)
    } else {
      parts = word.split(':').list()
      size = IconSize(parts.get(1)?.to_int() else 16)
      variant = Variant.from_name(parts.get(2) else "")
      edit drawn = index.icons.get_or_insert(Name(parts[0]), [])
      drawn.push(Drawing { file: FilePath(word), size, variant })
    }
  }

  Theme { id: Id(id), index }
}

// Makes themes named t0, t1 and so on, each from words as `theme` does.
pub fn themes_of(contents: [Str]) -> List<Theme> {
  List.filled_by(contents.size, at => theme("t{at}", contents[at]))
}

// Makes a lineage in which each theme is the parent of the one before, and reads only the first
// `read_count` of them.
pub fn lineage_of(all: [Theme], read_count: Int = Int.max_value()) -> Lineage {
  var lineage = Lineage(all[0].id)
  for at, each in all.first_items(min(read_count, all.size)) {
    parents: List<Id> = if all.get(at + 1) is some(parent) { [parent.id] } else { [] }
    lineage.add(Index { ..each.index, parents })
  }

  lineage
}

// A small world for generated tests, in which names often meet and shorten to each other.
pub table Word | text: Str {
  a            | "a"
  a_b          | "a-b"
  a_b_c        | "a-b-c"
  d            | "d"
  d_e          | "d-e"
}

pub type Depth = Int where 0 <= it <= 2
pub data SmallForm { is_large: Bool, variant: Variant }
pub type Fact = drawing(Depth, Word, is_large: Bool, Variant?) | alias(Depth, Word, Word)

pub fn SmallForm.form(self) -> Form {
  Form { size: if @is_large { 32 } else { 16 }, scale: 1, variant: @variant }
}

// Makes three themes from the facts.
pub fn themes_from(facts: [Fact]) -> List<Theme> {
  var contents: List<Text> = ["", "", ""]
  for fact in facts {
    match fact {
      :drawing(depth, word, is_large, variant) => {
        contents[depth].add(" {word.text}:{if is_large { 32 } else { 16 }}")
        if variant is some(only) { contents[depth].add(":{only.name}") }
      }
      :alias(depth, word, target) => contents[depth].add(" {word.text}>{target.text}")
    }
  }

  themes_of(contents.map(words => words[..]))
}
