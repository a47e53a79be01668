import ./drawings { Drawing, IconSize, Variant }
import ./names { FilePath, Id, Name }
import ./themes { Index, Lineage, Theme }

// Makes a theme from words. "a>b" is an alias, "a" is a drawing of size 16 for both variants, and
// "a:32" or "a:32:dark" is another drawing. A drawing's file is its word.
pub fn theme(id: Str, words: Str) -> Theme {
  var index = Index { icons: Map() }
  for word in words.words() {
    if word.cut('>') is (name, some(target)) {
      index.aliases[Name(name)] = Name(target)
    } else {
      parts = word.split(':').list()
      size = IconSize(parts.get(1)?.to_int() else 16)
      variant = Variant.from_name(parts.get(2) else "")
      edit drawn = index.icons.get_or_insert(Name(parts[0]), [])
      drawn.push(Drawing { file: FilePath(word), size, variant })
    }
  }

  Theme { id: Id(id), index }
}

// Makes themes named t0, t1 and so on, each from words as `theme` does.
pub fn themes_of(contents: [Str]) -> List<Theme> {
  List.filled_by(contents.size, at => theme("t{at}", contents[at]))
}
