// Looks a name up in a list of themes, and follows its aliases.
import ./drawings { Variant }
import ./names { Name }
import ./themes { Theme }

// What the nearest theme that knows a name has for it. A theme is given by its position.
pub type Entry = drawn(theme: Size) | alias(target: Name) | absent

// Within one theme, a drawing beats an alias.
pub fn look_up(lineage: [Theme], name: Name, variant: Variant) -> Entry {
  for at, theme in lineage {
    if theme.draws(name, variant) { return :drawn(at) }
    if theme.index.aliases.get(name) is some(target) { return :alias(target) }
  }

  :absent
}

// A name and then each of the aliases' targets in turn, with none repeated. `end` is the last
// name's entry, so if it's an alias, it leads back to one of `names`.
pub data Trail { names: List<Name>, end: Entry }

pub fn Trail.last_name(self) -> Name { @names[@names.size - 1] }

pub fn follow(lineage: [Theme], name: Name, variant: Variant) -> Trail {
  var trail: List<Name> = [name], seen = Set<Name>()
  loop {
    last = trail[trail.size - 1]
    seen.add(last)
    end = look_up(lineage, last, variant)
    if end is :alias(target) and not seen.has(target) {
      trail.push(target)
    } else {
      return Trail { names: trail, end }
    }
  }
}
