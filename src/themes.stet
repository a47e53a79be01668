// A theme's index, and the order in which a theme and its ancestors are searched.
import json { Json }
import ./drawings { Drawing, Variant }
import ./names { Id, Name }

// `icons` is required, so that other JSON, such as a proxy's error, isn't read as an empty theme.
pub data Index {
  parents: List<Id> = [],
  icons: Map<Name, List<Drawing>>,
  aliases: Map<Name, Name> = Map(),
}

pub Index is Json

pub data Theme { id: Id, index: Index }

// Whether the theme has a drawing of this name, in any size, that suits the variant.
pub fn Theme.draws(self, name: Name, variant: Variant) -> Bool {
  @index.icons.get(name) is some(drawn) and drawn.any(drawing => drawing.suits(variant))
}

// Whether `late` starts with all of `early`.
pub spec fn begins(early: [Theme], late: [Theme]) -> Bool {
  early.size <= late.size and every i in 0..early.size { identical(early[i], late[i]) }
}

// Whether the themes differ only in the order of their icons, their aliases and each icon's
// drawings.
pub spec fn are_alike(a: [Theme], b: [Theme]) -> Bool {
  a.size == b.size and every i in 0..a.size { is_alike(a[i], b[i]) }
}

pub spec fn is_alike(a: Theme, b: Theme) -> Bool {
  a.index.aliases == b.index.aliases and every name: Name {
    every drawing in drawings_of(a, name) { drawings_of(b, name).has(drawing) }
      and every drawing in drawings_of(b, name) { drawings_of(a, name).has(drawing) }
  }
}

pub spec fn drawings_of(theme: Theme, name: Name) -> [Drawing] {
  theme.index.icons.get(name) else []
}

pub proof fn draw_alike(a: Theme, b: Theme, name: Name, variant: Variant) {
  require is_alike(a, b)

  claim a.draws(name, variant) == b.draws(name, variant)
}

// The themes that have been read, in search order: the artist's, then its first parent with all of
// that one's ancestors, then its second parent, and so on. Each comes once.
//
// It grows only at the end, and only by an answer about `next`. So a theme that doesn't answer is
// never passed over, and no index can get ahead of another by arriving first.
pub type Lineage {
  pub readonly themes: List<Theme> = [],
  pub readonly absent: List<Id> = [],  // the parents that don't exist
  waiting: List<Id> = [],              // The last is the next to be searched.
  visited: Set<Id> = Set(),
}
  // A theme is visited once it's been read, or found not to exist.
  claim every id: Id {
    @visited.has(id) == (@themes.any(theme => theme.id == id) or @absent.has(id))
  }
  claim if @waiting.last() is some(id) { not @visited.has(id) }
  claim if @visited.is_empty() {
    @waiting.size == 1 and @themes.is_empty()
  } else {
    is_in_order(@waiting, @themes, @visited)
  }

// The search order, with no stack. The next theme is the first unvisited parent of the latest theme
// that has one.
spec fn next_parent(themes: [Theme], visited: Set<Id>) -> Id? {
  claim match result {
    some(id) => not visited.has(id) and any theme in themes { theme.index.parents.has(id) }
    none => every theme in themes {
      every id in theme.index.parents { visited.has(id) }
    }
  }

  latest = themes.last() else return none
  latest.index.parents.first_where(id => not visited.has(id))
    else next_parent(themes[..themes.size - 1], visited)
}

// Whether `waiting` gives the search order, now and after any more themes have been visited.
spec fn is_in_order(waiting: [Id], themes: [Theme], visited: Set<Id>) -> Bool {
  opaque
  every later: Set<Id> {
    if every id in visited { later.has(id) } {
      waiting.last_where(id => not later.has(id)) == next_parent(themes, later)
    }
  }
}

pub fn Lineage.new(take theme: Id) -> Lineage { Lineage { waiting: [theme] } }

// Returns the theme to read next, or none if they've all been read.
pub fn Lineage.next(self) -> Id? {
  claim if not @themes.is_empty() { result == next_parent(@themes, @visited) }

  // No theme is asked for twice.
  claim if result is some(id) {
    not @absent.has(id) and every theme in @themes { theme.id != id }
  }

  @waiting.last()
}

pub fn Lineage.is_complete(self) -> Bool {
  claim result == (@next() is none)

  // No parent is forgotten.
  claim if result {
    every theme in @themes {
      every parent in theme.index.parents {
        @absent.has(parent) or @themes.any(each => each.id == parent)
      }
    }
  }

  @waiting.is_empty()
}

// Takes the index of the theme that `next` names.
pub fn Lineage.add(edit self, take index: Index) {
  require not @is_complete()

  claim begins(old @themes, @themes) and @themes.size == (old @themes).size + 1
  claim (old self).next() == @themes[@themes.size - 1].id
  claim identical(@themes[@themes.size - 1].index, old index) and @absent == old @absent

  id = visit_next(edit @waiting, edit @visited)
  proof visited_can_go(old @waiting, @waiting, @themes, old @visited, @visited)
  proof parents_go_first(@waiting, @themes, @visited, Theme { id, index })
  @waiting.append(index.parents.reversed())
  @themes.push(Theme { id, index })
  spec stacked = @waiting
  drop_visited(edit @waiting, @visited)
  proof visited_can_go(stacked, @waiting, @themes, @visited, @visited)
}

// Goes on without the theme that `next` names. This is only for one that's known not to exist.
pub fn Lineage.skip_absent(edit self) {
  require not @is_complete()

  claim identical(@themes, old @themes)
  claim (old self).next() is some(skipped) and @absent == old @absent + [skipped]

  id = visit_next(edit @waiting, edit @visited)
  proof visited_can_go(old @waiting, @waiting, @themes, old @visited, @visited)
  @absent.push(id)
  drop_visited(edit @waiting, @visited)
}

fn visit_next(edit waiting: List<Id>, edit visited: Set<Id>) -> Id {
  id = waiting.pop() else panic("a theme is waiting")
  visited.add(id)
  id
}

fn drop_visited(edit waiting: List<Id>, visited: Set<Id>) {
  claim waiting.size <= (old waiting).size and waiting == (old waiting)[..waiting.size]
  claim every i in waiting.size..(old waiting).size { visited.has((old waiting)[i]) }
  claim if waiting.last() is some(id) { not visited.has(id) }

  while waiting.last() is some(id) and visited.has(id) { _ = waiting.pop() }
}

// The order is kept when more themes are visited, and visited ones are taken off the stack.
proof fn visited_can_go(stack: [Id], rest: [Id], themes: [Theme], visited: Set<Id>, more: Set<Id>) {
  require is_in_order(stack, themes, visited) or (themes.size == 0 and rest.size == 0)
  require rest.size <= stack.size and rest == stack[..rest.size]
  require every i in rest.size..stack.size { more.has(stack[i]) }
  require every id in visited { more.has(id) }

  claim is_in_order(rest, themes, more)
}

proof fn parents_go_first(waiting: [Id], themes: [Theme], visited: Set<Id>, theme: Theme) {
  require is_in_order(waiting, themes, visited)

  claim is_in_order(waiting + theme.index.parents.reversed(), themes + [theme], visited)

  prove every later: Set<Id> {
    (waiting + theme.index.parents.reversed()).last_where(id => not later.has(id))
      == (theme.index.parents.first_where(id => not later.has(id))
        else waiting.last_where(id => not later.has(id)))
  }
}
