// Looks a name up in a list of themes, and follows its aliases.
import ./drawings { Variant }
import ./names { Name }
import ./themes { Theme }

// What the nearest theme that knows a name has for it. A theme is given by its position.
pub type Entry = drawn(theme: Size) | alias(target: Name) | absent

spec fn knows(theme: Theme, name: Name, variant: Variant) -> Bool {
  theme.draws(name, variant) or theme.index.aliases.has(name)
}

// Within one theme, a drawing beats an alias.
pub fn look_up(lineage: [Theme], name: Name, variant: Variant) -> Entry {
  claim match lineage.find_where(theme => knows(theme, name, variant)) {
    some(at) if lineage[at].draws(name, variant) => result is :drawn(theme) and theme == at
    some(at) => result is :alias(target) and lineage[at].index.aliases.get(name) == target
    none => result is :absent
  }

  for at, theme in lineage {
    if theme.draws(name, variant) { return :drawn(at) }
    if theme.index.aliases.get(name) is some(target) { return :alias(target) }
  }

  :absent
}

// A name and then each of the aliases' targets in turn, with none repeated. `end` is the last
// name's entry, so if it's an alias, it leads back to one of `names`.
pub data Trail { names: List<Name>, end: Entry }

pub fn Trail.last_name(self) -> Name { @names[@names.size - 1] }

pub fn follow(lineage: [Theme], name: Name, variant: Variant) -> Trail {
  claim is_path(lineage, name, variant, result.names)
  claim result.end == look_up(lineage, result.last_name(), variant)
  claim if result.end is :alias(target) { result.names.has(target) }

  var trail: List<Name> = [name], seen = Set<Name>()
  loop {
    invariant is_path(lineage, name, variant, trail)
    invariant every each: Name { seen.has(each) == trail[..trail.size - 1].has(each) }

    last = trail[trail.size - 1]
    seen.add(last)
    end = look_up(lineage, last, variant)
    if end is :alias(target) and not seen.has(target) {
      trail.push(target)
    } else {
      return Trail { names: trail, end }
    }
  }
}

// Whether this is a whole trail, as `follow` returns.
pub spec fn is_trail(lineage: [Theme], name: Name, variant: Variant, trail: Trail) -> Bool {
  is_path(lineage, name, variant, trail.names)
    and trail.end == look_up(lineage, trail.last_name(), variant)
    and if trail.end is :alias(target) { trail.names.has(target) }
}

// Whether `path` starts at `name`, goes from each alias to its target, and repeats no name.
pub spec fn is_path(lineage: [Theme], name: Name, variant: Variant, path: [Name]) -> Bool {
  path.size > 0
    and path[0] == name
    and every i in 1..path.size { look_up(lineage, path[i - 1], variant) == :alias(path[i]) }
    and every i in 0..path.size {
      every j in 0..i { path[j] != path[i] }
    }
}

// Later themes can only extend a trail that had come to a dead end.
pub proof fn trail_is_kept(early: [Theme], late: [Theme], name: Name, variant: Variant) {
  require themes.begins(early, late)

  claim if follow(early, name, variant).end is not :absent {
    follow(late, name, variant) == follow(early, name, variant)
  }

  a = follow(early, name, variant)
  b = follow(late, name, variant)
  prove every i in 0..a.names.size {
    if look_up(early, a.names[i], variant) is not :absent {
      look_up(late, a.names[i], variant) == look_up(early, a.names[i], variant)
    }
  } by {
    entry_is_kept(early, late, a.names[i], variant)
  }

  prove is_path(late, name, variant, a.names)
  paths_agree(late, name, variant, a.names, b.names, min(a.names.size, b.names.size))
}

proof fn entry_is_kept(early: [Theme], late: [Theme], name: Name, variant: Variant) {
  require themes.begins(early, late)

  claim look_up(early, name, variant) is :absent
    or look_up(late, name, variant) == look_up(early, name, variant)
}

pub proof fn trail_ignores_order(a: [Theme], b: [Theme], name: Name, variant: Variant) {
  require themes.are_alike(a, b)

  claim follow(a, name, variant) == follow(b, name, variant)

  prove every each: Name { look_up(a, each, variant) == look_up(b, each, variant) } by {
    entry_ignores_order(a, b, each, variant)
  }

  (in_a, in_b) = (follow(a, name, variant).names, follow(b, name, variant).names)
  paths_agree(b, name, variant, in_a, in_b, min(in_a.size, in_b.size))
}

proof fn entry_ignores_order(a: [Theme], b: [Theme], name: Name, variant: Variant) {
  require themes.are_alike(a, b)

  claim look_up(a, name, variant) == look_up(b, name, variant)

  prove every i in 0..a.size { a[i].draws(name, variant) == b[i].draws(name, variant) }

  prove every i in 0..a.size { a[i].index.aliases.get(name) == b[i].index.aliases.get(name) }
}

// Whether each name is an alias of the next, and the last is an alias of the first.
pub spec fn is_ring(lineage: [Theme], variant: Variant, ring: [Name]) -> Bool {
  ring.size > 0
    and is_path(lineage, ring[0], variant, ring)
    and look_up(lineage, ring[ring.size - 1], variant) == :alias(ring[0])
}

// Whether the name isn't an alias, or is the alphabetically first of a loop.
pub spec fn is_end(lineage: [Theme], name: Name, variant: Variant) -> Bool {
  opaque
  look_up(lineage, name, variant) is not :alias(_) or any ring: List<Name> {
    is_ring(lineage, variant, ring) and ring.has(name) and every each in ring { name <= each }
  }
}

pub proof fn first_is_end(lineage: [Theme], variant: Variant, ring: List<Name>, first: Name) {
  require is_ring(lineage, variant, ring), ring.has(first), every name in ring { first <= name }

  claim is_end(lineage, first, variant)
}

// A path that goes on past an end never meets another.
pub proof fn has_one_end(lineage: [Theme], name: Name, variant: Variant, path: [Name], at: Int) {
  require is_path(lineage, name, variant, path), 0 <= at < path.size - 1
  require is_end(lineage, path[path.size - 1], variant)

  claim not is_end(lineage, path[at], variant)

  (early, last) = (path[at], path[path.size - 1])
  prove look_up(lineage, early, variant) == :alias(path[at + 1])
  prove every ring: List<Name> {
    if is_ring(lineage, variant, ring) and ring.has(early) { ring.has(last) and last <= early }
  } by {
    stays_in_ring(lineage, variant, ring, path, at, path.size - 1)
    ring_goes_on(lineage, variant, ring, last)
    prove every other: List<Name> {
      if is_ring(lineage, variant, other) and other.has(last) { other.has(early) }
    } by {
      rings_agree(lineage, variant, ring, other, last, early)
    }
  }
}

proof fn ring_goes_on(lineage: [Theme], variant: Variant, ring: [Name], name: Name) {
  require is_ring(lineage, variant, ring), ring.has(name)

  claim look_up(lineage, name, variant) is :alias(target) and ring.has(target)
}

proof fn stays_in_ring(
  lineage: [Theme],
  variant: Variant,
  ring: [Name],
  path: [Name],
  from: Int,
  to: Int,
) {
  require 0 <= from <= to < path.size, is_path(lineage, path[0], variant, path)
  require is_ring(lineage, variant, ring), ring.has(path[from])
  decreases to - from

  claim ring.has(path[to])

  if from < to { stays_in_ring(lineage, variant, ring, path, from, to - 1) }
}

// Two rings that share one name share them all.
proof fn rings_agree(
  lineage: [Theme],
  variant: Variant,
  a: [Name],
  b: [Name],
  common: Name,
  name: Name,
) {
  require is_ring(lineage, variant, a), is_ring(lineage, variant, b)
  require a.has(common), b.has(common), a.has(name)

  claim b.has(name)

  if a.find(common) is some(from) and a.find(name) is some(to) {
    stays_in_ring(lineage, variant, b, a, from, a.size - 1)
    stays_in_ring(lineage, variant, b, a, 0, to)
  }
}

pub proof fn paths_agree(
  lineage: [Theme],
  name: Name,
  variant: Variant,
  a: [Name],
  b: [Name],
  n: Int,
) {
  require is_path(lineage, name, variant, a), is_path(lineage, name, variant, b)
  require 1 <= n <= min(a.size, b.size)

  claim every i in 0..n { a[i] == b[i] }

  if n > 1 { paths_agree(lineage, name, variant, a, b, n - 1) }
}
