// Finds every alias loop in a list of themes, whether or not a request runs into it.
import ./aliases
import ./drawings { Variant }
import ./names { Name }
import ./themes { Theme }

// Each name is an alias of the next, and the last is an alias of the first.
pub type Loop = List<Name>

// Returns the loops of either variant, sorted. Each starts at its alphabetically first name.
pub fn find(lineage: [Theme]) -> List<Loop> {
  // Each loop is real, and no name is left out of its chain.
  claim every chain in result {
    is_loop(links(lineage, :light), chain) or is_loop(links(lineage, :dark), chain)
  }

  // No loop is missed.
  claim covers(result, links(lineage, :light)) and covers(result, links(lineage, :dark))

  light = loops_in(links(lineage, :light))
  dark = loops_in(links(lineage, :dark))
  var all = (light + dark).sorted()
  all.dedup()
  all
}

spec fn is_loop(targets: Map<Name, Name>, chain: [Name]) -> Bool {
  chain.size > 0 and leads_to(targets, chain, chain[0])
}

// Whether each name in `path` is an alias of the next, and the last is an alias of `end`.
spec fn leads_to(targets: Map<Name, Name>, path: [Name], end: Name) -> Bool {
  every i in 0..path.size {
    targets.get(path[i]) == if i + 1 < path.size { path[i + 1] } else { end }
  }
}

// Whether every name that starts a loop is in one of `found`, which is a loop of the same aliases.
spec fn covers(found: [Loop], targets: Map<Name, Name>) -> Bool {
  every chain: Loop {
    if is_loop(targets, chain) {
      any each in found { is_loop(targets, each) and each.has(chain[0]) }
    }
  }
}

// Returns the aliases that are in effect, which leaves out those that a nearer entry overrides.
fn links(lineage: [Theme], variant: Variant) -> Map<Name, Name> {
  claim every name: Name {
    match aliases.look_up(lineage, name, variant) {
      :alias(target) => result.get(name) == target
      :drawn(_) | :absent => not result.has(name)
    }
  }

  var found = Map<Name, Name>()
  for theme in lineage {
    invariant every name, target in found {
      aliases.look_up(lineage, name, variant) == :alias(target)
    }

    for name, _ in theme.index.aliases {
      if aliases.look_up(lineage, name, variant) is :alias(target) { found[name] = target }
    }
  }

  found
}

// No name is visited twice, so this takes linear time.
fn loops_in(targets: Map<Name, Name>) -> List<Loop> {
  claim every chain in result { is_loop(targets, chain) }
  claim covers(result, targets)

  var found = List<Loop>(), visited = Set<Name>()
  for start, _ in targets {
    invariant every name, _ in targets { _rest.has(name) or visited.has(name) }
    invariant every chain: Loop {
      if is_loop(targets, chain) and visited.has(chain[0]) { found.any(each => each.has(chain[0])) }
    }

    if explore(targets, start, edit visited) is some(chain) {
      first = chain.find_min_by(name => name[..]) else panic("a loop has a name")
      found.push(rotated(chain, first))
    }
  }

  found
}

// Follows aliases until they end or reach a visited name, and returns the loop if it closed one.
fn explore(targets: Map<Name, Name>, start: Name, edit visited: Set<Name>) -> Loop? {
  proved require is_closed(targets, visited)

  claim is_closed(targets, visited)
  claim every name: Name {
    if (old visited).has(name) { visited.has(name) }
  }

  claim if targets.has(start) { visited.has(start) }
  claim if result is some(closed) { is_loop(targets, closed) }
  claim every chain: Loop {
    if is_loop(targets, chain) and visited.has(chain[0]) and not (old visited).has(chain[0]) {
      result is some(closed) and closed.has(chain[0])
    }
  }

  var path = List<Name>(), name: Name = start
  while not visited.has(name) and targets.get(name) is some(target) {
    invariant leads_to(targets, path, name) and (path.first() else name) == start
    invariant every each: Name {
      visited.has(each) == ((old visited).has(each) or path.has(each))
    }

    invariant every i in 0..path.size { not (old visited).has(path[i]) }
    invariant every i in 0..path.size {
      every j in 0..i { path[j] != path[i] }
    }

    visited.add(name)
    path.push(name)
    name = target
  }

  prove every chain: Loop {
    every i in 0..path.size {
      if is_loop(targets, chain) and chain[0] == path[i] { path[..i + 1].has(name) }
    }
  } by {
    if is_loop(targets, chain) and chain[0] == path[i] and not path[..i + 1].has(name) {
      cannot_return(targets, old visited, path[i + 1..], name, chain, chain.size)
    }
  }

  copy path[try path.find(name)..]
}

// Whether no alias leads from a visited name to one that's still to be visited.
spec fn is_closed(targets: Map<Name, Name>, visited: Set<Name>) -> Bool {
  every name in visited {
    targets.get(name) is some(target) and (visited.has(target) or not targets.has(target))
  }
}

// A loop that enters `rest`, from which aliases only lead to `rest` and `visited`, stays in those.
proof fn cannot_return(
  targets: Map<Name, Name>,
  visited: Set<Name>,
  rest: [Name],
  end: Name,
  chain: [Name],
  steps: Int,
) {
  require is_closed(targets, visited), leads_to(targets, rest, end)
  require visited.has(end) or rest.has(end) or not targets.has(end)
  require is_loop(targets, chain), 1 <= steps <= chain.size
  require targets.get(chain[0]) == (rest.first() else end)

  spec reached = if steps < chain.size { chain[steps] } else { chain[0] }
  claim visited.has(reached) or rest.has(reached)

  if steps > 1 { cannot_return(targets, visited, rest, end, chain, steps - 1) }
}

fn rotated(chain: [Name], first: Size) -> Loop {
  require first < chain.size

  claim result.size == chain.size
  claim every i in 0..chain.size {
    result[i] == chain[if first + i < chain.size { first + i } else { first + i - chain.size }]
  }

  claim every name in chain { result.has(name) }

  chain[first..] + chain[..first]
}
