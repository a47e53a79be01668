// Finds every alias loop in a list of themes, whether or not a request runs into it.
import ./aliases
import ./drawings { Variant }
import ./names { Name }
import ./themes { Theme }

// Each name is an alias of the next, and the last is an alias of the first.
pub type Loop = List<Name>

// Returns the loops of either variant, sorted. Each starts at its alphabetically first name.
pub fn find(lineage: [Theme]) -> List<Loop> {
  light = loops_in(links(lineage, :light))
  dark = loops_in(links(lineage, :dark))
  Set.of(light + dark).keys().sorted()
}

// Returns the aliases that are in effect, which leaves out those that a nearer entry overrides.
fn links(lineage: [Theme], variant: Variant) -> Map<Name, Name> {
  var found = Map<Name, Name>()
  for theme in lineage {
    for name, _ in theme.index.aliases {
      if aliases.look_up(lineage, name, variant) is :alias(target) { found[name] = target }
    }
  }

  found
}

// No name is visited twice, so this takes linear time.
fn loops_in(targets: Map<Name, Name>) -> List<Loop> {
  var found = List<Loop>(), visited = Set<Name>()
  for start, _ in targets {
    if explore(targets, start, edit visited) is some(chain) { found.push(from_first_name(chain)) }
  }

  found
}

// Follows aliases until they end or reach a visited name, and returns the loop if it closed one.
fn explore(targets: Map<Name, Name>, start: Name, edit visited: Set<Name>) -> Loop? {
  var path = List<Name>(), name: Name = start
  while not visited.has(name) {
    target = targets.get(name) else return none
    visited.add(name)
    path.push(name)
    name = target
  }

  copy path[try path.find(name)..]
}

fn from_first_name(chain: [Name]) -> Loop {
  first = chain.find_min_by(name => name[..]) else panic("a loop has a name")
  chain[first..] + chain[..first]
}
