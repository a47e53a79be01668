// Random themes and requests. They're small but crowded, so that aliases chain and loop, and
// drawings compete.
import random { Rng }
import ./coverage { Application }
import ./drawings { Drawing, Form, IconSize, Variant }
import ./helpers { Word }
import ./names { FilePath, Id, Name }
import ./plans { Goal }
import ./resolve { Request }
import ./themes { Index, Theme }

fn random_name(edit rng: Rng) -> Name { Name(Word.all[rng.below(Word.all.size)].text) }

fn random_form(edit rng: Rng) -> Form {
  Form {
    size: 16 * rng.between(1, 3),
    scale: if rng.chance(0.2) { 2 } else { 1 },
    variant: if rng.chance(0.5) { :dark } else { :light },
  }
}

pub fn random_request(edit rng: Rng) -> Request {
  Request { name: random_name(edit rng), form: random_form(edit rng) }
}

fn random_drawing(edit rng: Rng) -> Drawing {
  form = random_form(edit rng)
  Drawing {
    file: FilePath("{rng.below(9)}.svg"),
    size: form.size,
    scale: form.scale,
    max_size: if rng.chance(0.3) { IconSize.of(48) } else { none },
    variant: if rng.chance(0.5) { form.variant } else { none },
  }
}

fn random_index(edit rng: Rng) -> Index {
  var index = Index { icons: Map() }
  for _ in 0..rng.below(4) {
    name = random_name(edit rng)
    index.icons[name] = List.filled_by(rng.below(4), _ => random_drawing(edit rng))
  }

  for _ in 0..rng.below(4) {
    name = random_name(edit rng)
    index.aliases[name] = random_name(edit rng)
  }

  index
}

// Most of its names are both drawn and aliases, so they often differ between the variants.
pub fn crowded_index(edit rng: Rng, parents: [Id]) -> Index {
  var index = Index { parents: copy parents, icons: Map() }
  for word in Word.all {
    if rng.chance(0.8) { index.icons[Name(word.text)] = [random_drawing(edit rng)] }
    if rng.chance(0.8) { index.aliases[Name(word.text)] = random_name(edit rng) }
  }

  index
}

// They're named t0, t1 and so on, and have no parents.
pub fn random_themes(edit rng: Rng, count: Size) -> List<Theme> {
  List.filled_by(count, at => Theme { id: Id("t{at}"), index: random_index(edit rng) })
}

// The same, with parents. One may be repeated, be the theme's own descendant, or not exist.
pub fn random_family(edit rng: Rng, count: Size) -> List<Theme> {
  var all = random_themes(edit rng, count)
  for edit theme in all {
    theme.index.parents = List.filled_by(rng.between(0, 4), _ => Id("t{rng.below(count + 1)}"))
  }

  all
}

// All that the two servers hold. The artist's theme is t0, and the index of `silent` times out.
// The applications in `lost` are listed, but their own lists can't be read. Nor can the
// pictures in `spoiled`, in any theme.
pub data World {
  themes: List<Theme>,
  silent: Id?,
  apps: List<Application>,
  lost: List<Id> = [],
  spoiled: List<FilePath> = [],
}

pub fn random_world(edit rng: Rng) -> World {
  World {
    themes: random_family(edit rng, 5),
    silent: if rng.chance(0.5) { Id("t{rng.between(1, 4)}") } else { none },
    apps: List.filled_by(rng.between(1, 4), at => Application {
      id: Id("app{at}"),
      requests: List.filled_by(rng.below(4), _ => random_request(edit rng)),
    }),
  }
}

// Its applications share many icons, and aliases often differ between the variants.
pub fn busy_world(edit rng: Rng) -> World {
  var world = random_world(edit rng)
  crowded = rng.below(3)
  world.themes[crowded].index = crowded_index(edit rng, world.themes[crowded].index.parents)
  world.apps = List.filled_by(7, at => Application {
    id: Id("app{at}"),
    requests: List.filled_by(rng.between(1, 4), _ => random_request(edit rng)),
  })

  if rng.chance(0.3) { world.lost.push(world.apps.remove(rng.below(7)).id) }
  world
}

// Its report often has several entries in every section.
pub fn troubled_world(edit rng: Rng) -> World {
  var world = busy_world(edit rng)
  for _ in 0..rng.below(4) {
    world.lost.push(world.apps.remove(rng.below(world.apps.size)).id)
  }

  world.spoiled = List.filled_by(rng.below(9), at => FilePath("{at}.svg"))
  world
}

// It's for a `busy_world`.
pub fn random_goal(edit rng: Rng) -> Goal {
  Goal {
    max_icons: rng.between(1, 5),
    first: List.filled_by(rng.below(4), _ => "app{rng.below(7)}"),
  }
}

// Returns the same world, with a new order for everything but the lists of parents.
pub fn World.shuffled(self, edit rng: Rng) -> World {
  var world = copy self
  rng.shuffle(edit world.apps)
  for edit app in world.apps { rng.shuffle(edit app.requests) }
  for edit theme in world.themes {
    var icons = theme.index.icons.entry_list(), aliases = theme.index.aliases.entry_list()
    rng.shuffle(edit icons)
    rng.shuffle(edit aliases)
    for edit icon in icons { rng.shuffle(edit icon.value) }
    theme.index.icons = Map.of(icons, icon => (icon.key, icon.value))
    theme.index.aliases = Map.of(aliases, alias => (alias.key, alias.value))
  }

  world
}
