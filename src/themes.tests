import random
import ./model
import ./worlds

// Reads the whole lineage of the first theme. Each line has a theme and then its parents.
fn read_lineage(lines: [Str]) -> Lineage {
  families = lines.map(line => line.words().map(word => Id(word)))
  var lineage = Lineage(families[0][0])
  while lineage.next() is some(id) {
    if families.first_where(family => family[0] == id) is some(family) {
      lineage.add(Index { parents: copy family[1..], icons: Map() })
    } else {
      lineage.skip_absent()
    }
  }

  lineage
}

fn search_order(lines: [Str]) -> Text {
  read_lineage(lines).themes.map(theme => "{theme.id}").join(" ")
}

test "a parent's ancestors come before the next parent" {
  expect search_order(["a b c", "b d", "c", "d"]) == "a b d c"
}

test "a theme that's inherited twice, or from itself, is searched once" {
  expect search_order(["a b c d", "b d", "c d", "d"]) == "a b d c"
  expect search_order(["a a b b", "b a"]) == "a b"
}

test "a parent that doesn't exist is noted once, and the rest are searched" {
  lineage = read_lineage(["a gone b", "b gone"])
  expect lineage.themes.size == 2 and lineage.absent == ["gone"]
}

test "any family is searched in the order of a plain recursion" (seed: u32) {
  var rng = random.new(seed)
  for _ in 0..10 {
    all = worlds.random_family(edit rng, 6)
    var lineage = Lineage("t0")
    for id in model.search_order(all, "t0") {
      expect lineage.next() == id
      match all.first_where(theme => theme.id == id) {
        some(theme) => lineage.add(theme.index)
        none => lineage.skip_absent()
      }
    }

    expect lineage.next() is none
  }
}

test "an index has to list its icons, and each name once" {
  expect json.try_decode<Index>(`{"icons": {}, "author": "Ann"}`) is not none
  text = each(
    `{"error": "upstream timed out"}`,
    `{"icons": {"": []}}`,
    `{"icons": {}, "parents": [".."]}`,
    `{"icons": {"a": [], "a": [{"file": "a.svg", "size": 16}]}}`,
    `{"icons": {}, "aliases": {"a": "b", "a": "c"}}`,
  )
  expect json.try_decode<Index>(text) is none
}
