// Each application is the icons that it needs. A round is written as "a b: 0 2".
fn picked(apps: [Str], max_icons: Int, first: [Int] = []) -> List<Text> {
  needs = apps.map(words => Set.of(words.words().map(word => Name(word))))
  pick(needs, max_icons, first).rounds.map(round => {
    names = round.names.sorted().map(name => "{name}").join(" ")
    "{names}: {round.completed.sorted().map(app => "{app}").join(" ")}"
  })
}

test "the application that lacks the fewest icons goes next, and a tie goes to the earlier" {
  expect picked(["a b", "c", "d"], 9) == ["c: 1", "d: 2", "a b: 0"]
}

test "an icon that's been picked counts for every application" {
  expect picked(["x y", "a b c", "a b", "a"], 4) == ["a: 3", "b: 2", "c: 1"]
  expect picked(["a b", "b a", "a b c"], 2) == ["a b: 0 1"]
}

test "an application's icons are added only if they all fit" {
  expect picked(["a b c"], 2).is_empty()
  expect picked(["a b c"], 3) == ["a b c: 0"]
  expect picked([], 1).is_empty()
}

test "those that are asked for go first, in the order given, and may complete others" {
  expect picked(["a", "b c", "d e", "e"], 9, [2, 1]) == ["d e: 2 3", "b c: 1", "a: 0"]
}

test "one that's asked for is passed over if it doesn't fit or needs nothing more" {
  expect picked(["a", "b c d", "e f", "f"], 2, [1, 2, 3, 2]) == ["e f: 2 3"]
}
