import ./coverage { Application }
import ./drawings { Drawing }
import ./helpers { Depth, Fact, SmallForm, Word, lineage_of, themes_from, themes_of }
import ./themes { Theme }

// Each application is its id and then the names that it requests.
fn ranked(contents: [Str], apps: [Str], read_count: Int = 9) -> List<Text> {
  lineage = lineage_of(themes_of(contents), read_count)
  form = Form { size: 16, scale: 1, variant: :light }
  covered = apps.map(line => {
    words = line.words().list()
    requests = words[1..].map(word => Request { name: Name(word), form })
    coverage.of(Application { id: Id(words[0]), requests }, lineage)
  })

  rank(covered, lineage).map(each => "{each.icon.name} {each.completes.size}/{each.helps.size}")
}

test "completing an application counts for more than being common" {
  apps = ["one ok z", "two b c", "three b a", "four b c c", "done ok", "empty"]
  expect ranked(["ok", "b z"], apps) == ["z 1/1", "b 0/3", "c 0/2", "a 0/1"]
}

test "a generic icon and one of the wrong size both need drawing" {
  expect ranked(["a b:32"], ["one a-x", "two b"]) == ["a-x 1/1", "b 1/1"]
}

test "names whose aliases meet, even in a loop, are one drawing" {
  expect ranked(["a>c", "b>c c"], ["one a b", "two c"]) == ["c 2/2"]
  expect ranked(["a>y y>x x>y"], ["one a x", "two y"]) == ["x 2/2"]
}

test "an unknown icon isn't listed, and keeps its application from counting as completed" {
  expect ranked(["a:32", "b"], ["one a b", "two a"], read_count: 1) == ["a 1/2"]
}

fn complete_ids(apps: [Application], all: [Theme]) -> List<Id> {
  apps.filter(app => coverage.of(app, lineage_of(all)).is_complete()).map(app => app.id)
}

fn draw(edit all: List<Theme>, suggestion: Suggestion) {
  edit drawn = all[0].index.icons.get_or_insert(suggestion.icon.name, [])
  for form in suggestion.icon.forms {
    drawn.push(Drawing { file: "new", size: form.size, scale: form.scale, variant: form.variant })
  }
}

test "drawing an icon completes just the applications that the list names" (
  facts: List<Fact>,
  wishes: List<(Depth, Word, SmallForm)>,
) {
  all = themes_from(facts)
  var apps = List.filled_by(3, at => Application { id: Id("app{at}"), requests: [] })
  for (at, word, small) in wishes {
    apps[at].requests.push(Request { name: Name(word.text), form: small.form() })
  }

  lineage = lineage_of(all)
  before = complete_ids(apps, all)
  var with_all = copy all
  for suggestion in rank(apps.map(app => coverage.of(app, lineage)), lineage) {
    var with_one = copy all
    draw(edit with_one, suggestion)
    draw(edit with_all, suggestion)
    expect complete_ids(apps, with_one).sorted() == (before + suggestion.completes).sorted()
  }

  expect complete_ids(apps, with_all).size == apps.size
}
