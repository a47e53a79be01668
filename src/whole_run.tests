// These tests take random worlds from the servers' files to the report and the page. Many of them
// stop before the last parent, because it isn't needed or doesn't answer.
import json
import random { Rng }
import web
import ./coverage { Application, Coverage }
import ./drawings { Drawing, Form, Variant }
import ./excerpts { EntryLimit }
import ./fetch { Server }
import ./helpers
import ./model
import ./names { Id, Name }
import ./outline
import ./page
import ./pictures
import ./plans { Goal }
import ./reading { files_in, more_item, page_section, section, tiles_in, words_in }
import ./report
import ./resolve { Request }
import ./samples
import ./survey { Survey }
import ./worlds { World }

fn for_some_worlds(seed: u32, check: fn(World, edit Rng)) {
  var rng = random.new(seed)
  for _ in 0..5 {
    world = worlds.random_world(edit rng)
    check(world, edit rng)
  }
}

// `asked` has the themes whose indexes were asked for, without the retries.
data Run { found: Survey, asked: List<Text>, text: Text, html: Text }

fn run(world: World, goal: Goal? = none, top: EntryLimit? = none) -> Run {
  var http = web.FakeHttp { by_url: replies_of(world) }
  (apps, themes) = (Server("https://apps.example", 1s), Server("https://themes.example", 1s))
  found = with Http = edit http { survey.run(apps, themes, "t0", goal) }
  var asked = http.sent.filter_map(sent => {
    Text(try (try sent.url.strip_prefix("https://themes.example/")).strip_suffix("/index.json"))
  })

  asked.dedup()
  shown = with Http = edit http { pictures.download(themes, found) }
  sections = outline.of(found, shown, top)
  text = report.text(sections)
  Run { asked, text, html: page.render(sections, found, shown).text(), found }
}

// A picture is labeled with its path on the server.
fn replies_of(world: World) -> Map<Text, web.SendResult> {
  var replies = Map<Text, web.SendResult>()
  ids = json.encode(world.apps.map(app => app.id) + world.lost)
  replies["https://apps.example/index.json"] = web.reply(200, "\{\"applications\": {ids}}")
  for app in world.apps {
    icons = app.requests.map(request => as_json(request)).join(", ")
    replies["https://apps.example/{app.id}/icons.json"] = web.reply(200, "\{\"icons\": [{icons}]}")
  }

  for theme in world.themes {
    reply = if world.silent == theme.id {
      :timed_out
    } else {
      web.reply(200, json.encode(theme.index))
    }

    replies["https://themes.example/{theme.id}/index.json"] = reply
    for drawing in theme.index.icons.values().flat_map(drawn => drawn) {
      if world.spoiled.has(drawing.file) { continue }
      path = "{theme.id}/{drawing.file}"
      replies["https://themes.example/{path}"] = web.reply(200, samples.svg(path))
    }
  }

  replies
}

fn as_json(request: Request) -> Text {
  form = request.form
  """
    \{"name": "{request.name}", "size": {form.size}, "scale": {form.scale},
     "variant": "{form.variant.name}"}
    """
}

test "the order of icons, aliases, drawings, applications and requests changes nothing" (
  seed: u32,
) {
  for_some_worlds(seed, (world, edit rng) => {
    (first, second) = (run(world), run(world.shuffled(edit rng)))
    expect second.asked == first.asked
    expect second.text == first.text
    expect second.html == first.html
  })
}

test "it fetches just the parents that could change an answer, in their order" (seed: u32) {
  for_some_worlds(seed, (world, edit _rng) => {
    (done, expected) = (run(world), model.search(world))
    expect done.asked == expected.asked.map(id => "{id}")

    has_timed_out = world.silent is some(id) and expected.asked.has(id)
    expect (section(done.text, "Incomplete") != "") == has_timed_out
    expect done.html.contains("<em>unknown") == has_timed_out
  })
}

test "each request gets the model's answer, and the page shows that picture" (seed: u32) {
  for_some_worlds(seed, (world, edit _rng) => {
    (done, expected) = (run(world), model.search(world))
    var tiles = tiles_in(done.html).reversed()
    expect done.found.apps.size == world.apps.size
    for at, app in done.found.apps {
      expect Set.of(app.answers.map(answer => answer.request)) == Set.of(world.apps[at].requests)
      for answer in app.answers {
        outcome = expected.outcome(answer.request)
        expect answer.outcome == outcome

        tile = tiles.pop() else panic("an answer has no tile")
        expect tile.contains("<b>{answer.request.name}</b>")
        expect tile.contains("<em>{model.status_of(outcome, answer.request.form).label}</em>")
        if outcome is :found(pick) {
          path = "{expected.known[pick.theme].id}/{pick.drawing.file}"
          expect files_in(tile) == ["pictures/{pictures.file_name(:svg, samples.svg(path))}"]
        }
      }
    }

    expect tiles.is_empty()
  })
}

// ## What the artist reads

test "the report and the page give every loop in the themes that were read, and no other" (
  seed: u32,
) {
  for_some_worlds(seed, (world, edit _rng) => {
    done = run(world)
    loops = model.loops_in(model.search(world).known)
    expected = loops.map(chain => chain.map(name => "{name}").join(" -> "))
    expect section(done.text, "Alias loops") == expected.join("\n")
    expect page_section(done.html, "Alias loops")
      == expected.map(line => "<li>{line.replace(">", "&gt;")}</li>")
  })
}

test "the headline writes both of its counts with commas" {
  request = Request { name: "x", form: Form { size: 16, scale: 1, variant: :light } }
  apps = List.filled_by(1500, n => Application {
    id: Id("app{n}"),
    requests: if n < 1234 { [] } else { [request] },
  })

  done = run(World { themes: helpers.themes_of([""]), silent: none, apps })
  headline = "t0 completes 1,234 of 1,500 applications."
  expect done.text.lines()[0] == headline and done.html.contains("<p>{headline}</p>")
}

// ## The drawing list

fn listed_after(label: Str, line: Str) -> List<Text> {
  rest = line.cut_text(label).1 else return []
  rest.cut(';').0.split_text(", ").map(item => Text(item))
}

// The form is written as "16 light" or "24@2x dark".
fn drawing_for(form: Str) -> Drawing {
  (dimensions, variant) = form.cut(' ')
  (size, scale) = dimensions.trim_suffix("x").cut('@')
  Drawing {
    file: "new.svg",
    size: size.to_int() else panic("a form has a size"),
    scale: (scale else "1").to_int() else panic("a scale is a number"),
    variant: Variant.from_name(variant else "") else panic("a form has a variant"),
  }
}

// An icon as the drawing list or a plan describes it, with a drawing for each of its forms.
data Icon { name: Name, drawings: List<Drawing>, warning: Text? }

// The words are such as "draw at 16 light, 32 light (light only: in dark it's an alias of a)".
fn read_icon(name: Str, words: Str) -> Icon {
  (forms, warning) = words.cut_text(" (")
  Icon {
    name: Name(name),
    drawings: listed_after("draw at ", forms).map(form => drawing_for(form)),
    warning: warning.map(rest => Text(rest.trim_suffix(")"))),
  }
}

fn Icon.with_no_variant(self) -> Icon {
  Icon { ..self, drawings: @drawings.map(drawing => Drawing { ..drawing, variant: none }) }
}

fn with_drawn(world: World, icons: [Icon]) -> World {
  var next = copy world
  for icon in icons {
    next.themes[0].index.icons.get_or_insert(icon.name, []).extend(icon.drawings)
  }

  next
}

// An entry of the drawing list. `others` are only helped.
data Listed { icon: Icon, completes: List<Text>, others: List<Text> }

fn Listed.names(self, app: Str) -> Bool { (@completes + @others).any(id => id == app) }

fn Run.drawing_list(self) -> List<Listed> {
  section(@text, "Drawing list").lines().chunks(2).map(lines => {
    heading = lines[0].cut(' ').1 else panic("an entry has a number")
    Listed {
      icon: read_icon(heading.cut(':').0, lines[1]),
      completes: listed_after("completes ", heading),
      others: listed_after("helps ", heading),
    }
  })
}

fn Run.apps_where(self, is_wanted: fn(Coverage) -> Bool) -> Set<Text> {
  Set.of(@found.apps.filter(is_wanted).map(app => "{app.id}"))
}

test "after I draw what the report says, the next run completes what it promised" (seed: u32) {
  for_some_worlds(seed, (world, edit _rng) => {
    first = run(world)
    complete = first.apps_where(app => app.is_complete())
    unsure = first.apps_where(app => app.count(:unknown) > 0)
    for entry in first.drawing_list() {
      // An application with an unknown icon gets no promise, so it may end up either way.
      now_complete = run(with_drawn(world, [entry.icon])).apps_where(app => app.is_complete())
      expect now_complete.difference(unsure) == complete.union(Set.of(entry.completes))
    }

    last = run(with_drawn(world, first.drawing_list().map(entry => entry.icon)))
    expect last.apps_where(app => not app.is_complete()).difference(unsure).is_empty()
  })
}

// Each application has one request that the artist's theme doesn't meet, and all that it does. So
// a drawing that spoils any answer leaves its own application incomplete.
fn demanding_world(edit rng: Rng) -> World {
  var world = World { ..worlds.random_world(edit rng), silent: none }
  world.themes[0].index = worlds.crowded_index(edit rng, world.themes[0].index.parents)
  var met = List<Request>(), unmet = List<Request>()
  for _ in 0..30 {
    request = worlds.random_request(edit rng)
    status = model.status_of(model.outcome_of(world.themes[..1], request), request.form)
    if status is :own { met.push(request) } else { unmet.push(request) }
  }

  world.apps = List.filled_by(min(unmet.size, 3), at => Application {
    id: Id("app{at}"),
    requests: met + [unmet[at]],
  })

  world
}

test "unless the list warns me, drawings with no variant keep its promise too" (seed: u32) {
  var rng = random.new(seed)
  for _ in 0..5 {
    world = demanding_world(edit rng)
    for entry in run(world).drawing_list().filter(each => each.icon.warning is none) {
      next = run(with_drawn(world, [entry.icon.with_no_variant()]))
      expect next.apps_where(app => app.is_complete()).has_all(Set.of(entry.completes))
    }
  }
}

test "a line has a warning just when its name is an alias in the variant that it omits" (
  seed: u32,
) {
  for_some_worlds(seed, (world, edit _rng) => {
    known = model.search(world).known
    for icon in run(world).drawing_list().map(entry => entry.icon) {
      listed = icon.drawings.filter_map(drawing => drawing.variant)
      expect icon.warning == model.warning_for(known, icon.name, listed)
    }
  })
}

test "the drawing list is ranked, and the page has the same one" (seed: u32) {
  for_some_worlds(seed, (world, edit _rng) => {
    done = run(world)
    keys =
      done.drawing_list().map(each => (-each.completes.size, -each.others.size, each.icon.name))
    expect keys.is_sorted()

    items = section(done.text, "Drawing list").lines().chunks(2).map(lines => {
      heading = lines[0].cut(' ').1 else ""
      forms = lines[1].trim().replace("draw", "Draw")
      "<li><b>{heading.replace(":", "</b>")} <small>{forms}</small></li>"
    })

    expect page_section(done.html, "Drawing list") == items
  })
}

// ## The plan

fn for_some_plans(seed: u32, check: fn(World, Goal, edit Rng)) {
  var rng = random.new(seed)
  for _ in 0..3 {
    world = worlds.busy_world(edit rng)
    goal = worlds.random_goal(edit rng)
    check(world, goal, edit rng)
  }
}

test "the report and the page have the model's plan, in any order of the files' contents" (
  seed: u32,
) {
  for_some_plans(seed, (world, goal, edit rng) => {
    (done, expected) = (run(world.shuffled(edit rng), goal), model.plan(world, goal))
    expect section(done.text, "Plan").replace("\n  ", "\n") == expected.join("\n")
    expect words_in(page_section(done.html, "Plan")) == expected
  })
}

// A line of the plan, with the icons under it.
data PlanEntry { line: Text, icons: List<Icon> = [] }

fn PlanEntry.completes(self) -> List<Text> { listed_after("completes ", @line) }

fn Run.plan_entries(self) -> List<PlanEntry> {
  var entries = List<PlanEntry>()
  for line in section(@text, "Plan").lines() {
    if line.strip_prefix("  ")?.cut_text(": ") is some((name, some(words))) {
      entries[entries.size - 1].icons.push(read_icon(name, words))
    } else {
      entries.push(PlanEntry { line })
    }
  }

  entries
}

fn Run.steps(self) -> List<PlanEntry> {
  @plan_entries().filter(entry => entry.line.starts_with("Step "))
}

test "after any step of a plan, what it has named is complete, and so is all that was" (seed: u32) {
  for_some_plans(seed, (world, goal, edit rng) => {
    first = run(world, goal)
    var promised = first.apps_where(app => app.is_complete()), drawn = List<Icon>()
    for step in first.steps() {
      for icon in step.icons {
        is_for_both = icon.warning is none and rng.chance(0.5)
        drawn.push(if is_for_both { icon.with_no_variant() } else { icon })
      }

      promised.extend(step.completes())
      expect run(with_drawn(world, drawn)).apps_where(app => app.is_complete()).has_all(promised)
    }
  })
}

test "a plan keeps to its limit, and by the drawing list, nothing else would fit" (seed: u32) {
  for_some_plans(seed, (world, goal, edit _rng) => {
    done = run(world, goal)
    planned = done.steps().flat_map(step => step.icons).map(icon => icon.name)
    expect planned.size <= goal.max_icons and Set.of(planned).size == planned.size

    completed = done.steps().flat_map(step => step.completes())
    left = done.drawing_list().filter(entry => not planned.has(entry.icon.name))
    for app in done.apps_where(each => not each.is_complete() and each.count(:unknown) == 0) {
      lacking = left.count(entry => entry.names(app))
      expect completed.has(app) or planned.size + lacking > goal.max_icons
    }
  })
}

test "the steps, a short application's own lines and the icons that it counts complete it" (
  seed: u32,
) {
  for_some_plans(seed, (world, goal, edit _rng) => {
    done = run(world, goal)
    planned = done.steps().flat_map(step => step.icons)
    left =
      done.drawing_list().filter(entry => not planned.any(icon => icon.name == entry.icon.name))
    for short in done.plan_entries() {
      (app, some(rest)) = short.line.cut_text(" needs ") else continue
      counted = left.filter(entry => entry.names(app)).map(entry => entry.icon)
      expect rest.starts_with("{counted.size} more icon")

      next = run(with_drawn(world, planned + short.icons + counted))
      expect next.apps_where(each => each.is_complete()).has(app)
    }
  })
}

// ## The top of the report

// Returns the page from its first application on.
fn Run.applications(self) -> Text {
  Text(@html.cut_text("<h2>app").1 else panic("it has applications"))
}

test "with --top, the report and the page are the whole ones, cut as the model cuts them" (
  seed: u32,
) {
  var rng = random.new(seed)
  for top in 1..=4 {
    world = worlds.troubled_world(edit rng)
    goal = worlds.random_goal(edit rng)
    (whole, done) = (run(world, goal), run(world, goal, top))
    expect done.text == model.top_of_report(whole.text, top)

    expect words_in(page_section(done.html, "Plan")).join("\n")
      == section(done.text, "Plan").replace("\n  ", "\n")
    expect done.applications() == whole.applications()
    for title in ["Incomplete", "Alias loops", "Drawing list"] {
      expected = model.top_of(title, page_section(whole.html, title), top, more_item)
      expect page_section(done.html, title) == expected
    }
  }
}
