// These tests take random worlds from the servers' files to the report and the page. Many of them
// stop before the last parent, because it isn't needed or doesn't answer.
import json
import random { Rng }
import web
import ./fetch { Server }
import ./model
import ./page
import ./pictures
import ./report
import ./resolve { Request }
import ./survey { Survey }
import ./worlds { World }

fn for_some_worlds(seed: u32, check: fn(World, edit Rng)) {
  var rng = random.new(seed)
  for _ in 0..5 {
    world = worlds.random_world(edit rng)
    check(world, edit rng)
  }
}

// `asked` has the themes whose indexes were asked for, without the retries.
data Run { found: Survey, asked: List<Text>, text: Text, html: Text }

fn run(world: World) -> Run {
  var http = web.FakeHttp { by_url: replies_of(world) }
  (apps, themes) = (Server("https://apps.example", 1s), Server("https://themes.example", 1s))
  found = with Http = edit http { survey.run(apps, themes, "t0") }
  var asked = http.sent.filter_map(sent => {
    Text(try (try sent.url.strip_prefix("https://themes.example/")).strip_suffix("/index.json"))
  })

  asked.dedup()
  shown = with Http = edit http { pictures.download(themes, found) }
  Run { asked, text: report.text(found), html: page.render(found, shown).text(), found }
}

// A picture's contents are its path on the server.
fn replies_of(world: World) -> Map<Text, web.SendResult> {
  var replies = Map<Text, web.SendResult>()
  ids = json.encode(world.apps.map(app => app.id))
  replies["https://apps.example/index.json"] = web.reply(200, "\{\"applications\": {ids}}")
  for app in world.apps {
    icons = app.requests.map(request => as_json(request)).join(", ")
    replies["https://apps.example/{app.id}/icons.json"] = web.reply(200, "\{\"icons\": [{icons}]}")
  }

  for theme in world.themes {
    reply = if world.silent == theme.id {
      :timed_out
    } else {
      web.reply(200, json.encode(theme.index))
    }

    replies["https://themes.example/{theme.id}/index.json"] = reply
    for drawing in theme.index.icons.values().flat_map(drawn => drawn) {
      path = "{theme.id}/{drawing.file}"
      replies["https://themes.example/{path}"] = web.reply(200, path)
    }
  }

  replies
}

fn as_json(request: Request) -> Text {
  form = request.form
  """
    \{"name": "{request.name}", "size": {form.size}, "scale": {form.scale},
     "variant": "{form.variant.name}"}
    """
}

test "the order of icons, aliases, drawings, applications and requests changes nothing" (
  seed: u32,
) {
  for_some_worlds(seed, (world, edit rng) => {
    (first, second) = (run(world), run(world.shuffled(edit rng)))
    expect second.asked == first.asked
    expect second.text == first.text
    expect second.html == first.html
  })
}

test "it fetches just the parents that could change an answer, in their order" (seed: u32) {
  for_some_worlds(seed, (world, edit _rng) => {
    (done, expected) = (run(world), model.search(world))
    expect done.asked == expected.asked.map(id => "{id}")

    has_timed_out = world.silent is some(id) and expected.asked.has(id)
    expect done.text.contains("\nIncomplete:\n") == has_timed_out
    expect done.html.contains("<em>unknown") == has_timed_out
  })
}

test "each request gets the model's answer, and the page shows that picture" (seed: u32) {
  for_some_worlds(seed, (world, edit _rng) => {
    (done, expected) = (run(world), model.search(world))
    var tiles = done.html.split_text("<figure ").list()[1..].reversed()
    expect done.found.apps.size == world.apps.size
    for at, app in done.found.apps {
      expect Set.of(app.answers.map(answer => answer.request)) == Set.of(world.apps[at].requests)
      for answer in app.answers {
        outcome = expected.outcome(answer.request)
        expect answer.outcome == outcome

        tile = tiles.pop() else panic("an answer has no tile")
        expect tile.contains("<b>{answer.request.name}</b>")
        expect tile.contains("<em>{model.status_of(outcome, answer.request.form).label}</em>")
        if outcome is :found(pick) {
          path = "{expected.known[pick.theme].id}/{pick.drawing.file}"
          expect tile.contains("src='pictures/{pictures.file_name(pick.drawing.file, path)}'")
        }
      }
    }

    expect tiles.is_empty()
  })
}
