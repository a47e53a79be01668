const art = `{"parents": ["base", "last"], "icons": {"a": [{"file": "a.svg", "size": 16}]}}`
const base = `{"icons": {"a-b": [{"file": "a-b.svg", "size": 16}]}}`

// Surveys one application that requests one icon. Returns its status, and how many parents were
// asked for.
fn survey_icon(name: Str, parent_replies: [web.SendResult]) -> (resolve.Status, Int) {
  first_replies = [
    web.reply(200, `{"applications": ["editor", "editor"]}`),
    web.reply(200, `{"icons": [{"name": "NAME", "size": 16}]}`.replace("NAME", name)),
    web.reply(200, art),
  ]
  var http = web.FakeHttp { replies: first_replies + parent_replies }
  survey = with Http = edit http {
    run(Server("https://apps.example", 1s), Server("https://themes.example", 1s), "art")
  }

  status = survey.apps[0].answers[0].status()
  expect survey.problems.is_empty() == (status != :unknown)
  (status, http.sent.size - first_replies.size)
}

test "parents are fetched only as far as they're needed" {
  expect survey_icon("a", []) == (:own, 0)
  expect survey_icon("a-b", [web.reply(200, base)]) == (:borrowed, 1)
  expect survey_icon("a-c", [web.reply(200, base), web.reply(200, base)]) == (:generic, 2)
}

test "a parent that doesn't exist is passed over" {
  expect survey_icon("a-b", [web.reply(404), web.reply(200, base)]) == (:borrowed, 2)
  expect survey_icon("x", [web.reply(404), web.reply(410)]) == (:missing, 2)
}

test "a parent that can't be read gives way to neither a later parent nor a shorter name" {
  expect survey_icon("a-b", [:timed_out, :timed_out, :timed_out]) == (:unknown, 3)
  expect survey_icon("a-b", [each(web.reply(403), web.reply(200, `{}`))]) == (:unknown, 1)
}
