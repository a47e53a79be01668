const art = `{"parents": ["base", "last"], "icons": {"a": [{"file": "a.svg", "size": 16}]}}`
const base = `{"icons": {"a-b": [{"file": "a-b.svg", "size": 16}]}}`

// Surveys one application that requests one icon. Returns its status, and how many parents were
// asked for.
fn survey_icon(name: Str, parent_replies: [web.SendResult]) -> (resolve.Status, Int) {
  first_replies = [
    web.reply(200, `{"applications": ["editor", "editor"]}`),
    web.reply(200, `{"icons": [{"name": "NAME", "size": 16}]}`.replace("NAME", name)),
    web.reply(200, art),
  ]
  var http = web.FakeHttp { replies: first_replies + parent_replies }
  survey = with Http = edit http {
    run(Server("https://apps.example", 1s), Server("https://themes.example", 1s), "art")
  }

  status = survey.apps[0].answers[0].status()
  expect survey.problems.is_empty() == (status != :unknown)
  (status, http.sent.size - first_replies.size)
}

test "parents are fetched only as far as they're needed" {
  expect survey_icon("a", []) == (:own, 0)
  expect survey_icon("a-b", [web.reply(200, base)]) == (:borrowed, 1)
  expect survey_icon("a-c", [web.reply(200, base), web.reply(200, base)]) == (:generic, 2)
}

test "a parent that doesn't exist is passed over" {
  expect survey_icon("a-b", [web.reply(404), web.reply(200, base)]) == (:borrowed, 2)
  expect survey_icon("x", [web.reply(404), web.reply(410)]) == (:missing, 2)
}

test "a parent that can't be read gives way to neither a later parent nor a shorter name" {
  expect survey_icon("a-b", [:timed_out, :timed_out, :timed_out]) == (:unknown, 3)
  expect survey_icon("a-b", [each(web.reply(403), web.reply(200, `{}`))]) == (:unknown, 1)
}

// ## Finding the fault in an index

// Returns what the artist is told of an index that can't be read.
fn complaint_about(index: [u8]) -> Text {
  var http = web.FakeHttp { replies: [:response(web.Response { status: 200, body: index })] }
  with Http = edit http {
    _ = read_own_theme(Server("https://themes.example", 1s), "art") catch CannotStart { message } {
      return message
    }
  }

  panic("the index was read")
}

// Puts an entry at one of three places among sound ones, whose names look like the index's own
// punctuation.
fn index_with(section: Str, entry: Str, place: Size) -> Text {
  value = if section == "icons" {
    `[{"file": "a].svg", "size": 16, "by": {"x": []}}]`
  } else {
    `"x"`
  }

  var entries = [`"}],{[":`, `\`].map(odd => "{json.quote(odd.repeat(200))}: {value}")
  entries.insert(place, Text(entry))
  others = if section == "icons" { `"aliases": {"y": "z"}` } else { `"icons": {"y": []}` }
  "\{\"notes\": \{\"icons\": \{\"n\": 1}}, {others},\n \"{section}\": \{{entries.join(",\n")}}}"
}

// Each is a section, the noun for its entries, a bad entry called NAME, and what's wrong with it.
const faults: List<(Text, Text, Text, Text)> = [
  ("icons", "icon", `NAME: [{"file": "a", "size": 1}, {"file": "b", "size": 0}]`, "1 to 65535"),
  ("icons", "icon", `NAME: [{"size": 1}]`, "is needed"),
  ("icons", "icon", `NAME: [{"file": "../a", "size": 1}]`, "a relative path"),
  ("icons", "icon", `NAME: [{"file": "a", "size": 2, "max_size": 1}]`, "max_size is below size"),
  ("icons", "icon", `NAME: [{"file": "a", "size": 1, "variant": "dim"}]`, "light or dark"),
  ("icons", "icon", `NAME: [{"file": "a", "size": 1, "size": 1}]`, "appears twice"),
  ("icons", "icon", `NAME: [{"file": "a", "size": 1,}]`, "syntax error"),
  ("icons", "icon", `NAME: [{"file": "a", "size": 1]`, "syntax error"),
  ("icons", "icon", `NAME: {"file": "a", "size": 1}`, "must be a list"),
  ("icons", "icon", `NAME: null`, "is null"),
  ("icons", "icon", `NAME: [], "between": [], NAME: []`, "appears twice"),
  ("aliases", "alias", `NAME: ""`, "can't be empty"),
  ("aliases", "alias", `NAME:"a\u0007"`, "control characters"),
  ("aliases", "alias", `NAME: ["a"]`, "must be"),
  ("aliases", "alias", `NAME: folder`, "syntax error"),
  ("aliases", "alias", `NAME: "a", NAME: "a"`, "appears twice"),
]

fn expect_every_fault_named(name: Str) {
  for (section, noun, entry, reason) in faults {
    for place in 0..3 {
      message = complaint_about(index_with(section, entry.replace("NAME", json.quote(name)), place))
      expect message.contains(reason)
      expect message.ends_with(" (in the {noun} \"{name}\")")
    }
  }
}

test "whatever is wrong with one icon or alias, I'm told what, and its name" (name: Name) {
  expect_every_fault_named(name)
}

test "a name is given whole, however long or odd it is" {
  expect_every_fault_named(each("org.example.a[0].size", "icons", `a"b\`, "é".repeat(300)))
}

test "a name that's itself at fault is given, with escapes for its control characters" {
  (written, shown) = each(
    (`""`, ""),
    (`"caf\u00e9\n"`, `café\n`),
    (`"a\u001b[2J"`, `a\u001b[2J`),
    (`"a\u202eb"`, `a\u202eb`),
    ("\"a\tb\"", `a\tb`),  // JSON doesn't allow a tab that isn't escaped.
    (`"a\qb"`, `a\qb`),
  )
  (section, noun, value) = each(("icons", "icon", "[]"), ("aliases", "alias", `"x"`))
  message = complaint_about(index_with(section, "{written}: {value}", each(0..3)))
  expect message.ends_with(" (in the {noun} \"{shown}\")")
  expect not message.chars.any(c => c.is_unsafe_to_print())
}

test "an entry with a byte that isn't UTF-8 is named, unless the file just stops there" {
  start = `{"icons": {"é": [], "caf`
  in_name = complaint_about(concat([start, [0xe9], `": []}}`]))
  expect in_name.ends_with("must be JSON in UTF-8 (in the icon \"caf\u{fffd}\")")
  in_file = complaint_about(concat([start, `": [{"size": 1, "file": "`, [0xe9], `.svg"}]}}`]))
  expect in_file.ends_with("must be JSON in UTF-8 (in the icon \"caf\")")
  expect complaint_about(concat([start, [0xc3]])).ends_with("must be JSON in UTF-8")
}

test "no icon or alias is blamed for a fault that's elsewhere" {
  index = each(
    `{"icons": {"a": []}, "parents": [".."]}`,
    `{"icons": {"a": []}, "aliases": ["b"]}`,
    `{"icons": {"a": []}, "icons": {"b": []}}`,
    `{"aliases": {"a": "b"}}`,
    `{"icons": {"a": []}, "notes": {"b": oops}}`,
    `{"icons": ["a" "b"]}`,
    `{"icons": {"a": [], oops}}`,
    `{"icons": {"a": []}} oops`,
    `{"icons": {"a": [{"file": "cut sh`,
    `<html>"icons": {"a": []}`,
    "",
  )
  expect not complaint_about(index).contains("(in the ")
}
