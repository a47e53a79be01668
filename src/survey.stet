// Asks the two servers for what's needed, and works out a theme's coverage.
import json { Json }
import web
import ./coverage { Application, Coverage }
import ./drawings { Form, IconSize, Scale, Variant }
import ./entries
import ./fetch { Server, Unavailable }
import ./loops { Loop }
import ./names { Id, Name }
import ./plans { Goal, Plan }
import ./ranking { Suggestion }
import ./resolve { Request }
import ./themes { Index, Lineage, Theme }

// `problems` says what couldn't be fetched, so the survey is whole only if it's empty.
pub data Survey {
  theme: Id,
  lineage: Lineage,
  apps: List<Coverage>,
  suggestions: List<Suggestion>,
  loops: List<Loop>,
  problems: List<Text>,
  plan: Plan? = none,
}

// Without the list of applications or the artist's own theme, there's nothing to report.
pub data CannotStart { message: Text }

// The goal names applications that the server's list doesn't have.
pub data NotListed { apps: List<Text> }

pub fn run(app_server: Server, theme_server: Server, theme: Id, goal: Goal? = none) -> Survey {
  // These are the only two ways in for a theme, so their claims cover the whole survey.
  claim never uses read_next except [read_own_theme, read_parents]
  claim never uses Lineage.add except [read_own_theme, read_parents]
  claim never uses Lineage.skip_absent except [read_parents]

  // All that it reports comes from the same themes, so what's proved of each part holds of a run.
  claim if succeeds {
    every app in result.apps { app.is_from(result.lineage) }
      and result.suggestions == ranking.rank(result.apps, result.lineage)
      and result.loops == loops.find(result.lineage.themes)
  }

  claim if succeeds and goal is some(asked) {
    result.plan is some(plan) and any unread: List<Id> {
      identical(plan, plans.make(asked, result.apps, unread, result.lineage))
    }
  }

  var problems = List<Text>()
  ids = read_directory(app_server)
  if goal is some(asked) { check_listed(asked.first, ids) }
  (requested, unread) = read_applications(app_server, ids, edit problems)
  requests = Set.of(requested.flat_map(app => app.requests)).keys()

  var lineage = read_own_theme(theme_server, theme)
  read_parents(theme_server, edit lineage, requests) catch Unavailable { cause } {
    problems.push("can't read the theme {lineage.next() else panic("it's still unread")}: {cause}")
  }

  apps = requested.map(app => coverage.of(app, lineage))
  suggestions = ranking.rank(apps, lineage)
  plan = goal.map(asked => plans.make(asked, apps, unread, lineage))
  Survey { theme, loops: loops.find(lineage.themes), lineage, apps, suggestions, problems, plan }
}

// ## Applications

data Directory is Json { applications: List<Id> }
data IconList is Json { icons: List<ListedIcon> }
data ListedIcon is Json { name: Name, size: IconSize, scale: Scale = 1, variant: Variant = :light }

fn ListedIcon.request(self) -> Request {
  Request { name: @name, form: Form { size: @size, scale: @scale, variant: @variant } }
}

// Returns the applications' ids, sorted.
fn read_directory(server: Server) -> List<Id> {
  directory = server.json<Directory>("/index.json").value() catch Unavailable { cause } {
    fail CannotStart { message: "can't read the list of applications: {cause}" }
  }

  Set.of(directory.applications).keys().sorted()
}

fn check_listed(wanted: [Text], ids: [Id]) {
  apps = wanted.filter(app => not ids.any(id => id == app))
  if not apps.is_empty() { fail NotListed { apps } }
}

// Returns the applications whose lists could be read, and the ids of the others.
fn read_applications(
  server: Server,
  ids: [Id],
  edit problems: List<Text>,
) -> (List<Application>, List<Id>) {
  lists = fetch.each_of(ids, id => server.json<IconList>("/{id}/icons.json"))

  var apps = List<Application>(), unread = List<Id>()
  for at, fetched in take lists {
    list = fetched.value() catch Unavailable { cause } {
      problems.push("can't read the icons of the application {ids[at]}: {cause}")
      unread.push(ids[at])
      continue
    }

    apps.push(Application { id: ids[at], requests: list.icons.map(icon => icon.request()) })
  }

  (apps, unread)
}

// ## Themes

fn read_next(server: Server, lineage: Lineage) -> fetch.Fetched<Index> {
  theme = lineage.next() else panic("a theme is waiting")
  server.json<Index>("/{theme}/index.json", entries.describe_at)
}

fn read_own_theme(server: Server, theme: Id) -> Lineage {
  claim read_next.calls.size <= 1
  claim before Lineage.add(_, _) { last web.Client.send returned sent and fetch.has_file(sent) }
  claim before Lineage.add(_, index) { last read_next returned fetched and fetched == :got(index) }

  var lineage = Lineage(theme)
  index = read_next(server, lineage).value() catch Unavailable { cause } {
    fail CannotStart { message: "can't read the theme {theme}: {cause}" }
  }

  lineage.add(index)
  lineage
}

// Reads one parent at a time, until every request has its answer. It fails at a parent that can't
// be read, since no later one could settle what that one leaves open.
fn read_parents(server: Server, edit lineage: Lineage, take requests: List<Request>) {
  // A parent is passed over only when the server has just said that it doesn't exist.
  claim before Lineage.skip_absent(_) {
    last web.Client.send returned sent and fetch.says_absent(sent)
  }

  // Nor does a stand-in, such as an empty index, take the place of one that didn't come.
  claim before Lineage.add(_, _) { last web.Client.send returned sent and fetch.has_file(sent) }
  claim before Lineage.add(_, index) { last read_next returned fetched and fetched == :got(index) }

  // A parent is fetched only while some request has no answer.
  claim before read_next(_, known) {
    any request in old requests { resolve.resolve(known, request) is :unknown }
  }

  claim never uses Http except [read_next]

  // It doesn't stop too soon, either.
  claim if succeeds {
    every request in old requests {
      if resolve.resolve(lineage, request) returns outcome { outcome is not :unknown }
    }
  }

  // It gives up only at a parent that couldn't be read.
  claim if fails {
    last read_next returned fetched and fetched is :unusable(_) | :unanswered(_)
  }

  var open = take requests
  while not lineage.is_complete() {
    invariant every request in open { (old requests).has(request) }
    invariant every request in old requests {
      open.has(request) or is_settled(lineage.themes, request)
    }

    open.retain(request => resolve.resolve(lineage, request) is :unknown)
    prove every request in old requests {
      open.has(request) or is_settled(lineage.themes, request)
    } by {
      if resolve.resolve(lineage, request) returns _ { stays_settled(lineage, request) }
    }

    if open.is_empty() { return }

    fetched = read_next(server, lineage)
    if fetched is :absent { lineage.skip_absent() } else { lineage.add(fetched.value()) }
  }
}

// Whether the request has an answer in any lineage that starts with these themes.
spec fn is_settled(known: [Theme], request: Request) -> Bool {
  every later: Lineage {
    if themes.begins(known, later.themes) {
      if resolve.resolve(later, request) returns outcome { outcome is not :unknown }
    }
  }
}

proof fn stays_settled(lineage: Lineage, request: Request) {
  require not lineage.is_complete()

  claim resolve.resolve(lineage, request) is :unknown or is_settled(lineage.themes, request)

  prove every later: Lineage {
    if themes.begins(lineage.themes, later.themes)
        and resolve.resolve(lineage, request) is not :unknown {
      if resolve.resolve(later, request) returns outcome { outcome is not :unknown }
    }
  } by {
    if resolve.resolve(later, request) returns _ {
      resolve.answer_is_final(lineage, later, request)
    }
  }
}
