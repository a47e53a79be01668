// A slow, plain version of the rules in README.md and NOTES.md, for tests to compare with. It
// shares the program's types, and has to share none of its logic.
import ./coverage { Application }
import ./drawings { Drawing, Form, Variant }
import ./helpers { Word }
import ./names { Id, Name }
import ./plans { Goal }
import ./resolve { Outcome, Pick, Request, Status }
import ./themes { Theme }
import ./worlds { World }

// ## Choosing a drawing

fn suits(drawing: Drawing, variant: Variant) -> Bool { (drawing.variant else variant) == variant }

// Returns every size and scale that the drawing can be shown at, for a request at this scale.
fn sizes_of(drawing: Drawing, scale: Int) -> List<(Int, Int)> {
  max_size = drawing.max_size else return [(drawing.size, drawing.scale)]
  List.filled_by(max_size - drawing.size + 1, step => (drawing.size + step, scale))
}

fn fits(drawing: Drawing, form: Form) -> Bool {
  sizes_of(drawing, form.scale).has((form.size, form.scale))
}

fn nearest_pixels(drawing: Drawing, form: Form) -> Int {
  widths = sizes_of(drawing, form.scale).map(((size, scale)) => size * scale)
  widths.min_by(width => (width - form.size * form.scale).abs()) else panic("it has a size")
}

fn keep_lowest(edit left: List<Drawing>, score: fn(Drawing) -> Int) {
  lowest = left.map(score).min()
  left.retain(drawing => score(drawing) == lowest)
}

pub fn choose(drawings: [Drawing], form: Form) -> Drawing? {
  var left = drawings.filter(drawing => suits(drawing, form.variant))
  keep_lowest(edit left, each => if fits(each, form) { 0 } else { 1 })
  keep_lowest(edit left, each => (nearest_pixels(each, form) - form.size * form.scale).abs())
  keep_lowest(edit left, each => -nearest_pixels(each, form))
  keep_lowest(edit left, each => if each.variant == form.variant { 0 } else { 1 })
  keep_lowest(edit left, each => if each.max_size is none { 0 } else { 1 })
  keep_lowest(edit left, each => each.max_size else 0)
  keep_lowest(edit left, each => each.size)
  keep_lowest(edit left, each => each.scale)
  left.min_by(each => each.file[..])
}

// ## Resolving a request

// Returns the name's candidates as (theme, name), from the most preferred.
fn candidates(all: [Theme], name: Name, variant: Variant) -> List<(Size, Name)> {
  var found = List<(Size, Name)>(), met = List<Name>(), current: Name = name
  for _ in Word.all {
    met.push(current)
    at = nearest_to_know(all, current, variant) else break
    if has_drawing(all[at], current, variant) {
      found.push((at, current))
      break
    }

    current = all[at].index.aliases[current]
  }

  for at, theme in all {
    for each in met {
      if has_drawing(theme, each, variant) { found.push((at, each)) }
    }
  }

  found
}

fn nearest_to_know(all: [Theme], name: Name, variant: Variant) -> Size? {
  all.find_where(theme => has_drawing(theme, name, variant) or theme.index.aliases.has(name))
}

fn has_drawing(theme: Theme, name: Name, variant: Variant) -> Bool {
  drawn = theme.index.icons.get(name) else return false
  drawn.any(drawing => suits(drawing, variant))
}

// Returns the outcome when there are no other themes.
pub fn outcome_of(all: [Theme], request: Request) -> Outcome {
  words = request.name.split('-').list()
  for count in reverse 1..=words.size {
    tried = Name(words[..count].join("-"))
    (theme, name) = candidates(all, tried, request.form.variant).first() else continue
    drawing = choose(all[theme].index.icons[name], request.form) else panic("it has a drawing")
    return :found(Pick { theme, name, drawing, is_shortened: count < words.size })
  }

  :missing
}

// Returns the outcome when there's one more theme to read. It's unknown if it matters whether that
// theme has every icon or none.
pub fn early_outcome_of(known: [Theme], request: Request) -> Outcome {
  full = helpers.theme("full", Word.all.map(word => word.text).join(" "))
  outcome = outcome_of(known, request)
  if outcome_of(known + [full], request) == outcome { outcome } else { :unknown }
}

pub fn status_of(outcome: Outcome, form: Form) -> Status {
  :found(pick) = outcome else return if outcome is :missing { :missing } else { :unknown }
  match (pick.theme == 0, pick.is_shortened, fits(pick.drawing, form)) {
    (true, false, true) => :own
    (true, false, false) => :wrong_size
    (true, true, _) => :generic
    (false, _, _) => :borrowed
  }
}

// ## Searching the parents

// Returns the theme and all its ancestors, including those that don't exist.
pub fn search_order(all: [Theme], first: Id) -> List<Id> {
  var order = List<Id>()
  visit(all, first, edit order)
  order
}

fn visit(all: [Theme], id: Id, edit order: List<Id>) {
  if order.has(id) { return }
  order.push(id)
  theme = all.first_where(each => each.id == id) else return
  for parent in theme.index.parents { visit(all, parent, edit order) }
}

// What a run should ask for, and what it then knows. `is_whole` is true if it read every ancestor.
pub data Search { asked: List<Id> = [], known: List<Theme> = [], is_whole: Bool = false }

pub fn search(world: World) -> Search {
  requests = world.apps.flat_map(app => app.requests)
  var done = Search {}
  for at, id in search_order(world.themes, "t0") {
    is_needed = at == 0 or requests.any(request => done.outcome(request) is :unknown)
    if not is_needed { return done }
    done.asked.push(id)
    if world.silent == id { return done }
    done.known.extend(world.themes.filter(theme => theme.id == id))
  }

  Search { ..done, is_whole: true }
}

pub fn Search.outcome(self, request: Request) -> Outcome {
  if @is_whole { outcome_of(@known, request) } else { early_outcome_of(@known, request) }
}

// ## The drawing list

// Returns the warning for an icon that's listed in these variants.
pub fn warning_for(all: [Theme], name: Name, listed: [Variant]) -> Text? {
  [only] = Set.of(listed).keys() else return none
  other: Variant = if only is :light { :dark } else { :light }
  nearest = all[try nearest_to_know(all, name, other)]
  if has_drawing(nearest, name, other) { return none }
  "{only.name} only: in {other.name} it's an alias of {nearest.index.aliases[name]}"
}

// Returns the name that the request's aliases end at, or the first of the loop that they reach.
fn listed_name(all: [Theme], request: Request) -> Name {
  var name: Name = request.name, met = List<Name>()
  for _ in 0..2 * Word.all.size {
    at = nearest_to_know(all, name, request.form.variant) else return name
    if has_drawing(all[at], name, request.form.variant) { return name }
    name = all[at].index.aliases[name]
    met.push(name)
  }

  met.last_items(Word.all.size).min() else panic("it went round a loop")
}

// ## The plan

// `gaps` has each request that isn't the artist's own, under its name in the drawing list.
data Needy { id: Id, gaps: List<(Name, Form)> }

fn Needy.beyond(self, icons: [Name]) -> List<Name> {
  Set.of(@gaps.map(gap => gap.0)).keys().filter(name => not icons.has(name)).sorted()
}

fn Needy.fits(self, icons: [Name], goal: Goal) -> Bool {
  not @beyond(icons).is_empty() and icons.size + @beyond(icons).size <= goal.max_icons
}

fn Search.has(self, request: Request, status: Status) -> Bool {
  status_of(@outcome(request), request.form) == status
}

fn Search.is_unsure(self, app: Application) -> Bool {
  app.requests.any(request => @has(request, :unknown))
}

fn counted(count: Int, noun: Str) -> Text {
  if count == 1 { "1 {noun}" } else { "{count} {noun}s" }
}

fn forms_wanted(name: Name, apps: [Needy]) -> List<Form> {
  wanted = apps.flat_map(app => app.gaps).filter(gap => gap.0 == name).map(gap => gap.1)
  Set.of(wanted).keys().sorted_by(form => (form.size, form.scale, form.variant is :dark))
}

fn written(forms: [Form]) -> Text {
  forms.map(form => "{form.size}@{form.scale}x {form.variant.name}".replace("@1x", "")).join(", ")
}

fn icon_line(all: [Theme], name: Name, done: [Needy]) -> Text {
  forms = forms_wanted(name, done)
  line = "{name}: draw at {written(forms)}"
  warning = warning_for(all, name, forms.map(form => form.variant)) else return line
  "{line} ({warning})"
}

// Returns the lines of the report's section, without their indentation.
pub fn plan(world: World, goal: Goal) -> List<Text> {
  found = search(world)
  apps = world.apps.filter(app => not found.is_unsure(app)).sorted_by(app => app.id).map(app => {
    unmet = app.requests.filter(request => not found.has(request, :own))
    Needy { id: app.id, gaps: unmet.map(each => (listed_name(found.known, each), each.form)) }
  })

  // Each of `stages` has all the icons so far.
  var icons = List<Name>(), stages: List<List<Name>> = [[]], asked = goal.first.reversed()
  loop {
    fitting = apps.filter(app => app.fits(icons, goal))
    next = match asked.pop() {
      some(id) => fitting.first_where(app => app.id == id) else continue
      none => fitting.min_by(app => (app.beyond(icons).size, app.id)) else break
    }

    icons.append(next.beyond(icons))
    stages.push(icons)
  }

  done = apps.filter(app => not app.gaps.is_empty() and app.beyond(icons).is_empty())
  var lines: List<Text> = if icons.is_empty() {
    ["Nothing more can be completed with {counted(goal.max_icons, "icon")}."]
  } else {
    ["Draw {counted(icons.size, "icon")} to complete {counted(done.size, "more application")}."]
  }

  for step in 1..stages.size {
    (before, after) = (stages[step - 1], stages[step])
    ended = done.filter(app => app.beyond(after).is_empty() and not app.beyond(before).is_empty())
    lines.push("Step {step} completes {ended.map(app => "{app.id}").join(", ")}")
    for name in after[before.size..] { lines.push(icon_line(found.known, name, done)) }
  }

  for count in 1..=Word.all.size {
    for app in apps.filter(each => each.beyond(icons).size == count) {
      lines.push("{app.id} needs {counted(count, "more icon")}")
      for name in icons.sorted() {
        others = forms_wanted(name, [app]).filter(form => not forms_wanted(name, done).has(form))
        if not others.is_empty() { lines.push("{name}: also draw at {written(others)}") }
      }
    }
  }

  unsure = world.apps.filter(app => found.is_unsure(app)).map(app => app.id)
  lines + (unsure + world.lost).sorted()
    .map(id => "{id} can't be planned, since a file couldn't be read")
}

// ## Alias loops

// Returns each loop as its names, from the alphabetically first and back to it.
pub fn loops_in(all: [Theme]) -> List<List<Name>> {
  var found = List<List<Name>>()
  for word in Word.all {
    for variant in Variant.all {
      var chain: List<Name> = [Name(word.text)]
      for _ in Word.all {
        name = chain[chain.size - 1]
        at = nearest_to_know(all, name, variant) else break
        if has_drawing(all[at], name, variant) { break }
        chain.push(all[at].index.aliases[name])
        if chain.last() == chain[0] {
          if chain.min() == chain[0] { found.push_unique(chain) }
          break
        }
      }
    }
  }

  found
}

// ## The top of the report

// Whether `--top` has to leave this entry alone, by the list in README.md of what always stays.
fn always_stays(title: Str, at: Int, entry: Str) -> Bool {
  match title {
    "Applications" => at == 0
    "Plan" => at == 0 or entry.starts_with("Step ")
    "Alias loops" => true
    "Incomplete" => entry.contains("can't read the picture ")
    else => false
  }
}

// Cuts a section's lines. An entry is one line, with any lines indented under it. `more_line`
// writes the count of those that were cut.
pub fn top_of(title: Str, lines: [Text], top: Int, more_line: fn(Int) -> Text) -> List<Text> {
  var entries = List<List<Text>>()
  for at, line in lines {
    if at == 0 or not line.starts_with(" ") { entries.push([]) }
    entries[entries.size - 1].push(line)
  }

  var shown = List<Text>(), seen = 0, more = 0
  for at, entry in entries {
    stays = always_stays(title, at, entry[0])
    if not stays { seen += 1 }
    if stays or seen <= top { shown.extend(entry) } else { more += 1 }
  }

  if more > 0 { shown.push(more_line(more)) }
  shown
}

// Cuts a whole report, going only by its text.
pub fn top_of_report(report: Str, top: Int) -> Text {
  parts = report.split_text("\n\n").list()
  var out = "{parts[0]}\n"
  for part in parts[1..] {
    (title, lines) = (part.cut(':').0, part.lines()[1..].map(line => Text(line[2..])))
    out.add("\n{title}:\n")
    for line in top_of(title, lines, top, more => "and {more} more") { out.add("  {line}\n") }
  }

  out
}
