// The two fake servers, and the files that scenes put on them.
import json
import server/scenarios { FakeResponse, PeerRequest, Peers }
import /src/samples

// Each key is a server's name and then a path. A picture is labeled with its own path.
pub shared type Servers {
  pub files: Map<Text, Text> = Map(),
  pub binary_files: Map<Text, List<u8>> = Map(),
  pub delays_ms: Map<Text, Int> = Map(),
  pub labeled_gzip: Set<Text> = Set(),  // These are sent plain all the same.
}

pub Servers is Peers {
  fn respond(edit self, request: PeerRequest) -> FakeResponse {
    path = "{request.peer}/{request.route[1..].join("/")}"
    delay_ms = @delays_ms.get(path) else 0
    var headers = List<(Text, Text)>()
    if @labeled_gzip.has(path) { headers.push(("content-encoding", "gzip")) }
    if @files.get(path) is some(body) { return FakeResponse { body, headers, delay_ms } }
    if @binary_files.get(path) is some(bytes) { return FakeResponse { binary_body: bytes } }
    if not path.ends_with(".svg") { return FakeResponse { status: 404 } }
    FakeResponse { body: samples.svg(path), headers }
  }
}

with Peers = Servers {}

// ## Serving a scene's own files

// Sets the list of applications. Each is its id and its requests, as in "mail cut:24@2:dark save",
// and a request is for 16 light unless it says otherwise. Those in `lost` are listed too, but their
// own lists get a 404.
pub fn serve_apps(apps: [Str], lost: [Str] = []) {
  var ids = List<Text>()
  for app in apps {
    words = app.words().list()
    requests = words[1..].map(word => request_json(word))
    Peers.files["apps/{words[0]}/icons.json"] = "\{\"icons\": [{requests.join(", ")}]}"
    ids.push(words[0])
  }

  for id in lost {
    Peers.files.swap_remove("apps/{id}/icons.json")
    ids.push(id)
  }

  Peers.files["apps/index.json"] = "\{\"applications\": {json.encode(ids)}}"
}

// A scale or a variant that the word doesn't give is left to the program's default.
fn request_json(word: Str) -> Text {
  parts = word.split(':').list()
  (size, scale) = (parts.get(1) else "16").cut('@')
  var fields = "\"name\": \"{parts[0]}\", \"size\": {size}"
  if scale is some(given) { fields.add(", \"scale\": {given}") }
  if parts.get(2) is some(variant) { fields.add(", \"variant\": \"{variant}\"") }
  "\{{fields}}"
}

pub fn serve_index(theme: Str, index: Str) { Peers.files["themes/{theme}/index.json"] = index }

// art draws nothing, and has no parents.
pub fn serve_empty_theme() { serve_index("art", `{"icons": {}}`) }

// art draws one icon in each of these files, and editor requests them all. An icon is named for its
// file, so "16/cut.svg" is cut.
pub fn serve_pictures(files: [Str]) {
  var names = List<Text>(), icons = List<Text>()
  for file in files {
    name = (file.cut('/').1 else file).cut('.').0
    names.push(name)
    icons.push("\"{name}\": [\{\"file\": \"{file}\", \"size\": 16}]")
  }

  serve_index("art", "\{\"icons\": \{{icons.join(", ")}}}")
  serve_apps(["editor {names.join(" ")}"])
}

// These share some icons, so with an empty theme they have a plan of several steps.
pub const four_apps: List<Text> = [
  "editor cut save",
  "files cut open trash:32",
  "mail cut:24:dark save",
  "viewer zoom",
]

// ## The usual files

pub const art_index = `
  {"parents": ["gone", "base", "spare"],
   "aliases": {"open": "save", "up": "top"},
   "icons": {"save": [{"file": "16/save.svg", "size": 16}]}}
  `

pub const base_index = `
  {"aliases": {"top": "first", "first": "up"},
   "icons": {"save-as": [{"file": "as.svg", "size": 16, "max_size": 64}]}}
  `

// Gives the servers what they hold unless a test changes it.
pub fn serve_usual_files() {
  serve_apps(["viewer save-as:24@2:dark", "editor save-as", "mail save:32 save-as", "clock open"])
  serve_index("art", art_index)
  serve_index("base", base_index)
  serve_index("spare", `{"icons": {"save-as": [{"file": "spare.svg", "size": 16}]}}`)
}

// The report that the usual files give.
pub const whole_report = """
  art completes 1 of 4 applications.
  Themes searched: art, base
  Parents that don't exist: gone

  Applications:
            own  wrong size  generic  borrowed  missing  unknown
    clock     1           0        0         0        0        0
    editor    0           0        0         1        0        0
    mail      0           1        0         1        0        0
    viewer    0           0        0         1        0        0

  Alias loops:
    first -> up -> top -> first

  Drawing list:
    1. save-as: completes editor, viewer; helps mail
         draw at 16 light, 24@2x dark
    2. save: helps mail
         draw at 32 light

  """

// The pictures that the usual files select.
pub const first_pictures: List<Text> = ["themes/art/16/save.svg", "themes/base/as.svg"]
