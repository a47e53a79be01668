// The report of a plain run: its table, its alias loops and its drawing list.
import server/scenarios {
  Behavior, CommandResult, Peers, checkpoint, read_file, run_command, set_peer_behavior,
}
import /src/main { with_servers }
import /src/reading { section }
import ./saved { saved_page }
import ./servers { Servers, art_index, serve_apps, serve_index, whole_report }

with scenarios
with Peers = Servers {}

test "it prints the report, and leaves alone a parent that isn't needed" {
  with_servers(command => {
    since = checkpoint()
    expect run_command(command) == CommandResult { stdout: whole_report }
    expect since.outgoing_calls("GET /base/index.json").size == 1
    expect since.outgoing_calls("GET /spare").is_empty()
  })
}

test "the report is the same whatever order the files arrive in" (delays_ms: [u8; 8]) {
  with_servers(command => {
    for at, path in Peers.files.keys() { Peers.delays_ms[path] = delays_ms[at] }
    expect run_command(command) == CommandResult { stdout: whole_report }
  })
}

test "a loop is printed and saved, even if the report is incomplete" {
  with_servers(command => {
    serve_index("art", art_index.replace(`"up": "top"`, `"up": "<b>", "<b>": "up"`))
    set_peer_behavior("themes", Behavior { path: "/base", response: :stall })
    run = run_command(command)
    expect run.exit_code == 3 and section(run.stdout, "Alias loops") == "<b> -> up -> <b>"
    expect read_file("out/drawing-list.txt") == run.stdout
    expect saved_page().contains("<li>&lt;b&gt; -&gt; up -&gt; &lt;b&gt;</li>")
  })
}

// ## The drawing list's warning

const inbox_index = `
  {"aliases": {"inbox": "folder"},
   "icons": {"folder": [{"file": "folder.svg", "size": 24}],
             "inbox": [{"file": "inbox.svg", "size": 16, "variant": "light"}]}}
  `

const inbox_line = "     draw at 32 light (light only: in dark it's an alias of folder)"

test "the list warns me when a drawing with no variant would override an alias" {
  with_servers(command => {
    serve_index("art", inbox_index)
    serve_apps(["mail inbox:32 inbox:24:dark"])
    run = run_command(command)
    expect run.exit_code == 0
    expect section(run.stdout, "Drawing list") == "1. inbox: completes mail\n{inbox_line}"

    drawn = `"inbox": [{"file": "new.svg", "size": 32, "variant": "light"}, `
    serve_index("art", inbox_index.replace(`"inbox": [`, drawn))
    expect run_command(command).stdout.starts_with("art completes 1 of 1 application.")
  })
}

test "an icon that only helps gets the warning too, and its alias's target is counted apart" {
  with_servers(command => {
    serve_index("art", inbox_index)
    serve_apps(["mail inbox:32 inbox:32:dark"])
    expect section(run_command(command).stdout, "Drawing list")
      == "1. folder: helps mail\n     draw at 32 dark\n2. inbox: helps mail\n{inbox_line}"
  })
}

test "a parent's alias gets a warning while it's in effect, and no parent is fetched for it" {
  with_servers(command => {
    serve_index("art", `{"parents": ["base"], "icons": {}}`)
    base = `
      {"parents": ["far"], "aliases": {"trash": "bin"},
       "icons": {"trash": [{"file": "trash.svg", "size": 16, "variant": "dark"}]}}
      `
    serve_index("base", base)
    serve_apps(["files trash:16:dark"])
    entry = "1. trash: completes files\n     draw at 16 dark"
    since = checkpoint()
    expect section(run_command(command).stdout, "Drawing list")
      == "{entry} (dark only: in light it's an alias of bin)"
    expect since.outgoing_calls("GET /far").is_empty()

    art = `
      {"parents": ["base"], "icons": {"trash": [{"file": "t.svg", "size": 16, "variant": "light"}]}}
      `
    serve_index("art", art)
    expect section(run_command(command).stdout, "Drawing list") == entry
  })
}
