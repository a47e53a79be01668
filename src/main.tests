// These tests run the real main against two fake servers, on a simulated machine.
import server/scenarios {
  Behavior, CommandResult, Peers, checkpoint, peer_address, read_file, run_command, set_peer,
  set_peer_behavior,
}
import ./reading { section }
import ./scenes/saved { saved_page }
import ./scenes/servers {
  Servers, art_index, serve_apps, serve_index, serve_usual_files, whole_report,
}

with scenarios
with Peers = Servers {}

// Runs a scene on a simulated machine, with the usual files on the servers. The scene is given the
// command line.
pub fn with_servers(scene: fn(Str)) {
  command = "art --out out --apps {peer_address("apps")} --themes {peer_address("themes")}"
  scenarios.run(main, autostart: false, () => {
    serve_usual_files()
    scene(command)
  })
}

// ## The report

test "it prints the report, and leaves alone a parent that isn't needed" {
  with_servers(command => {
    since = checkpoint()
    expect run_command(command) == CommandResult { stdout: whole_report }
    expect since.outgoing_calls("GET /base/index.json").size == 1
    expect since.outgoing_calls("GET /spare").is_empty()
  })
}

test "the report is the same whatever order the files arrive in" (delays_ms: [u8; 8]) {
  with_servers(command => {
    for at, path in Peers.files.keys() { Peers.delays_ms[path] = delays_ms[at] }
    expect run_command(command) == CommandResult { stdout: whole_report }
  })
}

test "a bad command line is refused" {
  with_servers(command => {
    expect run_command("--help").stdout.contains("usage")
    expect run_command("{command} --timeout 0s").exit_code == 2
    expect run_command(command.replace("art ", ".. ")).exit_code == 2
    expect run_command(command.replace("http:", "ftp:")).exit_code == 2
  })
}

test "a run that can't start says which argument or file is to blame" {
  with_servers(command => {
    themes_url = peer_address("themes")
    (line, exit_code, culprit) = each<(Text, Int, Text)>(
      ("{command} --timeout 1s", 1, "applications"),
      ("../{command}", 2, "THEME"),
      (command.replace(themes_url, "ftp://127.0.0.1/themes"), 2, "--themes"),
      ("{command} --timeout 0s", 2, "--timeout"),
      ("{command} --timeout 1s --plan 4 --first files --first mail", 1, "applications"),
      ("{command} --first mail", 2, "--first"),
      ("{command} --timeout 1s --plan 2 --first a --top 1", 1, "applications"),
      ("{command} --plan 2 --plan 3", 2, "--plan"),
      ("{command} --plan 2 --top 2.5", 2, "--top"),
      ("{command} --first a --top 1", 2, "--first"),
      ("{command} --timeout 0s --timeout 1s", 1, "applications"),
      ("{command} --top=3 --top=3", 2, "--top"),
      (command.replace(peer_address("apps"), "ftp://127.0.0.1/apps"), 2, "--apps"),
      ("{command} --timeout 1s --plan 9223372036854775807 --first a --first a", 1, "applications"),
    )
    if exit_code == 1 { set_peer("apps", :down) }
    run = run_command(line)
    expect run.exit_code == exit_code and run.stdout == "" and run.stderr.contains(culprit)
  })
}

// ## The drawing list's warning

const inbox_index = `
  {"aliases": {"inbox": "folder"},
   "icons": {"folder": [{"file": "folder.svg", "size": 24}],
             "inbox": [{"file": "inbox.svg", "size": 16, "variant": "light"}]}}
  `

const inbox_line = "     draw at 32 light (light only: in dark it's an alias of folder)"

test "the list warns me when a drawing with no variant would override an alias" {
  with_servers(command => {
    serve_index("art", inbox_index)
    serve_apps(["mail inbox:32 inbox:24:dark"])
    run = run_command(command)
    expect run.exit_code == 0
    expect section(run.stdout, "Drawing list") == "1. inbox: completes mail\n{inbox_line}"

    drawn = `"inbox": [{"file": "new.svg", "size": 32, "variant": "light"}, `
    serve_index("art", inbox_index.replace(`"inbox": [`, drawn))
    expect run_command(command).stdout.starts_with("art completes 1 of 1 application.")
  })
}

test "an icon that only helps gets the warning too, and its alias's target is counted apart" {
  with_servers(command => {
    serve_index("art", inbox_index)
    serve_apps(["mail inbox:32 inbox:32:dark"])
    expect section(run_command(command).stdout, "Drawing list")
      == "1. folder: helps mail\n     draw at 32 dark\n2. inbox: helps mail\n{inbox_line}"
  })
}

test "a parent's alias gets a warning while it's in effect, and no parent is fetched for it" {
  with_servers(command => {
    serve_index("art", `{"parents": ["base"], "icons": {}}`)
    base = `
      {"parents": ["far"], "aliases": {"trash": "bin"},
       "icons": {"trash": [{"file": "trash.svg", "size": 16, "variant": "dark"}]}}
      `
    serve_index("base", base)
    serve_apps(["files trash:16:dark"])
    entry = "1. trash: completes files\n     draw at 16 dark"
    since = checkpoint()
    expect section(run_command(command).stdout, "Drawing list")
      == "{entry} (dark only: in light it's an alias of bin)"
    expect since.outgoing_calls("GET /far").is_empty()

    art = `
      {"parents": ["base"], "icons": {"trash": [{"file": "t.svg", "size": 16, "variant": "light"}]}}
      `
    serve_index("art", art)
    expect section(run_command(command).stdout, "Drawing list") == entry
  })
}

// ## The plan

test "--plan takes one whole number, 1 or more" {
  with_servers(command => {
    run = run_command("{command} --plan {each("0", "2.5", "-1", "many", "", "2 --plan=3")}")
    expect run.exit_code == 2 and run.stdout == "" and run.stderr.contains("--plan")
  })
}

test "another option may still be given twice" {
  with_servers(command => {
    expect run_command("{command} --timeout 0s --timeout 1s {each("", "--plan 1")}").exit_code == 0
  })
}

// ## The top of the report

test "--top takes one whole number, 1 or more" {
  with_servers(command => {
    value = each("0", "ten", "2.5", "-1", "", "3 --top 5", "3 --top=3", "9223372036854775808")
    run = run_command("{command} --top {value}")
    expect run.exit_code == 2 and run.stdout == "" and run.stderr.contains("--top")
  })
}

// ## The preview folder

test "a loop is printed and saved, even if the report is incomplete" {
  with_servers(command => {
    serve_index("art", art_index.replace(`"up": "top"`, `"up": "<b>", "<b>": "up"`))
    set_peer_behavior("themes", Behavior { path: "/base", response: :stall })
    run = run_command(command)
    expect run.exit_code == 3 and section(run.stdout, "Alias loops") == "<b> -> up -> <b>"
    expect read_file("out/drawing-list.txt") == run.stdout
    expect saved_page().contains("<li>&lt;b&gt; -&gt; up -&gt; &lt;b&gt;</li>")
  })
}
