// What a run says when an index or a list of icons doesn't come, or has a fault in it.
import server/scenarios { Behavior, CommandResult, Peers, run_command, set_peer, set_peer_behavior }
import /src/main { with_servers }
import /src/reading { section }
import ./saved { has_saved_page, saved_page }
import ./servers { Servers, base_index, serve_index, whole_report }

with scenarios
with Peers = Servers {}

// ## A file that doesn't come

test "a parent that doesn't answer leaves its icons unknown" {
  with_servers(command => {
    response = each<scenarios.PeerResponse>(:stall, :drop, :status(504))
    set_peer_behavior("themes", Behavior { path: "/base", response })
    run = run_command(command)
    expect run.exit_code == 3 and run.stderr.contains("incomplete")
    expect run.stdout.contains("can't read the theme base: ")
    expect run.stdout.contains("editor    0           0        0         0        0        1\n")
    expect section(run.stdout, "Drawing list") == "1. save: helps mail\n     draw at 32 light"
  })
}

test "whatever fails, no icon is called missing or generic that isn't" {
  with_servers(command => {
    set_peer("themes", :flaky(40))
    run = simulate(() => run_command(command))
    if run.exit_code == 0 { expect run.stdout == whole_report }

    if not has_saved_page() { return }
    html = saved_page()
    expect not html.contains("<em>missing") and not html.contains("<em>generic")
    expect not html.contains("in spare")
  })
}

test "an application whose list can't be read is named, and the rest are reported" {
  with_servers(command => {
    response = each<scenarios.PeerResponse>(:stall, :status(404))
    set_peer_behavior("apps", Behavior { path: "/viewer", response })
    run = run_command(command)
    expect run.exit_code == 3 and run.stdout.contains("the icons of the application viewer: ")
    expect run.stdout.contains("1. save-as: completes editor; helps mail\n")
  })
}

test "there's no report without the theme or the list of applications" {
  with_servers(command => {
    expect run_command(command.replace("art ", "typo ")) == CommandResult {
      exit_code: 1,
      stderr: "icon-coverage: can't read the theme typo: the server doesn't have it\n",
    }

    set_peer(each("apps", "themes"), :down)
    run = run_command(command)
    expect run.exit_code == 1 and run.stdout == ""
  })
}

// ## A bad entry in an index

const bad_size_index = `
  {"icons": {"edit": [{"file": "edit.svg", "size": 16}],
             "folder": [{"file": "16.svg", "size": 16}, {"file": "0.svg", "size": 0}],
             "zoom": [{"file": "zoom.svg", "size": 16}]}}
  `

fn tells_of_bad_size(message: Str) -> Bool {
  ["folder", "size", "must be 1 to 65535"].all(part => message.contains(part))
    and not ["edit", "zoom"].any(sound => message.contains(sound))
}

test "a bad drawing in my index is reported with its icon's name" {
  with_servers(command => {
    serve_index("art", bad_size_index)
    run = run_command(command)
    expect run.exit_code == 1 and run.stdout == ""
    expect tells_of_bad_size(run.stderr)
  })
}

test "a bad drawing in a parent's index is reported with its icon's name" {
  with_servers(command => {
    serve_index("base", bad_size_index)
    run = run_command(command)
    line = Text(section(run.stdout, "Incomplete").lines()[0])
    expect run.exit_code == 3 and line.starts_with("can't read the theme base: ")
    expect tells_of_bad_size(line)
  })
}

test "a bad alias, or a name that's given twice, is named" {
  with_servers(command => {
    art = each(
      `{"icons": {}, "aliases": {"inbox": ""}}`,
      `{"icons": {"inbox": [], "zoom": [], "inbox": []}}`,
    )
    serve_index("art", art)
    run = run_command(command)
    expect run.exit_code == 1 and run.stderr.contains("inbox")
  })
}

test "an index with a picture that can't be asked for is unreadable" {
  with_servers(command => {
    serve_index("base", base_index.replace("as.svg", ".;"))
    run = run_command(command)
    expect run.exit_code == 3 and run.stdout.contains("can't read the theme base: it's malformed")
  })
}
