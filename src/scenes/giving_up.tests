// When a run stops asking a server for files, and when it mustn't.
import server/scenarios { Behavior, Peers, checkpoint, run_command, set_peer_behavior }
import /src/main { with_servers }
import /src/reading { section }
import ./saved { shown_pictures }
import ./servers { Servers, serve_apps, serve_pictures }

with scenarios
with Peers = Servers {}

const hundred_names: List<Text> = List.filled_by(100, n => "i{n.zero_pad(2)}")
const hundred_files: List<Text> = hundred_names.map(name => "16/{name}.svg")

test "a server that's too busy to send pictures isn't asked for every one" {
  with_servers(command => {
    serve_pictures(hundred_files)
    busy = Behavior { path: "/art/16", response: :status(503), headers: [("retry-after", "5")] }
    set_peer_behavior("themes", busy)

    run = run_command(command)
    expect run.exit_code == 3 and run.stdout.starts_with("art completes 1 of 1 application.")
    expect run.stdout.count("the server responded with status 503") == 32
    expect run.stdout.count("the server had stopped answering") == 68
  })
}

test "after 32 pictures get a 503 on every try, the others aren't asked for" {
  with_servers(command => {
    serve_pictures(hundred_files)
    for file in hundred_files[..32] {
      set_peer_behavior("themes", Behavior { path: "/art/{file}", response: :status(503) })
    }

    since = checkpoint()
    run = run_command(command)
    expect run.exit_code == 3 and run.stdout.count("the server had stopped answering") == 68
    expect hundred_files[32..].all(file => since.outgoing_calls("GET /art/{file}").is_empty())
  })
}

test "pictures that are wrongly labeled as gzip don't cost me the others" {
  with_servers(command => {
    serve_pictures(hundred_files)
    for file in hundred_files[..32] { Peers.labeled_gzip.add("themes/art/{file}") }
    run = run_command(command)
    expect run.exit_code == 3
    expect section(run.stdout, "Incomplete").lines().map(line => Text(line.cut(':').0))
      == hundred_files[..32].map(file => "can't read the picture art/{file}")
    expect shown_pictures() == hundred_files[32..].map(file => "themes/art/{file}")
  })
}

test "lists that are wrongly labeled as gzip don't cost me the others" {
  with_servers(command => {
    serve_apps(hundred_names)
    for name in hundred_names[..32] { Peers.labeled_gzip.add("apps/{name}/icons.json") }
    run = run_command(command)
    expect run.stdout.lines()[0] == "art completes 68 of 68 applications."
    expect run.exit_code == 3 and section(run.stdout, "Incomplete").lines().size == 32
  })
}
