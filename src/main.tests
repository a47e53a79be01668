// These tests run the real main against two fake servers, on a simulated machine. This file has
// those about the command line, and scenes/ has a file for each other subject.
import server/scenarios { Peers, peer_address, run_command, set_peer }
import ./scenes/servers { Servers, serve_usual_files }

with scenarios
with Peers = Servers {}

// Runs a scene on a simulated machine, with the usual files on the servers. The scene is given the
// command line.
pub fn with_servers(scene: fn(Str)) {
  command = "art --out out --apps {peer_address("apps")} --themes {peer_address("themes")}"
  scenarios.run(main, autostart: false, () => {
    serve_usual_files()
    scene(command)
  })
}

test "a bad command line is refused" {
  with_servers(command => {
    expect run_command("--help").stdout.contains("usage")
    expect run_command("{command} --timeout 0s").exit_code == 2
    expect run_command(command.replace("art ", ".. ")).exit_code == 2
    expect run_command(command.replace("http:", "ftp:")).exit_code == 2
  })
}

test "a run that can't start says which argument or file is to blame" {
  with_servers(command => {
    themes_url = peer_address("themes")
    (line, exit_code, culprit) = each<(Text, Int, Text)>(
      ("{command} --timeout 1s", 1, "applications"),
      ("../{command}", 2, "THEME"),
      (command.replace(themes_url, "ftp://127.0.0.1/themes"), 2, "--themes"),
      ("{command} --timeout 0s", 2, "--timeout"),
      ("{command} --timeout 1s --plan 4 --first files --first mail", 1, "applications"),
      ("{command} --first mail", 2, "--first"),
      ("{command} --timeout 1s --plan 2 --first a --top 1", 1, "applications"),
      ("{command} --plan 2 --plan 3", 2, "--plan"),
      ("{command} --plan 2 --top 2.5", 2, "--top"),
      ("{command} --first a --top 1", 2, "--first"),
      ("{command} --timeout 0s --timeout 1s", 1, "applications"),
      ("{command} --top=3 --top=3", 2, "--top"),
      (command.replace(peer_address("apps"), "ftp://127.0.0.1/apps"), 2, "--apps"),
      ("{command} --timeout 1s --plan 9223372036854775807 --first a --first a", 1, "applications"),
    )
    if exit_code == 1 { set_peer("apps", :down) }
    run = run_command(line)
    expect run.exit_code == exit_code and run.stdout == "" and run.stderr.contains(culprit)
  })
}

test "--plan takes one whole number, 1 or more" {
  with_servers(command => {
    run = run_command("{command} --plan {each("0", "2.5", "-1", "many", "", "2 --plan=3")}")
    expect run.exit_code == 2 and run.stdout == "" and run.stderr.contains("--plan")
  })
}

test "--top takes one whole number, 1 or more" {
  with_servers(command => {
    value = each("0", "ten", "2.5", "-1", "", "3 --top 5", "3 --top=3", "9223372036854775808")
    run = run_command("{command} --top {value}")
    expect run.exit_code == 2 and run.stdout == "" and run.stderr.contains("--top")
  })
}

test "another option may still be given twice" {
  with_servers(command => {
    expect run_command("{command} --timeout 0s --timeout 1s {each("", "--plan 1")}").exit_code == 0
  })
}
