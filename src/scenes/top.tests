// What --top cuts from the report and the page, and what it leaves alone.
import server/scenarios {
  Behavior, CommandResult, Peers, checkpoint, read_file, run_command, set_peer_behavior,
}
import /src/main { with_servers }
import /src/model
import /src/reading { more_item, page_section, section, tiles_in }
import ./saved { saved_page, shown_pictures }
import ./servers { Servers, first_pictures, four_apps, serve_apps, serve_empty_theme, serve_index }

with scenarios
with Peers = Servers {}

test "--top shows each section's first entries, and counts the others" {
  with_servers(command => {
    serve_empty_theme()
    serve_apps(four_apps)
    stdout = """
      art completes 0 of 4 applications.
      Themes searched: art

      Applications:
                own  wrong size  generic  borrowed  missing  unknown
        editor    0           0        0         0        2        0
        files     0           0        0         0        3        0
        and 2 more

      Drawing list:
        1. zoom: completes viewer
             draw at 16 light
        2. cut: helps editor, files, mail
             draw at 16 light, 24 dark
        and 3 more

      """
    expect run_command("{command} --top 2") == CommandResult { stdout }
    expect read_file("out/drawing-list.txt") == stdout
    expect page_section(saved_page(), "Drawing list") == [
      "<li><b>zoom</b> completes viewer <small>Draw at 16 light</small></li>",
      "<li><b>cut</b> helps editor, files, mail <small>Draw at 16 light, 24 dark</small></li>",
      more_item(3),
    ]

    expect tiles_in(saved_page()).size == 8 and saved_page().count("<div class='tiles'>") == 4
  })
}

test "a section with no more than N entries is whole" {
  with_servers(command => {
    serve_empty_theme()
    serve_apps(four_apps)
    whole = run_command(command)
    (page_was, icons) = (saved_page(), page_section(saved_page(), "Drawing list"))
    last = "  5. trash: helps files\n       draw at 32 light\n"
    expect whole.stdout.contains("  4. open: helps files\n       draw at 16 light\n{last}")
    expect run_command("{command} --top 4").stdout == whole.stdout.replace(last, "  and 1 more\n")
    expect page_section(saved_page(), "Drawing list") == icons[..4] + [more_item(1)]

    expect run_command("{command} --top {each(5, Int.max_value())}") == whole
    expect saved_page() == page_was
  })
}

test "an entry's second line is indented the same when its number has two digits" {
  with_servers(command => {
    serve_empty_theme()
    serve_apps(["editor i01 i02 i03 i04 i05 i06 i07 i08 i09 i10 i11"])
    run = run_command("{command} --top 10")
    expect run.exit_code == 0
    expect run.stdout.ends_with("""

        9. i09: helps editor
             draw at 16 light
        10. i10: helps editor
             draw at 16 light
        and 1 more

      """)
  })
}

test "a hidden row still sets the width of the table's columns" {
  with_servers(command => {
    serve_apps(["ed", "spreadsheet"])
    expect run_command("{command} --top 1").stdout.contains("""
      Applications:
                     own  wrong size  generic  borrowed  missing  unknown
        ed             0           0        0         0        0        0
        and 1 more

      """)
  })
}

// ## The plan

test "--top cuts only the lines after a plan's steps" {
  with_servers(command => {
    serve_empty_theme()
    serve_apps(four_apps)
    expect section(run_command("{command} --plan 2 --top 1").stdout, "Plan") == """
      Draw 1 icon to complete 1 more application.
      Step 1 completes viewer
        zoom: draw at 16 light
      editor needs 2 more icons
      and 2 more
      """

    expect saved_page().contains("""
      <h2>Plan</h2><p>Draw 1 icon to complete 1 more application.</p>
      <ol style='list-style: none'>
      <li>Step 1 completes viewer<ul>
      <li><b>zoom</b>: draw at 16 light</li>
      </ul></li>
      <li>editor needs 2 more icons</li>
      {more_item(2)}
      </ol>
      """)
  })
}

test "applications that are short and those that can't be planned are counted together" {
  with_servers(command => {
    serve_empty_theme()
    serve_apps(four_apps + ["chat"])
    set_peer_behavior("apps", Behavior { path: "/chat", response: :status(500) })
    run = run_command("{command} --plan 4 --top 1")
    expect run.exit_code == 3
    expect run.stdout == """
      art completes 0 of 4 applications.
      Themes searched: art

      Incomplete:
        can't read the icons of the application chat: the server responded with status 500

      Applications:
                own  wrong size  generic  borrowed  missing  unknown
        editor    0           0        0         0        2        0
        and 3 more

      Plan:
        Draw 3 icons to complete 3 more applications.
        Step 1 completes viewer
          zoom: draw at 16 light
        Step 2 completes editor, mail
          cut: draw at 16 light, 24 dark
          save: draw at 16 light
        files needs 2 more icons
        and 1 more

      Drawing list:
        1. zoom: completes viewer
             draw at 16 light
        and 4 more

      """
  })
}

test "a short application is one entry, however many lines are under it" {
  with_servers(command => {
    art = `
      {"icons": {"x": [{"file": "x.svg", "size": 48, "variant": "light"}]}, "aliases": {"x": "z"}}
      `
    serve_index("art", art)
    serve_apps(["a x", "b y x:32"], lost: ["c", "d"])
    run = run_command("{command} --plan 1 --top 2")
    expect run.exit_code == 3
    expect section(run.stdout, "Plan") == """
      Draw 1 icon to complete 1 more application.
      Step 1 completes a
        x: draw at 16 light (light only: in dark it's an alias of z)
      b needs 1 more icon
        x: also draw at 32 light
      c can't be planned, since a file couldn't be read
      and 1 more
      """
  })
}

// ## What it leaves alone

test "--top hides no alias loop" {
  with_servers(command => {
    serve_index("art", `{"icons": {}, "aliases": {"a": "a", "b": "c", "c": "b"}}`)
    run = run_command("{command} --top 1")
    expect section(run.stdout, "Alias loops") == "a -> a\nb -> c -> b"
    expect page_section(saved_page(), "Alias loops")
      == ["<li>a -&gt; a</li>", "<li>b -&gt; c -&gt; b</li>"]
  })
}

test "--top cuts Incomplete, but hides no picture that couldn't be read" {
  with_servers(command => {
    serve_apps(["mail save:32 save-as"], lost: ["a", "b", "c"])
    for path in first_pictures { Peers.files[path] = "<html>" }
    whole = section(run_command(command).stdout, "Incomplete").lines().map(line => Text(line))
    expect whole.size == 5 and whole[3..].all(line => line.starts_with("can't read the picture "))
    items = page_section(saved_page(), "Incomplete")
    expect items.size == 5

    top = each(1..=5)
    run = run_command("{command} --top {top}")
    expected = if top < 3 { whole[..top] + whole[3..] + ["and {3 - top} more"] } else { whole }
    expect run.exit_code == 3 and section(run.stdout, "Incomplete") == expected.join("\n")
    expect page_section(saved_page(), "Incomplete")
      == if top < 3 { items[..top] + items[3..] + [more_item(3 - top)] } else { items }
  })
}

test "--top changes neither what's fetched, nor the plan's steps, nor the exit code" {
  with_servers(command => {
    spoiled = each("", "apps/viewer/icons.json", "themes/base/index.json", "themes/base/as.svg")
    if spoiled != "" { Peers.files[spoiled] = "<html>" }

    start = checkpoint()
    whole = run_command("{command} --plan 2")
    fetched = start.outgoing_calls("").map(call => Text(call.text.lines()[0])).sorted()
    expect whole.exit_code == if spoiled == "" { 0 } else { 3 }
    pictures_were = shown_pictures()

    since = checkpoint()
    run = run_command("{command} --plan 2 --top 1")
    expect run == CommandResult { ..whole, stdout: model.top_of_report(whole.stdout, 1) }
    expect since.outgoing_calls("").map(call => Text(call.text.lines()[0])).sorted() == fetched
    expect fetched.size > 5 and shown_pictures() == pictures_were
  })
}

test "with --top, a run that can't list the applications still fails" {
  with_servers(command => {
    set_peer_behavior("apps", Behavior { path: "/index.json", response: :drop })
    run = run_command("{command} --timeout 1s --top 10")
    expect run.exit_code == 1 and run.stdout == "" and run.stderr.contains("applications")
  })
}
