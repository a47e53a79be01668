// The plan that --plan adds to the report, and the order that --first gives it.
import server/scenarios {
  Behavior, CommandResult, Peers, checkpoint, main_host, read_file, run_command, set_peer_behavior,
}
import /src/main { with_servers }
import /src/reading { more_item, section }
import ./saved { saved_page }
import ./servers { Servers, four_apps, serve_apps, serve_empty_theme, serve_index, whole_report }

with scenarios
with Peers = Servers {}

test "a plan completes the applications that need the fewest icons" {
  with_servers(command => {
    serve_empty_theme()
    serve_apps(four_apps)
    run = run_command("{command} --plan 4")
    expect run.exit_code == 0 and read_file("out/drawing-list.txt") == run.stdout
    expect section(run.stdout, "Plan") == """
      Draw 3 icons to complete 3 more applications.
      Step 1 completes viewer
        zoom: draw at 16 light
      Step 2 completes editor, mail
        cut: draw at 16 light, 24 dark
        save: draw at 16 light
      files needs 2 more icons
      """

    expect section(run_command("{command} --plan 2").stdout, "Plan") == """
      Draw 1 icon to complete 1 more application.
      Step 1 completes viewer
        zoom: draw at 16 light
      editor needs 2 more icons
      mail needs 2 more icons
      files needs 3 more icons
      """
  })
}

test "a plan with no steps says so, even if there's no drawing list" {
  with_servers(command => {
    serve_empty_theme()
    serve_apps(["files cut open trash:32"])
    expect section(run_command("{command} --plan 1").stdout, "Plan") == """
      Nothing more can be completed with 1 icon.
      files needs 3 more icons
      """

    serve_apps(["clock"])
    expect section(run_command("{command} --plan 1200").stdout, "Plan")
      == "Nothing more can be completed with 1,200 icons."
  })
}

test "an icon in a plan is warned of by the variants on its own line" {
  with_servers(command => {
    serve_index("art", `{"parents": ["base"], "icons": {}, "aliases": {"trash": "bin"}}`)
    base = `
      {"icons": {"bin": [{"file": "bin.svg", "size": 16, "variant": "light"}]},
       "aliases": {"bin": "trash"}}
      `
    serve_index("base", base)
    serve_apps(["files bin:16:dark open", "mail bin:32"])
    run = run_command("{command} --plan 1")
    expect section(run.stdout, "Drawing list")
      .contains("helps files\n     draw at 16 dark, 32 light\n")
    expect section(run.stdout, "Plan") == """
      Draw 1 icon to complete 1 more application.
      Step 1 completes mail
        bin: draw at 32 light (light only: in dark it's an alias of trash)
      files needs 1 more icon
        bin: also draw at 16 dark
      """

    expect section(run_command("{command} --plan 2").stdout, "Plan") == """
      Draw 2 icons to complete 2 more applications.
      Step 1 completes mail
        bin: draw at 16 dark, 32 light
      Step 2 completes files
        open: draw at 16 light
      """
  })
}

test "a plan fetches nothing more, and leaves the rest of the report as it was" {
  with_servers(command => {
    start = checkpoint()
    expect run_command(command).stdout == whole_report
    calls = start.outgoing_calls("GET /").size

    since = checkpoint()
    run = run_command("{command} --plan 1")
    plan = section(run.stdout, "Plan").replace("\n", "\n  ")
    stdout = whole_report.replace("Drawing list:", "Plan:\n  {plan}\n\nDrawing list:")
    expect run == CommandResult { stdout }
    expect calls > 0 and since.outgoing_calls("GET /").size == calls
  })
}

// ## Applications that the plan leaves out

test "a short application is told what else it wants of the plan's icons, even with --top" {
  with_servers(command => {
    serve_empty_theme()
    serve_apps(["a w x", "b y x x:32 w:24@2:dark", "c x y z"])
    (top, last_line, last_item) = each<(Text, Text, Text)>(
      ("", "c needs 2 more icons", "<li>c needs 2 more icons</li>"),
      ("--top 1", "and 1 more", more_item(1)),
    )
    run = run_command("{command} --plan 2 --first a {top}")
    expect run.exit_code == 0
    expect section(run.stdout, "Plan") == """
      Draw 2 icons to complete 1 more application.
      Step 1 completes a
        w: draw at 16 light
        x: draw at 16 light
      b needs 1 more icon
        w: also draw at 24@2x dark
        x: also draw at 32 light
      {last_line}
      """

    expect saved_page().contains("""
      </ul></li>
      <li>b needs 1 more icon<ul>
      <li><b>w</b>: also draw at 24@2x dark</li>
      <li><b>x</b>: also draw at 32 light</li>
      </ul></li>
      {last_item}
      </ol>
      """)
  })
}

test "the names in a short application's lines are escaped on the page, and not in the report" {
  with_servers(command => {
    serve_empty_theme()
    serve_apps(["a <i>", "b&c y <i>:32"])
    run = run_command("{command} --plan 1")
    expect run.exit_code == 0
    expect run.stdout.contains("\n  b&c needs 1 more icon\n    <i>: also draw at 32 light\n")
    expect saved_page().contains("""
      <li>b&amp;c needs 1 more icon<ul>
      <li><b>&lt;i&gt;</b>: also draw at 32 light</li>
      </ul></li>
      """)
  })
}

test "an application that depends on an unread file can't be planned, even if I name it" {
  with_servers(command => {
    serve_index("art", `{"parents": ["base"], "icons": {"cut": [{"file": "cut.svg", "size": 16}]}}`)
    serve_apps(["chat", "editor cut", "mail cut:24", "term cut:32 shell"])
    set_peer_behavior("themes", Behavior { path: "/base", response: :stall })
    set_peer_behavior("apps", Behavior { path: "/chat", response: :status(500) })
    run = run_command("{command} --plan 5 --first term --first chat")
    expect run.exit_code == 3
    expect section(run.stdout, "Plan") == """
      Draw 1 icon to complete 1 more application.
      Step 1 completes mail
        cut: draw at 24 light
      chat can't be planned, since a file couldn't be read
      term can't be planned, since a file couldn't be read
      """
  })
}

// ## Applications that I name

test "the applications that I name go first, if they fit" {
  with_servers(command => {
    serve_empty_theme()
    serve_apps(four_apps)
    expect section(run_command("{command} --plan 4 --first files").stdout, "Plan") == """
      Draw 4 icons to complete 3 more applications.
      Step 1 completes files
        cut: draw at 16 light, 24 dark
        open: draw at 16 light
        trash: draw at 32 light
      Step 2 completes editor, mail
        save: draw at 16 light
      viewer needs 1 more icon
      """

    expect section(run_command("{command} --plan 2 --first files --first mail").stdout, "Plan")
      == """
        Draw 2 icons to complete 2 more applications.
        Step 1 completes editor, mail
          cut: draw at 16 light, 24 dark
          save: draw at 16 light
        viewer needs 1 more icon
        files needs 2 more icons
        """
  })
}

test "an application that the server doesn't list is named, and nothing is saved" {
  with_servers(command => {
    serve_empty_theme()
    serve_apps(four_apps)
    if each(false, true) { expect run_command(command).exit_code == 0 }
    before = main_host().edit_disk(disk => copy disk.files)
    app = each("flies", "Files", "../files")
    expect run_command("{command} --plan 4 --first mail --first {app}") == CommandResult {
      exit_code: 2,
      stderr: "icon-coverage: --first: the list of applications doesn't have \"{app}\"\n",
    }

    expect main_host().edit_disk(disk => copy disk.files) == before
  })
}
