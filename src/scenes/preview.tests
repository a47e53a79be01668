// What a run saves in the preview folder, and what it replaces, removes and leaves alone.
import server/scenarios {
  CommandResult, Peers, check_concurrent, checkpoint, read_file, run_command, write_file,
}
import /src/main { with_servers }
import ./saved { saved_files, saved_page, shown_files, shown_pictures }
import ./servers { Servers, art_index, first_pictures, serve_apps, serve_index, whole_report }

with scenarios
with Peers = Servers {}

const redrawn_pictures: List<Text> = ["themes/art/16/save.svg", "themes/art/new.svg"]

fn draw_save_as() {
  new_icon = `"icons": {"save-as": [{"file": "new.svg", "size": 16}], `
  serve_index("art", art_index.replace(`"icons": {`, new_icon))
}

test "the folder has the page, its pictures and the drawing list" {
  with_servers(command => {
    since = checkpoint()
    expect run_command(command).exit_code == 0
    expect read_file("out/drawing-list.txt") == whole_report
    expect shown_pictures() == first_pictures and Set.of(saved_files()) == Set.of(shown_files())
    expect since.outgoing_calls("GET /base/as.svg").size == 1
  })
}

test "a second run removes the pictures that are no longer used, and nothing else" {
  with_servers(command => {
    expect run_command(command).exit_code == 0
    borrowed = shown_files()[1]
    write_file("out/pictures/sketch.svg", "mine")

    draw_save_as()
    expect run_command(command).exit_code == 0
    expect shown_pictures() == redrawn_pictures
    expect read_file(borrowed) is none and read_file("out/pictures/sketch.svg") == "mine"
  })
}

test "an earlier preview's .jpeg is removed, but not a file with an extension that no run gives" {
  with_servers(command => {
    serve_apps(["clock"])
    expect run_command(command).exit_code == 0
    stem = "out/pictures/ba7816bf8f01cfea414140de5dae2223"
    for extension in ["jpeg", "jpg", "bmp"] { write_file("{stem}.{extension}", "abc") }

    expect run_command(command).exit_code == 0
    expect saved_files() == ["{stem}.bmp"]
  })
}

test "a picture that I edited is neither overwritten nor removed" {
  with_servers(command => {
    expect run_command(command).exit_code == 0
    borrowed = shown_files()[1]
    write_file(borrowed, "my version")
    expect run_command(command) == CommandResult {
      exit_code: 1,
      stderr: "icon-coverage: {borrowed} isn't the picture that belongs there, so move or remove it\n",
    }

    draw_save_as()
    expect run_command(command).exit_code == 0
    expect shown_pictures() == redrawn_pictures and read_file(borrowed) == "my version"
  })
}

test "a folder that has other files is refused" {
  with_servers(command => {
    write_file("out/index.html", "my portfolio")
    expect run_command(command) == CommandResult {
      exit_code: 1,
      stderr: "icon-coverage: out has files in it, and isn't an earlier preview\n",
    }

    expect saved_page() == "my portfolio"
  })
}

test "two runs into one folder act as if one came after the other" {
  with_servers(command => check_concurrent(command, command.replace("art ", "spare ")))
}

test "whatever fails, a page has its pictures, and the next run finishes the work" {
  set_time_limit(120s)
  with_servers(command => {
    if each(false, true) { expect run_command(command).exit_code == 0 }
    draw_save_as()

    run = simulate(() => run_command(command))
    expect not shown_pictures().has("lost")
    expect shown_pictures().all(shown => first_pictures.has(shown) or redrawn_pictures.has(shown))
    if run.exit_code == 0 { expect shown_pictures() == redrawn_pictures }

    expect run_command(command).exit_code == 0 and shown_pictures() == redrawn_pictures
  })
}
