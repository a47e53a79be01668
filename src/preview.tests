import file_details
import system { FakeDisk }

with Fs, Disk, FileInfo, FileControl = FakeDisk.new()

// Saves a preview in "out", with a picture that holds each of the texts.
fn save_showing(texts: [Str]) {
  contents = Map.of(texts, text => (pictures.file_name(:svg, text), copy text.bytes))
  save("out", contents, "page", "list")
}

fn picture_path(text: Str) -> Text { "pictures/{pictures.file_name(:svg, text)}" }

// What the artist might put in a preview. The links lead to her own work, outside it.
type Planted = file | empty_folder | folder | link | folder_link | broken_link | hard_link

// Puts it in place of whatever has that name in the preview.
fn plant(planted: Planted, name: Str) {
  io.make_folders("work")
  io.save("work/sketch", "mine")

  out = io.Folder.open_to_edit("out")
  out.remove_tree(name)
  at = system.any_path("out/{name}")
  match planted {
    :file => out.save(name, "mine")
    :empty_folder => out.make_folders(name)
    :folder => {
      out.make_folders(name)
      out.save("{name}/sketch", "mine")
    }
    :link => file_details.make_symlink("/here/work/sketch", at)
    :folder_link => file_details.make_symlink("/here/work", at)
    :broken_link => file_details.make_symlink("/here/work/new", at)
    :hard_link => file_details.make_hard_link("work/sketch", at)
  }
}

// Describes everything at or below the path, in a way that any change to it would show in.
fn snapshot(path: Str) -> List<Text> {
  here = io.Folder.open_to_read(".")
  stat = here.stat(path) else return []
  var lines: List<Text> = ["{path}: {stat.kind} {stat.inode}"]
  if stat.kind is :file { lines.push(here.read_text(path)) }
  if stat.kind is :folder {
    for name in here.list_names(path) { lines.append(snapshot("{path}/{name}")) }
  }

  lines
}

test "a picture that's no longer shown is removed, and one that still is isn't saved again" {
  save_showing(["old", "kept"])
  kept = snapshot("out/{picture_path("kept")}")

  save_showing(["kept", "new"])
  expect snapshot("out/{picture_path("old")}").is_empty()
  expect snapshot("out/{picture_path("kept")}") == kept
  expect Fs.files["out/{picture_path("new")}"] == "new".bytes
}

test "whoever may read my other new files may read the whole preview" {
  Fs.default_umask = each(0o022, 0o002, 0o077)
  save_showing(["new"])

  out = io.Folder.open_to_read("out")
  name = each<Text>("index.html", "drawing-list.txt", picture_path("new"))
  expect file_details.metadata_in(out, name)?.mode == 0o666 & ~Fs.default_umask
}

test "whatever has a name that the preview doesn't need is left alone, even a picture's" {
  save_showing(["old"])
  thumbnail = "pictures/d41d8cd98f00b204e9800998ecf8427e.png"
  name = each<Text>("sketch.svg", "pictures/sketch.svg", thumbnail, picture_path("old"))
  plant(each(Planted.all), name)
  before = snapshot("out/{name}") + snapshot("work")

  save_showing(["new"])
  expect snapshot("out/{name}") + snapshot("work") == before
}

test "a backup of a picture outlasts the picture" {
  save_showing(["old"])
  backup = "{picture_path("old")}.bak"
  io.Folder.open_to_edit("out").copy_file(picture_path("old"), backup)
  save_showing([])
  expect Fs.files["out/{backup}"] == "old".bytes
}

test "a link isn't taken for the picture that it leads to" {
  save_showing([])
  plant(:link, picture_path("mine"))
  save_showing([])
  expect not snapshot("out/{picture_path("mine")}").is_empty()
}

test "whatever is in the place of a picture that's needed stops the save, and is left alone" {
  save_showing(["kept"])
  name = picture_path("kept")
  plant(each(Planted.all), name)
  before = snapshot("out") + snapshot("work")

  expect save_showing(["kept"]) fails InTheWay { .. }
  expect snapshot("out") + snapshot("work") == before
}

test "a link or a folder in the place of one of the preview's files stops the save" {
  save_showing(["old"])
  name = each("index.html", "drawing-list.txt", marker)
  plant(each<Planted>(:empty_folder, :folder, :link, :folder_link, :broken_link), name)
  before = snapshot("out/{name}") + snapshot("work")

  expect save_showing(["new"]) fails io.Error { .. }
  expect snapshot("out/{name}") + snapshot("work") == before
}

test "a link or a file in the place of the folder of pictures stops the save" {
  save_showing(["old"])
  plant(each<Planted>(:file, :link, :folder_link, :broken_link, :hard_link), "pictures")
  before = snapshot("out") + snapshot("work")

  expect save_showing(["new"]) fails io.Error { .. }
  expect snapshot("out") + snapshot("work") == before
}

test "a save doesn't write through a hard link" {
  save_showing([])
  plant(:hard_link, each("index.html", "drawing-list.txt", marker))
  before = snapshot("work")

  save_showing([])
  expect snapshot("work") == before
  expect Fs.files["out/index.html"] == "page".bytes
}

test "a folder that isn't a preview is left just as it was" {
  io.make_folders("out")
  plant(each(Planted.all), each("index.html", "pictures", ".hidden"))
  before = snapshot("out") + snapshot("work")

  expect save_showing(["new"]) fails NotAPreview {}
  expect snapshot("out") + snapshot("work") == before
}
