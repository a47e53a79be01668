// Saves the preview folder.
import file_changes
import io
import ./pictures

// This file marks a folder as a preview, and runs take turns by locking it.
const marker = ".icon-coverage"

// The umask decides who may read a picture, as it does for the page. A batch's default is private.
const picture_mode = 0o666

pub data NotAPreview {}

// Something other than a picture that's needed, such as an edited copy, has that picture's name.
pub data InTheWay { path: Text }

// Each file is replaced whole. The pictures are saved before the page, and the old ones are removed
// after it, so a page never lacks its pictures, wherever this stops.
pub fn save(path: Path, contents: Map<Text, List<u8>>, page: Str, drawing_list: Str) {
  // Nothing is written in a folder that has files in it and no marker.
  claim before io.Folder.open_to_write(_, name, _, _, _) {
    name == marker
      and last io.Folder.list_names returned present
      and (present.is_empty() or present.has(marker))
  }

  claim before io.Folder.make_folders(_, _, _, _) { io.Folder.open_to_write returned _ }

  // Only these two files are ever overwritten.
  claim before io.Folder.save(_, name, _, _, _) {
    (name == "index.html" or name == "drawing-list.txt") and io.Folder.open_to_write returned _
  }

  claim before file_changes.SaveBatch.stage(_, _, _, options, _) {
    options.overwrite is :nothing and io.Folder.open_to_write returned _
  }

  // Only a picture that's no longer shown is removed, and only after it's been recognized.
  claim before io.Folder.remove(parent, name, _) {
    not contents.has(name) and last is_saved_picture(parent, name) returned true
  }

  claim never uses files except [
    files.read,
    io.Folder.open_or_create,
    io.Folder.open_to_write,
    io.File.lock,
    io.Folder.make_folders,
    io.Folder.subfolder,
    io.Folder.save,
    file_changes.save_many,
    file_changes.SaveBatch.stage,
    io.Folder.remove,
    io.Folder.sync,
  ]

  folder = io.Folder.open_or_create(path)
  present = folder.list_names()
  if not present.is_empty() and not present.has(marker) { fail NotAPreview {} }
  turn = folder.open_to_write(marker)
  turn.lock()

  folder.make_folders("pictures")
  picture_folder = folder.subfolder("pictures")
  save_pictures(picture_folder, contents)
  folder.save("index.html", page)
  folder.save("drawing-list.txt", drawing_list)
  remove_unused(picture_folder, contents)
}

// A batch syncs each picture before giving it its name, so one that's already right can be trusted
// and left alone. Syncing afterward wouldn't do: after a failed sync, a file can read correctly and
// still not be on the disk.
fn save_pictures(folder: io.Folder, contents: Map<Text, List<u8>>) {
  file_changes.save_many(batch => {
    for name, bytes in contents {
      if not folder.exists(name) {
        options = file_changes.SaveOptions { mode: picture_mode, overwrite: :nothing }
        batch.stage(folder, name, options, add => add(bytes))
      } else if not is_saved_picture(folder, name) {
        fail InTheWay { path: folder.name_of(name) }
      }
    }
  })

  folder.sync()  // An earlier run may have stopped before it synced their names.
}

fn remove_unused(folder: io.Folder, contents: Map<Text, List<u8>>) {
  for name in folder.list_names() {
    if not contents.has(name) and is_saved_picture(folder, name) {
      folder.remove(name, durable: false)
    }
  }

  folder.sync()
}

// Whether this is a picture just as a run saved it. The name alone doesn't show that: the artist
// may have edited the file, and other programs name files by a hash too.
fn is_saved_picture(folder: io.Folder, name: Str) -> Bool {
  claim if succeeds and result {
    last io.Folder.read(folder, name, _) returned bytes and pictures.is_named_for(name, bytes)
  }

  pictures.is_file_name(name)
    and folder.stat(name)?.kind == :file
    and pictures.is_named_for(name, folder.read(name))
}
