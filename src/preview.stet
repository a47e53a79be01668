// Saves the preview folder.
import io
import ./pictures

// This file marks a folder as a preview, and runs take turns by locking it.
const marker = ".icon-coverage"

pub data NotAPreview {}

// Each file is replaced whole. The pictures are saved before the page, and the old ones are removed
// after it, so a page never lacks its pictures, wherever this stops.
pub fn save(path: Path, contents: Map<Text, List<u8>>, page: Str, drawing_list: Str) {
  folder = io.Folder.open_or_create(path)
  present = folder.list_names()
  if not present.is_empty() and not present.has(marker) { fail NotAPreview {} }
  turn = folder.open_to_write(marker)
  turn.lock()

  folder.make_folders("pictures")
  picture_folder = folder.subfolder("pictures")
  save_pictures(picture_folder, contents)
  folder.save("index.html", page)
  folder.save("drawing-list.txt", drawing_list)
  remove_unused(picture_folder, contents)
}

// One sync for them all is much quicker than one for each. A picture that's already right is left
// alone, since the old page may be using it.
fn save_pictures(folder: io.Folder, contents: Map<Text, List<u8>>) {
  for name, bytes in contents {
    is_saved = folder.exists(name) and folder.read(name) == bytes
    if not is_saved { folder.save(name, bytes, durable: false) }
  }

  folder.sync_all(contents.keys())
  folder.sync()
}

fn remove_unused(folder: io.Folder, contents: Map<Text, List<u8>>) {
  for name in folder.list_names() {
    if pictures.is_file_name(name) and not contents.has(name) {
      folder.remove(name, durable: false)
    }
  }

  folder.sync()
}
