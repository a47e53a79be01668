// Reads back the preview that a scene's run saved in the folder "out".
import server/scenarios { main_host, read_file }
import /src/reading { files_in, tiles_in }
import /src/samples

pub fn has_saved_page() -> Bool { read_file("out/index.html") is not none }

pub fn saved_page() -> Text { read_file("out/index.html") else panic("no page was saved") }

// Returns the page's tile for an icon that's requested once.
pub fn tile_of(name: Str) -> Text {
  tiles = tiles_in(saved_page())
  tiles.first_where(tile => tile.contains("<b>{name}</b>")) else panic("it has no tile")
}

// Returns the files that the saved page shows, each once.
pub fn shown_files() -> List<Text> {
  if has_saved_page() { files_in(saved_page()).map(file => "out/{file}") } else { [] }
}

// Returns each shown picture's path on the server.
pub fn shown_pictures() -> List<Text> {
  shown_files().map(file => samples.label_of(read_file(file) else "") else "lost")
}

// Returns every file in the folder of pictures.
pub fn saved_files() -> List<Text> {
  all = main_host().edit_disk(disk => disk.files.keys())
  all.filter_map(path => "out/pictures/{try path.cut_text("out/pictures/").1}")
}
