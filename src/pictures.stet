// Downloads the drawings that were selected, for the preview.
import codec
import sha256
import web
import ./fetch { Server, Unavailable }
import ./formats { Format, Picture }
import ./names { FilePath, Id }
import ./resolve { Pick }
import ./survey { Survey }
import ./themes { Lineage }

const hash_digits = 32

// Where a picture is on the theme server.
pub data Source { theme: Id, file: FilePath }

pub fn source_of(pick: Pick, lineage: Lineage) -> Source {
  Source { theme: lineage.themes[pick.theme].id, file: pick.drawing.file }
}

// A picture is named by a hash of its contents. So a server has no say in where it's saved, and
// saving a new one can't spoil the page that's there.
pub data Pictures {
  file_names: Map<Source, Text> = Map(),
  contents: Map<Text, List<u8>> = Map(),  // by file name
  xpms: Set<Source> = Set(),              // These aren't saved.
  problems: List<Text> = [],
}

pub fn download(server: Server, found: Survey) -> Pictures {
  sources = selected(found)
  fetched = fetch.each_of(sources, source => {
    path = web.object_path("/{source.theme}/", source.file) else panic("a FilePath is a valid key")
    server.bytes(path)
  })

  var pictures = Pictures {}
  for at, one in take fetched {
    source = sources[at]
    picture = usable_picture(one) catch Unavailable { cause } {
      pictures.problems.push("can't read the picture {source.theme}/{source.file}: {cause}")
      continue
    }

    match take picture {
      :viewable(format, bytes) => {
        name = file_name(format, bytes)
        pictures.file_names[source] = name
        pictures.contents[name] = bytes
      }
      :xpm => pictures.xpms.add(source)
    }
  }

  pictures
}

fn usable_picture(take fetched: fetch.Fetched<List<u8>>) -> Picture {
  formats.picture_in(fetched.value())
    else fail Unavailable { cause: "it isn't a picture that browsers show" }
}

fn selected(found: Survey) -> List<Source> {
  var sources = Set<Source>()
  for app in found.apps {
    for answer in app.answers {
      if answer.outcome is :found(pick) { sources.add(source_of(pick, found.lineage)) }
    }
  }

  sources.keys()
}

pub fn file_name(format: Format, bytes: [u8]) -> Text { "{hash_of(bytes)}.{format.extension}" }

fn hash_of(bytes: [u8]) -> Text { codec.hex(sha256.sha256(bytes)).first_bytes(hash_digits) }

// Whether a picture's name has the hash of these contents.
pub fn is_named_for(name: Str, bytes: [u8]) -> Bool { name.cut('.').0 == hash_of(bytes) }

// Whether a run could have given a picture this name.
pub fn is_file_name(name: Str) -> Bool {
  (hash, some(extension)) = name.cut('.') else return false
  hash.size == hash_digits
    and hash.bytes.all(digit => digit is '0'..='9' | 'a'..='f')
    and formats.is_extension(extension)
}
