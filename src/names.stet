// The names that the servers send. Each is checked once, as it's read.
import web

// An icon's name, such as "document-save-as".
pub type Name = Text where is_name(it), "can't be empty or have control characters"

// The name of a theme or an application, which is one part of a URL's path.
pub type Id = Text where is_path_part(it) and can_be_asked_for(it), "has to be one part of a path"

// Where a picture is, below its theme's folder on the server.
pub type FilePath = Text
  where it.split('/').all(part => is_path_part(part)) and can_be_asked_for(it),
    "has to be a relative path with no . or .. in it"

fn is_name(text: Str) -> Bool {
  not text.is_empty() and not text.chars.any(c => c.is_unsafe_to_print())
}

fn is_path_part(text: Str) -> Bool {
  is_name(text) and text != "." and text != ".." and not text.has('/') and not text.has('\\')
}

// The HTTP client also refuses what some servers would read as . or .., such as "..;" or "%2e".
fn can_be_asked_for(path: Str) -> Bool { web.object_path("/", path) is not none }

// Drops the last word of a name, so that "document-save-as" becomes "document-save".
pub fn shorten(name: Name) -> Name? {
  claim if result is some(shorter) { shorter.size < name.size }

  (rest, some(_)) = name.cut_last('-') else return none
  Name.of(rest)
}
