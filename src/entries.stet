// Says which icon or alias a byte of a theme's index belongs to. The index may not be valid JSON
// past that byte. A JSON error's own path won't do, since it cuts a long name short, and a syntax
// error has none.
import json

// A list or an object that has been opened and not yet closed. A name is as it was written.
type Level = list | between_members | member(name: [u8])

// Returns words such as `in the icon "folder"`, or none if the byte isn't in an icon or an alias.
pub fn describe_at(index: [u8], offset: Size) -> Text? {
  // A file that ends too soon is no fault of the entry where it stops.
  if offset >= index.size { return none }

  [:member(section), :member(name), ..] = levels_after(index, offset) else return none
  noun = match unescaped(section) {
    "icons" => "icon"
    "aliases" => "alias"
    else => return none
  }

  "in the {noun} \"{printable(unescaped(name))}\""
}

// Escapes control characters as JSON does, so that the artist can search the index for them.
fn printable(name: Str) -> Text {
  var out = ""
  for c in name.chars {
    match c {
      '\n' => out.add(`\n`)
      '\r' => out.add(`\r`)
      '\t' => out.add(`\t`)
      else => if c.is_unsafe_to_print() { out.add("\\u{Int(c).hex(4)}") } else { out.push_char(c) }
    }
  }

  out
}

// Returns what's open after the first `size` bytes, outermost first. A name that begins in those
// bytes is read to its end.
fn levels_after(index: [u8], size: Size) -> List<Level> {
  var open = List<Level>(), at = 0
  while at < size {
    match index[at] {
      '[' => open.push(:list)
      '{' => open.push(:between_members)
      ']' | '}' => _ = open.pop()
      ',' if open.last() is some(:member(_)) => open[open.size - 1] = :between_members
      '"' => {
        string = up_to_quote(index[at + 1..])
        if open.last() is some(:between_members) { open[open.size - 1] = :member(string) }
        at += string.size + 1
      }
      else => {}
    }

    at += 1
  }

  open
}

// Stops at the first quote that isn't escaped.
fn up_to_quote(rest: [u8]) -> [u8] {
  var size = 0
  while size < rest.size and rest[size] != '"' {
    size += if rest[size] == '\\' { 2 } else { 1 }
  }

  rest.first_items(size)
}

// A string that JSON doesn't allow is left as it was written.
fn unescaped(string: [u8]) -> Text {
  json.decode<Text>(concat(["\"", string, "\""])) catch _ { string.utf8_lossy() }
}
