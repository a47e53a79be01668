test shorten {
  "document-save-as" => "document-save"
  "document-save"    => "document"
  "document"         => none
  "-save"            => none
  "save-"            => "save"
}

test "a name is printable text" {
  expect Name.of("org.example.Café") is not none
  expect Name.of(each("", "a\nb", "\u{1b}[2J")) is none
}

test "an id or a path can't leave its folder on the server" {
  expect Id.of("High Contrast") is not none
  expect Id.of(each("", ".", "..", "a/b", "..\\a")) is none
  expect Id.of(each(".;", "..;x", "%2e%2e", "%00", "%C0")) is none
  expect FilePath.of("16x16@2/go-up.svg") is not none
  expect FilePath.of(each("", "/a", "a/", "a//b", "../a", "a/./b")) is none
  expect FilePath.of(each(".;", "..;x/a", "a/%2e%2e/b")) is none
  expect FilePath.of(each("a;b.svg", "100%.svg", "a?b#c")) is not none
}
