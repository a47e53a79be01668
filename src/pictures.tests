test "a picture is named by its contents, and keeps an extension that browsers know" {
  expect file_name("16/a.b.SVG", "abc") == "ba7816bf8f01cfea414140de5dae2223.svg"
  expect file_name(FilePath(each("a", "a.html", "a.svg/b")), "abc")
    == "ba7816bf8f01cfea414140de5dae2223.image"
  expect not is_file_name(each("sketch.svg", "ba7816bf8f01cfea414140de5dae2223.svg.bak", ""))
}

test "any file that an index can name can be asked for and saved" (id: Id, file: FilePath) {
  expect web.object_path("/{id}/", file) is not none
  expect is_file_name(file_name(file, id))
}
