import gzip
import ./coverage { Application }
import ./drawings { Drawing, Form }
import ./helpers { hex }
import ./resolve { Request }
import ./themes { Index }

test "a picture is named by its contents, and a later run knows the name" {
  expect file_name(:svg, "abc") == "ba7816bf8f01cfea414140de5dae2223.svg"
  expect is_file_name(file_name(each(Format.all), "abc"))
  expect is_file_name("ba7816bf8f01cfea414140de5dae2223.jpeg")
  expect not is_file_name(each("sketch.svg", "ba7816bf8f01cfea414140de5dae2223.svg.bak", ""))
}

test "any file that an index can name can be asked for and saved" (id: Id, file: FilePath) {
  expect web.object_path("/{id}/", file) is not none
  expect download_one(file, svg).contents.keys() == [file_name(:svg, svg)]
}

// Downloads the one picture of a theme, which its index calls `file`.
fn download_one(file: FilePath, body: [u8]) -> Pictures {
  var lineage = Lineage("art")
  lineage.add(Index { icons: Map.of_pairs([("a", [Drawing { file, size: 16 }])]) })
  request = Request { name: "a", form: Form { size: 16, scale: 1, variant: :light } }
  apps: List<coverage.Coverage> = [
    coverage.of(Application { id: "app", requests: [request] }, lineage),
  ]
  found = Survey { theme: "art", lineage, apps, suggestions: [], loops: [], problems: [] }

  var http = web.FakeHttp { replies: [:response(web.Response { status: 200, body })] }
  with Http = edit http { download(Server("https://themes.example", 1s), found) }
}

const svg = `<svg xmlns="http://www.w3.org/2000/svg"/>`
const files: List<FilePath> = ["a.svg", "a.png", "a.svgz", "a.xpm", "a"]

// A picture or its header, and the extension under which a browser shows it.
const pictures: List<(List<u8>, Text)> = [
  (concat([svg]), "svg"),
  (concat(["\u{feff}<?xml version='1.0'?>\n<!-- Drawn by Zoë -->\n", svg]), "svg"),
  (
    concat([`<!DOCTYPE svg [<!ENTITY ns "http://www.w3.org/2000/svg">]><svg xmlns="&ns;"/>`]),
    "svg",
  ),
  (concat([`<ns0:svg xmlns:ns0="http://www.w3.org/2000/svg"><html/></ns0:svg>`]), "svg"),
  (hex("fffe") + svg.bytes.flat_map(byte => concat([[byte, 0]])), "svg"),  // in UTF-16
  (helpers.png("a"), "png"),
  (hex("ffd8 ffe000104a46494600010100000100010000 ffc0000b080001000101011100"), "jpg"),
  (concat(["GIF87a", hex("01000100000000")]), "gif"),
  (concat(["GIF89a", hex("01000100000000")]), "gif"),
  (hex("524946461a000000574542505650384c 0d0000002f00000010"), "webp"),
  (hex("000000106674797061766966 00000000"), "image"),                      // AVIF
  (hex("424d1e000000000000001a000000 0c0000000100010001001800"), "image"),  // BMP
  (hex("000001000100 10100000010020006804000016000000"), "image"),          // ICO
]

const other_bodies: List<List<u8>> = [
  [],
  concat(["Not found"]),
  concat([`{"error": "`, svg, `"}`]),
  concat(["<Error><Code>NoSuchKey</Code></Error>"]),
  concat(["<!DOCTYPE html><title>Sign in</title>", svg]),
  concat(["<!-- front page -->\n<HTML><body>", svg]),
  concat(["\u{feff}\n<?xml version='1.0'?>\n", svg]),
  concat([" /* XPM */"]),
  concat(["/* XPM"]),
  hex("1f8b0800000000000003"),      // just gzip's header
  hex("524946461a00000057415645"),  // a sound
]

test "a picture is saved so that a browser shows it, whatever the index calls it" {
  (body, extension) = each(pictures)
  saved = download_one(each(files), body)
  name = "{hash_of(body)}.{extension}"
  expect saved.problems.is_empty() and saved.file_names.values() == [name]
  expect saved.contents.get(name) == body and is_file_name(name)
}

test "whatever else a browser wouldn't show is reported, and isn't saved" {
  body = each(other_bodies)
  saved = download_one(each(files), if each(false, true) { gzip.compress(body) } else { body })
  expect saved.problems.size == 1 and saved.file_names.is_empty() and saved.contents.is_empty()
  expect saved.xpms.is_empty()
}

test "a gzipped SVG is saved as it would be unpacked, and any other gzipped picture is reported" {
  (body, extension) = each(pictures)
  saved = download_one(each(files), gzip.compress(body))
  if extension == "svg" {
    expect saved.contents == download_one("a.svg", body).contents and saved.problems.is_empty()
  } else {
    expect saved.problems.size == 1 and saved.contents.is_empty()
  }
}

test "an XPM is neither saved nor reported" {
  saved = download_one(each(files), "/* XPM */")
  expect saved.xpms.size == 1 and saved.problems.is_empty()
  expect saved.file_names.is_empty() and saved.contents.is_empty()
}
