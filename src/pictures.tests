import gzip
import ./coverage { Application }
import ./drawings { Drawing, Form }
import ./resolve { Request }
import ./samples { empty_svg, hex, namespace }
import ./themes { Index }

test "a picture is named by its contents, and a later run knows the name" {
  expect file_name(:svg, "abc") == "ba7816bf8f01cfea414140de5dae2223.svg"
  expect is_file_name(file_name(each(Format.all), "abc"))
  expect is_file_name("ba7816bf8f01cfea414140de5dae2223.jpeg")
  expect not is_file_name(each("sketch.svg", "ba7816bf8f01cfea414140de5dae2223.svg.bak", ""))
}

test "any file that an index can name can be asked for and saved" (id: Id, file: FilePath) {
  expect web.object_path("/{id}/", file) is not none
  expect download_one(file, empty_svg).contents.keys() == [file_name(:svg, empty_svg)]
}

// Downloads the one picture of a theme, which its index calls `file`.
fn download_one(file: FilePath, body: [u8]) -> Pictures {
  var lineage = Lineage("art")
  lineage.add(Index { icons: Map.of_pairs([("a", [Drawing { file, size: 16 }])]) })
  request = Request { name: "a", form: Form { size: 16, scale: 1, variant: :light } }
  apps: List<coverage.Coverage> = [
    coverage.of(Application { id: "app", requests: [request] }, lineage),
  ]
  found = Survey { theme: "art", lineage, apps, suggestions: [], loops: [], problems: [] }

  var http = web.FakeHttp { replies: [:response(web.Response { status: 200, body })] }
  with Http = edit http { download(Server("https://themes.example", 1s), found) }
}

const files: List<FilePath> = ["a.svg", "a.png", "a.svgz", "a.xpm", "a"]

const svgs: List<List<u8>> = [
  concat([empty_svg]),
  concat(["\u{feff}<?xml version='1.0'?>\n<!-- Drawn by Zoë -->\n", empty_svg]),
  concat(["<!DOCTYPE svg [<!ENTITY ns \"{namespace}\">]><svg xmlns=\"&ns;\"/>"]),
  concat(["<ns0:svg xmlns:ns0=\"{namespace}\"><html/></ns0:svg>"]),
  samples.utf16_le("\u{feff}{empty_svg}"),
]

const pictures: List<(Format, List<u8>)> =
  svgs.map(file => (Format.svg, file)) + samples.shortest_bitmaps

// The extension under which a browser shows a format. It checks the Format table's column.
table expected_extension(format: Format) -> Str {
  :svg   => "svg"
  :png   => "png"
  :jpeg  => "jpg"
  :gif   => "gif"
  :webp  => "webp"
  :other => "image"
}

const other_bodies: List<List<u8>> = [
  [],
  concat(["Not found"]),
  concat([`{"error": "`, empty_svg, `"}`]),
  concat(["<Error><Code>NoSuchKey</Code></Error>"]),
  concat(["<!DOCTYPE html><title>Sign in</title>", empty_svg]),
  concat(["<!-- front page -->\n<HTML><body>", empty_svg]),
  concat(["\u{feff}\n<?xml version='1.0'?>\n", empty_svg]),
  concat([" /* XPM */"]),
  concat(["/* XPM"]),
  hex("1f8b0800000000000003"),      // just gzip's header
  hex("524946461a00000057415645"),  // a sound
]

test "a picture is saved so that a browser shows it, whatever the index calls it" {
  (format, body) = each(pictures)
  saved = download_one(each(files), body)
  name = "{hash_of(body)}.{expected_extension(format)}"
  expect saved.problems.is_empty() and saved.file_names.values() == [name]
  expect saved.contents.get(name) == body and is_file_name(name)
}

test "whatever else a browser wouldn't show is reported, and isn't saved" {
  body = each(other_bodies)
  saved = download_one(each(files), if each(false, true) { gzip.compress(body) } else { body })
  expect saved.problems.size == 1 and saved.file_names.is_empty() and saved.contents.is_empty()
  expect saved.xpms.is_empty()
}

test "a gzipped SVG is saved as it would be unpacked, and any other gzipped picture is reported" {
  (format, body) = each(pictures)
  saved = download_one(each(files), gzip.compress(body))
  if format is :svg {
    expect saved.contents == download_one("a.svg", body).contents and saved.problems.is_empty()
  } else {
    expect saved.problems.size == 1 and saved.contents.is_empty()
  }
}

test "an XPM is neither saved nor reported" {
  saved = download_one(each(files), "/* XPM */")
  expect saved.xpms.size == 1 and saved.problems.is_empty()
  expect saved.file_names.is_empty() and saved.contents.is_empty()
}
