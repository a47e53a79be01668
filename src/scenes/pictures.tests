// What becomes of a selected picture: it's shown, marked as an XPM or reported.
import gzip
import server/scenarios {
  Behavior, CommandResult, Peers, read_file_bytes, run_command, set_peer_behavior,
}
import /src/main { with_servers }
import /src/reading { files_in, section }
import /src/samples { empty_svg, namespace, start_tag }
import ./saved { saved_files, saved_page, shown_files, shown_pictures, tile_of }
import ./servers { Servers, first_pictures, serve_apps, serve_pictures, whole_report }

with scenarios
with Peers = Servers {}

test "a picture that doesn't come is reported, and doesn't change what's selected" {
  with_servers(command => {
    set_peer_behavior("themes", Behavior { path: "/base/as.svg", response: :stall })
    run = run_command(command)
    expect run.exit_code == 3 and run.stdout.contains("can't read the picture base/as.svg: ")
    expect run.stdout.cut_text("Applications:").1 == whole_report.cut_text("Applications:").1
    expect saved_page().contains("read the picture base/as.svg: ")
    expect shown_pictures() == first_pictures[..1]
  })
}

test "a web page that's sent in place of a picture is reported, and isn't saved" {
  with_servers(command => {
    Peers.files["themes/base/as.svg"] = "<!doctype html><title>Sign in</title>"
    run = run_command(command)
    expect run.exit_code == 3 and run.stdout.contains("can't read the picture base/as.svg: ")
    expect shown_pictures() == first_pictures[..1]
  })
}

test "a gzipped SVG is shown and an XPM is marked, and neither makes the report incomplete" {
  with_servers(command => {
    serve_pictures(["a.svgz", "b.png", "c.svgz"])
    Peers.binary_files["themes/art/a.svgz"] = gzip.compress(samples.svg("a"))
    Peers.files["themes/art/b.png"] = "/* XPM */\nstatic char *b[] = \{};\n"
    Peers.binary_files["themes/art/c.svgz"] = gzip.compress("<!doctype html><title>Sign in</title>")

    serve_apps(["editor a b"])
    run = run_command(command)
    expect run.exit_code == 0 and not run.stdout.contains("Incomplete")
    expect run.stdout.starts_with("art completes 1 of 1 application.")
    expect shown_pictures() == ["a"] and shown_files()[0].ends_with(".svg")
    expect saved_files() == shown_files()
    expect tile_of("b").contains("XPM, not shown")

    serve_apps(["editor a b c"])
    with_page = run_command(command)
    expect with_page.exit_code == 3
    expect section(with_page.stdout, "Incomplete")
      == "can't read the picture art/c.svgz: it isn't a picture that browsers show"
  })
}

// ## Sound and broken pictures

// Leaves one application, whose one request gets this file. Returns the run.
fn run_with_picture(command: Str, file: [u8]) -> CommandResult {
  serve_pictures(["cut.svg"])
  Peers.binary_files["themes/art/cut.svg"] = copy file
  run_command(command)
}

test "a broken picture is named under Incomplete, and isn't saved" {
  with_servers(command => {
    png = samples.png("cut")
    file = each<List<u8>>(
      png[..8],
      png[..png.size - 12],
      concat(["BMW-logo.svg"]),
      concat(["{start_tag}<rect wid"]),
      gzip.compress("{start_tag}<rect wid"),
      concat(["<body>Sign in {empty_svg}</body>"]),
      concat(["{start_tag}<g></svg>"]),
      concat(["{start_tag}<use xlink:href=\"#a\"/></svg>"]),
      concat(["<svg xmlns:svg=\"{namespace}\"/>"]),
      concat(["\n<?xml version=\"1.0\"?>{empty_svg}"]),
    )
    run = run_with_picture(command, file)
    expect run.exit_code == 3 and run.stdout.starts_with("art completes 1 of 1 application.")
    expect section(run.stdout, "Incomplete")
      == "can't read the picture art/cut.svg: it isn't a picture that browsers show"
    expect saved_files().is_empty() and shown_files().is_empty()
  })
}

test "a sound SVG is saved and shown, whatever its comments say" {
  with_servers(command => {
    declared = "\u{feff}<?xml version=\"1.0\"?>{empty_svg}"
    file = each<List<u8>>(
      concat(["<!-- Paste this into your <html> page -->{empty_svg}"]),
      concat(["<!-- Author: Jo <htmljo@example.org> -->{empty_svg}"]),
      concat(["{start_tag}<style><![CDATA[ /* <g> */ ]]></style></svg><!-- end -->"]),
      concat(["<s:svg xmlns:s=\"{namespace}\"><s:g xml:space=\"preserve\" id=\"a>b\"/></s:svg>"]),
      concat(["<!DOCTYPE svg [<!ENTITY ns \"{namespace}\">]><svg xmlns=\"&ns;\"/>"]),
      concat([declared]),
      samples.utf16_le(declared),
      samples.utf16_be(declared),
    )
    run = run_with_picture(command, file)
    expect run.exit_code == 0 and not run.stdout.contains("Incomplete")
    expect shown_files().map(shown => read_file_bytes(shown)) == [file]
  })
}

// ## Any mix of pictures

type Contents = svg | png | xpm | web_page | nothing
type Packing = plain | gzipped | gzipped_twice | gzip_cut_short | gzip_with_bad_checksum
type Extension = svg | svgz | png | xpm
data Picture { contents: Contents, packing: Packing, extension: Extension }

fn Picture.unpacked(self, label: Str) -> List<u8> {
  match @contents {
    :svg => concat([samples.svg(label)])
    :png => samples.png(label)
    :xpm => concat(["/* XPM */\n", samples.svg(label)])
    :web_page => concat(["<html>", samples.svg(label)])
    :nothing => []
  }
}

fn Picture.body(self, label: Str) -> List<u8> {
  var packed = gzip.compress(@unpacked(label))
  match @packing {
    :plain => return @unpacked(label)
    :gzipped => {}
    :gzipped_twice => return gzip.compress(packed)
    :gzip_cut_short => _ = packed.pop()
    :gzip_with_bad_checksum => packed[packed.size - 8] ^= 1
  }

  packed
}

type Fate = shown | marked | reported

table fate_of(contents: Contents, packing: Packing) -> Fate {
  :svg | :plain or :gzipped => :shown
  :png | :plain             => :shown
  :xpm | :plain             => :marked
  _    | _                  => :reported
}

test "each selected picture is shown, marked as an XPM or reported, as its contents say" (
  served_pictures: [Picture; 4],
) {
  with_servers(command => {
    files = List.filled_by(4, n => "i{n}.{served_pictures[n].extension.name}")
    serve_pictures(files)
    for n, picture in served_pictures {
      Peers.binary_files["themes/art/{files[n]}"] = picture.body("i{n}")
    }

    run = run_command(command)
    expect run.stdout.starts_with("art completes 1 of 1 application.")

    fates = served_pictures.map(picture => fate_of(picture.contents, picture.packing))
    expect run.exit_code == if fates.has(:reported) { 3 } else { 0 }
    problems = section(run.stdout, "Incomplete")
    expect problems.lines().size == fates.count(fate => fate is :reported)
    expect saved_files().size == fates.count(fate => fate is :shown)
    for n, picture in served_pictures {
      tile = tile_of("i{n}")
      expect tile.contains("<img ") == (fates[n] is :shown)
      expect tile.contains("XPM, not shown") == (fates[n] is :marked)
      expect problems.contains(" art/i{n}.") == (fates[n] is :reported)
      for file in files_in(tile) {
        expect file.ends_with(".{picture.contents.name}")
        expect read_file_bytes("out/{file}") == picture.unpacked("i{n}")
      }
    }
  })
}
