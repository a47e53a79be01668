# Icon Theme Coverage

Shows a theme's artist where applications would get borrowed, generic or missing icons, and which
drawings would help most. It fetches applications' icon lists from one server, and theme indexes
from another.

## Running it
`stet build` writes the program to tmp/main. To try it, serve the demo:

    python3 -m http.server 8000 --bind 127.0.0.1 --directory demo

And in another terminal:

    tmp/main sunrise --apps http://127.0.0.1:8000/apps --themes http://127.0.0.1:8000/themes --out tmp/preview

It prints a table of the applications, any alias loops, and the drawing list, which begins:

    1. document-save: completes editor, viewer; helps mail
         draw at 24@2x dark, 32 light

The folder gets that report as drawing-list.txt, and an index.html that shows each application's
icons at their sizes, on light or dark. It has to be new, empty or an earlier preview.

`--timeout 30s` changes how long each try at a file may take, from 10 s. The exit code is 0 for a
whole report, 1 for none, 2 for a bad command line, and 3 for a report that names files which
couldn't be read.

## What the servers hold
| Server | Path | Contents |
|-|-|-|
| `--apps` | /index.json | `{"applications": ["editor"]}` |
| | /APP/icons.json | `{"icons": [{"name": "folder", "size": 24, "scale": 2, "variant": "dark"}]}` |
| `--themes` | /THEME/index.json | `{"parents": ["classic"], "icons": {"folder": [DRAWING]}, "aliases": {"directory": "folder"}}` |
| | /THEME/FILE | a picture |

A DRAWING is `{"file": "24/folder.svg", "size": 24, "scale": 2, "variant": "dark"}`. With a
`max_size` it's scalable, and covers `size` to `max_size` at every scale. `scale` is 1 if it's left
out. With no `variant`, a request is for light, and a drawing suits both. `parents` and `aliases`
are optional.

## How a name is resolved
1. Themes are searched in order: the artist's, then each parent followed by its own ancestors. A
   parent is fetched only if some request is still open.
2. The first theme with a drawing that suits the variant, or else with an alias, decides. An alias's
   target is looked up in the same way, from the artist's theme.
3. If the aliases loop or lead nowhere, the nearest drawing of any name along the way is used.
4. If there's none, the name loses its last word (folder-inbox becomes folder) and is tried again.
5. Of that theme's drawings, one for the size and scale wins, or else the nearest in pixels.

A request ends up *own*, *wrong size* (the artist's, but resized), *generic* (the artist's, for a
shortened name), *borrowed* (a parent's), *missing*, or *unknown* (it depends on a theme that
couldn't be read). An application is complete when all of its requests are *own*. The drawing list
is ranked by how many applications an icon completes, then by how many it helps, then by name.

## What's proved, and what's tested
Proved, for calls that return:
- The order of an icon's drawings doesn't affect which is chosen. The choice is never for the other
  variant, and is never resized if that icon has one that fits in the same theme.
- An answer that's given before all the parents are read is the one that reading them would give.
- A request isn't called missing or shortened while a parent is unread, or if a theme draws its name
  for that variant. A parent counts as read only after a 200, and is passed over only after a 404 or
  a 410, so never after a timeout.
- In the themes that were read, every loop of aliases that are in effect is found, and each chain
  that's found is a whole loop.

Only tested: the search order of parents, and fetching no more than needed; the rest of resolving,
against a plain model; that the whole report is the same whatever order files arrive in; that
drawing a listed icon completes just the applications that it names; the ranking; reading JSON;
writing loops and everything else into the report and the page; and the preview folder, under
crashes, failing disks and two runs at once.

Checked at run time: it connects only to the two servers, and writes only in `--out`.
