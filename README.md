# Icon Theme Coverage

Shows a theme's artist where applications would get borrowed, generic or missing icons, and which
drawings would help most. It fetches applications' icon lists from one server, and theme indexes
from another.

## Running it
`stet build` writes the program to tmp/main. To try it, serve the demo:

    python3 -m http.server 8000 --bind 127.0.0.1 --directory demo

And in another terminal:

    tmp/main sunrise --apps http://127.0.0.1:8000/apps --themes http://127.0.0.1:8000/themes --out tmp/preview

It prints a table of the applications, any alias loops, and the drawing list, which begins:

    1. document-save: completes editor, viewer; helps mail
         draw at 24@2x dark, 32 light

The folder gets that report as drawing-list.txt, and an index.html that shows each application's
icons at their sizes, on light or dark. It has to be new, empty or an earlier preview. Your own files
in a preview are left alone, but its page and its drawing list are replaced each time, so edits to
those two are lost, with no warning.

`--timeout 30s` changes how long each try at a file may take, from 10 s. The exit code is 0 for a
whole report, 1 for none, 2 for a bad command line, and 3 for a report that names files which
couldn't be read. An alias loop, an XPM or a parent that doesn't exist still leaves a report whole.
The report names such a parent.

## What the servers hold
Both hold plain files, so any static web server will do.

| Server | Path | Contents |
|-|-|-|
| `--apps` | /index.json | `{"applications": ["editor"]}` |
| | /APP/icons.json | `{"icons": [{"name": "folder", "size": 24, "scale": 2, "variant": "dark"}]}` |
| `--themes` | /THEME/index.json | `{"parents": ["classic"], "icons": {"folder": [DRAWING]}, "aliases": {"directory": "folder"}}` |
| | /THEME/FILE | a picture in a format that browsers show, a gzipped SVG, or an XPM |

A DRAWING is `{"file": "24/folder.svg", "size": 24, "scale": 2, "variant": "dark"}`. With a
`max_size` it's scalable, and covers `size` to `max_size` at every scale. `scale` is 1 if it's left
out. With no `variant`, a request is for light, and a drawing suits both. `parents` and `aliases`
are optional.

An error in an index names the icon or alias that it's in. A syntax error that falls between two
icons may name neither.

A picture's contents decide its format, whatever its name. A gzipped SVG is unpacked, up to 16 MiB.
An XPM isn't converted or saved, and its tile says "XPM, not shown". Any other picture is saved only
if it's sound, whether or not the server gives its length, and is otherwise named under Incomplete:

- An SVG is sound when its outermost element is `svg` in the SVG namespace, every element is closed
  in order, every prefix is declared, and any XML declaration comes first. Words in comments or text
  make no difference.
- A PNG is sound when it's whole, through to its end marker.
- A JPEG, GIF, WebP, AVIF, BMP or ICO needs only a whole header. Plain text never passes for one.

**Other damage may go unnoticed, and leave a blank tile with no warning.** That includes a PNG's
spoiled pixels, a JPEG that's cut short after its header, and bad markup inside an SVG's entities.
Files that an SVG refers to are neither fetched nor checked.

## How a name is resolved
1. Themes are searched in order: the artist's, then each parent followed by its own ancestors. A
   parent is fetched only if some request is still open.
2. The first theme with a drawing that suits the variant, or else with an alias, decides. An alias's
   target is looked up in the same way, from the artist's theme.
3. If the aliases loop or lead nowhere, the nearest drawing of any name along the way is used.
4. If there's none, the name loses its last word (folder-inbox becomes folder) and is tried again.
   So a parent's specific icon beats the artist's generic one.
5. Of that theme's drawings, one for the size and scale wins, or else the nearest in pixels. A tie
   goes to the larger, then to one made for the variant, then to one that isn't scalable.

A request ends up *own*, *wrong size* (the artist's, but resized), *generic* (the artist's, for a
shortened name), *borrowed* (a parent's), *missing*, or *unknown* (it depends on a theme that
couldn't be read). An application is complete when all of its requests are *own*. The drawing list
is ranked by how many applications an icon completes, then by how many it helps, then by name.

If the list has an icon in just one variant, and its name is an alias in the other, a drawing with no
variant would override that alias. So its line ends with a warning, in the report and on the page:

    draw at 32 light (light only: in dark it's an alias of folder)

## Planning for only so many icons
`--plan N` adds a plan of at most N icons to the report and the page, just before the drawing list.
It fetches nothing more, and changes neither the rest of the report nor the exit code. An icon counts
once, however many sizes it needs. For the demo, `--plan 2` gives:

    Plan:
      Draw 1 icon to complete 2 more applications.
      Step 1 completes editor, viewer
        document-save: draw at 24@2x dark, 32 light
      mail needs 2 more icons

Each step adds all the icons that one application still needs, and only if they all fit:

1. Applications that you name by `--first APP` go in the order given. One is passed over if it
   doesn't fit, can't be planned or needs nothing more. An APP that the server doesn't list is a bad
   command line.
2. Then comes the application that needs the fewest more icons, with a tie going to the first by
   name, until none fits.

**This doesn't always find the best possible plan.** If viewer needs one icon, and editor and mail
both need the same two others, then `--plan 2` completes only viewer. `--first mail` would complete
both of the others.

An icon's line has what the applications of all the steps need of it, and any warning goes by that
line. You can stop after any step. An application can't be planned if it has an unknown request, or
its list couldn't be read.

An application that's still short has a line that counts the icons it needs beyond the plan. Under
that, by name, come any planned icons that it wants in a size, scale or variant that the plan lacks.
These lines have no warnings:

    b needs 1 more icon
      x: also draw at 32 light

## Seeing only the top of a long report
`--top N` shows each section's first N entries, and then a line such as "and 259 more". An entry is
a line with any lines indented under it. The saved report and the page's lists are cut in the same
way, but the page keeps every application's pictures. These always stay:

- The lines above the first section, and the table's heading.
- The plan's first line and its steps. Only the lines after them are cut.
- **Every alias loop, and every picture under Incomplete,** so those two sections can have more than
  N entries.

## What's proved, and what's tested
The numbers are those of the rules in NOTES.md. The proofs cover calls that return. They start from
indexes and requests that have been read, and end at the values that the report is written from.
So it's only tested that every application's requests are read and passed on, and that the report
and the page put those values into the right words.

1. **The same indexes select the same icon.** Proved: the order of an index's icons, aliases and
   drawings doesn't affect what a request gets, and an answer that's given before all the parents
   are read is the one that reading them would give. Only tested: that the whole report and page are
   the same if those, the applications or their requests are shuffled, and that the report is the
   same whatever order files arrive in.
2. **A timeout isn't a missing icon.** Proved: a request isn't called missing or shortened while a
   parent is unread, or if a theme draws its name for that variant. A theme counts as read only
   after a 200, its index is used as it was read, and a parent is passed over only after a 404 or
   a 410. Only tested: that the right address is asked, and that a timeout is named in the report,
   unless `--top` cuts its line.
3. **Every loop is reported.** Proved: in the themes that were read, every alias loop is found,
   with its whole chain. An alias that's overridden by a drawing or by a nearer theme's alias doesn't
   count. Only tested: that each loop is written once, in full, in the report and on the page.
4. **Drawing an icon keeps the list's promise.** Proved: if the artist adds drawings of a listed icon
   that cover the listed sizes, scales and variants, and changes nothing else, then each application
   that it's said to complete is complete. That holds even if some parents were unread. If the icon
   has a warning, the drawings have to be for just the listed variant, and otherwise they may have no
   variant. An icon has a warning just when it's an alias in a variant that isn't listed, and the
   warning has that alias's target. Only tested: that no needed icon or application is left off the
   list, whom an icon helps, and the ranking.
5. **Parents are fetched only as needed.** Proved: a parent is fetched only while some request has
   no answer, and fetching goes on until all have one or a parent can't be read. Parents come in the
   order given above, none is forgotten, and none comes twice. Only tested: that a request waits for
   a parent only when that parent could change its answer.
6. **My files are safe.** Proved: a preview is saved only in a folder that was found to be empty, or
   to have an earlier preview's .icon-coverage file. Only index.html and drawing-list.txt are ever
   overwritten, and a file is removed only after it's been read and recognized as a picture that a
   run saved. That relies on Stet's file library, and an edit made between the reading and the
   removal is lost. Only tested: recognizing such a picture, whose name is the hash of its contents;
   links and folders in the way; crashes; failing disks; and two runs at once.
7. **A selected picture is sound and shown, marked as an XPM or reported, and costs no other.**
   Proved: checking a picture never panics, whatever it holds. A reply that the HTTP client got
   whole counts as an answer, even if it can't be used, unless its status says that the server is
   busy. Only tested: which pictures are sound, that each is shown, marked or reported, that
   checking one ends in good time, and that it gives up only after a batch with no answer.
8. **A plan keeps its promise after any step.** Proved: if the artist adds drawings that cover the
   lines of the steps so far, then each application that those steps name is complete, and so is
   each that was complete before. As in rule 4, they may have no variant unless the icon has a
   warning, and parents may be unread. Only tested: that a step names every application that it
   completes, and that an icon comes once and has no needless sizes.
9. **A plan keeps to N, and nothing else would fit.** Proved: it has at most N icons. Each incomplete
   application that can be planned is either named in a step, or is listed as short and needs more
   icons beyond the plan than are left of N. Icons are counted as in the drawing list, so a name
   that's an alias in just one variant can count as two, even where one drawing would do. Only
   tested: which application goes next, `--first`, the counts that are shown, the order of the lines,
   the list of those that can't be planned, and that planning for 1,000 applications takes no longer
   than the rest of their run.
10. **`--top` alters no entry, and counts those that it hides.** Proved: a list that's cut keeps its
    first N entries, unchanged, and the count is of all the others. Only tested: which lines are a
    section's entries, and that the report and the page use the cut lists.
11. **`--top` changes neither what's fetched, the plan nor the exit code.** This is only tested.
12. **`--top` hides no loop or unread picture.** Proved: it cuts no picture from Incomplete. The
    loops are only tested.
13. **Nothing that a short application needs goes unsaid.** Proved: each of its requests that isn't
    *own* has its size, scale and variant in a step or under the application's line, or else is for
    an icon that the line counts. Only tested: that drawing all of those completes it, and that the
    lines under it are in order and have nothing needless.

The choice among an icon's drawings is proved too. A light request never gets a dark drawing, or the
other way round. A drawing made for the size and scale wins, or else the nearest in pixels. A tie
goes to the larger, then to one made for the variant, then to one that isn't scalable.

Any tie after that, how a name is shortened and which status is shown are only tested, against the
plain model in src/model.tests. Reading JSON and naming an index's bad entry are only tested too.

Checked at run time: it connects only to the two servers, and writes only in `--out`.
