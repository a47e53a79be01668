# Icon Theme Coverage

This command is for the artist of a desktop icon theme. When a theme lacks an icon that an
application asks for, the desktop shows another theme's drawing, a more generic one or nothing. The
command finds where that would happen, and tells you which icons to draw first. It fetches the
applications' icon lists from one web server, and the themes from another.

## Trying it on the demo
You need Stet to build the program, and Python to serve the demo's files. In this folder, run:

    stet build
    python3 -m http.server 8000 --bind 127.0.0.1 --directory demo

Leave that server running. In another terminal, in the same folder, check the theme sunrise:

    tmp/main sunrise --apps http://127.0.0.1:8000/apps --themes http://127.0.0.1:8000/themes --out tmp/preview

It prints this report:

    sunrise completes 1 of 4 applications.
    Themes searched: sunrise, classic

    Applications:
              own  wrong size  generic  borrowed  missing  unknown
      editor    1           0        0         1        0        0
      files     2           0        0         0        0        0
      mail      0           0        1         1        1        0
      viewer    0           0        0         1        0        0

    Alias loops:
      go-back -> go-previous -> go-back

    Drawing list:
      1. document-save: completes editor, viewer; helps mail
           draw at 24@2x dark, 32 light
      2. folder-inbox: helps mail
           draw at 32 light
      3. go-back: helps mail
           draw at 32 light (light only: in dark it's an alias of go-previous)

An application makes *requests*. Each is for one icon, at one size and scale, on a light or a dark
desktop, which is its *variant*. So "24@2x dark" is size 24, at a scale of 2, for a dark desktop.
The table counts each application's requests by what they get:

| Column | What the request gets |
|-|-|
| *own* | It gets your theme's own drawing, made for that size, scale and variant. |
| *wrong size* | It gets your drawing of that icon, but resized. |
| *generic* | It gets your drawing for a shorter name, such as folder in place of folder-inbox. |
| *borrowed* | It gets a drawing from a *parent*, which is a theme that yours falls back on. Here that's classic. |
| *missing* | It gets nothing. |
| *unknown* | The answer depends on a theme that couldn't be read. |

An application is *complete* when all of its requests are *own*. In the demo, only files is.

The drawing list says what to draw. Drawing document-save in those two forms would complete editor
and viewer. It would only help mail, which needs two other icons as well. The list is ranked by how
many applications an icon completes, then by how many it helps, and then by name.

An *alias* is a name that stands for another icon. The report lists any aliases that lead round in a
loop, as go-back and go-previous do.

## Running it on your own theme
Give your theme's name in place of sunrise, and your servers' addresses as `--apps` and `--themes`.

The `--out` folder is the *preview*. It gets the report as drawing-list.txt, and a page, index.html,
that has a tile for each request, with its icon at that size on light or dark. The folder has to be
new, empty or an earlier preview. Your own files in a preview are left alone. Its page and its
drawing list are replaced each time, so edits to those two are lost, with no warning.

Each try at fetching a file may take 10 seconds. To change that, add an option such as
`--timeout 30s`.

| Exit code | Meaning |
|-|-|
| 0 | The report is whole. It may still have an alias loop or an XPM, or name a parent that doesn't exist. |
| 1 | There's no report. |
| 2 | The command line is wrong. |
| 3 | The report has a section called Incomplete, which names files that couldn't be read. |

## What the servers hold
Both hold plain files, so any static web server will do.

| Server | Path | Contents |
|-|-|-|
| `--apps` | /index.json | `{"applications": ["editor"]}` |
| | /APP/icons.json | `{"icons": [{"name": "folder", "size": 24, "scale": 2, "variant": "dark"}]}` |
| `--themes` | /THEME/index.json | `{"parents": ["classic"], "icons": {"folder": [DRAWING]}, "aliases": {"directory": "folder"}}` |
| | /THEME/FILE | a picture in a format that browsers show, a gzipped SVG, or an XPM |

A DRAWING is `{"file": "24/folder.svg", "size": 24, "scale": 2, "variant": "dark"}`. With a
`max_size` it's scalable, and covers `size` to `max_size` at every scale. `scale` is 1 if it's left
out. With no `variant`, a request is for light, and a drawing suits both. `parents` and `aliases`
are optional.

An error in a theme's index names the icon or alias that it's in. A syntax error that falls between
two icons may name neither.

### Pictures
A picture's contents decide its format, whatever its name. A gzipped SVG is unpacked, up to 16 MiB.
An XPM isn't converted or saved, and its tile says "XPM, not shown". Any other picture is saved only
if it's sound, whether or not the server gives its length, and is otherwise named under Incomplete:

- An SVG is sound when its outermost element is `svg` in the SVG namespace, every element is closed
  in order, every prefix is declared, and any XML declaration comes first. Words in comments or text
  make no difference.
- A PNG is sound when it's whole, through to its end marker.
- A JPEG, GIF, WebP, AVIF, BMP or ICO needs only a whole header. Plain text never passes for one.

**Other damage may go unnoticed, and leave a blank tile with no warning.** That includes a PNG's
spoiled pixels, a JPEG that's cut short after its header, and bad markup inside an SVG's entities.
Files that an SVG refers to are neither fetched nor checked.

## How a name is resolved
1. Themes are searched in order: yours, then each parent followed by its own ancestors. A parent is
   fetched only if some request has no answer yet.
2. The first theme with a drawing that suits the variant, or else with an alias, decides. An alias's
   target is looked up in the same way, from your theme.
3. If the aliases loop or lead nowhere, the nearest drawing of any name along the way is used.
4. If there's none, the name loses its last word (folder-inbox becomes folder) and is tried again.
   So a parent's specific icon beats your generic one.
5. Of that theme's drawings, one for the size and scale wins, or else the nearest in pixels. A tie
   goes to the larger, then to one made for the variant, then to one that isn't scalable.

If the drawing list has an icon in just one variant, and its name is an alias in the other, a
drawing with no variant would override that alias. So its line ends with a warning, in the report
and on the page:

    draw at 32 light (light only: in dark it's an alias of folder)

## Planning for only so many icons
`--plan N` adds a plan of at most N icons to the report and the page, just before the drawing list.
It fetches nothing more, and changes neither the rest of the report nor the exit code. An icon
counts once, however many sizes it needs. For the demo, `--plan 2` gives:

    Plan:
      Draw 1 icon to complete 2 more applications.
      Step 1 completes editor, viewer
        document-save: draw at 24@2x dark, 32 light
      mail needs 2 more icons

Each step adds all the icons that one application still needs, and only if they all fit:

1. Applications that you name by `--first APP` go in the order given. One is passed over if it
   doesn't fit, can't be planned or needs nothing more. An APP that the server doesn't list is a bad
   command line.
2. Then comes the application that needs the fewest more icons, with a tie going to the first by
   name, until none fits.

**This doesn't always find the best possible plan.** If viewer needs one icon, and editor and mail
both need the same two others, then `--plan 2` completes only viewer. `--first mail` would complete
both of the others.

An icon's line has what the applications of all the steps need of it, and any warning goes by that
line. You can stop after any step. An application can't be planned if it has an unknown request, or
its list couldn't be read.

An application that's still short has a line that counts the icons it needs beyond the plan. Under
that, by name, come any planned icons that it wants in a size, scale or variant that the plan lacks.
These lines have no warnings:

    b needs 1 more icon
      x: also draw at 32 light

## Seeing only the top of a long report
`--top N` shows each section's first N entries, and then a line such as "and 259 more". An entry is
a line with any lines indented under it. The saved report and the page's lists are cut in the same
way, but the page keeps every application's pictures. These always stay:

- The lines above the first section, and the table's heading.
- The plan's first line and its steps. Only the lines after them are cut.
- **Every alias loop, and every picture under Incomplete,** so those two sections can have more than
  N entries.

## What's proved, and what's only tested
What's *proved* has been checked by Stet's prover for every input. What's *only tested* has been
tried on examples and on random cases. The numbers below are those of the rules in NOTES.md.

The proofs have two limits. Unless they say otherwise, they cover only calls that return, so they
don't rule out a crash or a hang. They also start from the indexes and requests that have been read,
and end at the values that the report is written from. So reading the JSON, naming a bad entry in
it, passing on every application's requests, and the wording of the report and the page are only
tested.

### Which drawing a request gets (rule 1)
It's proved that the order of an index's icons, aliases and drawings doesn't affect what a request
gets. An answer that's given before all the parents are read is the one that reading them would
give.

The choice among an icon's drawings is proved too, as step 5 of "How a name is resolved" gives it. A
light request never gets a dark drawing, or the other way round.

It's only tested that the whole report and page stay the same when the indexes' entries, the
applications or their requests are shuffled, and that the report is the same whatever order the
files arrive in. Any tie that step 5 leaves, how a name is shortened and which column a request is
counted in are only tested, against the plain model in src/model.tests.

### A timeout isn't a missing icon (rule 2)
It's proved that a request is neither called missing nor shortened while a parent is unread, or if a
theme draws its name for that variant. A theme counts as read only after a reply with status 200,
and its index is used as it was read. A parent is passed over only after a 404 or a 410.

It's only tested that the right address is asked, and that the report names a timeout, unless
`--top` cuts that line.

### Every loop is reported (rule 3)
It's proved that every alias loop in the themes that were read is found, with its whole chain. An
alias doesn't count if a drawing or a nearer theme's alias overrides it.

It's only tested that each loop is written once, in full, in the report and on the page.

### The drawing list and the plan keep their promises (rules 4 and 8)
Suppose that you add drawings of a listed icon that cover its listed sizes, scales and variants, and
change nothing else. It's proved that each application that it's said to complete is then complete.

The same is proved of a plan, wherever you stop. Once you've drawn the icons of the steps so far,
each application that those steps name is complete, and so is each that was complete before.

Both proofs hold even if some parents were unread. If an icon has a warning, your drawings have to
be for just the listed variant, and otherwise they may have no variant. It's proved that an icon has
a warning just when it's an alias in a variant that isn't listed, and that the warning gives that
alias's target.

It's only tested that the list leaves off no needed icon or application, that it says rightly whom
an icon helps, and that it's ranked. It's also only tested that a step names every application that
it completes, and that a plan has each icon once, with no needless sizes.

### Parents are fetched only as needed (rule 5)
It's proved that a parent is fetched only while some request has no answer, and that fetching goes
on until all have one or a parent can't be read. The parents come in the order given above, none is
forgotten, and none comes twice.

It's only tested that a request waits for a parent only when that parent could change its answer.

### Your files are safe (rule 6)
It's proved that a preview is saved only in a folder that was found to be empty, or to have the
.icon-coverage file that marks an earlier preview. Only index.html and drawing-list.txt are ever
overwritten. A file is removed only after it's been read and recognized as a picture that a run
saved. That relies on Stet's file library, and an edit made between the reading and the removal is
lost.

Recognizing such a picture by its name, which is the hash of its contents, is only tested. So is
what happens with a link or a folder in the way, a crash, a failing disk, or two runs at once.

While the program runs, Stet checks that it connects only to the two servers, and writes only in the
`--out` folder.

### One bad picture costs you no other (rule 7)
It's proved that checking a picture never crashes the program, whatever the file holds. A reply that
the HTTP client got whole counts as an answer from the server, even if it can't be used, unless its
status says that the server is busy.

It's only tested that the right pictures count as sound, that each is shown, marked as an XPM or
reported, and that checking one ends in good time. It's also only tested that the program gives up
on a server only after a batch of files gets no answer.

### A plan keeps to N, and says what's left (rules 9 and 13)
It's proved that a plan has at most N icons. Each incomplete application that can be planned is
either named in a step, or is listed as short and needs more icons beyond the plan than are left of
N. Icons are counted as in the drawing list, so a name that's an alias in just one variant can count
as two, even where one drawing would do.

It's also proved that nothing a short application needs goes unsaid. Each of its requests that isn't
*own* has its size, scale and variant in a step or under the application's line, or else is for an
icon that the line counts.

The rest of a plan is only tested:

- The next application is chosen as described above, with or without `--first`.
- The counts, the order of the lines and the list of those that can't be planned are right.
- Drawing all that a short application is said to need completes it, and the lines under it have
  nothing needless.
- Planning for 1,000 applications takes no longer than the rest of their run.

### `--top` only shortens the report (rules 10, 11 and 12)
It's proved that a list that's cut keeps its first N entries, unchanged, and that the count is of
all the others. It's also proved that no picture is cut from Incomplete.

It's only tested that the right lines make up each entry, that the report and the page use the cut
lists, and that no loop is hidden. It's also only tested that `--top` changes neither what's
fetched, nor the plan, nor the exit code.

## Changing the program
`stet test --scripts` runs the tests, and `stet prove` checks the proofs. NOTES.md has the rules
that must always hold, and the smaller ones that this page leaves out.

A module's own tests are beside it in src/. The tests in src/main.tests and src/scenes/ run the
whole command against fake servers, with a file for each subject. Those in src/whole_run.tests
compare random cases with the plain model, and the scripts in test/ run the built program.
