# Notes

## Open questions
None.

## Rules that must always hold
1. The same indexes always select the same icon, whatever order they arrive in.
2. A timeout is never taken as proof that a theme lacks an icon.
3. Every alias loop is reported with its full chain of names.
4. If I draw an icon as the list describes it, the applications that it names become complete.
   Unless it has a warning, that's so for drawings with no variant too.
5. A parent theme is fetched only when a request needs it.
6. The preview never overwrites or removes my own files, whatever a server sends.
7. A selected picture is sound and shown, marked as an XPM, or named under Incomplete. One picture's
   bad contents never cost me another.
8. If I draw a plan's icons as it describes them, and stop after any step, every application named
   in the steps so far is complete, and those that were complete still are. Where an icon has no
   warning, that's so for drawings with no variant too.
9. A plan never has more than N icons, and no application that's still short would fit in what's
   left of N.
10. With `--top`, each entry that I see is exactly as it is without it, and the entries shown and the
    "more" add up to the whole section.
11. `--top` changes neither what's fetched, nor which icons are planned, nor the exit code.
12. `--top` hides no alias loop, and no picture that couldn't be read.
13. All that a short application needs is in the plan's steps, under its own line, or among the icons
    that its line counts.

## Other rules
- Both servers serve plain JSON files, so any static web server will do.
- A theme inherits its parents' aliases as well as their drawings, and an alias's target is looked up
  from the artist's theme again. So a parent's alias can lead to the artist's drawing, and a loop can
  span themes.
- A name is shortened only when no theme has it, so a parent's specific icon beats the artist's
  generic one.
- Only the requested name is shortened, and never an alias's target. If inbox is an alias of
  folder-inbox, and only folder is drawn, then inbox is missing.
- An application is complete when each of its requests gets the artist's own drawing, at the right
  size, scale and variant, with no shortening.
- The ranking credits each icon with the applications that it would complete by itself, and doesn't
  suppose that the icons above it have been drawn.
- Loops are reported for every theme that was fetched, even if no request runs into them. A parent
  that wasn't needed isn't checked. A loop counts only if all of its aliases are in effect for one
  variant, with no nearer drawing or alias to override them. It doesn't change the exit code.
- A parent that the server says doesn't exist is named in the report, which still counts as whole.
  No theme, such as hicolor, is a parent unless an index lists it.
- The search stops at the first parent that can't be read. Unknown requests stay off the drawing
  list, and no icon is said to complete an application that has one.
- An application whose list can't be read is named, unless `--top` cuts its line, and is left out of
  the counts. One that requests nothing is complete.
- The drawing list gives the name that a request's aliases end at, or a loop's first name in
  alphabetical order. It doesn't suggest adding aliases.
- A name that's an alias in just one variant has its two variants' gaps counted as two icons, even
  if drawing that name would close both.
- The list's warning goes by the themes that were read, and no parent is fetched for it. It names
  the alias's own target, even if that's another alias or leads nowhere.
- In a plan, an application needs the icons under which the drawing list names it. A step completes
  every application whose last needed icon it adds, and an icon has only the sizes, scales and
  variants that the steps' applications need. Its warning goes by those variants.
- A plan fetches nothing more, and changes neither the rest of the report nor the exit code.
- `--plan` and `--top` may each be given only once, and N has to fit in a signed 64-bit integer.
  `--first` may name an application twice.
- `--first` is checked as soon as the list of applications has been read, so a name that isn't on
  it gives exit code 2 even if the theme can't be read. Each such name is given. Nothing is saved.
- With `--top N`, Incomplete has its first N entries and then every other picture that couldn't be
  read. Its last line counts the applications and the parent that were left out, if there are any.
- Between drawings that are equally near in size, the larger wins, then one made for the variant,
  then a fixed one over a scalable one. Any tie that's left goes by the drawings' sizes, scales and
  file names.
- Shortening treats "-symbolic" like any other word. Names are case-sensitive.
- A JSON file is unreadable as a whole if it repeats a key, has an empty name or a control character
  in one, has a size or a scale outside 1 to 65,535, or names a path that leaves its folder. That
  includes a part that some servers would read as . or .., such as `..;` or `%2e`.
  Unknown fields are ignored. Any file over 16 MiB is unreadable, which is the HTTP client's limit.
- One bad entry makes a whole index unreadable, since skipping it could change what's selected. If
  the fault is inside an icon or an alias, even as a syntax error, the message names that one as
  well, with JSON's escapes for control characters. A message that the file ends too soon names none.
- A file is tried up to three times, and redirects are followed only below the server's URL. Icon
  lists and pictures are asked for in batches of 32, and a batch with no answer at all ends that.
  A reply that arrives whole is an answer, even if it can't be used, and so is one that's too large.
  A timeout, a failed connection, a reply that breaks off or isn't valid HTTP, and any reply with a
  429, 502, 503, 504 or 507 count as no answer.
- A picture that can't be read makes the report incomplete, but doesn't change what's selected. So
  does one that isn't sound, and a gzipped one that's damaged, holds anything but a sound SVG or
  unpacks to over 16 MiB.
- An SVG isn't sound if it has text or another element outside its root, if a tag can't be read, or
  if it's in UTF-32, since browsers show none of those. Its DOCTYPE can give its namespace, by an
  entity or an attribute's default. A prefix with such a default counts as declared in every element.
- A PNG needs its header and some pixel data, and may have other bytes after its end marker. A JPEG's
  header ends with the segment that gives its size, and a GIF's is its first 13 bytes. A file with no
  zero byte is text, so it can only be an SVG or an XPM.
- An XPM is a file that begins with `/* XPM */`. It isn't converted or saved, and doesn't change the
  exit code.
- A preview is marked by its .icon-coverage file. Each run, even an incomplete one, replaces its
  index.html, its drawing-list.txt and the pictures that the program saved, and leaves other files.
  A file counts as such a picture only while its name is the hash of its contents. Links inside it are
  never followed, and a link or a folder where it needs a file stops the run with exit code 1.
- A picture that I edited inside a preview is my own file. It's never removed, and a run that needs
  its name saves no page and asks me to move it. The page and drawing-list.txt are always the
  program's, so edits to those are lost, with no warning.
- The preview's new files get the permissions that the umask allows, and old ones keep theirs.
