# Notes

## Rules that must always hold
1. The same indexes always select the same icon, whatever order they arrive in.
2. A timeout is never taken as proof that a theme lacks an icon.
3. Every alias loop is reported with its full chain of names.
4. If I draw an icon as the list describes it, the applications that it names become complete.
   Unless it has a warning, that's so for drawings with no variant too.
5. A parent theme is fetched only when a request needs it.
6. The preview never overwrites or removes my own files, whatever a server sends.
7. A selected picture is sound and shown, marked as an XPM, or named under Incomplete. One picture's
   bad contents never cost me another.
8. If I draw a plan's icons as it describes them, and stop after any step, every application named
   in the steps so far is complete, and those that were complete still are. Where an icon has no
   warning, that's so for drawings with no variant too.
9. A plan never has more than N icons, and no application that's still short would fit in what's
   left of N.
10. With `--top`, each entry that I see is exactly as it is without it, and the entries shown and
    the "more" add up to the whole section.
11. `--top` changes neither what's fetched, nor which icons are planned, nor the exit code.
12. `--top` hides no alias loop, and no picture that couldn't be read.
13. All that a short application needs is in the plan's steps, under its own line, or among the
    icons that its line counts.

## Other rules
These are the ones that neither SPEC.md nor README.md gives.

### The command line
- `--plan` and `--top` may each be given only once, and N has to fit in a signed 64-bit integer.
  `--first` needs `--plan`, and may name an application twice.
- `--first` is checked as soon as the list of applications has been read, so a name that isn't on
  it gives exit code 2 even if the theme can't be read. Each such name is given. Nothing is saved.

### Names and themes
- Only the requested name is shortened, and never an alias's target. If inbox is an alias of
  folder-inbox, and only folder is drawn, then inbox is missing.
- Shortening treats "-symbolic" like any other word. Names are case-sensitive.
- A tie between drawings that README.md doesn't settle goes by their sizes, scales and file names.
- No theme, such as hicolor, is a parent unless an index lists it.
- The search stops at the first parent that can't be read.
- Loops are reported for every theme that was fetched, even if no request runs into them. A parent
  that wasn't needed isn't checked. A loop counts only if all of its aliases are in effect for one
  variant, with no nearer drawing or alias to override them.

### The report
- An application whose list can't be read is named, unless `--top` cuts its line, and is left out of
  the counts. One that requests nothing is complete.
- Unknown requests stay off the drawing list, and no icon is said to complete an application that
  has one.
- The ranking credits each icon with the applications that it would complete by itself, and doesn't
  suppose that the icons above it have been drawn.
- The drawing list gives the name that a request's aliases end at, or a loop's first name in
  alphabetical order, and doesn't suggest adding aliases. So a name that's an alias in just one
  variant has its two variants' gaps counted as two icons, even if drawing it would close both.
- A warning goes by the themes that were read, and no parent is fetched for it. It names the alias's
  own target, even if that's another alias or leads nowhere.
- In a plan, an application needs the icons under which the drawing list names it. A step completes
  every application whose last needed icon it adds.
- With `--top`, the last line of Incomplete comes after the pictures, and counts the applications
  and the parent that were left out.

### Fetching
- A file is tried up to three times, and redirects are followed only below the server's URL. Any
  file over 16 MiB is unreadable, which is the HTTP client's limit.
- Icon lists and pictures are asked for in batches of 32, and a batch with no answer at all ends
  that. A reply that arrives whole is an answer, even if it can't be used, and so is one that's too
  large. A timeout, a failed connection, a reply that breaks off or isn't valid HTTP, and any reply
  with a 429, 502, 503, 504 or 507 count as no answer.
- One bad entry makes a whole JSON file unreadable, since skipping it could change what's selected.
  That's a repeated key, a name that's empty or has a control character, a size or a scale outside 1
  to 65,535, or a path that leaves its folder, even by a part that only some servers would read as
  . or .., such as `..;` or `%2e`. Unknown fields are ignored.
- A message that names an index's bad icon or alias uses JSON's escapes for control characters. A
  message that the file ends too soon names none.

### Pictures
- A picture that can't be read or isn't sound doesn't change what's selected.
- An SVG isn't sound if it has text or another element outside its root, if a tag can't be read, or
  if it's in UTF-32, since browsers show none of those. Its DOCTYPE can give its namespace, by an
  entity or an attribute's default. A prefix with such a default counts as declared in every
  element.
- A gzipped file is sound only if it's undamaged and holds a sound SVG.
- A PNG needs its header and some pixel data, and may have other bytes after its end marker. A
  JPEG's header ends with the segment that gives its size, and a GIF's is its first 13 bytes.
- An XPM is a file that begins with `/* XPM */`. A file with no zero byte is text, so it can only be
  an SVG or an XPM.

### The preview folder
- Each run, even an incomplete one, replaces the page, the drawing list and the pictures that the
  program saved. A file counts as such a picture only while its name is the hash of its contents.
  So one that I edited is my own file, and a run that needs its name saves no page and asks me to
  move it.
- Links inside a preview are never followed, and a link or a folder where it needs a file stops the
  run with exit code 1.
- The preview's new files get the permissions that the umask allows, and old ones keep theirs.
