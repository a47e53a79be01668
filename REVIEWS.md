# Reviews

## 2027-01-07, at 74bba0b
In the cases below, the artist's theme is art, and a request is for 16 light unless it says otherwise.

### Bugs, worst first
For the first two, editor requests cut, and art's index is
`{"icons": {"cut": [{"file": "cut.svg", "size": 16}]}}`. The server sends cut.svg with a 200 and the
right Content-Length.

1. **A picture that can't be shown is saved with no warning.**
   - Input: cut.svg was cut short on the server, and holds just
     `<svg xmlns="http://www.w3.org/2000/svg"><rect wid`. Each of these does the same:
     - a PNG's first 8 bytes
     - the text `BMW-logo.svg`, as when a link is checked out as a plain file
     - the web page `<body>Sign in <svg xmlns="http://www.w3.org/2000/svg"/></body>`
   - Right answer: art/cut.svg is named under Incomplete, and the exit code is 3. By rule 7 in
     NOTES.md, a selected picture is shown, marked as an XPM or named there. The exception for a
     server that gives no length doesn't apply.
   - What it did: the exit code was 0, with no Incomplete section. It saved those bytes, and the
     tile says "own" under an `<img>` of them with an empty `alt`. I read the page and the saved
     files, and didn't use a browser.
2. **A sound SVG is refused for the words in a comment.**
   - Input: cut.svg is
     `<!-- Paste this into your <html> page --><svg xmlns="http://www.w3.org/2000/svg"><rect width="16" height="16"/></svg>`.
     `<!-- Author: Jo <htmljo@example.org> -->` does the same.
   - Right answer: it's shown, and the exit code is 0, as without the comment. README.md allows any
     picture in a format that browsers show.
   - What it did: "can't read the picture art/cut.svg: it isn't a picture that browsers show", with
     exit code 3. The tile says "not downloaded".
3. **The headline writes its two counts differently.** This is only a matter of looks.
   - Input: 1,500 applications, of which 1,234 request nothing, and the rest a missing icon.
   - Right answer: "art completes 1,234 of 1,500 applications." The ticket for `--top` says that the
     headline's counts are written so.
   - What it did: "art completes 1234 of 1,500 applications."

### Known gaps, for the owner to decide
README.md or NOTES.md allows each of these. I saw each happen.

- **`--top` can hide that a parent timed out.** If one application's list gets a 500 as well, then
  with `--top 1`, Incomplete has that line and "and 1 more". Nothing names the parent, though it's
  the cause of every unknown request.
- **`--top` cuts neither loops nor unread pictures,** though its ticket cuts every section. With two
  of each and `--top 1`, all four are shown. This is the open question in NOTES.md.
- **A plan can say that nothing fits when one icon would do.** art draws x at 16 for light, and has
  the alias x -> y. editor requests x at 32 light and 32 dark. `--plan 1` says "Nothing more can be
  completed with 1 icon", though drawing x at 32 for both variants would complete editor.
- **"Needs 1 more icon" leaves out other sizes of a planned icon.** art draws nothing, a requests x,
  and b requests y, and x at 32. `--plan 1` has x at 16 only, and says "b needs 1 more icon". But b
  then lacks both y and x at 32. The plan's ticket asked for this count.
- **An edit to an old picture can be lost during a run.** I added to an unused 16 MiB picture just
  after the run had read it, and the run removed it. It took a file watcher to hit that moment.
- **An outage costs a good preview its pictures.** If a picture gets a 503 on the next run, its
  saved copy is removed and its tile says "not downloaded". The exit code is 3.
- **A mistyped parent gives exit code 0.** The report names it, and counts its icons as missing.
- **A loop that a drawing overrides isn't reported,** as with x -> b -> x when art draws x.

The owner has already settled three more, which work as noted: a picture that's cut short with no
length is trusted, a parent that isn't needed isn't checked for loops, and edits to the saved report
are lost.

### Tried, with no bug found
- 1,500 random worlds against a model written from README.md: the table's counts, drawing each
  listed icon, drawing a plan step by step, and the report with `--top` against the whole one.
- Names with spaces, `%`, `?`, `#`, markup and other scripts; odd URLs and option values; and
  indexes with repeated keys, nulls, a byte-order mark, bad UTF-8 or deep nesting.
- Parents that hang, drip, break off or answer after 130 s, and seven statuses other than 200.
  Pictures behind redirects, gzip, a rate limit, and a server that fails every first try.
- Previews with links, hard links, edited pictures and my own files, one preview inside another, and
  six runs at once.
- Indexes and lists near 16 MiB and one byte over, 20,000 applications with a plan, 20,000 pictures,
  200 parents, and 5,000 requests into a loop of 5,000 names. None took over 4 s.

## 2027-01-07, a second review, at 4bf2727
The code hasn't changed since the review above, so its bugs stand. As there, the artist's theme is
art, and a request is for 16 light unless it says otherwise.

### Bugs, worst first
1. **A run of damaged files makes it give up on a server that's answering.**
   - Input: editor requests 100 icons, and art has a picture for each. The server answers every call
     at once, with a 200 and the right Content-Length. The first 32 pictures, by icon name, are plain
     SVGs that it labels `Content-Encoding: gzip`, as a server may for any file named .svgz. The
     other 68 are sound.
   - Right answer: the 32 are named under Incomplete, and the 68 are shown. By NOTES.md, only "a
     batch with no answer at all" ends the asking. With 31 such pictures, the other 69 are shown.
   - What it did: it never asked for the 68, and said of each "the server had stopped answering",
     with exit code 3. It also removed their copies from an earlier preview. Icon lists go the same
     way: with the first 32 of 100 so labelled, it printed "art completes 0 of 0 applications",
     though the other 68 were complete.
2. **A slip in the brackets around an icon's drawings is reported without the icon's name.**
   - Input: art's index is
     `{"icons": {"cut": {"file": "a.svg", "size": 16}, {"file": "b.svg", "size": 32}}}`, which lacks
     the list's brackets. Adding the second drawing after the `]` does the same:
     `{"icons": {"cut": [{"file": "a.svg", "size": 16}], {"file": "b.svg", "size": 32}]}}`.
   - Right answer: the message names cut. NOTES.md says that a fault in an icon is told with its
     name, "even as a syntax error".
   - What it did: "can't read the theme art: it's malformed: must be JSON, but has a syntax error at
     byte 49" (51 for the second), with no name.
3. **Two messages give advice that the artist can't follow.** This is only a matter of wording.
   - Input: an icon list or an index of `{"icons": null}`, or an index of `{"icons": {"cut": null}}`.
   - Right answer: it says that the value has to be a list or an object, as for other wrong values.
   - What it did: "is null (to read that as empty, give the field an empty default, such as
     `` `= []` ``)", and "is null (to accept that, make its type an optional)". Both are about the
     program's source.

### More inputs for the first review's bug 1
These files are whole, so a check for being cut short wouldn't catch them. Each is saved as cut.svg's
picture, with no warning and exit code 0. This machine has no browser, so I checked the first three
with an XML parser.

- An SVG that uses `xlink:href` without declaring `xlink`, which isn't well-formed.
- One with a blank line before `<?xml version="1.0"?>`, which isn't either.
- One with `xmlns:svg="http://www.w3.org/2000/svg"` but no `xmlns`, so its root isn't an SVG element.
- One that holds just `<image href="cut.png" width="16" height="16"/>`. cut.png is never fetched.

### Known gaps, for the owner to decide
NOTES.md allows each of these. I saw each happen.

- **A misspelt field gives a wrong report, with no warning and exit code 0,** since unknown fields
  are ignored. With `"parent": ["classic"]`, an icon that classic draws is called generic. A drawing
  with `"varient": "light"` completes an application that requests it in dark.
- **A rate limit with no Retry-After costs most of the pictures.** At 10 calls a second, after a
  burst of 20, 196 of 300 pictures got a 429 on all three tries. With `Retry-After: 1`, one did. The
  exit code is 3, and no option slows the calls.
- **In a long run, "up to three times" becomes once.** If each picture gets a 503 on its first try
  and a 200 on its second, then 898 of 3,000 are never tried again, and the exit code is 3.
- **One file that hangs holds up its whole batch.** Of 640 pictures, 20 never answer. With
  `--timeout 1s`, that takes 10 s if they're together, and 65 s if they're spread evenly. At the
  default timeout, the second would come to about ten minutes.
- **A parent "doesn't exist" if a redirect ends in a 404,** and the exit code is 0. That happens with
  a redirect to a maintenance page that isn't there. It also happens to a parent that has moved, if
  `--themes` ends in `?token=T` and the server gives a 404 without it, since a redirect drops the
  query.

### Tried, with no bug found
- 1,500 random worlds against my own model, for what the first review doesn't list: each tile's
  picture and status, which themes are fetched and in what order, the loops, the ranking, the steps
  with `--first`, and the exit code.
- SIGINT, SIGTERM and SIGHUP while fetching, and SIGINT and SIGKILL while saving. The next run
  succeeds. A killed save leaves hidden temporary files, which a run removes once they're old.
- A limit on file size, a limit of 256 open files, a closed or full standard output, pipes in the
  place of the preview's files, and a 3 GiB file of my own that's named like a picture.
- `--out` with `..`, through a link, or with a name that isn't UTF-8.
- Replies that are chunked, have no length, follow a 103 or have odd encodings; redirect loops; a
  Retry-After of an hour; and terminal escapes in what's quoted from a bad index.
- One wrong byte at each place in an icon's drawings. Of 572 unreadable indexes, 568 named the right
  icon, and the other four are bug 2.
- SVGs in UTF-16 or with an entity for their namespace, and gzipped ones with padding or two members.
- 2,000 applications of 300 requests each, with 10 parents and a plan. That took 3.3 s and 590 MB,
  and the page is 171 MB.
