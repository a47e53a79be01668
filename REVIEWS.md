# Reviews

## 2027-01-07, at 74bba0b
In the cases below, the artist's theme is art, and a request is for 16 light unless it says otherwise.

### Bugs, worst first
For the first two, editor requests cut, and art's index is
`{"icons": {"cut": [{"file": "cut.svg", "size": 16}]}}`. The server sends cut.svg with a 200 and the
right Content-Length.

1. **A picture that can't be shown is saved with no warning.**
   - Input: cut.svg was cut short on the server, and holds just
     `<svg xmlns="http://www.w3.org/2000/svg"><rect wid`. Each of these does the same:
     - a PNG's first 8 bytes
     - the text `BMW-logo.svg`, as when a link is checked out as a plain file
     - the web page `<body>Sign in <svg xmlns="http://www.w3.org/2000/svg"/></body>`
   - Right answer: art/cut.svg is named under Incomplete, and the exit code is 3. By rule 7 in
     NOTES.md, a selected picture is shown, marked as an XPM or named there. The exception for a
     server that gives no length doesn't apply.
   - What it did: the exit code was 0, with no Incomplete section. It saved those bytes, and the
     tile says "own" under an `<img>` of them with an empty `alt`. I read the page and the saved
     files, and didn't use a browser.
2. **A sound SVG is refused for the words in a comment.**
   - Input: cut.svg is
     `<!-- Paste this into your <html> page --><svg xmlns="http://www.w3.org/2000/svg"><rect width="16" height="16"/></svg>`.
     `<!-- Author: Jo <htmljo@example.org> -->` does the same.
   - Right answer: it's shown, and the exit code is 0, as without the comment. README.md allows any
     picture in a format that browsers show.
   - What it did: "can't read the picture art/cut.svg: it isn't a picture that browsers show", with
     exit code 3. The tile says "not downloaded".
3. **The headline writes its two counts differently.** This is only a matter of looks.
   - Input: 1,500 applications, of which 1,234 request nothing, and the rest a missing icon.
   - Right answer: "art completes 1,234 of 1,500 applications." The ticket for `--top` says that the
     headline's counts are written so.
   - What it did: "art completes 1234 of 1,500 applications."

### Known gaps, for the owner to decide
README.md or NOTES.md allows each of these. I saw each happen.

- **`--top` can hide that a parent timed out.** If one application's list gets a 500 as well, then
  with `--top 1`, Incomplete has that line and "and 1 more". Nothing names the parent, though it's
  the cause of every unknown request.
- **`--top` cuts neither loops nor unread pictures,** though its ticket cuts every section. With two
  of each and `--top 1`, all four are shown. This is the open question in NOTES.md.
- **A plan can say that nothing fits when one icon would do.** art draws x at 16 for light, and has
  the alias x -> y. editor requests x at 32 light and 32 dark. `--plan 1` says "Nothing more can be
  completed with 1 icon", though drawing x at 32 for both variants would complete editor.
- **"Needs 1 more icon" leaves out other sizes of a planned icon.** art draws nothing, a requests x,
  and b requests y, and x at 32. `--plan 1` has x at 16 only, and says "b needs 1 more icon". But b
  then lacks both y and x at 32. The plan's ticket asked for this count.
- **An edit to an old picture can be lost during a run.** I added to an unused 16 MiB picture just
  after the run had read it, and the run removed it. It took a file watcher to hit that moment.
- **An outage costs a good preview its pictures.** If a picture gets a 503 on the next run, its
  saved copy is removed and its tile says "not downloaded". The exit code is 3.
- **A mistyped parent gives exit code 0.** The report names it, and counts its icons as missing.
- **A loop that a drawing overrides isn't reported,** as with x -> b -> x when art draws x.

The owner has already settled three more, which work as noted: a picture that's cut short with no
length is trusted, a parent that isn't needed isn't checked for loops, and edits to the saved report
are lost.

### Tried, with no bug found
- 1,500 random worlds against a model written from README.md: the table's counts, drawing each
  listed icon, drawing a plan step by step, and the report with `--top` against the whole one.
- Names with spaces, `%`, `?`, `#`, markup and other scripts; odd URLs and option values; and
  indexes with repeated keys, nulls, a byte-order mark, bad UTF-8 or deep nesting.
- Parents that hang, drip, break off or answer after 130 s, and seven statuses other than 200.
  Pictures behind redirects, gzip, a rate limit, and a server that fails every first try.
- Previews with links, hard links, edited pictures and my own files, one preview inside another, and
  six runs at once.
- Indexes and lists near 16 MiB and one byte over, 20,000 applications with a plan, 20,000 pictures,
  200 parents, and 5,000 requests into a loop of 5,000 names. None took over 4 s.
