# Notes

## Open questions
SPEC.md is a short brief, so these were decided here.

- **What do the servers send?** No format is given. Both serve plain JSON files, so any static web
  server will do.
- **Where does an alias point?** A theme inherits its parents' aliases as well as their drawings,
  and an alias's target is looked up from the artist's theme again. So a parent's alias can lead to
  the artist's drawing, and a loop can span themes. A desktop whose aliases are symbolic links would
  stay in the parent.
- **Does a parent's specific icon beat the artist's generic one?** Yes. A name is shortened only
  when no theme has it.
- **When is an application complete?** When each of its requests gets the artist's own drawing, at
  the right size, scale and variant, with no shortening.
- **Does the ranking suppose that the icons above have been drawn?** No. Each icon is credited with
  the applications that it would complete by itself.

## Rules that must always hold
1. The same indexes always select the same icon, whatever order they arrive in.
2. A timeout is never taken as proof that a theme lacks an icon.
3. Every alias loop is reported with its full chain of names.
4. If I draw an icon as the list describes it, the applications that it names become complete.
5. A parent theme is fetched only when a request needs it.
6. The preview never overwrites or removes my own files, whatever a server sends.
