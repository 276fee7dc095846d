# Notes

## Open questions
- Should the earlier builds with versions be made to refuse a file that this one has changed? They still
  open it, so you can go back to one. But they take an out-of-date page 0 for the current header, and
  then lose versions, against rule 12. Refusal wouldn't close that gap either, since a page from before
  this build's first change would still be one that they accept.

## Rules that must always hold
1. I get back exactly the points that I saved, and changing one outline never changes another.
2. If the program is killed or the power fails during a change, I have all of it or none of it. That
   includes `restore`, `forget`, `rename` and setting the limit, and a power cut that follows a failed
   sync. Once a command has said that it's done, the change stays.
3. A damaged version, such as one whose chain loops or points outside the file, is refused. The
   program doesn't hang, and I never get part of a shape.
4. A page that a stored version reaches, current or earlier, is never treated as free.
5. Pages that a dropped version or a crash left behind are used again before the file grows.
6. Commands that run at the same time act as if one ran after the other.
7. Input that stops in the middle of a line is never stored.
8. One damaged page never costs me a version whose points weren't on it, so it costs at most one, even
   after a restore. A header page counts as damaged if it's corrupt, unreadable or out of date.
9. Getting around damage never undoes a finished change. A kill or a power cut during a repair, or
   during an old file's first change, loses nothing that I could fetch before, except by completing
   that change, or by undoing one that reached only page 0 of the header (see README.md's limits).
10. Once a change has finished, its version number gives me exactly those points or an error, never
    another shape, whatever is deleted, forgotten or saved later.
11. A sound version goes only when I forget it, or it's beyond the limit.
12. An older build may refuse a file that this one has changed, but never loses its versions. (See the
    open question.)
13. After a rename, each version number that gave me points under OLD gives me exactly those points
    under NEW.
14. After a kill or a power cut during a rename, the outline and its history are under one of the two
    names, never both or neither.

## Other rules
- A name is any text without control characters or marks that change its direction, and isn't empty.
  Names are compared exactly, so `Arch` and `arch` differ, and `list` sorts them by their bytes. Put
  `--` before a name that starts with a dash.
- An outline needs at least one point, so empty input can't wipe one out. Blank lines are skipped.
- `fetch` prints numbers without padding zeros, so `100.50` comes back as `100.5`.
- Only `create` makes a file, so a mistyped path can't start a second one.
- A command waits for as long as another is changing the file.
- `check` reports a damaged copy of the catalog until a change is stored. One that's refused repairs
  nothing.
- `check` reports the header whenever its two pages differ, as they do if a change stopped between them.
- `check` passes an old file that still has just one catalog.
- A file that's cut inside its two header pages is refused, even a new one with no outlines yet.
- `check` reports a file that was cut short until the next change records its size, which an
  unfinished one may do too. A version that lost data is reported until it's dropped.
- A change fills out a page that was cut in the middle with zeros.
- If a damaged version points past the end of the file, the file grows around that page and leaves it
  blank, so the chain never joins a new one.
- `check` changes nothing, and doesn't look inside free pages.
- `check` gives the number of any damaged version, including a current one.
- `history` says what's wrong with each damaged version on standard error, as `check` does.
- A damaged earlier version counts toward the limit, and is dropped in its turn like any other.
- Restoring the current version is allowed, and makes a new one with the same points.
- Setting the limit to what it already is still counts as a change, so it repairs the file.
- `--help` prints the help and exits with 0, even if it's given twice.
- A V that's too large ever to be a version's number is refused with 1, before the file is opened.
- An old file's numbers are recorded by its first change. Until then, an older build that adds or
  deletes a name shifts them.
