# Notes

## Rules that must always hold
1. I get back exactly the points that I saved, and changing one outline never changes another.
2. If the program is killed or the power fails during any change, I have all of it or none of it, even
   if the power cut follows a failed sync. So a renamed outline and its history are under one of the
   two names, never both or neither. Once a command has said that it's done, the change stays.
3. A damaged version, such as one whose chain loops or points outside the file, is refused. The
   program doesn't hang, and I never get part of a shape.
4. A page that a stored version reaches, current or earlier, is never treated as free. Pages that a
   dropped version or a crash left behind are used again before the file grows.
5. Commands that run at the same time act as if one ran after the other.
6. Input that stops in the middle of a line is never stored.
7. One damaged page never costs me a version whose points weren't on it, so it costs at most one, even
   after a restore. A header page counts as damaged if it's corrupt, unreadable or out of date.
8. Getting around damage never undoes a finished change. A kill or a power cut during a repair, or
   during an older file's first change, loses nothing that I could fetch before, except by completing
   that change, or by undoing one that reached only page 0 of the header (see README.md's limits).
9. Once a change has finished, its version number gives me exactly those points or an error, never
   another shape, whatever is deleted, forgotten or saved later. After a rename, each number that gave
   me points under the old name gives me exactly those points under the new one.
10. A sound version goes only when I forget it, or it's beyond the limit.
11. An older build may refuse a file that this one has changed, but never loses its versions, unless
    page 0 of the header is out of date (see README.md's limits).

## Other rules
- A name is any text without control characters or marks that change its direction, and isn't empty.
  Names are compared exactly, so `Arch` and `arch` differ, and `list` sorts them by their bytes. Put
  `--` before a name that starts with a dash.
- An outline needs at least one point, so empty input can't wipe one out. Blank lines are skipped.
- `fetch` prints numbers without padding zeros, so `100.50` comes back as `100.5`.
- A number after `--version` that's too large ever to be a version's is refused with 1, before the
  file is opened.
- Only `create` makes a file, so a mistyped path can't start a second one.
- A command waits for as long as another is changing the file.
- Restoring the current version is allowed, and makes a new one with the same points.
- A damaged earlier version counts toward the limit, and is dropped in its turn like any other.
- Setting the limit to what it already is counts as a change, so it repairs the file. A change that's
  refused repairs nothing.
- `check` changes nothing, and doesn't look inside free pages.
- `check` and `history` say on standard error what's wrong with each damaged version, and give its
  number even if it's the current one.
- `check` reports a damaged copy of the catalog until a change is stored. It reports a file that was
  cut short until a change records its size, which an unfinished one may do too.
- A change fills out a page that was cut in the middle with zeros.
- If a damaged version points past the end of the file, the file grows around that page and leaves it
  blank, so the chain never joins a new one.
