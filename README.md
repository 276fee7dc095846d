# panes

Keeps a glass shop's cutting templates in one crash-safe file of 4 KiB pages. Each template is a
named outline, and a long one spills into a chain of overflow pages.

Build it with `stet build -o tmp/panes`, and put that on your PATH. Then:

    panes create shop.panes
    printf '0 0\n600 0\n300 450.25\n' | panes save shop.panes gable
    printf '0 0\n620 0\n310 465.5\n' | panes replace shop.panes gable
    panes fetch shop.panes gable
    panes list shop.panes
    panes check shop.panes     # ok: 1 outline, 5 pages in use, 3 free
    panes delete shop.panes gable

An outline has one point on each line, as two numbers with up to six decimal places. `save` needs a
new name, and `replace` an existing one. A damaged outline can be replaced or deleted.

The input must end with a newline, or it's refused, since it may have been cut off. There's no end
mark or count, so input that's cut exactly between lines can't be noticed.

| Exit code | Meaning |
|-|-|
| 0 | Done |
| 1 | The points can't be read or lack a final newline, the name is taken or unknown, or the version is unknown or can't be forgotten |
| 2 | The command line is wrong, as when an option other than `--help` is given twice |
| 3 | The file is damaged |
| 4 | A file operation failed. A change may or may not have been stored, but never in part |

## Versions
Each `save`, `replace` or `restore` makes a version, with the next number from one count for the whole
file. A file keeps no earlier versions until you set its limit, so do that before you need them.

    panes keep shop.panes 5                      # each name keeps 5 earlier versions; 0 to 100
    panes keep shop.panes                        # 5
    panes history shop.panes gable               # 3 current points=3 width=600 height=450.25
    panes fetch shop.panes gable --version 2
    panes restore shop.panes gable --version 2   # stores its points as a new version
    panes list shop.panes --deleted              # the deleted names that still have versions
    panes forget shop.panes gable --version 2    # or every earlier version, without the option

Replacing, restoring over or deleting an outline makes its current version an earlier one, and drops
the name's oldest beyond the limit. Lowering the limit drops them for every name at once. Saving a
deleted name again carries on its history.

## Renaming
    panes rename shop.panes quote-14 porch

The outline takes its earlier versions with it, even damaged ones, and they all keep their numbers. The
old name is unknown afterward, so saving it again starts a new history.

`list` has to show the old name, and not the new one. A deleted name is refused too while it has a sound
version, since that would be lost. To take such a name, first run `panes forget shop.panes porch`. If
it has only damaged versions, the rename drops them.

## Damage
After a finished change, damage to one page costs at most the version whose points are on it. If the
page was the header's or the catalog's, the other commands still work, `check` exits with 3, and the
next change repairs it. If neither copy of the catalog is whole, the file is refused and left alone.

A header page is damaged if it's corrupt, unreadable or out of date, as when the disk loses a write. A
change that stops between the two pages leaves one out of date too, so `check` may exit with 3 after a
kill. If neither page can be used, the file is left alone, and the exit code is 4 if one was unreadable.

If the file is cut short, a page of a version or the catalog that lost only zeros from its end is still
sound. `check` reports the cut until the next change. A file that's cut inside its two header pages is
refused, even if it has no outlines yet.

`check` and `history` report each damaged version, and exit with 3. A damaged current version is
dropped when it's replaced, deleted or restored over, and an earlier one can be forgotten.

Nobody can tell which pages a damaged version had past the break. So no space is reused, and the file
grows, until every damaged version has been dropped. A change that finds one and doesn't drop it says
so in a line on standard error, and still exits with 0.

## Older files
This build opens files in three older formats, and its first change to one brings it up to date. An
older build goes by the name of the format that it writes.

| Format | Copies of the catalog | Versions | Generations in the header |
|-|-|-|-|
| single-catalog | 1 | no | no |
| unversioned | 2 | no | no |
| pre-generation | 2 | yes | no |
| current | 2 | yes | yes |

A single-catalog or unversioned file opens with a limit of 0, and its outlines numbered from 1 in `list`
order. `check` doesn't count a single catalog as damage. The first change records those numbers, and
leaves two copies of the catalog. Single-catalog and unversioned builds refuse the file after that. They
call it damaged, but leave it alone.

None of the three older builds numbers the headers that it writes, or looks for the newer one. So an
out-of-date header page can still undo a change if one of them made it, or is the next to change the
file. And if its first sync of page 0 failed, nothing shows it, so a power cut in the next change can
lose the header.

## Limits
- A point is two exact decimals of up to six places, in whatever unit the shop uses. A number with
  more is refused, not rounded. Whether the points make a shape that can be cut isn't checked.
- Outside the header, a page that the disk can't read is a failed operation, with exit code 4, and not
  damage. In a version, it stops every change, even dropping that version. In either copy of the
  catalog, it stops every command. `check` then says only that the system reported an error, and names
  no page.
- A change that was killed or exited with 4 can be seen, and still be undone by a later power cut or
  by damage to page 0. Its version number can then be used again for another shape, so rely on a number
  only once its change has exited with 0.
- If the header's page 0 is just one write ahead of page 1, the file can't show why. Page 0's sync may
  have failed, the change may have been killed, or the disk may have lost page 1's last write. The next
  change always writes page 0 first, which keeps the file readable. A power cut that garbles that write
  undoes the change that only page 0 had, even if you've seen its result. That can be a finished change
  only if the disk lost that one write.
- If one header page is out of date and the other is corrupt or unreadable, nothing shows that the first
  is old. You get the file as it was then, or it's refused as damaged.
- A pre-generation build still opens a file that this one has changed, so you can go back to it. But it
  trusts an out-of-date page 0, and can then lose versions.
- Until this build first changes a single-catalog or unversioned file, its numbers aren't safe to write
  down. An older build's `replace` changes what a number gives, and its `save` or `delete` shifts them.
- Generations wrap around, so a header page that's over a billion changes old may be taken for the newer.
- `delete`, `rename`, `forget` and setting the limit may fail on a full disk, since they need room for
  both copies of a new catalog. While any version is damaged, that room can't come from free pages. So
  on a full disk a damaged outline can't be deleted, however much of the file is free.
- A change waits for readers, and there's no queue, so reads that keep overlapping may hold it up for
  as long as they go on.
- A waiting change follows a file that's moved aside, so it doesn't reach a copy that's put in its place.
- A forged pointer, in a page whose checksum is made to match, can make a restored version share a page
  with its source. `check` passes that file, and damage to the shared page then costs both versions.
- A wait of about 10 s for the lock, or a failed sync, prints an extra message that's meant for
  programmers. You can ignore it, and go by the exit code.

## How it works
Pages 0 and 1 are two copies of a header, which points to two copies of the catalog, which points to
each version's chain. Every page has a checksum, and so does every chain as a whole. A change writes
its outline and both copies of a new catalog to free pages, syncs them, and then replaces the header
one copy at a time. `restore` writes a fresh copy of the points, so no two versions share a page.

Each header goes to page 0 and then to page 1, with the next generation number, so the two show which
was written last, and readers use the newer. A change begins by writing the damaged page if there is
one, and otherwise the one that was written last, where a failed sync may have left junk.

No free list is saved. Each change follows every chain, and takes the pages that none reaches, which
also recovers what a crash stranded. So a change reads the whole file: about 20 ms for 2,000 outlines
in 40 MB, and earlier versions add to that. An outline is held in memory whole, and one of 20 million
points takes about 2 s and 700 MB to save. The file keeps its size when versions are dropped.

## What's proved
Each proof is about one command. They take for granted that no other program writes the file while
it's locked, and that the disk keeps what's written. They're in src/store.stet unless a file is named.

For all of these rules, three things are only tested: that the command line, including `--version`,
reaches the engine as you typed it; that a valid change is accepted; and that the engine's answer
becomes the right text, warning and exit code.

Reading:
- A chain is accepted exactly when its pages are sound, their pointers lead to an end without looping
  or leaving the file, and what they hold has the recorded size and checksum. However it's damaged,
  fetching it reads no more pages than the file has. (src/chain.stet)
- A chain's page that was cut in the middle is read as if the rest were zeros. (src/page_file.stet)
- Unless a file operation fails, a sound file opens with the catalog that its header points to, and
  `fetch` finds the shape that the name and number lead to. A new file, which has no catalog yet, and
  a single-catalog or unversioned file are only tested.
- The header with the later generation is used, or the only one that can be read and passes its
  checksum. That a finished change has a later generation than any before it is only tested.
  (src/header.stet)
- A chain's page that the disk can't read is never taken for damage. (src/chain.stet)
- If the catalog's first copy is damaged, the second is used, even in a file that was cut short after
  its header.
- `fetch` prints points only once it has the whole shape, and then a line for each. (src/main.stet)
- `check` passes a file only if every version, current or earlier, can be fetched.
- A shape's width and height are exactly its greatest distances along X and Y. (src/outline.stet)
- A page and an outline each decode to what was encoded. (src/page.stet, src/outline.stet)

Versions:
- No shape is stored unless the input ended with a newline, or it's a copy of one of that name's
  versions. (src/main.stet) `restore` stores the shape of the version that it was asked for.
- After `save`, `replace` or `restore`, the name's current version is the new shape, with the next
  number. No other change uses a number.
- After `delete` the name has no current version, and after `forget` it has none of the earlier ones
  that were named. Neither `forget` nor setting the limit changes a current version.
- After `rename`, the new name has exactly the versions that the old one had, and the old name is gone.
  It goes ahead only if the old name has a current version and the new one has none, and it drops no
  sound version.
- Except for setting the limit, a change leaves the versions of every other name as they were.
- A number that's been used stays with its version, or else is gone. Only `rename` moves a version to
  another name, and a sound version keeps its shape.
- A sound version goes only if it's forgotten, or it's beyond the limit. No name has more earlier
  versions than the limit, and only `keep` changes the limit. (also src/catalog.stet)
- A change finds exactly the versions whose chains are damaged, and reports damage exactly when it
  keeps one of them.
- A damaged current version never becomes an earlier one, and pushes none out. That's proved once the
  catalog is told of the damage. That a change tells it is only tested. (src/catalog.stet)

Pages and writes:
- A change never puts data in a data page that a stored version reaches, even through a damaged chain,
  even past the end of the file, and even if that version is one that it drops.
- A change leaves two sound copies of the new catalog, with no page in common. It never overwrites the
  copy that it read, or the other one while the header still points to it.
- A change cuts off only what lies past the pages that the header counts, so it keeps what's left of a
  page that was cut in the middle. The new count covers every sound version and the catalog.
- While no version is damaged, every data page that no version or catalog reaches is free, however it
  was left behind, and the file grows only once they've all been used.
- A copy of the header is written only after all earlier writes have been synced, including the other
  copy. A change stops at the first write or sync that fails, and succeeds only when both copies hold
  the new header and are synced. (also src/header.stet)
- Each write of the header leaves the two copies marking that page as the one to write first, and a
  change begins with the page that they mark. That the mark reaches the next command through the file,
  and that a damaged page goes first, are only tested. (src/header.stet)
- No command changes an existing file in any other way. Each takes a lock before it loads the file,
  and a change takes an exclusive one. (src/main.stet)

## What's only tested
- A kill, a power cut or a failing disk at any file operation leaves the old outline or the new one.
  The order of writes that this rests on is proved, but no proof has a crash in it. It's tried with a
  catalog of several pages, with a damaged outline or copy of the catalog, with a file that was cut
  short, with a single-catalog file's first change, and with one fault after another. The header is tried with
  every two faults in a row, with either copy corrupt to begin with, and with longer series at random.
  A power cut there may leave junk in any page whose sync failed, in that run or an earlier one.
  `restore`, `forget`, setting the limit and changes that drop versions are tried on a sound file.
  `rename` leaves the history under just one of the two names, and is also tried on damaged and
  single-catalog files.
  The built program is also killed for real, in a file of 300 outlines.
- Damage to one page costs only the outline that's on it, and one change puts the file right. It's
  tried on every page, after changes that are drawn at random.
- Either header page can go back to anything that it has held, or be unreadable, and no change is undone.
  Faults are tried in the repair of an out-of-date page too.
- A cut that takes only a page's zeros changes no command's answer but `check`'s.
- `history`, `list --deleted`, refusals and warnings match a plain list of versions, after changes and
  damage that are drawn at random. That includes renames, and damage to a restored version or its
  source.
- A change makes a new file's name durable, even through a symbolic link.
- Two commands at once act as if one ran after the other.
- Points are parsed and printed exactly, and the command line reaches the right change. Whole commands
  are compared with a map, which also covers `list`, and that a valid change is accepted.
- A page's checksum catches a changed byte, and `check` reports flipped bits, cut files, a damaged
  copy of the catalog and the right counts.
- A change to a file with a looping chain comes to an end.
- If a damaged chain points past the end of the file, it stays refused when the file grows past that
  page.
- Single-catalog and unversioned files still read and keep their numbers, even through a rename, and
  a first change protects one that had a single catalog. Those builds can't read the new catalog.
  A pre-generation file keeps its versions.

## What's checked as it runs
Each page's checksum and each chain's are checked whenever a chain is read. They're 32 bits, and catch
accidents rather than tampering. A pointer that strays into another chain goes unnoticed if the result
has the same size and checksum.
