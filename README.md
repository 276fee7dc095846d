# panes

`panes` is a command that keeps a glass shop's cutting templates in one file. Each template is a named
outline, which is a list of points of any length. If the program is killed or the power fails while you
change an outline, you still have either the old one or the whole new one.

## Saving and fetching outlines
Build the command with `stet build -o tmp/panes`, and put the folder tmp on your PATH. The examples on
this page follow on from each other, so run them in order, starting in an empty folder.

    panes create shop.panes
    printf '0 0\n600 0\n300 450.25\n' | panes save shop.panes gable
    printf '0 0\n620 0\n310 465.5\n' | panes replace shop.panes gable
    panes fetch shop.panes gable   # prints the three new points
    panes list shop.panes          # gable
    panes check shop.panes         # ok: 1 outline, 5 pages in use, 3 free
    panes delete shop.panes gable

An outline has one point on each line, as two numbers with up to six decimal places. `save` needs a
new name, and `replace` an existing one. A damaged outline can be replaced or deleted.

The input must end with a newline, or it's refused, since it may have been cut off. There's no end
mark or count, so input that's cut exactly between lines can't be noticed.

`panes --help` lists the commands, and each of them ends with one of these exit codes.

| Exit code | Meaning |
|-|-|
| 0 | The command is done. |
| 1 | The points can't be read or lack a final newline, the name is taken or unknown, or the version is unknown or can't be forgotten. |
| 2 | The command line is wrong, as when an option other than `--help` is given twice. |
| 3 | The file is damaged. |
| 4 | A file operation failed. A change may or may not have been stored, but never in part. |

## Versions
Each `save`, `replace` or `restore` makes a version, with the next number from one count for the whole
file. A file keeps no earlier versions until you set its limit, so do that before you need them. The
limit says how many earlier versions each name keeps, and can be from 0 to 100.

The file above has used the numbers 1 and 2, so these shapes become versions 3 and 4.

    panes keep shop.panes 5
    panes keep shop.panes   # 5
    printf '0 0\n600 0\n300 450.25\n' | panes save shop.panes gable
    printf '0 0\n620 0\n310 465.5\n' | panes replace shop.panes gable
    panes history shop.panes gable
    # 4 current points=3 width=620 height=465.5
    # 3 earlier points=3 width=600 height=450.25

You can fetch an earlier version, restore its points as a new version, or forget it.

    panes fetch shop.panes gable --version 3     # prints the points that you saved first
    panes restore shop.panes gable --version 3   # stores them as version 5
    panes forget shop.panes gable --version 4
    panes delete shop.panes gable
    panes list shop.panes --deleted              # gable

`list --deleted` prints the deleted names that still have versions. Without `--version`, `forget` drops
all of a name's earlier versions.

Replacing, restoring over or deleting an outline makes its current version an earlier one, and drops
the name's oldest beyond the limit. Lowering the limit drops them for every name at once. Saving a
deleted name again carries on its history.

## Renaming
When a quote becomes a job, you can give its outline the job's name.

    printf '0 0\n620 0\n620 300\n0 465.5\n' | panes save shop.panes quote-14
    panes rename shop.panes quote-14 porch
    panes history shop.panes porch   # 6 current points=4 width=620 height=465.5

The outline takes its earlier versions with it, even damaged ones, and they all keep their numbers. The
old name is unknown afterward, so saving it again starts a new history.

The old name has to be one that `list` shows, and the new one mustn't be. A deleted name is refused too
while it has a sound version, since that would be lost. If it has only damaged versions, the rename drops
them. So to take the deleted name `gable`, forget its versions first.

    panes forget shop.panes gable
    panes rename shop.panes porch gable

## Damage
The file is made of 4 KiB pages, and each version is a chain of pages that each point to the next. A
catalog lists the versions, and a header says where the catalog is. The file has two copies of both.

After a finished change, damage to one page costs at most the version whose points are on it. If the
page was the header's or the catalog's, the other commands still work, `check` exits with 3, and the
next change repairs it. If neither copy of the catalog is whole, the file is refused and left alone.

A header page is damaged if it's corrupt, unreadable or out of date, as when the disk loses a write. A
change that stops between the two pages leaves one out of date too, so `check` may exit with 3 after a
kill. If neither page can be used, the file is left alone, and the exit code is 4 if one was unreadable.

If the file is cut short, a page of a version or the catalog that lost only zeros from its end is still
sound. `check` reports the cut until the next change. A file that's cut inside its two header pages is
refused, even if it has no outlines yet.

`check` and `history` report each damaged version, and exit with 3. A damaged current version is
dropped when it's replaced, deleted or restored over, and an earlier one can be forgotten.

Nobody can tell which pages a damaged version had past the break. So no space is reused, and the file
grows, until every damaged version has been dropped. A change that finds one and doesn't drop it says
so in a line on standard error, and still exits with 0.

## Older files
This build opens files in three older formats, and its first change to one brings it up to date. An
older build goes by the name of the format that it writes. A generation is a number that shows which of
the header's two copies is the newer.

| Format | Copies of the catalog | Versions | Generations in the header |
|-|-|-|-|
| single-catalog | 1 | no | no |
| unversioned | 2 | no | no |
| pre-generation | 2 | yes | no |
| current | 2 | yes | yes |

A single-catalog or unversioned file opens with a limit of 0, and its outlines numbered from 1 in `list`
order. `check` doesn't count a single catalog as damage. The first change records those numbers, and
leaves two copies of the catalog. Single-catalog and unversioned builds refuse the file after that. They
call it damaged, but leave it alone.

None of the three older builds numbers the headers that it writes, or looks for the newer one. So an
out-of-date header page can still undo a change if one of them made it, or is the next to change the
file. And if its first sync of page 0 failed, nothing shows it, so a power cut in the next change can
lose the header.

## Limits
- A point is two exact decimals of up to six places, in whatever unit the shop uses. A number with
  more is refused, not rounded. Whether the points make a shape that can be cut isn't checked.
- Outside the header, a page that the disk can't read is a failed operation, with exit code 4, and not
  damage. In a version, it stops every change, even dropping that version. In either copy of the
  catalog, it stops every command. `check` then says only that the system reported an error, and names
  no page.
- A change that was killed or exited with 4 can be seen, and still be undone by a later power cut or
  by damage to page 0. Its version number can then be used again for another shape, so rely on a number
  only once its change has exited with 0.
- If the header's page 0 is just one write ahead of page 1, the file can't show why. Page 0's sync may
  have failed, the change may have been killed, or the disk may have lost page 1's last write. The next
  change always writes page 0 first, which keeps the file readable. A power cut that garbles that write
  undoes the change that only page 0 had, even if you've seen its result. That can be a finished change
  only if the disk lost that one write.
- If one header page is out of date and the other is corrupt or unreadable, nothing shows that the first
  is old. You get the file as it was then, or it's refused as damaged.
- A pre-generation build still opens a file that this one has changed, so you can go back to it. But it
  trusts an out-of-date page 0, and can then lose versions.
- Until this build first changes a single-catalog or unversioned file, its numbers aren't safe to write
  down. An older build's `replace` changes what a number gives, and its `save` or `delete` shifts them.
- Generations wrap around, so a header page that's over a billion changes old may be taken for the newer.
- `delete`, `rename`, `forget` and setting the limit may fail on a full disk, since they need room for
  both copies of a new catalog. While any version is damaged, that room can't come from free pages. So
  on a full disk a damaged outline can't be deleted, however much of the file is free.
- A change waits for readers, and there's no queue, so reads that keep overlapping may hold it up for
  as long as they go on.
- A waiting change follows a file that's moved aside, so it doesn't reach a copy that's put in its place.
- A forged pointer, in a page whose checksum is made to match, can make a restored version share a page
  with its source. `check` passes that file, and damage to the shared page then costs both versions.
- A wait of about 10 s for the lock, or a failed sync, prints an extra message that's meant for
  programmers. You can ignore it, and go by the exit code.

## How it works
Pages 0 and 1 are the two copies of the header. It points to the two copies of the catalog, which are
called the root and the spare, and the catalog points to each version's chain. A change writes its
outline and both copies of a new catalog to free pages, syncs them, and then replaces the header one
copy at a time. `restore` writes a fresh copy of the points, so no two versions share a page.

Every page has a checksum, and so does every chain as a whole. They're checked whenever a chain is read.
They're 32 bits, and catch accidents rather than tampering. A pointer that strays into another chain
goes unnoticed if the result has the same size and checksum.

Each header goes to page 0 and then to page 1, with the next generation number, so the two show which
was written last, and readers use the newer. A change begins by writing the damaged page if there is
one, and otherwise the one that was written last, where a failed sync may have left junk.

No free list is saved. Each change follows every chain, and takes the pages that none reaches, which
also recovers what a crash stranded. So a change reads the whole file: about 20 ms for 2,000 outlines
in 40 MB, and earlier versions add to that. An outline is held in memory whole, and one of 20 million
points takes about 2 s and 700 MB to save. The file keeps its size when versions are dropped.

The command is in src/main.stet, and the engine starts in src/store.stet. The steps of a change are in
src/store/commit.stet, and the rules for versions in src/versions.stet. The tests of whole commands are
in src/tests, with a file for each subject.

## What's proved, and what's only tested
`stet prove` checks the proofs, which hold for every input, and `stet test --scripts` runs the tests.

Each proof is about one command. They take for granted that no other program writes the file while it's
locked, and that the disk keeps what's written. For all of the rules below, three things are only
tested: that the command line, including `--version`, reaches the engine as you typed it; that a valid
change is accepted; and that the engine's answer becomes the right text, warning and exit code.

### You get back the shape that you saved
These are proved:
- No shape is stored unless the input ended with a newline, or it's a copy of one of that name's
  versions.
- After `save`, `replace` or `restore`, the name's current version is the new shape, with the next
  number. `restore` stores the shape of the version that it was asked for.
- A page and an outline each decode to what was encoded.
- Unless a file operation fails, a sound file opens with the catalog that its header points to, and
  `fetch` finds the shape that the name and number lead to. `fetch` prints points only once it has the
  whole shape, and then a line for each.
- A shape's width and height are exactly its greatest distances along X and Y.

These are only tested:
- Points are parsed and printed exactly.
- A new file opens, though it has no catalog yet, and so does a single-catalog or unversioned file.
- Any series of saves, replacements and deletions gives the same answers as a plain map from names to
  outlines. That covers `list` too.

### A version keeps its number, and stays until you let it go
These are proved:
- A number that's been used stays with its version, or else is gone, and a sound version keeps its
  shape. Only `save`, `replace` and `restore` use a number, and only `rename` moves a version to another
  name.
- A sound version goes only if it's forgotten, or it's beyond the limit. No name has more earlier
  versions than the limit, and only `keep` changes the limit.
- Except for setting the limit, a change leaves the versions of every other name as they were.
- After `delete` the name has no current version, and after `forget` it has none of the earlier ones
  that were named. Neither `forget` nor setting the limit changes a current version.
- After `rename`, the new name has exactly the versions that the old one had, and the old name is gone.
  It goes ahead only if the old name has a current version and the new one has none, and it drops no
  sound version.

These are only tested:
- `history`, `list --deleted`, refusals and warnings match a plain list of versions, after changes and
  damage that are drawn at random. That includes renames, and damage to a restored version or its source.
- Files in the three older formats keep their outlines, numbers and versions. A single-catalog or
  unversioned file keeps its numbers through a rename, and its build can't read the new catalog.

### A crash leaves all of a change or none of it
No proof has a crash in it. What's proved is the order of writes that this rests on:
- A change never puts an outline or a catalog in a page that a stored version reaches, even through a
  damaged chain, even past the end of the file, and even if that version is one that it drops.
- A change leaves two sound copies of the new catalog, with no page in common. It never overwrites the
  copy that it read, or the other one while the header still points to it.
- A copy of the header is written only after all earlier writes have been synced, including the other
  copy. A change stops at the first write or sync that fails, and succeeds only when both copies hold
  the new header and are synced.
- Each write of the header leaves the two copies marking that page as the one to write first, and a
  change begins with the page that they mark.
- No command changes an existing file in any other way.

These are only tested:
- A kill, a power cut or a failing disk at any file operation leaves the old state or the new one. Every
  kind of change is tried on a sound file, and `rename` leaves the history under just one name.
- Replacing, deleting and renaming are also tried with a catalog of several pages, a damaged outline, a
  damaged copy of the catalog, a file that was cut short and a single-catalog file. Replacing is tried
  with an out-of-date header page, and with one fault after another.
- The header survives every two faults in a row, even with one copy corrupt to begin with, and longer
  series at random. A power cut there may leave junk in any page whose sync failed, in that run or an
  earlier one.
- The header's mark reaches the next command through the file, and a damaged page is written first.
- A change makes a new file's name durable, even through a symbolic link.
- The built program survives being killed for real, in a file of 300 outlines.

### Damage is noticed, and costs as little as it can
These are proved:
- A chain is accepted exactly when its pages are sound, their pointers lead to an end without looping or
  leaving the file, and what they hold has the recorded size and checksum. However it's damaged,
  fetching it reads no more pages than the file has. A page of it that the disk can't read is never
  taken for damage.
- `check` passes a file only if every version, current or earlier, can be fetched.
- A change finds exactly the versions whose chains are damaged, and reports damage exactly when it keeps
  one of them.
- Once the catalog is told that a current version is damaged, that version never becomes an earlier one,
  and pushes none out.
- If the catalog's root is damaged, its spare is used, even in a file that was cut short after its header.
- The header with the later generation is used, or the only one that can be read and passes its checksum.
- A chain's page that was cut in the middle is read as if the rest were zeros. A change keeps what's left
  of that page, since it cuts off only what lies past the pages that the header counts. The new count
  covers every sound version and the catalog.

These are only tested:
- Damage to one page costs only the outline that's on it, and one change puts the file right. It's tried
  on every page, after changes that are drawn at random, and after a single-catalog file's first change.
- A page's checksum catches a changed byte, and `check` reports flipped bits, cut files and a damaged
  copy of the catalog.
- A change tells the catalog of a damaged current version, and comes to an end even if a chain loops.
- A finished change has a later generation than any before it. So either header page can go back to
  anything that it has held, or be unreadable, and no change is undone.
- A cut that takes only a page's zeros changes no command's answer but `check`'s.
- If a damaged chain points past the end of the file, it stays refused when the file grows past that page.

### Space is used again
It's proved that while no version is damaged, every page that isn't the header's and that no version or
catalog reaches is free, however it was left behind. The file grows only once those have all been used.
The counts of pages that `check` prints are only tested.

### Two commands can run at once
It's proved that each command takes a lock before it loads the file, and that a change takes an exclusive
one. That two commands then act as if one ran after the other is only tested.
