# Reviews

## 2027-01-06, at 8eadca3
One bug was found, which takes a rare fault of the disk. None was found in `rename` itself.

### Bug: an out-of-date page 0 undoes a finished change, or locks away every outline
This puts one page back as it was, as a disk would if it lost a write that it had reported as synced.
The fault was made by hand. No kill produced it.

    panes create shop
    panes keep shop 5
    echo '1 1' | panes save shop arch
    head -c 4096 shop > page0
    echo '2 2' | panes replace shop arch     # version 2, exit 0
    dd if=page0 of=shop conv=notrunc
    panes fetch shop arch
    panes check shop

**The right answer** is `2 2`, with `check` exiting with 3 and the next change repairing the file.
README.md promises that for one damaged header page, and so do rules 8 to 10 in NOTES.md. Every other
page is intact, and with junk in page 0 instead, `fetch` does print `2 2`. The proofs assume that the
disk keeps what's written, but those promises about damage don't.

**What it did:**
- `fetch` printed `1 1` and `check` printed `ok`, both with exit code 0 and no warning. After a
  `replace` with `3 3`, `fetch --version 2` printed `3 3`, so a finished version's number gave
  another shape.
- With one more change before the `dd`, such as saving a second name, `fetch`, `check` and `replace`
  all exited with 3: "the catalog is damaged". Both copies of the latest catalog were whole.

The same fault in any other page cost at most one version, and never gave a wrong shape.

### For the owner to decide
Each of these was seen. The documents allow for the first five, and the last two are small.

1. **A killed change can be seen, and later be undone.** `replace` was killed between the header's two
   copies. `fetch --version 2` gave the new points, and `check` said `ok`. After one flipped bit in
   page 0, `fetch` gave the old points with no warning, and the next `replace` used number 2 again. The
   rules cover only finished changes, but by then the number may be on a cutting sheet.
2. **A version that lost only padding can be dropped without a word.** After `create`, `keep 5`, a
   `save` of `1 1` and `keep 5` again, cut the file to 20,479 bytes. `replace` or `delete` then drops
   version 1 for good, though `keep` would have mended it. `rename` mends it and says to run `check`,
   which says `ok`, where the ticket has a damaged version stay damaged.
3. **`rename` refuses a deleted name that still has a sound version.** The ticket doesn't list that
   refusal. It loses nothing, and is the open question in NOTES.md.
4. **An old file's numbers aren't safe to write down until this build has changed it.** After an older
   build's `replace`, `fetch --version 1` gave the new shape. After its `save` of a name that sorts
   first, that outline was number 2. NOTES.md mentions only the second.
5. **A restored version and its source can come to share a page.** With the source's first pointer led
   into the copy, and that page's checksum made to match, `check` said `ok`. Damage to the shared page
   then cost both versions. An accident is very unlikely to do this.
6. **A change that waits about 10 s for the lock isn't silent.** It succeeds, but first prints the
   library's "waiting for the lock on FILE: end the run that has it…", with advice about WASI.
7. **`forget FILE NAME --version 1 --version 2` drops only version 2,** and exits with 0.

Two limits that the owner has settled also lose data, as README.md says. Input cut between lines
replaces a good outline. And the catalog's copies are often the last two pages, so cutting 4,097 bytes
from a small file put every outline out of reach, though adding back one zero byte made it readable.

### What else was tried, with nothing found
- About 127,000 random steps through the built program, against a separate model. They mixed every
  change with flipped bits, blank and misplaced pages, loops, stray pointers and cuts, and with a
  catalog of several pages. Their one failure was the bug above.
- 3,000 renames with a kill at a random moment, of which 1,122 died. The history was always whole,
  under just one name.
- 40 renames of one outline at once, and 8,000 saves by 8 writers. A rename then took 21 ms.
- An outline of 20 million points, saved, restored, renamed, fetched and given a loop. No command took
  4 s.
- Files written by four earlier builds. The three without versions refuse a renamed file and leave it
  alone, even with any one page blanked.
- Odd names and numbers, the extreme coordinates, wrong arguments, and closed or full streams.
- Symbolic and hard links, piping the program into itself, a file that can't grow, and a file replaced
  while a change waited for it. The last two exit with 4.

Power cuts and pages that the disk can't read weren't tried.

## 2027-01-06, second review, at aae3ccb
The code is the same, so this looked where the first review didn't: power cuts, failing system calls,
unreadable pages and very many names. One bug was found, which takes two rare faults in a row.

Kills and failed calls were put into the built program with `strace`. What a power cut or a failed sync
left on the disk was simulated from the traced writes, so no real disk lost power.

### Bug: a failed sync of page 0, and a power cut in the next change, lock away every outline
Each fault has to leave junk in the page that was being written. After the first, page 0 still reads
back whole from memory. The `dd` stands for what the disk holds once the power is back.

    panes create shop
    echo '1 1' | panes save shop arch
    # The sync after the write of page 0 fails, and this exits with 4.
    echo '2 2' | strace -e inject=fsync:error=EIO:when=6 panes replace shop arch
    panes check shop     # ok
    # The retry has written only page 1, and is syncing it when the power goes.
    echo '2 2' | strace -e inject=fsync:signal=KILL:when=3 panes replace shop arch
    dd if=/dev/urandom of=shop bs=4096 count=2 conv=notrunc
    panes fetch shop arch

**The right answer** is `1 1` or `2 2`, by rule 2 in NOTES.md. README.md promises the old outline or the
new one after a power cut or a failing disk, and says that the header is tried with every two faults in
a row. A like loss, which took three faults, was treated as a bug in 2493694.

**What it did:** `fetch`, `list`, `check` and `keep` all exited with 3: "this isn't a template file, or
its header is beyond repair". The points and both catalogs were whole. It's the same with `when=4` in
place of `when=6`, or with a second failed sync in place of the power cut. Random faults found it 3 times
in 22,000 changes, and never when a failed sync left only old or new sectors.

### For the owner to decide
Each of these was seen. The documents allow for the first four, and the last is small.

1. **After exit code 4, looking doesn't tell you whether the change was stored.** With its sixth sync
   failing, `save shop gable` exited with 4. Then `list` showed `gable`, and saving it again was refused:
   "there's already an outline named gable". Once the unsynced page 0 was lost, as at a restart, `gable`
   was gone. A `replace` likewise passed `check` and was then undone, and its number went to another
   shape. A kill at that sync and a later power cut do the same. This is the first review's point 1, but
   it needs no damaged page.
2. **One unreadable header page locks away every outline, though its copy is whole.** Exit code 4 for
   such a page is settled. But a disk can leave a sector unreadable when it loses power in a write, and
   every change writes both header pages twice, so one power cut could do this. Also, at any unreadable
   page `check` says only "the system reported an error". It names no page or outline, and leaves out
   the damage that it had already found.
3. **On a full disk, a damaged outline can't be deleted, however much of the file is free.** With 1,226
   free pages, one damaged outline and a file that couldn't grow, deleting that outline exited with 4.
   And a `save` that runs out of room keeps all that it took until the next change: a 53 KB file stayed
   at its size limit of 2 MB.
4. **A waiting change follows a file that's moved aside.** While `replace` waited for the lock, the file
   was moved to `shop.old` and copied back to `shop`. It exited with 0, and the new points were only in
   `shop.old`.
5. **A failed sync prints advice for a programmer** before the error: "A file failed to close as it was
   dropped… To handle that, call Disk.close."

### What else was tried, with nothing found
- About 73,000 random changes of every kind against a separate model, on new files and those of two
  earlier builds. They met about 25,000 power cuts that lost, tore or garbled unsynced writes, 15,000
  failed syncs, 14,000 kills at a system call, and 14,000 flipped bits or cuts. The simulated disk saves
  the file's size at each good sync. Without that, `check` sometimes said "cut short" after a finished
  change.
- Kills and failures during `create`. The file was whole or missing, and a retry left no stray file.
- Failed and interrupted reads and writes, a disk without locks or syncs, signals while the input is
  read, and a stalled `fetch` whose outline was replaced four times.
- 40,000 odd spellings of numbers against exact fractions, through `fetch` and `history`. Also UTF-16,
  decimal commas, stray carriage returns, and a template file as input.
- Empty and odd values for `--version` and `keep`, names that look like options, and odd paths.
- Files made by hand with 200,000 names, and with 2,000 names of 101 versions, and then with 10,000
  damaged pages. The slowest command took about 1 s.
- Three builds without versions, on an old file whose first change was killed between the header's
  copies. Each refused it.
