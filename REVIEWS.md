# Reviews

## 2027-01-06, at 8eadca3
One bug was found, which takes a rare fault of the disk. None was found in `rename` itself.

### Bug: an out-of-date page 0 undoes a finished change, or locks away every outline
This puts one page back as it was, as a disk would if it lost a write that it had reported as synced.
The fault was made by hand. No kill produced it.

    panes create shop
    panes keep shop 5
    echo '1 1' | panes save shop arch
    head -c 4096 shop > page0
    echo '2 2' | panes replace shop arch     # version 2, exit 0
    dd if=page0 of=shop conv=notrunc
    panes fetch shop arch
    panes check shop

**The right answer** is `2 2`, with `check` exiting with 3 and the next change repairing the file.
README.md promises that for one damaged header page, and so do rules 8 to 10 in NOTES.md. Every other
page is intact, and with junk in page 0 instead, `fetch` does print `2 2`. The proofs assume that the
disk keeps what's written, but those promises about damage don't.

**What it did:**
- `fetch` printed `1 1` and `check` printed `ok`, both with exit code 0 and no warning. After a
  `replace` with `3 3`, `fetch --version 2` printed `3 3`, so a finished version's number gave
  another shape.
- With one more change before the `dd`, such as saving a second name, `fetch`, `check` and `replace`
  all exited with 3: "the catalog is damaged". Both copies of the latest catalog were whole.

The same fault in any other page cost at most one version, and never gave a wrong shape.

### For the owner to decide
Each of these was seen. The documents allow for the first five, and the last two are small.

1. **A killed change can be seen, and later be undone.** `replace` was killed between the header's two
   copies. `fetch --version 2` gave the new points, and `check` said `ok`. After one flipped bit in
   page 0, `fetch` gave the old points with no warning, and the next `replace` used number 2 again. The
   rules cover only finished changes, but by then the number may be on a cutting sheet.
2. **A version that lost only padding can be dropped without a word.** After `create`, `keep 5`, a
   `save` of `1 1` and `keep 5` again, cut the file to 20,479 bytes. `replace` or `delete` then drops
   version 1 for good, though `keep` would have mended it. `rename` mends it and says to run `check`,
   which says `ok`, where the ticket has a damaged version stay damaged.
3. **`rename` refuses a deleted name that still has a sound version.** The ticket doesn't list that
   refusal. It loses nothing, and is the open question in NOTES.md.
4. **An old file's numbers aren't safe to write down until this build has changed it.** After an older
   build's `replace`, `fetch --version 1` gave the new shape. After its `save` of a name that sorts
   first, that outline was number 2. NOTES.md mentions only the second.
5. **A restored version and its source can come to share a page.** With the source's first pointer led
   into the copy, and that page's checksum made to match, `check` said `ok`. Damage to the shared page
   then cost both versions. An accident is very unlikely to do this.
6. **A change that waits about 10 s for the lock isn't silent.** It succeeds, but first prints the
   library's "waiting for the lock on FILE: end the run that has it…", with advice about WASI.
7. **`forget FILE NAME --version 1 --version 2` drops only version 2,** and exits with 0.

Two limits that the owner has settled also lose data, as README.md says. Input cut between lines
replaces a good outline. And the catalog's copies are often the last two pages, so cutting 4,097 bytes
from a small file put every outline out of reach, though adding back one zero byte made it readable.

### What else was tried, with nothing found
- About 127,000 random steps through the built program, against a separate model. They mixed every
  change with flipped bits, blank and misplaced pages, loops, stray pointers and cuts, and with a
  catalog of several pages. Their one failure was the bug above.
- 3,000 renames with a kill at a random moment, of which 1,122 died. The history was always whole,
  under just one name.
- 40 renames of one outline at once, and 8,000 saves by 8 writers. A rename then took 21 ms.
- An outline of 20 million points, saved, restored, renamed, fetched and given a loop. No command took
  4 s.
- Files written by four earlier builds. The three without versions refuse a renamed file and leave it
  alone, even with any one page blanked.
- Odd names and numbers, the extreme coordinates, wrong arguments, and closed or full streams.
- Symbolic and hard links, piping the program into itself, a file that can't grow, and a file replaced
  while a change waited for it. The last two exit with 4.

Power cuts and pages that the disk can't read weren't tried.
