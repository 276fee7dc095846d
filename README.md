# panes

Keeps a glass shop's cutting templates in one crash-safe file of 4 KiB pages. Each template is a
named outline, and a long one spills into a chain of overflow pages.

Build it with `stet build -o tmp/panes`, and put that on your PATH. Then:

    panes create shop.panes
    printf '0 0\n600 0\n300 450.25\n' | panes save shop.panes gable
    printf '0 0\n620 0\n310 465.5\n' | panes replace shop.panes gable
    panes fetch shop.panes gable
    panes list shop.panes
    panes check shop.panes     # ok: 1 outline, 4 pages in use, 2 free
    panes delete shop.panes gable

An outline has one point on each line, as two numbers with up to six decimal places. `save` needs a
new name, and `replace` an existing one. A damaged outline can be replaced or deleted.

| Exit code | Meaning |
|-|-|
| 0 | Done |
| 1 | The points can't be read, or the name is taken or unknown |
| 2 | The command line is wrong |
| 3 | The file is damaged |
| 4 | A file operation failed. A change may or may not have been stored, but never in part |

## How it works
Pages 0 and 1 are two copies of a header, which points to the catalog, which points to each
outline's chain. Every page has a checksum, and so does every chain as a whole. A change writes its
outline and a new catalog to free pages, syncs them, and then replaces the header one copy at a time.

No free list is saved. Each change follows every chain, and takes the pages that none reaches, which
also recovers what a crash stranded. So a change reads the whole file: about 20 ms for 2,000 outlines
in 40 MB. An outline is held in memory whole, and one of 20 million points takes about 2 s and
700 MB to save. The file keeps its size when outlines are deleted.

## What's proved
These take for granted that no other program writes the file while it's locked.
- A chain is accepted only if its pointers lead to an end without looping or leaving the file, and
  what it holds has the recorded size and checksum. However it's damaged, following it reads no
  more pages than the file has. (src/chain.stet)
- A change never writes to a data page that a stored outline or the catalog reaches, even through a
  damaged chain, and even if that outline is the one being replaced. It syncs its new pages before
  it replaces the header. (src/store.stet)
- The allocator hands out only pages that aren't marked as in use, each once, and makes the file grow
  only when none is left. (src/space.stet)
- A page and an outline each decode to what was encoded. (src/page.stet, src/outline.stet)

## What's only tested
- Sound chains are accepted, and the commands give back what was saved. They're compared with a map.
- A kill, a power cut or a failing disk at any file operation leaves the old outline or the new one.
  So does an interrupted replacement followed by a power cut. The built program is also killed for real.
- Freed and stranded pages are found to be free.
- The header and the catalog are read correctly, and `check` finds flipped bits and cut files.
- Two commands at once act as if one ran after the other.

Checksums are 32 bits, and catch accidents rather than tampering.
