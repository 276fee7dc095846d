// The header says where the catalog is, so replacing it is what commits a change.
//
// It's kept twice, and each copy is synced before the other is touched, so a crash can spoil only
// one. Readers use the primary unless it's corrupt. Both hold the same header between changes, so
// falling back to the backup never undoes a change that was finished.
import bytes { Bytes }
import io
import ./chain { Chain }
import ./page { Page, end_of_chain }
import ./page_file { first_chain_page, is_all_synced, page_in, read_page, write_page }

const primary_page: u32 = 0
const backup_page: u32 = 1
const magic = "pane templates 1\n"

// Whatever lies past `page_count` pages was stranded by a change that didn't finish. A new file has
// no catalog.
pub data Header { page_count: u32, catalog: Chain? } where page_count >= first_chain_page

pub Header is Bytes { is_saved = true }

// What the two pages held. A copy is none if it's corrupt.
pub type Copies { primary: Header?, backup: Header? }
  where primary is not none or backup is not none

// Returns the contents of a file with no outlines.
pub fn new_file() -> List<u8> {
  content = to_page(Header { page_count: first_chain_page, catalog: none })
  page.encode(primary_page, content) + page.encode(backup_page, content)
}

// Returns none if neither copy is sound.
pub fn read(file: io.File) -> Copies? {
  claim never uses files except [files.read]
  claim every contents: List<u8> {
    every header: Header {
      if succeeds and io.holds(file.name, contents) and is_current(contents, header) {
        result is some(copies) and copies.current() == header
      }
    }
  }

  primary = read_copy(file, primary_page)
  backup = read_copy(file, backup_page)
  if primary is none and backup is none { return none }
  Copies { primary, backup }
}

pub fn Copies.current(self) -> Header { @primary else @backup else panic("one copy is sound") }

pub fn Copies.are_both_sound(self) -> Bool { @primary is not none and @backup is not none }

// Makes sure that both copies on the disk hold the current header. This has to come before any free
// page is written. An earlier run may have been killed or had a sync fail, and left an older header
// on the disk that we can't see. A power cut could bring it back, pointing at reused pages.
//
// If the file was cut short, `page_count` is what's left of it. Recording that now keeps the pages
// that an unfinished change adds outside the count, where the next change will cut them off.
pub fn Copies.settle(self, file: io.File, page_count: u32) {
  require page_count >= first_chain_page
  claim before write_page(_, number, _) { number < first_chain_page }

  // Whenever one copy is being written, the other is sound and on the disk.
  claim before write_page(_, _, _) { io.File.sync returned _ and is_all_synced() }
  claim before write_page(_, number, _) {
    if number == primary_page {
      @primary is none or was_written(backup_page, Header { ..@current(), page_count })
    } else {
      @primary is not none or was_written(primary_page, Header { ..@current(), page_count })
    }
  }

  claim every number: u32 {
    if write_page(number: number) called { number < first_chain_page }
  }

  claim if succeeds {
    is_published(Header { ..@current(), page_count }) and io.File.sync never failed
  }

  // The copy that readers rely on is flushed first and written last, so a cut can't lose what they
  // saw. It's written all the same, because no later sync saves a page whose own sync failed.
  file.sync()
  order = if @primary is none { [primary_page, backup_page] } else { [backup_page, primary_page] }
  for number in order {
    write_copy(file, number, Header { ..@current(), page_count })
  }
}

// Commits a change. The copies must have been settled, and all that the header reaches synced.
pub fn publish(file: io.File, header: Header) {
  claim before write_page(_, number, _) { number < first_chain_page and is_all_synced() }
  claim if succeeds { is_published(header) and io.File.sync never failed }

  write_copy(file, primary_page, header)
  write_copy(file, backup_page, header)
}

// Whether this is the header in force in a file with these contents.
pub spec fn is_current(contents: [u8], header: Header) -> Bool {
  (page_in(contents, primary_page) else page_in(contents, backup_page)) is some(content)
    and spells(content, header)
}

// Whether this header has been written to both copies, and synced.
pub spec fn is_published(header: Header) -> Bool {
  was_written(primary_page, header) and was_written(backup_page, header) and is_all_synced()
}

spec fn was_written(number: u32, header: Header) -> Bool {
  any write_page(_, written, content) returned _ { written == number and spells(content, header) }
}

spec fn spells(content: Page, header: Header) -> Bool {
  content.payload.starts_with(magic) and bytes.spells(content.payload[magic.size..], header)
}

fn to_page(header: Header) -> Page {
  Page { next: end_of_chain, payload: concat([magic, bytes.encode(header)]) }
}

fn read_copy(file: io.File, number: u32) -> Header? {
  found = try read_page(file, number)
  bytes.try_decode<Header>(try found.payload.strip_prefix(magic))
}

fn write_copy(file: io.File, number: u32, header: Header) {
  write_page(file, number, to_page(header))
  file.sync()
}
