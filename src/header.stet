// The header says where the catalog is, so replacing it is what commits a change.
//
// It's kept twice, and each copy is synced before the other is touched, so a crash can spoil only
// one. Readers use the primary unless it's corrupt. Both hold the same header between changes, so
// falling back to the backup never undoes a change that was finished.
import bytes { Bytes }
import io
import ./chain { Chain }
import ./page { Page }
import ./page_file { first_chain_page, is_all_synced, page_in, read_page, write_page }

const primary_page: u32 = 0
const backup_page: u32 = 1
const magic = "pane templates 1\n"

// Whatever lies past `page_count` pages was stranded by a change that didn't finish. A new file has
// no catalog.
pub data Header { page_count: u32, catalog: Chain?, spare: Spare = :absent }
  where page_count >= first_chain_page

// The catalog's second copy. It's absent from a new file, and from one that an older build wrote.
// It's lost if either copy was found damaged, and then `catalog` is the one that's left.
pub type Spare = absent | lost | stored(Chain)

pub Header is Bytes { is_saved = true }

// `repairs` counts the times that the primary was found corrupt. It's stored in the page's pointer,
// which a header has no other use for.
type HeaderCopy { header: Header, repairs: u32 }

// What the two pages held. A copy is none if it's corrupt.
pub type Copies { primary: HeaderCopy?, backup: HeaderCopy? }
  where primary is not none or backup is not none

// Returns the contents of a file with no outlines.
pub fn new_file() -> List<u8> {
  content = to_page(Header { page_count: first_chain_page, catalog: none }, repairs: 0)
  page.encode(primary_page, content) + page.encode(backup_page, content)
}

// Returns none if neither copy is sound.
pub fn read(file: io.File) -> Copies? {
  claim never uses files except [files.read]
  claim every contents: List<u8> {
    every header: Header {
      if succeeds and io.holds(file.name, contents) and is_current(contents, header) {
        result is some(copies) and copies.current() == header
      }
    }
  }

  primary = read_copy(file, primary_page)
  backup = read_copy(file, backup_page)
  if primary is none and backup is none { return none }
  Copies { primary, backup }
}

pub fn Copies.current(self) -> Header { @in_force().header }

fn Copies.in_force(self) -> HeaderCopy { @primary else @backup else panic("one copy is sound") }

pub fn Copies.are_both_sound(self) -> Bool { @primary is not none and @backup is not none }

// A repair whose sync failed reads back as sound, though the disk still has the corrupt page. So a
// repair isn't trusted until the backup, which is written once it's synced, has the same count.
fn Copies.needs_repair(self) -> Bool {
  @backup is some(backup) and @primary?.repairs != backup.repairs
}

// The count to write in both copies.
fn Copies.repairs(self) -> u32 { @primary?.repairs else (@in_force().repairs +% 1) }

// Makes sure that both copies on the disk hold the current header. This has to come before any free
// page is written. An earlier run may have been killed or had a sync fail, and left an older header
// on the disk that we can't see. A power cut could bring it back, pointing at reused pages.
//
// `header` is the current one, less anything that damage has taken from it.
pub fn Copies.settle(self, file: io.File, header: Header) {
  claim before write_page(_, number, _) { number < first_chain_page }

  // A copy is written only if the other has just been, or is sound and isn't an unfinished repair.
  claim before write_page(_, _, _) { io.File.sync returned _ and is_all_synced() }
  claim before write_page(_, number, _) {
    if number == primary_page {
      was_written(backup_page, header)
        or (@backup is some(backup) and @primary?.repairs != backup.repairs)
    } else {
      was_written(primary_page, header)
        or (@primary is some(primary) and (@backup is none or @backup?.repairs == primary.repairs))
    }
  }

  claim every number: u32 {
    if write_page(number: number) called { number < first_chain_page }
  }

  claim if succeeds { is_published(header) and io.File.sync never failed }

  // The copy that can be relied on is flushed first and written last, so a cut can't lose what
  // readers saw. It's written all the same, because no later sync saves a page whose sync failed.
  file.sync()
  order = if @needs_repair() { [primary_page, backup_page] } else { [backup_page, primary_page] }
  for number in order { write_copy(file, number, header, @repairs()) }
}

// Commits a change. The copies must have been settled, and all that the header reaches synced.
pub fn Copies.publish(self, file: io.File, header: Header) {
  claim before write_page(_, number, _) { number < first_chain_page and is_all_synced() }
  claim if succeeds { is_published(header) and io.File.sync never failed }

  write_copy(file, primary_page, header, @repairs())
  write_copy(file, backup_page, header, @repairs())
}

// Whether this is the header in force in a file with these contents.
pub spec fn is_current(contents: [u8], header: Header) -> Bool {
  (page_in(contents, primary_page) else page_in(contents, backup_page)) is some(content)
    and spells(content, header)
}

// Whether this header has been written to both copies, and synced.
pub spec fn is_published(header: Header) -> Bool {
  was_written(primary_page, header) and was_written(backup_page, header) and is_all_synced()
}

spec fn was_written(number: u32, header: Header) -> Bool {
  any write_page(_, written, content) returned _ { written == number and spells(content, header) }
}

spec fn spells(content: Page, header: Header) -> Bool {
  content.payload.starts_with(magic) and bytes.spells(content.payload[magic.size..], header)
}

fn to_page(header: Header, repairs: u32) -> Page {
  Page { next: repairs, payload: concat([magic, bytes.encode(header)]) }
}

fn read_copy(file: io.File, number: u32) -> HeaderCopy? {
  found = try read_page(file, number)
  header = try bytes.try_decode<Header>(try found.payload.strip_prefix(magic))
  HeaderCopy { header, repairs: found.next }
}

fn write_copy(file: io.File, number: u32, header: Header, repairs: u32) {
  write_page(file, number, to_page(header, repairs))
  file.sync()
}
