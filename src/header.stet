// The header says where the catalog is, so replacing it is what commits a change.
//
// It's kept twice, and each copy is synced before the other is touched, so a crash can spoil only
// one. Readers use the newer of those that are sound. Both hold the same header between changes, so
// falling back to either never undoes a change that was finished.
//
// A page whose sync failed reads back whole, though the disk may have junk there. So the copies
// always show which was written last, and a change writes that one again before it risks the other.
import bytes { Bytes }
import io
import ./chain { Chain }
import ./page { Page }
import ./page_file { first_chain_page, is_all_synced, page_in, read_page, write_page }

const primary_page: u32 = 0
const backup_page: u32 = 1
const magic = "pane templates 1\n"

// Whatever lies past `page_count` pages was stranded by a change that didn't finish. The catalog's
// first copy is its root, which a new file doesn't have.
pub data Header { page_count: u32, root: Chain?, spare: Spare = :absent }
  where page_count >= first_chain_page

// The catalog's second copy. It's absent from a new file, and from a single-catalog one.
// It's lost if either copy was found damaged, and then the one that's left becomes the root.
pub type Spare = absent | lost | stored(Chain)

pub Header is Bytes {
  is_saved = true
  root as "catalog"
}

// Each header is written to the primary and then to the backup, with the next generation. That's
// stored in the page's pointer, which a header has no other use for, and wraps around. The three
// older formats have 0 or a count of repairs there.
type HeaderCopy { header: Header, generation: u32 }

// What the two pages held. A copy is none if it's corrupt, or the disk failed to read it.
pub type Copies { primary: HeaderCopy?, backup: HeaderCopy?, has_read_failed: Bool = false }
  where primary is not none or backup is not none

// What's wrong with one of the copies.
pub table Flaw | description: LogLine {
  corrupt      | "corrupt"
  unreadable   | "unreadable"
  out_of_date  | "out of date"
}

// Returns the bytes of a file with no outlines.
pub fn new_file() -> List<u8> {
  header = Header { page_count: first_chain_page, root: none }
  content = to_page(HeaderCopy { header, generation: 0 })
  page.encode(primary_page, content) + page.encode(backup_page, content)
}

// Returns none if both copies are corrupt. A read that fails matters only if there's no sound copy.
pub fn read(file: io.File) -> Copies? {
  claim never uses files except [files.read]
  claim every file_bytes: List<u8> {
    every header: Header {
      if io.holds(file.name, file_bytes) and is_current(file_bytes, header) {
        succeeds and result is some(copies) and copies.current() == header
      }
    }
  }

  claim if succeeds and result is none { read_page never failed }

  var failure: io.Error? = none
  primary = read_copy(file, primary_page) catch e {
    failure = e
    none
  }

  backup = read_copy(file, backup_page) catch e {
    failure = e
    none
  }

  if primary is none and backup is none {
    if failure is some(e) { fail e }
    return none
  }

  Copies { primary, backup, has_read_failed: failure is not none }
}

pub fn Copies.current(self) -> Header { @in_force().header }

fn Copies.in_force(self) -> HeaderCopy {
  if @primary is some(primary) and @backup is some(backup) and primary.lead_over(backup) < 0 {
    return backup
  }

  @primary else @backup else panic("one copy is sound")
}

// How many generations newer this copy is than the other, which is negative if it's older.
fn HeaderCopy.lead_over(self, other: HeaderCopy) -> i32 {
  i32.wrap(@generation -% other.generation)
}

// A change that stopped between the two copies leaves one out of date too.
pub fn Copies.flaw(self) -> Flaw? {
  if @primary is none or @backup is none {
    return if @has_read_failed { :unreadable } else { :corrupt }
  }

  if @primary != @backup { return :out_of_date }
  none
}

// The copy that's damaged, or else the one that was written last, which may not be on the disk.
// A backup that lost only its last write can't be told from one that's still waiting for it.
fn Copies.doubtful_page(self) -> u32 {
  primary = @primary else return primary_page
  backup = @backup else return backup_page
  if primary == backup or primary.lead_over(backup) > 1 { backup_page } else { primary_page }
}

// Makes sure that both copies on the disk hold the current header. This has to come before any free
// page is written. An earlier run may have been killed or had a sync fail, and left an older header
// on the disk that we can't see. A power cut could bring it back, pointing at reused pages.
//
// `header` is the current one, less anything that damage has taken from it.
pub fn Copies.settle(edit self, file: io.File, header: Header) {
  claim before write_page(_, number, _) { number < first_chain_page }

  // A copy is written only if it's the doubtful one, or the other has just been written and synced.
  claim before write_page(_, _, _) { io.File.sync returned _ and is_all_synced() }
  claim before write_page(_, number, _) {
    if write_page never called {
      number == (old self).doubtful_page()
    } else {
      last write_page(_, previous, _) returned _ and previous != number
    }
  }

  claim if succeeds {
    is_published(header) and io.File.sync never failed and @primary == @backup
  }

  // This saves what a killed run wrote, but no later sync saves a page whose own sync failed.
  file.sync()
  if @doubtful_page() == backup_page { @write(file, backup_page, @in_force()) }
  @write_both(file, header)
}

// Commits a change. The copies must have been settled, and all that the header reaches synced.
pub fn Copies.publish(edit self, file: io.File, header: Header) {
  claim before write_page(_, number, _) { number < first_chain_page and is_all_synced() }
  claim if succeeds {
    is_published(header) and io.File.sync never failed and @primary == @backup
  }

  @write_both(file, header)
}

fn Copies.write_both(edit self, file: io.File, header: Header) {
  backup = @backup else panic("a damaged backup is repaired first")
  next = HeaderCopy { header, generation: backup.generation +% 1 }
  @write(file, primary_page, next)
  @write(file, backup_page, next)
}

fn Copies.write(edit self, file: io.File, number: u32, written: HeaderCopy) {
  // If this write or its sync fails, and the page reads back, the next change starts with it.
  proved require @with_copy(number, written).doubtful_page() == number

  write_page(file, number, to_page(written))
  file.sync()
  self = @with_copy(number, written)
}

fn Copies.with_copy(self, number: u32, written: HeaderCopy) -> Copies {
  if number == primary_page {
    Copies { ..self, primary: written }
  } else {
    Copies { ..self, backup: written }
  }
}

// Whether this is the header in force in a file with these bytes, going by the copies that could
// be read.
pub spec fn is_current(file_bytes: [u8], header: Header) -> Bool {
  newer_of(readable(file_bytes, primary_page), readable(file_bytes, backup_page)) is some(content)
    and spells(content, header)
}

spec fn readable(file_bytes: [u8], number: u32) -> Page? {
  if read_page(number: number) failed { none } else { page_in(file_bytes, number) }
}

spec fn newer_of(primary: Page?, backup: Page?) -> Page? {
  first = primary else return backup
  second = backup else return primary
  if 1 <= (Int(second.next) - Int(first.next)).floor_mod(1 << 32) <= 1 << 31 {
    backup
  } else {
    primary
  }
}

// Whether this header has been written to both copies, and synced.
pub spec fn is_published(header: Header) -> Bool {
  was_written(primary_page, header) and was_written(backup_page, header) and is_all_synced()
}

spec fn was_written(number: u32, header: Header) -> Bool {
  any write_page(_, written, content) returned _ { written == number and spells(content, header) }
}

spec fn spells(content: Page, header: Header) -> Bool {
  content.payload.starts_with(magic) and bytes.spells(content.payload[magic.size..], header)
}

fn to_page(written: HeaderCopy) -> Page {
  Page { next: written.generation, payload: concat([magic, bytes.encode(written.header)]) }
}

fn read_copy(file: io.File, number: u32) -> HeaderCopy? {
  found = try read_page(file, number)
  header = try bytes.try_decode<Header>(try found.payload.strip_prefix(magic))
  HeaderCopy { header, generation: found.next }
}
