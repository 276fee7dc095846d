import system { FakeDisk }
import ./page_file { scratch_page }

with Fs, Disk, FileInfo, FileControl = FakeDisk.new()

// The tests tell headers apart by their page counts, which rise with each change.
fn numbered(page_count: u32) -> Header { Header { page_count, root: none } }

fn open() -> io.File { io.open_to_write("pages", create: false) }

fn create() { io.save_new("pages", new_file()) }

fn copies() -> Copies { read(open()) else panic("a copy is sound") }

fn both(header: Header, generation: u32) -> Copies {
  Copies { primary: HeaderCopy { header, generation }, backup: HeaderCopy { header, generation } }
}

fn scratch(number: u32) { scratch_page("pages", number) }

fn change_to(header: Header) {
  file = open()
  var found = copies()
  found.settle(file, found.current())
  found.publish(file, header)
}

fn try_change_to(header: Header) -> Bool {
  change_to(header) catch io.Error { .. } { return false }
  true
}

// The writes and syncs in a change, so a fault that comes after this many lets it finish.
const max_disk_changes = 11

test "both copies hold what was published" {
  create()
  expect copies() == both(numbered(2), generation: 0)

  header = Header { page_count: 9, root: Chain { first: 8, size: 70, checksum: 1 } }
  change_to(header)
  expect copies() == both(header, generation: 2)
}

test "one corrupt copy loses nothing, and settling repairs it" {
  create()
  change_to(numbered(9))
  scratch(each(primary_page, backup_page))
  expect copies().current() == numbered(9)

  copies().settle(open(), numbered(9))
  expect copies() == both(numbered(9), generation: 3)
}

test "a file with no sound copy has no header" {
  create()
  scratch(primary_page)
  scratch(backup_page)
  expect read(open()) is none
}

test "two power cuts that garble what they tear leave a header that was published" {
  create()
  Disk.garbles_torn_writes = true
  for next in [numbered(3), numbered(4)] {
    previous = copies()
    Disk.power_loss_after = each(0..=max_disk_changes)
    is_done = try_change_to(next)
    Disk.restart(each(0..4))

    // A header that reached only the primary was never finished, and may give way to the backup's.
    current = copies().current()
    expect current == next
      or (not is_done and (current == previous.current() or current == previous.backup?.header))
  }
}

test "a header that a failed sync lost is written again by settling" {
  create()

  // The sync that fails is the primary's, or else the backup's, which has used up a generation.
  (good_syncs, generation) = each((0, 1), (1, 2))
  Disk.syncs_before_failure = good_syncs
  expect copies().publish(open(), numbered(3)) fails io.Error { .. }
  Disk.syncs_before_failure = none

  copies().settle(open(), numbered(3))
  Disk.restart(0)
  expect copies() == both(numbered(3), u32(generation))
}

type DiskChanges = Int where 0 <= it <= max_disk_changes
type Fault = failing_disk(DiskChanges) | power_cut(DiskChanges, Loss)

// What a power cut does to writes that no sync has saved. The fake disk leaves a page whose sync
// failed as it was, where a real one may leave junk.
type Loss = drawn(seed: u8) | junk
type Faults = List<Fault> where it.size <= 12

// Keeps `unsaved` up to date with the pages whose last write no sync has saved.
fn change_with_fault(header: Header, fault: Fault, edit unsaved: Set<u32>) -> Bool {
  match fault {
    :failing_disk(after_changes) => Disk.failing_changes = [after_changes]
    :power_cut(after_changes, _) => Disk.power_loss_after = after_changes
  }

  earlier_writes = Disk.write_at.calls.size
  is_done = try_change_to(header)
  Disk.failing_changes = []

  // Each write is synced before the next, so only the last can be left unsaved.
  written = Disk.write_at.calls[earlier_writes..].map(call => u32(call.args.at / page.size))
  unsaved.retain(number => not written.has(number))
  if not is_done and written.last() is some(number) { unsaved.add(number) }

  if fault is :power_cut(_, loss) {
    Disk.restart(if loss is :drawn(seed) { seed } else { 0 })
    if loss is :junk {
      for number in unsaved { scratch(number) }
    }

    unsaved = Set()
  }

  is_done
}

// The header must stay readable, and be no older than the last change that finished.
fn expect_changes_survive(faults: [Fault], take last_done: u32) {
  Disk.garbles_torn_writes = true
  var page_count = copies().current().page_count, unsaved = Set<u32>()
  for fault in faults {
    page_count += 1
    if change_with_fault(numbered(page_count), fault, edit unsaved) { last_done = page_count }
    expect read(open()) is some(found) and last_done <= found.current().page_count <= page_count
  }
}

// Starts with either copy corrupt, or neither.
fn expect_header_survives(faults: [Fault]) {
  create()
  if each(none, some(primary_page), some(backup_page)) is some(number) { scratch(number) }
  expect_changes_survive(faults, last_done: first_chain_page)
}

fn each_fault() -> Fault {
  changes = each(0..=max_disk_changes)
  if each(true, false) { return :failing_disk(changes) }
  :power_cut(changes, each(Loss.drawn(1), Loss.drawn(2), Loss.junk))
}

test "no two faults in a row lose the header" {
  expect_header_survives([each_fault(), each_fault()])
}

test "no longer series of faults loses the header" (faults: Faults) {
  expect_header_survives(faults)
}

test "the tests' range of faults covers a whole change" {
  create()
  Disk.failing_changes = [max_disk_changes]
  expect try_change_to(numbered(3))

  Disk.failing_changes = []
  Disk.power_loss_after = max_disk_changes
  expect try_change_to(numbered(4))
}

// All that's been written to the page since the file was made, except what it holds now.
fn earlier_bytes(number: u32) -> List<List<u8>> {
  at = page_file.offset_of(number)
  writes = Disk.write_at.calls
    .filter(call => call.args.at == at and call.args.data.size == page.size)
    .map(call => call.args.data)
  ([copy new_file()[at..at + page.size]] + writes).filter(raw => raw != writes.last())
}

fn put_back(number: u32, raw: [u8]) {
  file = open()
  file.write_at(page_file.offset_of(number), raw)
  file.sync()
}

test "a copy that goes back to anything it held is damaged, and undoes nothing" (faults: Faults) {
  create()
  expect_changes_survive(faults, last_done: first_chain_page)

  // The header may be one that the file has had before.
  latest = numbered(u32(each(2, 99)))
  change_to(latest)
  number = each(primary_page, backup_page)
  for raw in earlier_bytes(number) {
    put_back(number, raw)
    expect copies().current() == latest and copies().flaw() == :out_of_date
  }

  change_to(numbered(100))
  expect copies().current() == numbered(100) and copies().flaw() is none
}

// Makes three changes, and puts either copy back. Returns the header that has to survive.
fn outdate_a_copy() -> u32 {
  create()
  for page_count in 3..=5 { change_to(numbered(u32(page_count))) }
  number = each(primary_page, backup_page)
  earlier = earlier_bytes(number)
  raw = earlier[each(0..earlier.size)]
  put_back(number, raw)

  // A backup that lost only its last write looks like a failed sync of the primary.
  if number == backup_page and raw == earlier.last() { 4 } else { 5 }
}

test "no fault in the repair of an out-of-date copy undoes a change" {
  expect_changes_survive([each_fault()], last_done: outdate_a_copy())
}

test "no series of faults after an out-of-date copy undoes a change" (faults: Faults) {
  expect_changes_survive(faults, last_done: outdate_a_copy())
}

test "the newer copy is still found when the generation wraps around" {
  create()
  earlier =
    to_page(HeaderCopy { header: numbered(2), generation: u32(each(0xffff_fffe, 0xffff_ffff)) })
  for number in [primary_page, backup_page] { write_page(open(), number, earlier) }
  change_to(numbered(3))

  number = each(primary_page, backup_page)
  write_page(open(), number, earlier)
  expect copies().current() == numbered(3) and copies().doubtful_page() == number
}

test "if a pre-generation build stopped between the copies, the primary is used, and goes first" {
  create()
  write_page(open(), primary_page, to_page(HeaderCopy { header: numbered(3), generation: 0 }))
  expect copies().current() == numbered(3) and copies().doubtful_page() == primary_page
}

test "an unreadable copy is written before the one that's left" {
  create()
  (file, number) = (open(), each(primary_page, backup_page))
  Disk.failing_calls = [Int(number)]
  expect read(file) is some(found)
    and found.flaw() == :unreadable
    and found.doubtful_page() == number
}
