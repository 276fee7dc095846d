import system { FakeDisk }

with Fs, Disk, FileInfo, FileControl = FakeDisk.new()

fn numbered(page_count: u32) -> Header { Header { page_count, catalog: none } }

fn open() -> io.File { io.open_to_write("pages", create: false) }

fn create() { io.save_new("pages", new_file()) }

fn copies() -> Copies { read(open()) else panic("a copy is sound") }

fn both(header: Header) -> Copies { Copies { primary: header, backup: header } }

fn scratch(number: u32) { open().write_at(page_file.offset_of(number) + 20, "scratch") }

fn change_to(header: Header) {
  file = open()
  copies().settle(file, copies().current().page_count)
  publish(file, header)
}

test "both copies hold what was published" {
  create()
  expect copies() == both(numbered(2))

  header = Header { page_count: 9, catalog: Chain { first: 8, size: 70, checksum: 1 } }
  change_to(header)
  expect copies() == both(header)
}

test "one corrupt copy loses nothing, and settling repairs it" {
  create()
  change_to(numbered(9))
  scratch(each(primary_page, backup_page))
  expect copies().current() == numbered(9)

  copies().settle(open(), 9)
  expect copies() == both(numbered(9))
}

test "a file with no sound copy has no header" {
  create()
  scratch(primary_page)
  scratch(backup_page)
  expect read(open()) is none
}

test "two power cuts that garble what they tear leave a header that was published" {
  create()
  Disk.garbles_torn_writes = true
  for next in [numbered(3), numbered(4)] {
    previous = copies().current()
    Disk.power_loss_after = each(0..11)
    is_done = {
      change_to(next)
      true
    } catch _ {
      false
    }

    Disk.restart(each(0..4))
    expect copies().current() == next or (not is_done and copies().current() == previous)
  }
}

test "a header that a failed sync lost is written again by settling" {
  create()
  Disk.syncs_before_failure = each(0, 1)
  expect publish(open(), numbered(3)) fails io.Error { .. }
  Disk.syncs_before_failure = none

  copies().settle(open(), 3)
  Disk.restart(0)
  expect copies() == both(numbered(3))
}

// Each fault comes after this many of a change's writes and syncs. The last lets it finish.
const max_disk_changes = 9

fn try_change_to(header: Header) -> Bool {
  change_to(header) catch io.Error { .. } { return false }
  true
}

fn change_with_any_fault(header: Header) -> Bool {
  after_changes = each(0..=max_disk_changes)
  power_cut_seed = each(none, some(1), some(2))
  if power_cut_seed is some(seed) {
    Disk.power_loss_after = after_changes
    is_done = try_change_to(header)
    Disk.restart(seed)
    return is_done
  }

  Disk.failing_changes = [after_changes]
  is_done = try_change_to(header)
  Disk.failing_changes = []
  is_done
}

test "no three faults in a row lose the header, even if a copy was corrupt to begin with" {
  set_time_limit(120s)
  create()
  if each(none, some(primary_page), some(backup_page)) is some(number) {
    scratch(number)
    open().sync()
  }

  Disk.garbles_torn_writes = true
  var last_done: u32 = 2
  for version in u32(3)..=5 {
    if change_with_any_fault(numbered(version)) { last_done = version }
    expect read(open()) is some(found) and last_done <= found.current().page_count <= version
  }
}

test "the tests' range of faults covers a whole change" {
  create()
  Disk.failing_changes = [max_disk_changes]
  expect try_change_to(numbered(3))
}
