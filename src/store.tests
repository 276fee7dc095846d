// These tests put one fault after another, which the tests of whole commands only sample.
import file_details
import system { FakeDisk }
import ./outline { Coordinate, Point }
import ./page_file { scratch_page }

with Fs, Disk, FileInfo, FileControl = FakeDisk.new()

// A shape that takes two pages, and differs for each seed.
fn shape(seed: Int) -> Outline {
  Outline {
    points: List.filled_by(500, i => Point {
      x: Coordinate.units((1000 + i) * 1_000_000),
      y: Coordinate.units((1000 + seed) * 1_000_000),
    }),
  }
}

// More than a replacement makes, so that each test also tries one that finishes.
const max_disk_changes = 20

fn set_up() {
  create("shop")
  _ = save("shop", "gable", shape(9))
  _ = save("shop", "arch", shape(0))
}

fn try_replace(seed: Int) -> Bool {
  _ = replace("shop", "arch", shape(seed)) catch io.Error { .. } { return false }
  true
}

// Stops a replacement partway, and leaves what it wrote in the system's cache. A write that stops
// it is as good as a kill, since the engine doesn't clean up.
fn interrupt_replace(seed: Int, after_changes: Int) -> Bool {
  Disk.failing_changes = [after_changes]
  is_done = try_replace(seed)
  Disk.failing_changes = []
  is_done
}

fn stored_arch() -> Outline {
  store = open("shop")
  expect store.fetch("gable") == shape(9)
  store.fetch("arch")
}

fn expect_two_faults_leave_an_outline() {
  is_first_done = interrupt_replace(1, each(0..=max_disk_changes))

  Disk.garbles_torn_writes = true
  Disk.power_loss_after = each(0..=max_disk_changes)
  is_second_done = try_replace(2)
  Disk.restart(each(0..4))

  oldest_allowed = if is_second_done { 2 } else if is_first_done { 1 } else { 0 }
  arch = stored_arch()
  expect [0, 1, 2].any(seed => seed >= oldest_allowed and arch == shape(seed))
}

test "an interrupted replacement and then a power cut in the next leave a whole outline" {
  set_time_limit(120s)
  set_up()
  expect_two_faults_leave_an_outline()
}

test "pages stranded by any number of crashes are recovered" {
  set_up()
  after_changes = each(0..=max_disk_changes)
  for seed in 1..=5 { _ = interrupt_replace(seed, after_changes) }
  expect open("shop").survey().space.count_in_use() == 8
  if page_file.read_page(io.open("shop"), 0) == page_file.read_page(io.open("shop"), 1) {
    expect open("shop").check() is :sound(Usage { pages_in_use: 8, .. })
  } else {
    expect open("shop").check() == :damaged([:header_copy(:out_of_date)])
  }

  // The file has only the room that it needs for a second version of arch and of the catalog.
  expect try_replace(6) and try_replace(7)
  Disk.restart(0)
  expect stored_arch() == shape(7)
  expect open("shop").check() == :sound(Usage { outlines: 2, pages_in_use: 8, free_pages: 4 })
}

test "a full disk keeps the old outline, which can still be deleted" {
  set_up()
  Disk.free_bytes = 0
  expect replace("shop", "arch", shape(1)) fails io.Error { reason: :full, .. }
  expect stored_arch() == shape(0)

  _ = delete("shop", "arch")
  expect open("shop").names() == ["gable"]
}

test "the tests' range of faults covers a whole replacement" {
  set_up()
  expect interrupt_replace(1, max_disk_changes)
}

test "a save lasts even if the run that created the file didn't sync its name" {
  io.make_folders("jobs")
  file = io.create_new("jobs/shop", replacing: none)
  file.add(header.new_file())
  file.sync()

  io.make_folders("links")
  file_details.make_symlink("../jobs/shop", "links/shop")
  file_details.make_symlink("links/shop", "shop")

  path: Path = each("jobs/shop", "links/shop", "shop")
  _ = save(path, "arch", shape(0))
  Disk.restart(0)
  expect open("jobs/shop").fetch("arch") == shape(0)
}

fn dot(seed: Int) -> Outline {
  Outline { points: [Point { x: Coordinate.units(seed), y: Coordinate.units(0) }] }
}

fn pages_in_shop() -> Int { io.open("shop").size() / page.size }

fn root_pages() -> List<u32> {
  store = open("shop")
  root = store.copies.current().root else return []
  chain.read(store.file, store.page_count, root).pages
}

fn job_name(job: Int) -> Text { "St Mary's, north aisle, window {job.zero_pad(3)}" }

test "hundreds of outlines keep their names, and their pages are used again" {
  set_time_limit(120s)
  create("shop")
  for job in 0..200 { _ = save("shop", job_name(job), dot(job)) }
  _ = replace("shop", job_name(0), dot(0))

  // There's room for the headers, the outlines, and a second version of one and of both catalogs.
  expect root_pages().size == 4
  expect pages_in_shop() == 2 + 200 + 1 + 2 * 2 * 4

  for job in 0..200 by 5 { _ = delete("shop", job_name(job)) }
  expect open("shop").check() == :sound(Usage { outlines: 160, pages_in_use: 168, free_pages: 51 })

  for job in 0..200 by 5 { _ = save("shop", job_name(job), dot(-job)) }
  Disk.restart(0)
  store = open("shop")
  expect store.check() == :sound(Usage { outlines: 200, pages_in_use: 210, free_pages: 9 })
  expect store.names() == List.filled_by(200, job => job_name(job))
  for job in 0..200 {
    expect store.fetch(job_name(job)) == dot(if job % 5 == 0 { -job } else { job })
  }
}

test "a catalog reads back wherever the end of a page splits an entry" {
  set_up()
  var page_counts = Set<Int>()
  for size in page.capacity - 140..page.capacity {
    name = "n".repeat(size)
    _ = save("shop", name, dot(size))
    page_counts.add(root_pages().size)
    expect open("shop").fetch(name) == dot(size)
    _ = delete("shop", name)
  }

  expect page_counts.keys() == [1, 2]
  expect stored_arch() == shape(0)
}

fn cut_shop_to(page_count: u32, extra_bytes: Size = 0) {
  file = io.open_to_write("shop")
  file.resize(offset_of(page_count) + extra_bytes)
  file.sync()
}

test "a change to a file that was cut short lasts, even if an earlier one's sync failed" {
  set_up()
  _ = replace("shop", "arch", shape(1))
  _ = replace("shop", "arch", shape(0))
  cut_shop_to(u32(each(10, 11)), extra_bytes: each(0, 100))
  expect open("shop").check() == :damaged([:cut_short])

  _ = interrupt_replace(1, each(0..=max_disk_changes))
  expect try_replace(2)
  Disk.restart(0)
  expect stored_arch() == shape(2)
  expect open("shop").check() is :sound(_)
}

test "a page that the file grew past is safe to reuse, even after a failed sync" {
  create("shop")
  _ = save("shop", "oval", dot(0))
  _ = save("shop", "lost", dot(1))
  _ = delete("shop", "oval")
  cut_shop_to(5)

  // These skip page 5, where lost was, and then leave it as the fourth free page.
  _ = save("shop", "gable", shape(9))
  _ = save("shop", "arch", shape(0))
  _ = delete("shop", "lost")

  _ = interrupt_replace(1, each(0..=max_disk_changes))
  expect try_replace(2)
  Disk.restart(0)
  expect stored_arch() == shape(2)
  expect open("shop").check() is :sound(_)
}

test "a sound chain that holds the wrong kind of thing is refused" {
  set_up()
  var store = open_to_change("shop")
  current = store.copies.current()
  store.catalog.retire("arch", Set())
  store.catalog.add("arch", current.root else panic("there's a catalog"))
  expect store.fetch("arch") fails Damaged.outline("arch", none, :wrong_contents)

  store.copies.publish(store.file, Header {
    ..current,
    root: store.catalog.current("gable")?.chain,
  })

  store.file.unlock()
  expect open("shop") fails Damaged.catalog(:wrong_contents)
}

// A change syncs the file's folder, and then the file, before it writes anything.
const syncs_before_first_write = 2

// Runs a replacement that's been set up to stop at a sync, and returns the pages that it wrote.
// Each caller checks those, so that a new order of writes can't move its fault unnoticed.
fn pages_written_until_fault(replacement: Outline) -> List<u32> {
  earlier_writes = Disk.write_at.calls.size
  expect replace("shop", "arch", replacement) fails io.Error { .. }
  writes = Disk.write_at.calls[earlier_writes..]
  expect writes.all(call => call.result == :done)
  writes.map(call => u32(call.args.at / page.size))
}

// Lets a replacement sync this many batches of writes, and fails the sync of the next.
fn pages_written_until_failed_sync(replacement: Outline, good_batches: Int) -> List<u32> {
  Disk.syncs_before_failure = syncs_before_first_write + good_batches
  pages = pages_written_until_fault(replacement)
  Disk.syncs_before_failure = none
  pages
}

test "a power cut after a failed repair of the header leaves the outlines readable" {
  set_up()
  scratch_page("shop", 0)

  // The repair is written, but its sync fails, so the copy only looks sound.
  expect pages_written_until_failed_sync(shape(1), good_batches: 0) == [0]

  // The power goes just after the retry's first write, which has to be of the same page.
  Disk.garbles_torn_writes = true
  Disk.power_loss_after = syncs_before_first_write + 1
  expect pages_written_until_fault(shape(2)) == [0]
  Disk.restart(each(0..4))
  expect stored_arch() == shape(0)
}

fn set_up_with_a_dot() {
  create("shop")
  _ = keep("shop", 5)
  _ = save("shop", "arch", dot(1))
}

// The pages that each sync saves when that dot is replaced. Three batches settle the header, one
// has the shape and both copies of the catalog, and two publish the new header.
const batches: List<List<u32>> = [[1], [0], [1], [2, 3, 7], [0], [1]]

test "the tests' batches of writes cover a whole replacement" {
  set_up_with_a_dot()
  Disk.syncs_before_failure = syncs_before_first_write + batches.size
  expect replace("shop", "arch", dot(2)) succeeds
}

test "a failed sync that leaves junk, and a fault at the retry's first write, leave an outline" {
  set_up_with_a_dot()
  good_batches = each(0..batches.size)
  written = pages_written_until_failed_sync(dot(2), good_batches)
  expect written == batches[..good_batches + 1].flatten()

  retried = pages_written_until_failed_sync(dot(2), good_batches: 0)
  expect retried is [0] | [1]

  Disk.restart(0)
  for number in [written[written.size - 1], retried[0]] { scratch_page("shop", number) }
  expect [dot(1), dot(2)].has(open("shop").fetch("arch"))
}

// Damages the catalog's root in page 8, or its spare in page 9, which is the last.
fn set_up_with_one_catalog() {
  set_up()
  match each(0..4) {
    0 => scratch_page("shop", 8)
    1 => scratch_page("shop", 9)
    2 => cut_shop_to(9)
    else => cut_shop_to(9, extra_bytes: 20)
  }
}

test "an interrupted repair of the catalog and then a power cut in the next lose nothing" {
  set_time_limit(120s)
  set_up_with_one_catalog()
  expect_two_faults_leave_an_outline()
}

test "check reports the catalog until a repair is stored, and then the repair lasts" {
  set_up_with_one_catalog()
  _ = interrupt_replace(1, each(0..=max_disk_changes))
  is_reported = open("shop").check() is :damaged(problems) and problems.has(:catalog_copy)
  expect stored_arch() == shape(if is_reported { 0 } else { 1 })

  expect try_replace(2)
  Disk.restart(0)
  expect open("shop").check() is :sound(Usage { pages_in_use: 8, .. })
}
