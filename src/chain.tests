import system { FakeDisk }

with Fs, Disk, FileInfo, FileControl = FakeDisk.new()

const page_count: u32 = 8

fn pattern(size: Size) -> List<u8> { List.filled_by(size, i => u8(i % 251)) }

// A file of 8 pages, with a chain of 3 that's out of order.
fn sample() -> (io.File, Chain) {
  file = io.open_to_write("pages")
  written = write(file, [5, 2, 7], pattern(10_000))
  (file, written)
}

// Changes a page's pointer and keeps its checksum right.
fn redirect(file: io.File, number: u32, next: u32) {
  found = read_page(file, number) else panic("the page was sound")
  write_page(file, number, Page { ..found, next })
}

test "a payload reads back, at the edges of a page" {
  (size, count) = each((0, 1), (1, 1), (4084, 1), (4085, 2), (8168, 2), (8169, 3))
  pages: List<u32> = [6, 3, 4].first_items(count).map(number => u32(number))
  file = io.open_to_write("pages")
  written = write(file, pages, pattern(size))
  expect read(file, page_count, written) == Contents { pages, payload: pattern(size) }
}

test "a chain that loops is refused" {
  (file, written) = sample()
  target = u32(each(5, 2, 7))
  redirect(file, 7, target)
  expect read(file, page_count, written) fails Damage.loops(number) and number == target
}

test "a chain that points past the end or at the header is refused" {
  (file, written) = sample()
  target = u32(each(1, 8, 0xffff_ffff))
  redirect(file, 2, target)
  expect read(file, page_count, written) fails Damage.outside(number) and number == target
  expect read(file, page_count, Chain { ..written, first: 0 }) fails Damage.outside(0)
}

test "a chain that ends early, skips a page or strays into another is refused" {
  (file, written) = sample()
  _ = write(file, [3, 4], List.filled(10_000 - page.capacity, u8(1)))
  redirect(file, 5, u32(each(0, 7, 3)))
  expect read(file, page_count, written) fails Damage.wrong_contents
}

test "a chain with a corrupt page is refused" {
  (file, written) = sample()
  file.write_at(2 * page.size + 100, "scratch")
  expect read(file, page_count, written) fails Damage.corrupt_page(2)
}
