// An open file, seen as numbered pages. The first two hold the header, and the rest hold chains.
import io
import ./page { Page }

pub const first_chain_page: u32 = 2

// The size of a file with this many pages, which is also where the page with this number starts.
pub fn offset_of(number: u32) -> Size { Int(number) * page.size }

// Returns none if the page is corrupt or missing. One that lost only zeros to a cut is sound.
pub fn read_page(file: io.File, number: u32) -> Page? {
  claim never uses files except [files.read]
  claim every file_bytes: List<u8> {
    if succeeds and io.holds(file.name, file_bytes) { result == page_in(file_bytes, number) }
  }

  page.decode(number, try read_raw(file, number))
}

// Reads a page's pointer, whether or not the page is sound.
pub fn read_next(file: io.File, number: u32) -> u32 {
  claim never uses files except [files.read]
  claim every file_bytes: List<u8> {
    if succeeds and io.holds(file.name, file_bytes) { result == next_in(file_bytes, number) }
  }

  // It's quicker not to read the whole page.
  if number >= first_chain_page
      and file.read_exact(offset_of(number) + page.next_offset, 4) is some(pointer) {
    return pointer.load_le32(0)
  }

  raw = read_raw(file, number) else return page.end_of_chain
  raw.load_le32(page.next_offset)
}

// A chain's page that was cut in the middle is filled out with zeros, as the next change will do.
fn read_raw(file: io.File, number: u32) -> List<u8>? {
  claim every file_bytes: List<u8> {
    if succeeds and io.holds(file.name, file_bytes) { result == raw_in(file_bytes, number) }
  }

  start = offset_of(number)
  if file.read_exact(start, page.size) is some(raw) { return raw }

  left = file.size() - start
  if number < first_chain_page or not (0 < left < page.size) { return none }
  (try file.read_exact(start, left)) + List.filled(page.size - left, u8(0))
}

pub fn write_page(file: io.File, number: u32, content: Page) {
  claim never uses files except [io.File.write_at]

  // It writes just this page's bytes, and a file that keeps them has this page.
  claim before io.File.write_at(_, at, raw) {
    at == Int(number) * page.size and raw.size == page.size and every file_bytes: List<u8> {
      if appears_at(file_bytes, raw, at) { page_in(file_bytes, number) == content }
    }
  }

  claim if succeeds { io.File.write_at returned _ }

  file.write_at(offset_of(number), page.encode(number, content))
}

// Fills a page with zeros, which read as a corrupt page.
pub fn blank_page(file: io.File, number: u32) {
  claim never uses files except [io.File.write_at]
  claim before io.File.write_at(_, at, raw) {
    at == Int(number) * page.size and raw.size == page.size
  }

  file.write_at(offset_of(number), List.filled(page.size, u8(0)))
}

// Whether every page that's been written so far has since been synced.
pub spec fn is_all_synced() -> Bool {
  after io.File.write_at(_, _, _) returned _ { io.File.sync returned _ }
}

// Whether a file with these bytes has every chain's page that's been written so far.
pub spec fn has_written_pages(file_bytes: [u8]) -> Bool {
  every write_page(_, number, content) returned _ {
    number < first_chain_page or page_in(file_bytes, number) == content
  }
}

// Whether `new_bytes` has each sound page below `page_count` as it was, unless it's been written.
pub spec fn keeps_unwritten_pages(file_bytes: [u8], new_bytes: [u8], page_count: u32) -> Bool {
  every number: u32 {
    if number < page_count
        and page_in(file_bytes, number) is not none
        and write_page(number: number) never called {
      page_in(new_bytes, number) == page_in(file_bytes, number)
    }
  }
}

// The pointer that a page has in a file with these bytes, whether or not the page is sound.
pub spec fn next_in(file_bytes: [u8], number: u32) -> u32 {
  if raw_in(file_bytes, number) is some(raw) {
    raw.le32(page.next_offset) else page.end_of_chain
  } else {
    page.end_of_chain
  }
}

// The page with this number in a file with these bytes, if it's there and sound.
pub spec fn page_in(file_bytes: [u8], number: u32) -> Page? {
  opaque

  claim if result is some(found) { found.next == next_in(file_bytes, number) }

  page.decode(number, try raw_in(file_bytes, number))
}

// A page's bytes. A chain's page that was cut in the middle has zeros in place of what it lost.
spec fn raw_in(file_bytes: [u8], number: u32) -> List<u8>? {
  start = Int(number) * page.size
  if start + page.size <= file_bytes.size { return file_bytes[start..start + page.size] }
  if number < first_chain_page or start >= file_bytes.size { return none }
  file_bytes[start..] + List.filled(start + page.size - file_bytes.size, u8(0))
}
