// A chain stores bytes of any length in pages that each point to the next.
import bytes { Bytes }
import crc
import io
import ./page { Page, end_of_chain }
import ./page_file {
  first_chain_page, has_written_pages, next_in, page_in, read_next, read_page, write_page,
}

// Where a chain starts, and what it should hold. The size and the checksum expose a chain of sound
// pages that isn't the one that was written, as when a pointer strays into another chain.
pub data Chain { first: u32, size: Size, checksum: u32 }

pub Chain is Bytes { is_saved = true }

pub data Contents { pages: List<u32>, payload: List<u8> }

pub type Damage = outside(u32) | loops(u32) | corrupt_page(u32) | wrong_contents

pub Damage is Shown {
  fn text(self) -> LogLine {
    match self {
      :outside(number) => "its chain points to page {number}, outside the file's data pages"
      :loops(number) => "its chain loops back to page {number}"
      :corrupt_page(number) => "page {number} is corrupt"
      :wrong_contents => "its chain doesn't hold what was saved"
    }
  }
}

// Even an empty payload has a page, so that every chain has a first one.
pub fn pages_needed(payload_size: Size) -> Size { max(payload_size.ceil_div(page.capacity), 1) }

// Writes the payload to these pages, in this order. It doesn't sync them.
pub fn write(file: io.File, pages: [u32], payload: [u8]) -> Chain {
  require pages.size == pages_needed(payload.size)
  claim before write_page(_, number, _) { pages.has(number) }
  claim if succeeds {
    every number: u32 { (write_page(number: number) called) == pages.has(number) }
  }

  // A file that keeps those pages has the chain that's returned, with this payload.
  claim every file_bytes: List<u8> {
    every page_count: u32 {
      if succeeds and has_written_pages(file_bytes) and are_distinct_data_pages(pages, page_count) {
        is_stored(file_bytes, page_count, result, Contents { pages, payload })
      }
    }
  }

  for index, number in pages {
    invariant every done: u32 {
      (write_page(number: done) called) == pages[..index].has(done)
    }

    invariant every file_bytes: List<u8> {
      if has_written_pages(file_bytes) and every each in pages { each >= first_chain_page } {
        is_linked(file_bytes, pages[..index], pages.get(index) else end_of_chain)
          and are_sound(file_bytes, pages[..index])
          and payload_in(file_bytes, pages[..index])
            == payload[..min(index * page.capacity, payload.size)]
      }
    }

    start = index * page.capacity
    part = copy payload[start..min(start + page.capacity, payload.size)]
    write_page(file, number, Page { next: pages.get(index + 1) else end_of_chain, payload: part })
  }

  Chain { first: pages[0], size: payload.size, checksum: crc.crc32c(0, payload) }
}

// Reads a whole chain from a file of `page_count` pages, or fails with what's wrong with it.
pub fn read(file: io.File, page_count: u32, chain: Chain) -> Contents {
  claim never uses files except [files.read]

  // No damage keeps it going for longer than it takes to read the file once.
  claim read_page.calls.size <= page_count

  // A page that the disk can't read is never taken for damage.
  claim fails io.Error or read_page never failed

  // It returns just what the chain's pages hold, and never calls a sound chain damaged.
  claim every file_bytes: List<u8> {
    if succeeds and io.holds(file.name, file_bytes) {
      is_stored(file_bytes, page_count, chain, result)
    }
  }

  claim every file_bytes: List<u8> {
    every contents: Contents {
      if io.holds(file.name, file_bytes) and is_stored(file_bytes, page_count, chain, contents) {
        fails io.Error or (succeeds and result == contents)
      }
    }
  }

  // `is_stored` says this too, but only of a file that stays as it is. The survey needs it without
  // that condition, to prove that it marks no page out of range.
  claim if succeeds {
    every number in result.pages { first_chain_page <= number < page_count }
  }

  var pages = List<u32>(), payload = List<u8>()
  var is_visited = Set<u32>(), number = chain.first
  loop {
    invariant read_page.calls.size == pages.size and is_visited.keys() == pages
    invariant every visited in pages { first_chain_page <= visited < page_count }
    invariant if pages.is_empty() { number == chain.first } else { pages[0] == chain.first }
    invariant every file_bytes: List<u8> {
      if io.holds(file.name, file_bytes) { is_linked(file_bytes, pages, number) }
    }

    invariant every file_bytes: List<u8> {
      if io.holds(file.name, file_bytes) {
        are_sound(file_bytes, pages) and payload == payload_in(file_bytes, pages)
      }
    }

    invariant every file_bytes: List<u8> {
      every contents: Contents {
        if io.holds(file.name, file_bytes) and is_stored(file_bytes, page_count, chain, contents) {
          pages.is_prefix_of(contents.pages) and contents.pages.get(pages.size) == number
        }
      }
    }

    if not (first_chain_page <= number < page_count) { fail Damage.outside(number) }
    if not is_visited.add(number) { fail Damage.loops(number) }
    proof pigeonhole_in_range(is_visited.keys(), visited => Int(visited), 0, page_count)
    found = read_page(file, number) else fail Damage.corrupt_page(number)
    pages.push(number)
    payload.extend(found.payload)
    if found.next == end_of_chain { break }
    number = found.next
  }

  if payload.size != chain.size or crc.crc32c(0, payload) != chain.checksum {
    fail Damage.wrong_contents
  }

  Contents { pages, payload }
}

// Returns every page that these chains' pointers lead to, however they're damaged.
pub fn pages_reached(file: io.File, chains: [Chain]) -> Set<u32> {
  claim never uses files except [files.read]
  claim every file_bytes: List<u8> {
    if succeeds and io.holds(file.name, file_bytes) {
      every chain in chains {
        every number: u32 {
          if reaches(file_bytes, chain.first, number) { result.has(number) }
        }
      }
    }
  }

  var reached = Set<u32>()
  for index, chain in chains {
    invariant every file_bytes: List<u8> {
      if io.holds(file.name, file_bytes) { is_closed(file_bytes, reached, end_of_chain) }
    }

    var number = chain.first
    while number != end_of_chain and not reached.has(number) {
      invariant every done in 0..index { is_covered(reached, chains[done].first) }
      invariant number == chain.first or reached.has(chain.first)
      invariant every file_bytes: List<u8> {
        if io.holds(file.name, file_bytes) { is_closed(file_bytes, reached, number) }
      }

      reached.add(number)
      number = read_next(file, number)
    }
  }

  reached
}

spec fn is_covered(pages: Set<u32>, number: u32) -> Bool {
  number == end_of_chain or pages.has(number)
}

// Whether no pointer leads out of these pages, except to `pending`.
spec fn is_closed(file_bytes: [u8], pages: Set<u32>, pending: u32) -> Bool {
  every number: u32 {
    if pages.has(number) {
      next_in(file_bytes, number) == pending or is_covered(pages, next_in(file_bytes, number))
    }
  }
}

proof fn stays_in_closed_pages(file_bytes: [u8], pages: Set<u32>, first: u32, number: u32) {
  about is_closed(file_bytes, pages, end_of_chain), reaches(file_bytes, first, number)

  require is_closed(file_bytes, pages, end_of_chain) and is_covered(pages, first)

  claim if reaches(file_bytes, first, number) { pages.has(number) }

  prove every steps: Int { is_covered(pages, page_after(file_bytes, first, steps)) }
}

// Whether the chain is sound in a file with these bytes, and has these pages and this payload.
pub spec fn is_stored(file_bytes: [u8], page_count: u32, chain: Chain, contents: Contents) -> Bool {
  opaque
  pages = contents.pages
  is_whole(file_bytes, chain.first, pages)
    and are_sound(file_bytes, pages)
    and are_distinct_data_pages(pages, page_count)
    and contents.payload == payload_in(file_bytes, pages)
    and contents.payload.size == chain.size
    and crc.crc32c(0, contents.payload) == chain.checksum
}

pub spec fn is_sound(file_bytes: [u8], page_count: u32, chain: Chain) -> Bool {
  any contents: Contents { is_stored(file_bytes, page_count, chain, contents) }
}

pub spec fn are_distinct_data_pages(pages: [u32], page_count: u32) -> Bool {
  every i, number in pages {
    first_chain_page <= number < page_count and every earlier in 0..i { pages[earlier] != number }
  }
}

spec fn are_sound(file_bytes: [u8], pages: [u32]) -> Bool {
  every number in pages { page_in(file_bytes, number) is not none }
}

spec fn payload_in(file_bytes: [u8], pages: [u32]) -> [u8] {
  pages.flat_map(number => payload_at(file_bytes, number))
}

spec fn payload_at(file_bytes: [u8], number: u32) -> [u8] {
  if page_in(file_bytes, number) is some(found) { found.payload } else { [] }
}

// Whether `pages` starts at `first`, each points to the one after it, and the last ends the chain.
pub spec fn is_whole(file_bytes: [u8], first: u32, pages: [u32]) -> Bool {
  pages.size > 0 and pages[0] == first and is_linked(file_bytes, pages, end_of_chain)
}

spec fn is_linked(file_bytes: [u8], pages: [u32], after_last: u32) -> Bool {
  every i in 0..pages.size {
    next_in(file_bytes, pages[i]) == if i + 1 < pages.size { pages[i + 1] } else { after_last }
  }
}

// Where you are after following this many pointers from `first`. The end of a chain leads nowhere.
pub spec fn page_after(file_bytes: [u8], first: u32, steps: Int) -> u32 {
  if steps <= 0 { return first }
  previous = page_after(file_bytes, first, steps - 1)
  if previous == end_of_chain { end_of_chain } else { next_in(file_bytes, previous) }
}

pub spec fn reaches(file_bytes: [u8], first: u32, number: u32) -> Bool {
  opaque
  number != end_of_chain and any steps: Int { page_after(file_bytes, first, steps) == number }
}

// A chain that's whole reaches no other pages, however far it's followed.
pub proof fn reaches_only_its_pages(file_bytes: [u8], first: u32, pages: [u32]) {
  require is_whole(file_bytes, first, pages)
  claim every number: u32 {
    if reaches(file_bytes, first, number) { pages.has(number) }
  }

  prove every steps: Int {
    page_after(file_bytes, first, steps) == end_of_chain
      or pages.has(page_after(file_bytes, first, steps))
  }
}

pub proof fn reaches_all_its_pages(file_bytes: [u8], first: u32, pages: [u32]) {
  require is_whole(file_bytes, first, pages) and not pages.has(end_of_chain)
  require pages.size <= Int.max_value()
  claim every number in pages { reaches(file_bytes, first, number) }

  prove every steps in 0..pages.size { page_after(file_bytes, first, steps) == pages[steps] }
}

// A chain depends only on the sound pages that it reaches.
pub proof fn stays_stored(
  file_bytes: [u8],
  page_count: u32,
  new_bytes: [u8],
  new_page_count: u32,
  chain: Chain,
  contents: Contents,
) {
  about is_stored(file_bytes, page_count, chain, contents),
    is_stored(new_bytes, new_page_count, chain, contents)

  require is_stored(file_bytes, page_count, chain, contents) and new_page_count >= page_count
  require every number: u32 {
    if first_chain_page <= number < page_count
        and reaches(file_bytes, chain.first, number)
        and page_in(file_bytes, number) is not none {
      page_in(new_bytes, number) == page_in(file_bytes, number)
    }
  }

  claim is_stored(new_bytes, new_page_count, chain, contents)

  reaches_all_its_pages(file_bytes, chain.first, contents.pages)
  prove every done in 0..=contents.pages.size {
    payload_in(new_bytes, contents.pages[..done]) == payload_in(file_bytes, contents.pages[..done])
  }
}
