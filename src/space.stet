// Which of a file's pages are in use. This is never saved. Each change works it out afresh from the
// chains, so there's no free list to fall out of step with them, and a crash can't leak a page.
import ./page_file { first_chain_page }

const max_page_count = 0xffff_ffff

// A damaged chain can point past the end of the file. Such pages are `reserved`, and count as in
// use.
pub type Space { in_use: List<Bool>, reserved: Set<u32> = Set() }
  where first_chain_page <= in_use.size <= max_page_count
  claim every number in 0..first_chain_page { @in_use[number] }

// Starts with only the header's pages in use.
pub fn Space.new(page_count: u32) -> Space {
  require page_count >= first_chain_page
  claim result.page_count() == page_count
  claim every number: u32 { result.is_in_use(number) == (number < first_chain_page) }

  Space { in_use: List.filled_by(page_count, number => number < first_chain_page) }
}

// Has no free pages, so whatever is allocated makes the file grow.
pub fn Space.full(page_count: u32, take reserved: Set<u32>) -> Space {
  require page_count >= first_chain_page
  claim result.page_count() == page_count
  claim every number: u32 {
    result.is_in_use(number) == (number < page_count or reserved.has(number))
  }

  Space { in_use: List.filled(page_count, true), reserved }
}

pub fn Space.page_count(self) -> u32 { u32(@in_use.size) }

pub fn Space.is_in_use(self, number: u32) -> Bool {
  if number < @in_use.size { @in_use[number] } else { @reserved.has(number) }
}

pub fn Space.count_in_use(self) -> Size { @in_use.count(is_in_use => is_in_use) }

pub fn Space.mark(edit self, pages: [u32]) {
  require every number in pages { number < @page_count() }
  claim @page_count() == old @page_count()
  claim every number: u32 {
    @is_in_use(number) == ((old self).is_in_use(number) or pages.has(number))
  }

  for number in pages { @in_use[number] = true }
}

// Takes the lowest free pages, and then new ones at the end. Returns none if the numbers run out.
pub fn Space.allocate(edit self, count: Size) -> List<u32>? {
  claim if old @page_count() + old @reserved.size + count <= max_page_count { result is not none }

  // It hands out as many pages as were asked for, each once, and none that was in use.
  claim if result is some(pages) {
    pages.size == count
      and (every i in 1..pages.size { pages[i - 1] < pages[i] })
      and every number: u32 {
        if pages.has(number) {
          number < @page_count() and not (old self).is_in_use(number) and @is_in_use(number)
        } else {
          @is_in_use(number) == (old self).is_in_use(number)
        }
      }
  }

  // The file never shrinks, and grows only when it has no free page left.
  claim @page_count() >= old @page_count()
  claim if @page_count() != old @page_count() {
    every number: u32 {
      if number < @page_count() { @is_in_use(number) }
    }
  }

  var pages = List<u32>(), candidate = 0
  while pages.size < count {
    invariant every number in 0..candidate { @in_use[number] }
    invariant @in_use.size == max(old @in_use.size, candidate)
    invariant candidate + @reserved.size <= old @in_use.size + old @reserved.size + pages.size

    if candidate == max_page_count { return none }
    if candidate == @in_use.size { @in_use.push(@reserved.swap_remove(u32(candidate))) }
    if not @in_use[candidate] {
      @in_use[candidate] = true
      pages.push(u32(candidate))
    }

    candidate += 1
  }

  pages
}
