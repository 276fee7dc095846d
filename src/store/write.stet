// Writes new chains to free pages. Nothing here syncs them, or touches the header.
//
// Each writer has the same first three claims, which the proof of its caller builds on.
part of store

// Whether `space` is `earlier` with just the written pages added, each of which was free. It has
// grown only if it's full.
spec fn took_written_pages(earlier: Space, space: Space) -> Bool {
  space.page_count() >= earlier.page_count() and every number: u32 {
    space.is_in_use(number) == (earlier.is_in_use(number) or write_page(number: number) called)
      and not (earlier.is_in_use(number) and write_page(number: number) called)
      and if space.page_count() > earlier.page_count() and number < space.page_count() {
        space.is_in_use(number)
      }
  }
}

// Writes a shape, and makes it the name's current version.
fn write_version(
  file: io.File,
  edit space: Space,
  edit catalog: Catalog,
  name: Name,
  shape: Outline,
) {
  proved require catalog.current(name) is none
  claim before write_page(_, number, _) {
    not (old space).is_in_use(number) and is_unwritten(number)
  }

  claim before io.File.write_at(_, _, _) { io.File.write_at never failed }
  claim if succeeds {
    took_written_pages(old space, space) and io.File.write_at never failed
  }

  claim every file_bytes: List<u8> {
    every page_count: u32 {
      if succeeds and has_written_pages(file_bytes) and page_count >= space.page_count() {
        holds_new_shape(file_bytes, page_count, :put(name, shape), catalog)
      }
    }
  }

  // It completes a change that has already retired the name's current version.
  claim if succeeds { has_same_older_versions(old catalog, catalog) }
  claim every previous: Catalog {
    if succeeds and is_made(:delete(name), previous, old catalog) {
      is_made(:put(name, shape), previous, catalog)
    }
  }

  claim every previous: Catalog {
    every damaged: Set<Chain> {
      if succeeds and keeps_undamaged(:put(name, shape), previous, old catalog, damaged) {
        keeps_undamaged(:put(name, shape), previous, catalog, damaged)
      }
    }
  }

  catalog.add(name, write_chain(file, edit space, shape.encode()))
}

// Writes both copies of the catalog, and returns the header that points to them.
fn write_catalog(file: io.File, edit space: Space, catalog: Catalog) -> Header {
  claim before write_page(_, number, _) {
    not (old space).is_in_use(number) and is_unwritten(number)
  }

  claim before io.File.write_at(_, _, _) { io.File.write_at never failed }
  claim if succeeds {
    took_written_pages(old space, space) and io.File.write_at never failed
  }

  claim every file_bytes: List<u8> {
    if succeeds and has_written_pages(file_bytes) { has_two_copies(file_bytes, result, catalog) }
  }

  claim if succeeds { result.page_count == space.page_count() }

  encoded = bytes.encode(catalog)
  root = write_chain(file, edit space, encoded)
  spare = write_chain(file, edit space, encoded)
  Header { page_count: space.page_count(), root: root, spare: :stored(spare) }
}

fn write_chain(file: io.File, edit space: Space, payload: [u8]) -> Chain {
  claim before write_page(_, number, _) {
    not (old space).is_in_use(number) and is_unwritten(number)
  }

  claim before io.File.write_at(_, _, _) { io.File.write_at never failed }
  claim if succeeds {
    took_written_pages(old space, space) and io.File.write_at never failed
  }

  claim every file_bytes: List<u8> {
    every page_count: u32 {
      if succeeds and has_written_pages(file_bytes) and page_count >= space.page_count() {
        any contents: Contents {
          chain.is_stored(file_bytes, page_count, result, contents)
            and contents.payload == payload
            and every number in contents.pages {
              space.is_in_use(number) and not (old space).is_in_use(number)
            }
        }
      }
    }
  }

  pages = space.allocate(chain.pages_needed(payload.size)) else fail file.error(:too_large)
  prove every page_count: u32 {
    if page_count >= space.page_count() { chain.are_distinct_data_pages(pages, page_count) }
  }

  chain.write(file, pages, payload)
}

// Fills the reserved pages that the file grew past. Left as holes, they'd be as unsafe to reuse
// after a failed sync as stranded pages are.
fn blank_skipped_pages(file: io.File, surveyed: Space, page_count: u32) {
  claim if succeeds {
    every number in surveyed.page_count()..page_count {
      if surveyed.is_in_use(number) { blank_page(number: number) called }
    }
  }

  for number in surveyed.page_count()..page_count {
    invariant io.File.write_at never failed
    invariant every done in surveyed.page_count()..number {
      if surveyed.is_in_use(done) { blank_page(number: done) called }
    }

    if surveyed.is_in_use(number) { blank_page(file, number) }
  }
}
