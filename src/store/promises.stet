// The terms in which `Store.commit` makes its claims. None of this is compiled.
part of store

// What `commit` relies on its callers for. main.stet claims it of every command.
pub spec fn Store.is_ready_for(self, change: Change, survey: Survey) -> Bool {
  every file_bytes: List<u8> {
    if io.holds(@file.name, file_bytes) {
      @is_surveyed(file_bytes, survey)
        and if change is :rename(_, to) { not @has_sound_version(file_bytes, to) }
    }
  }
}

// Whether neither the catalog nor any stored version reaches the page. That includes the versions
// that the change drops.
spec fn Store.is_free(self, survey: Survey, number: u32) -> Bool {
  every file_bytes: List<u8> {
    if @is_surveyed(file_bytes, survey) { not @reaches(file_bytes, number) }
  }
}

spec fn is_unwritten(number: u32) -> Bool { write_page(number: number) never called }

spec fn are_pages_synced() -> Bool {
  after write_page(_, _, _) returned _ { io.File.sync returned _ }
}

spec fn has_nothing_failed() -> Bool { io.File.write_at never failed and io.File.sync never failed }

// Whether this is the file's header, less anything that damage has taken from it.
spec fn Store.is_as_loaded(self, settled: Header) -> Bool {
  settled == Header { page_count: @page_count, root: @root, spare: @spare }
}

// Whether a sound version goes only if it's forgotten, beyond the limit, or its name is taken over.
spec fn Store.drops_only_what_it_may(self, survey: Survey, change: Change, next: Catalog) -> Bool {
  every file_bytes: List<u8> {
    if @is_surveyed(file_bytes, survey) { @keeps_sound_versions(file_bytes, change, next) }
  }
}

spec fn Store.keeps_sound_versions(self, file_bytes: [u8], change: Change, next: Catalog) -> Bool {
  opaque
  every name: Name {
    every version: Version {
      if @catalog.has(name, version) and chain.is_sound(file_bytes, @page_count, version.chain) {
        next.has(name_after(change, name), version) or may_drop(change, next, name, version)
      }
    }
  }
}

proof fn sound_versions_are_undamaged(
  store: Store,
  file_bytes: [u8],
  change: Change,
  next: Catalog,
  damaged: Set<Chain>,
) {
  about store.keeps_sound_versions(file_bytes, change, next),
    keeps_undamaged(change, store.catalog, next, damaged)

  require store.has_just_this_damage(file_bytes, damaged)
  require keeps_undamaged(change, store.catalog, next, damaged)

  claim store.keeps_sound_versions(file_bytes, change, next)
}

// Whether the header leads to two copies of the catalog that was written, and so to any new shape.
spec fn leads_to_written_catalog(next: Header, change: Change) -> Bool {
  any write_catalog(_, _, catalog) returned _ {
    every new_bytes: List<u8> {
      if has_written_pages(new_bytes) {
        has_two_copies(new_bytes, next, catalog)
          and holds_new_shape(new_bytes, next.page_count, change, catalog)
      }
    }
  }
}

// Whether any file that keeps the pages written so far has the change's shape.
spec fn holds_written_shape(page_count: u32, change: Change, next: Catalog) -> Bool {
  every new_bytes: List<u8> {
    if has_written_pages(new_bytes) { holds_new_shape(new_bytes, page_count, change, next) }
  }
}

// Whether the change's shape, if it has one, is the name's current version, with the last number.
spec fn holds_new_shape(file_bytes: [u8], page_count: u32, change: Change, next: Catalog) -> Bool {
  opaque
  if change is :put(name, shape) {
    next.current(name) is some(added)
      and added.number == next.last_number
      and holds_shape(file_bytes, page_count, added.chain, shape)
  } else {
    true
  }
}

// Whether the writes so far leave each stored version with its shape, within this many pages.
spec fn Store.writes_keep_shapes(self, survey: Survey, page_count: u32) -> Bool {
  every file_bytes: List<u8> {
    every new_bytes: List<u8> {
      if @is_surveyed(file_bytes, survey)
          and keeps_unwritten_pages(file_bytes, new_bytes, @page_count) {
        @keeps_version_shapes(file_bytes, new_bytes, page_count)
      }
    }
  }
}

// Whether each sound version has the same shape in `new_bytes`, within its first `page_count`
// pages.
spec fn Store.keeps_version_shapes(
  self,
  file_bytes: [u8],
  new_bytes: [u8],
  page_count: u32,
) -> Bool {
  opaque
  every stored: Chain {
    every shape: Outline {
      if @catalog.has_chain(stored) and holds_shape(file_bytes, @page_count, stored, shape) {
        holds_shape(new_bytes, page_count, stored, shape)
      }
    }
  }
}

proof fn versions_need_only_reached_pages(
  store: Store,
  file_bytes: [u8],
  new_bytes: [u8],
  page_count: u32,
) {
  about store.keeps_version_shapes(file_bytes, new_bytes, page_count)

  require page_count >= store.page_count
  require every number: u32 {
    if first_chain_page <= number < store.page_count
        and store.reaches(file_bytes, number)
        and page_in(file_bytes, number) is not none {
      page_in(new_bytes, number) == page_in(file_bytes, number)
    }
  }

  claim store.keeps_version_shapes(file_bytes, new_bytes, page_count)
}

// Whether the new count drops no page, and adds only those that the file now has.
spec fn Store.counts_only_real_pages(self, page_count: u32) -> Bool {
  page_count >= @page_count and every number in @page_count..page_count {
    write_page(number: number) called or blank_page(number: number) called
  }
}

// Whether a sound file has grown only if each of its pages is still reached, or was just written.
spec fn Store.grows_only_when_full(self, survey: Survey, page_count: u32) -> Bool {
  every file_bytes: List<u8> {
    if @is_surveyed(file_bytes, survey) and @is_sound(file_bytes) and page_count > @page_count {
      every number in first_chain_page..page_count {
        @reaches(file_bytes, number)
          or any chain.write(_, pages, _) returned _ { pages.has(number) }
      }
    }
  }
}

// Whether the outcome reports damage exactly when the catalog that was written keeps some.
spec fn Store.reports_damage_left(self, survey: Survey, change: Change, outcome: Outcome) -> Bool {
  every file_bytes: List<u8> {
    if @is_surveyed(file_bytes, survey) {
      any write_catalog(_, _, catalog) returned _ {
        outcome.has_damage_left == @keeps_damage(file_bytes, change, catalog)
      }
    }
  }
}

// Whether `next` still has one of the store's damaged versions.
spec fn Store.keeps_damage(self, file_bytes: [u8], change: Change, next: Catalog) -> Bool {
  opaque
  any name: Name {
    any version: Version {
      @catalog.has(name, version)
        and next.has(name_after(change, name), version)
        and not chain.is_sound(file_bytes, @page_count, version.chain)
    }
  }
}
