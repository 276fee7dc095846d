// The one path by which every change reaches the file.
part of store

// Stores a change. It takes the store because that's out of date afterward, even if the change
// fails.
fn Store.commit(take self, change: Change, survey: Survey) -> Outcome fails io.Error {
  proved require survey.space.page_count() == @page_count

  // It never writes to a page that the catalog or a stored version reaches, and that includes the
  // versions that it's dropping.
  claim before write_page(_, number, _) {
    every file_bytes: List<u8> {
      if @is_surveyed(file_bytes, survey) and number >= first_chain_page {
        not @reaches(file_bytes, number)
      }
    }
  }

  claim before io.File.size(_) { write_page never called }

  // It changes the file in no other way, except to end it with its last page, or blank one past it.
  claim never uses files except [io.File.size, write_page, blank_page, io.File.sync, io.File.resize]
  claim before io.File.resize(_, size) { size == Int(@page_count) * page.size }
  claim before blank_page(_, number) { number >= @page_count }

  // The new chains are written after the header is settled, and synced before it's replaced.
  claim before chain.write(_, _, _) { header.Copies.settle returned _ }
  claim before header.Copies.publish(_, _, _) {
    after write_page(_, _, _) returned _ { io.File.sync returned _ }
  }

  claim before header.Copies.settle(found, _, settled) {
    found == @copies and settled == Header { page_count: @page_count, root: @root, spare: @spare }
  }

  // A copy of the header is written only when all else is on the disk, including the other copy.
  claim before write_page(_, number, _) { number >= first_chain_page or is_all_synced() }

  // It stops at the first write or sync that fails, and succeeds only when the change is on the
  // disk.
  claim before io.File.write_at(_, _, _) {
    io.File.write_at never failed and io.File.sync never failed
  }

  claim if succeeds { header.Copies.publish returned _ }
  claim if succeeds { io.File.sync never failed }
  claim before io.File.write_at(_, _, _) { not header.Copies.publish returned _ }

  // A sound file grows only if each of its pages is still reached, or has just been written.
  claim before header.Copies.publish(_, _, next) {
    every file_bytes: List<u8> {
      if @is_surveyed(file_bytes, survey)
          and @is_sound(file_bytes)
          and next.page_count > @page_count {
        every number in first_chain_page..next.page_count {
          @reaches(file_bytes, number)
            or any chain.write(_, pages, _) returned _ { pages.has(number) }
        }
      }
    }
  }

  // Nothing undoes a page that it has written, so the file does keep them all.
  claim before write_page(_, number, _) {
    number < first_chain_page or write_page(number: number) never called
  }

  claim before blank_page(_, number) { write_page(number: number) never called }
  claim before io.File.resize(_, _) { chain.write never called }

  // The new header leads to two copies of the catalog that the change calls for.
  claim before header.Copies.publish(_, _, next) {
    any write_catalog(_, _, catalog) returned _ {
      every new_bytes: List<u8> {
        if has_written_pages(new_bytes) {
          has_two_copies(new_bytes, next, catalog)
            and holds_new_shape(new_bytes, next.page_count, change, catalog)
        }
      }
    }
  }

  claim before write_catalog(_, _, catalog) {
    is_made(change, @catalog, catalog) and keeps_numbers(change, @catalog, catalog)
  }

  // A sound version goes only if it's forgotten, beyond the limit, or its name is taken over.
  claim before write_catalog(_, _, catalog) {
    every file_bytes: List<u8> {
      if @is_surveyed(file_bytes, survey) { @keeps_sound_versions(file_bytes, change, catalog) }
    }
  }

  // The stored chains still hold the same shapes, and the new page count covers them.
  claim before header.Copies.publish(_, _, next) {
    every file_bytes: List<u8> {
      every new_bytes: List<u8> {
        if @is_surveyed(file_bytes, survey)
            and keeps_unwritten_pages(file_bytes, new_bytes, @page_count) {
          @keeps_version_shapes(file_bytes, new_bytes, next.page_count)
        }
      }
    }
  }

  // The count drops no page, and adds only those that the file now has.
  claim before header.Copies.publish(_, _, next) {
    next.page_count >= @page_count and every number in @page_count..next.page_count {
      write_page(number: number) called or blank_page(number: number) called
    }
  }

  // It reports damage exactly when there is some in a version that it keeps.
  claim every file_bytes: List<u8> {
    if succeeds and (old self).is_surveyed(file_bytes, survey) {
      any write_catalog(_, _, catalog) returned _ {
        result.has_damage_left == (old self).keeps_damage(file_bytes, change, catalog)
      }
    }
  }

  var catalog = remaining_versions(@catalog, change, survey.damaged)
  outcome = @outcome_of(change, catalog, survey.damaged)

  var copies = @prepare(), space = copy survey.space
  if change is :put(name, shape) { write_version(@file, edit space, edit catalog, name, shape) }
  new_header = write_catalog(@file, edit space, catalog)
  blank_skipped_pages(@file, survey.space, space.page_count())
  @file.sync()
  copies.publish(@file, new_header)
  outcome
}

// `remaining` is the catalog as the change leaves it, except for any new version.
fn Store.outcome_of(self, change: Change, remaining: Catalog, damaged: Set<Chain>) -> Outcome {
  proved require adds_no_version(change, @catalog, remaining)
  proved require remaining.last_number == @catalog.last_number
  claim every file_bytes: List<u8> {
    every next: Catalog {
      if @has_just_this_damage(file_bytes, damaged) and has_same_older_versions(remaining, next) {
        result.has_damage_left == @keeps_damage(file_bytes, change, next)
      }
    }
  }

  Outcome { has_damage_left: remaining.chains().any(stored => damaged.has(stored)) }
}

// Makes it safe to write to the free pages, and past the end. Returns the header's settled copies.
fn Store.prepare(self) -> header.Copies {
  claim every number: u32 {
    number < first_chain_page or write_page(number: number) never called
  }

  needs_resize = @file.size() != offset_of(@page_count)

  // This records what damage has left. A damaged copy of the catalog is dropped before its pages
  // are reused, so it can't lead to what an unfinished change put there. And after a cut, the pages
  // that such a change adds stay outside the count, where the next change will cut them off.
  var copies = copy @copies
  copies.settle(@file, Header { page_count: @page_count, root: @root, spare: @spare })

  // Pages that a crash stranded past the end are cut off rather than overwritten. If their sync
  // failed, some file systems never save what's written there again. A page that was cut in the
  // middle is filled out with zeros.
  if needs_resize { @file.resize(offset_of(@page_count)) }
  copies
}

// What `commit` relies on its callers for. main.stet claims it of every command.
pub spec fn Store.is_ready_for(self, change: Change, survey: Survey) -> Bool {
  every file_bytes: List<u8> {
    if io.holds(@file.name, file_bytes) {
      @is_surveyed(file_bytes, survey)
        and if change is :rename(_, to) { not @has_sound_version(file_bytes, to) }
    }
  }
}

// Whether each sound version has the same shape in `new_bytes`, within its first `page_count`
// pages.
spec fn Store.keeps_version_shapes(
  self,
  file_bytes: [u8],
  new_bytes: [u8],
  page_count: u32,
) -> Bool {
  opaque
  every stored: Chain {
    every shape: Outline {
      if @catalog.has_chain(stored) and holds_shape(file_bytes, @page_count, stored, shape) {
        holds_shape(new_bytes, page_count, stored, shape)
      }
    }
  }
}

proof fn versions_need_only_reached_pages(
  store: Store,
  file_bytes: [u8],
  new_bytes: [u8],
  page_count: u32,
) {
  about store.keeps_version_shapes(file_bytes, new_bytes, page_count)

  require page_count >= store.page_count
  require every number: u32 {
    if first_chain_page <= number < store.page_count
        and store.reaches(file_bytes, number)
        and page_in(file_bytes, number) is not none {
      page_in(new_bytes, number) == page_in(file_bytes, number)
    }
  }

  claim store.keeps_version_shapes(file_bytes, new_bytes, page_count)
}

// Whether the change's shape, if it has one, is the name's current version, with the last number.
spec fn holds_new_shape(file_bytes: [u8], page_count: u32, change: Change, next: Catalog) -> Bool {
  opaque
  if change is :put(name, shape) {
    next.current(name) is some(added)
      and added.number == next.last_number
      and holds_shape(file_bytes, page_count, added.chain, shape)
  } else {
    true
  }
}

spec fn Store.keeps_sound_versions(self, file_bytes: [u8], change: Change, next: Catalog) -> Bool {
  opaque
  every name: Name {
    every version: Version {
      if @catalog.has(name, version) and chain.is_sound(file_bytes, @page_count, version.chain) {
        next.has(name_after(change, name), version) or may_drop(change, next, name, version)
      }
    }
  }
}

// Whether `next` still has one of the store's damaged versions.
spec fn Store.keeps_damage(self, file_bytes: [u8], change: Change, next: Catalog) -> Bool {
  opaque
  any name: Name {
    any version: Version {
      @catalog.has(name, version)
        and next.has(name_after(change, name), version)
        and not chain.is_sound(file_bytes, @page_count, version.chain)
    }
  }
}
