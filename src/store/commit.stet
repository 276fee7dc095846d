// The one path by which every change reaches the file.
part of store

// Stores a change. It takes the store because that's out of date afterward, even if the change
// fails. promises.stet defines the terms in its claims.
fn Store.commit(take self, change: Change, survey: Survey) -> Outcome fails io.Error {
  proved require survey.space.page_count() == @page_count

  // Pages: it writes each free one at most once, and changes the file in no other way, except to
  // end it with its last page, or blank one past it.
  claim never uses files except [io.File.size, write_page, blank_page, io.File.sync, io.File.resize]
  claim before write_page(_, number, _) { number < first_chain_page or @is_free(survey, number) }
  claim before write_page(_, number, _) { number < first_chain_page or is_unwritten(number) }
  claim before blank_page(_, number) { number >= @page_count and is_unwritten(number) }
  claim before io.File.resize(_, size) { size == Int(@page_count) * page.size }

  // Order: the new chains are written after the header is settled, and synced before it's replaced.
  claim before io.File.size(_) { write_page never called }
  claim before io.File.resize(_, _) { chain.write never called }
  claim before chain.write(_, _, _) { Copies.settle returned _ }
  claim before write_page(_, number, _) { number >= first_chain_page or is_all_synced() }
  claim before Copies.publish(_, _, _) { are_pages_synced() }
  claim before io.File.write_at(_, _, _) { has_nothing_failed() and not Copies.publish returned _ }
  claim if succeeds { Copies.publish returned _ and io.File.sync never failed }

  // What it stores and reports.
  claim before Copies.settle(found, _, settled) { found == @copies and @is_as_loaded(settled) }
  claim before write_catalog(_, _, next) { is_made(change, @catalog, next) }
  claim before write_catalog(_, _, next) { keeps_numbers(change, @catalog, next) }
  claim before write_catalog(_, _, next) { @drops_only_what_it_may(survey, change, next) }
  claim before Copies.publish(_, _, next) { leads_to_written_catalog(next, change) }
  claim before Copies.publish(_, _, next) { @writes_keep_shapes(survey, next.page_count) }
  claim before Copies.publish(_, _, next) { @counts_only_real_pages(next.page_count) }
  claim before Copies.publish(_, _, next) { @grows_only_when_full(survey, next.page_count) }
  claim if succeeds { (old self).reports_damage_left(survey, change, result) }

  var catalog = remaining_versions(@catalog, change, survey.damaged)
  outcome = @outcome_of(change, catalog, survey.damaged)

  var copies = @prepare(), space = copy survey.space
  if change is :put(name, shape) { write_version(@file, edit space, edit catalog, name, shape) }
  new_header = write_catalog(@file, edit space, catalog)
  prove holds_written_shape(new_header.page_count, change, catalog)  // This steadies the proof.
  blank_skipped_pages(@file, survey.space, space.page_count())
  @file.sync()

  copies.publish(@file, new_header)
  outcome
}

// Works out the warning from the versions that remain, since a new one can't be damaged.
fn Store.outcome_of(self, change: Change, remaining: Catalog, damaged: Set<Chain>) -> Outcome {
  proved require adds_no_version(change, @catalog, remaining)
  proved require remaining.last_number == @catalog.last_number
  claim every file_bytes: List<u8> {
    every next: Catalog {
      if @has_just_this_damage(file_bytes, damaged) and has_same_older_versions(remaining, next) {
        result.has_damage_left == @keeps_damage(file_bytes, change, next)
      }
    }
  }

  Outcome { has_damage_left: remaining.chains().any(stored => damaged.has(stored)) }
}

// Makes it safe to write to the free pages, and past the end. Returns the header's settled copies.
fn Store.prepare(self) -> Copies {
  claim every number: u32 { number < first_chain_page or is_unwritten(number) }

  needs_resize = @file.size() != offset_of(@page_count)

  // This records what damage has left. A damaged copy of the catalog is dropped before its pages
  // are reused, so it can't lead to what an unfinished change put there. And after a cut, the pages
  // that such a change adds stay outside the count, where the next change will cut them off.
  var copies = copy @copies
  copies.settle(@file, Header { page_count: @page_count, root: @root, spare: @spare })

  // Pages that a crash stranded past the end are cut off rather than overwritten. If their sync
  // failed, some file systems never save what's written there again. A page that was cut in the
  // middle is filled out with zeros.
  if needs_resize { @file.resize(offset_of(@page_count)) }
  copies
}
