// The storage engine. The header points to the catalog, which points to each version's chain.
// The catalog is kept twice, so that no one page holds the only way to an outline.
//
// Nothing that the header reaches is ever overwritten. A change writes new chains to other pages,
// syncs them, and only then replaces the header.
//
// It also opens three older formats, which README.md describes: single-catalog, unversioned and
// pre-generation.
import bytes
import file_details
import io
import ./catalog { Catalog, Limit, Name, Version, VersionNumber }
import ./chain { Chain, Contents, Damage }
import ./errors { Damaged, Refusal }
import ./header { Copies, Header, Spare }
import ./outline { Outline, Summary }
import ./page
import ./page_file {
  blank_page, first_chain_page, has_written_pages, is_all_synced, keeps_unwritten_pages, offset_of,
  page_in, write_page,
}
import ./space { Space }
import ./versions {
  Change, adds_no_version, has_same_older_versions, is_made, keeps_numbers, keeps_undamaged,
  may_drop, name_after, name_before, remaining_versions,
}

part store/load, store/read, store/survey, store/write, store/commit, store/promises

// A template file as of its last commit. It holds a lock until it's dropped, so that stays true.
pub type Store {
  file: io.File,
  copies: Copies,
  page_count: u32,
  root: Chain?,  // the copy of the catalog that was read
  spare: Spare,  // the other, which is `stored` only if it's sound too
  catalog: Catalog,
} where page_count >= first_chain_page

// Whether a change found a damaged version that it didn't drop, which goes on stopping all reuse.
pub data Outcome { has_damage_left: Bool }

// Makes a file with no outlines, unless the path is taken.
pub fn create(path: Path) {
  claim never uses files except [io.save_new]

  io.save_new(path, header.new_file())
}

pub fn open(path: Path) -> Store {
  file = io.open(path)
  file.lock(shared: true)
  load(file)
}

// Stores an outline under a name that isn't in use.
pub fn save(path: Path, name: Name, shape: Outline) -> Outcome {
  claim before Store.commit(opened, change, _) {
    change is :put(changed, given)
      and changed == name
      and given == shape
      and opened.catalog.current(name) is none
  }

  claim if succeeds { Store.commit returned _ }

  store = open_to_change(path)
  if store.catalog.current(name) is not none { fail Refusal.exists(name) }
  store.commit(:put(name, shape), store.survey())
}

// Stores an outline in place of the one with this name, even if that one is damaged.
pub fn replace(path: Path, name: Name, shape: Outline) -> Outcome {
  claim before Store.commit(opened, change, _) {
    change is :put(changed, given)
      and changed == name
      and given == shape
      and opened.catalog.current(name) is not none
  }

  claim if succeeds { Store.commit returned _ }

  store = open_to_change(path)
  if store.catalog.current(name) is none { fail Refusal.missing(name) }
  store.commit(:put(name, shape), store.survey())
}

pub fn delete(path: Path, name: Name) -> Outcome {
  claim before Store.commit(opened, change, _) {
    change is :delete(changed) and changed == name and opened.catalog.current(name) is not none
  }

  claim if succeeds { Store.commit returned _ }

  store = open_to_change(path)
  if store.catalog.current(name) is none { fail Refusal.missing(name) }
  store.commit(:delete(name), store.survey())
}

// Gives an outline and its earlier versions a name that isn't in use.
pub fn rename(path: Path, from: Name, to: Name) -> Outcome {
  claim before Store.commit(opened, change, _) {
    change is :rename(changed, given)
      and changed == from
      and given == to
      and opened.catalog.current(from) is not none
      and opened.catalog.current(to) is none
  }

  claim if succeeds { Store.commit returned _ }

  // A deleted name is refused only if it has a sound version, and a refusal leaves the file alone.
  claim every file_bytes: List<u8> {
    if fails Refusal.deleted_with_versions(_) {
      any Store.survey(opened) returned _ {
        if io.holds(opened.file.name, file_bytes) { opened.has_sound_version(file_bytes, to) }
      }
    }
  }

  claim if fails Refusal(_) {
    io.File.write_at never called and io.File.resize never called
  }

  store = open_to_change(path)
  if store.catalog.current(from) is none { fail Refusal.missing(from) }
  if store.catalog.current(to) is not none { fail Refusal.exists(to) }

  // A rename drops what's left of a deleted name, and it takes the survey to tell if that's sound.
  survey = store.survey()
  if store.catalog.has_sound_version(to, survey.damaged) { fail Refusal.deleted_with_versions(to) }
  store.commit(:rename(from, to), survey)
}

// Stores a version's points as a new version. They're written afresh, so that the two share no
// page.
pub fn restore(path: Path, name: Name, number: VersionNumber) -> Outcome {
  claim before Store.commit(_, change, _) {
    change is :put(changed, given)
      and changed == name
      and any Store.fetch(_, asked, wanted) returned shape {
        asked == name and wanted == number and given == shape
      }
  }

  claim if succeeds { Store.commit returned _ }

  store = open_to_change(path)
  shape = store.fetch(name, number)
  store.commit(:put(name, shape), store.survey())
}

// Drops the name's earlier version with this number, or all of them if no number is given.
pub fn forget(path: Path, name: Name, number: VersionNumber?) -> Outcome {
  claim before Store.commit(_, change, _) {
    change is :forget(changed, given) and changed == name and given == number
  }

  claim if succeeds { Store.commit returned _ }

  store = open_to_change(path)
  if number is none {
    history = store.catalog.histories.get(name) else fail Refusal.missing(name)
    if history.earlier.is_empty() { fail Refusal.no_earlier_versions(name) }
  } else {
    version = store.catalog.find(name, number) else fail Refusal.missing_version(name)
    if store.catalog.current(name) == version { fail Refusal.current_version(name) }
  }

  store.commit(:forget(name, number), store.survey())
}

// Sets how many earlier versions each name keeps.
pub fn keep(path: Path, limit: Limit) -> Outcome {
  claim before Store.commit(_, change, _) { change is :keep(given) and given == limit }
  claim if succeeds { Store.commit returned _ }

  store = open_to_change(path)
  store.commit(:keep(limit), store.survey())
}

fn open_to_change(path: Path) -> Store {
  file = io.open_to_write(path, create: false)
  file.lock()

  // The run that created the file may have been killed before its name was safe. If the path is a
  // link, that name is in another folder.
  io.sync_parent(file_details.resolve_link(path))
  load(file)
}
