// What can be asked of an open file: its names, its versions, and whether it's sound.
part of store

pub type Report = sound(Usage) | damaged(List<Damaged>)
pub data Usage { outlines: Size, pages_in_use: Size, free_pages: Int }

pub data HistoryEntry { number: VersionNumber, is_current: Bool, state: VersionState }
pub type VersionState = sound(Summary) | damaged(Damaged)

// Returns the names that have a current version, or else the deleted ones that have earlier ones.
pub fn Store.names(self, deleted: Bool = false) -> List<Name> {
  @catalog.histories.keys().filter(name => (@catalog.current(name) is none) == deleted).sorted()
}

pub fn Store.limit(self) -> Limit { @catalog.limit }

// Returns the name's version with this number, or its current one if no number is given.
pub fn Store.fetch(self, name: Name, number: VersionNumber? = none) -> Outline {
  claim never uses files except [files.read]
  claim (fails Refusal) == (@catalog.find(name, number) is none)

  // It returns a shape only if that version's chain is sound, and then it's all the chain holds.
  claim every file_bytes: List<u8> {
    if succeeds and io.holds(@file.name, file_bytes) {
      @catalog.find(name, number) is some(version) and any contents: Contents {
        chain.is_stored(file_bytes, @page_count, version.chain, contents)
          and outline.decode(contents.payload) == result
      }
    }
  }

  // If the file has a shape for that version, only a failing disk keeps it from being returned.
  claim every file_bytes: List<u8> {
    every shape: Outline {
      if io.holds(@file.name, file_bytes)
          and @catalog.find(name, number) is some(version)
          and holds_shape(file_bytes, @page_count, version.chain, shape) {
        fails io.Error or (succeeds and result == shape)
      }
    }
  }

  claim page_file.read_page.calls.size <= @page_count

  version = @catalog.find(name, number) else {
    if number is none { fail Refusal.missing(name) }
    fail Refusal.missing_version(name)
  }

  contents = chain.read(@file, @page_count, version.chain) catch Damage(damage) {
    fail Damaged.outline(name, number, damage)
  }

  outline.decode(contents.payload) else fail Damaged.outline(name, number, :wrong_contents)
}

// Whether this chain is sound, and holds this shape.
spec fn holds_shape(file_bytes: [u8], page_count: u32, stored: Chain, shape: Outline) -> Bool {
  any contents: Contents {
    chain.is_stored(file_bytes, page_count, stored, contents)
      and bytes.spells(contents.payload, shape)
  }
}

// Describes each of the name's versions, newest first. Only one is held in memory at a time.
pub fn Store.history(self, name: Name) -> List<HistoryEntry> {
  claim never uses files except [files.read]

  history = @catalog.histories.get(name) else fail Refusal.missing(name)
  history.versions().map(version => {
    state = VersionState.sound(@fetch(name, version.number).summary()) catch Damaged(problem) {
      VersionState.damaged(problem)
    }

    HistoryEntry { number: version.number, is_current: history.current == version, state }
  })
}

// Reads every version. Pages that a crash stranded aren't damage, and count as free.
pub fn Store.check(self) -> Report {
  claim never uses files except [files.read]

  // It passes a file only if every version could be fetched.
  claim if succeeds and result is :sound(_) {
    every name, _ in @catalog.histories { @has_fetched_all(name) }
  }

  var problems = List<Damaged>()
  if @copies.flaw() is some(flaw) { problems.push(:header_copy(flaw)) }
  if @file.size() < offset_of(@copies.current().page_count) { problems.push(:cut_short) }
  if @spare is :lost { problems.push(:catalog_copy) }
  names = @catalog.histories.keys().sorted()
  for index, name in names {
    invariant if problems.is_empty() {
      every done in names[..index] { @has_fetched_all(done) }
    }

    problems += @damage_to(name)
  }

  if not problems.is_empty() { return :damaged(problems) }

  pages_in_use = @survey().space.count_in_use()
  free_pages = @file.size().ceil_div(page.size) - pages_in_use
  :sound(Usage { outlines: @names().size, pages_in_use, free_pages })
}

// Returns what's wrong with each of the name's damaged versions.
fn Store.damage_to(self, name: Name) -> List<Damaged> {
  claim if succeeds and result.is_empty() { @has_fetched_all(name) }

  var problems = List<Damaged>()
  versions = @catalog.histories[name].versions()
  for index, version in versions {
    invariant if problems.is_empty() {
      every done in versions[..index] {
        Store.fetch(name: name, number: some(done.number)) returned _
      }
    }

    _ = @fetch(name, version.number) catch Damaged(problem) { problems.push(problem) }
  }

  problems
}

spec fn Store.has_fetched_all(self, name: Name) -> Bool {
  every version: Version {
    if @catalog.has(name, version) {
      Store.fetch(name: name, number: some(version.number)) returned _
    }
  }
}
