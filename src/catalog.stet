// The catalog says which versions each name has, and which chain holds each one.
import bytes { Bytes }
import ./chain { Chain }

pub type Name = Text
  where not it.is_empty() and not it.chars.any(c => c.is_unsafe_to_print()),
    "can't be empty or have control characters"

pub type VersionNumber = Int where it >= 1

// How many earlier versions each name keeps.
pub type Limit = Int where 0 <= it <= 100

pub data Version { number: VersionNumber, chain: Chain }

// A deleted name has no current version. The earlier ones are listed newest first.
pub data History { current: Version?, earlier: List<Version> }

// `last_number` is kept even when its version is dropped, so that no number is used twice.
pub data Catalog { histories: Map<Name, History>, last_number: Size, limit: Limit }

pub Catalog is Bytes {
  is_saved = true
  version = 2

  fn upgrade(take old: CatalogV1) -> Catalog {
    var histories = Map<Name, History>()
    for index, entry in old.chains.entry_list().sorted_by(entry => entry.key[..]) {
      current = Version { number: index + 1, chain: entry.value }
      histories[entry.key] = History { current, earlier: [] }
    }

    Catalog { histories, last_number: old.chains.size, limit: 0 }
  }
}

// The catalog of the builds that had no versions.
data CatalogV1 { chains: Map<Name, Chain> = Map() }

pub CatalogV1 is Bytes

// Returns all of the versions, newest first.
pub fn History.versions(self) -> List<Version> {
  claim every version: Version { result.has(version) == @has(version) }

  var versions = List<Version>()
  if @current is some(current) { versions.push(current) }
  versions + @earlier
}

pub spec fn History.has(self, version: Version) -> Bool {
  @current == version or @earlier.has(version)
}

pub fn Catalog.new() -> Catalog { Catalog { histories: Map(), last_number: 0, limit: 0 } }

pub spec fn Catalog.has(self, name: Name, version: Version) -> Bool {
  @histories.get(name) is some(history) and history.has(version)
}

pub spec fn Catalog.has_chain(self, stored: Chain) -> Bool {
  any name: Name {
    any version: Version { @has(name, version) and version.chain == stored }
  }
}

pub fn Catalog.current(self, name: Name) -> Version? { (try @histories.get(name)).current }

// Returns the name's version with this number, or its current one if no number is given.
pub fn Catalog.find(self, name: Name, number: VersionNumber?) -> Version? {
  claim if result is some(version) { @has(name, version) }
  claim if number is some(wanted) {
    if result is some(found) {
      found.number == wanted
    } else {
      every version: Version { not @has(name, version) or version.number != wanted }
    }
  } else {
    result == @current(name)
  }

  wanted = number else return @current(name)
  (try @histories.get(name)).versions().first_where(version => version.number == wanted)
}

// Returns every version's chain.
pub fn Catalog.chains(self) -> List<Chain> {
  claim every stored: Chain { result.has(stored) == @has_chain(stored) }

  var chains = List<Chain>()
  for _, history in @histories {
    for version in history.versions() { chains.push(version.chain) }
  }

  chains
}

// Gives the name a current version, with the next number.
pub fn Catalog.add(edit self, name: Name, chain: Chain) {
  require @current(name) is none

  @last_number += 1
  edit history = @histories.get_or_insert(name, History { current: none, earlier: [] })
  history.current = Version { number: @last_number, chain }
}

// Makes the name's current version an earlier one, or drops it if its chain is damaged.
pub fn Catalog.retire(edit self, name: Name, damaged: Set<Chain>) {
  current = @current(name) else return
  var earlier = copy @histories[name].earlier
  if not damaged.has(current.chain) { earlier.insert(0, current) }
  earlier.truncate(@limit)
  @set_history(name, History { current: none, earlier })
}

// Drops the name's earlier version with this number, or all of them if no number is given.
pub fn Catalog.forget(edit self, name: Name, number: VersionNumber?) {
  var history = copy (@histories.get(name) else return)
  history.earlier.retain(version => number is some(unwanted) and version.number != unwanted)
  @set_history(name, history)
}

// Sets the limit, and drops each name's oldest versions beyond it.
pub fn Catalog.keep(edit self, limit: Limit) {
  @limit = limit
  for name in @histories.keys() {
    var history = copy @histories[name]
    history.earlier.truncate(limit)
    @set_history(name, history)
  }
}

// A name with no versions is left out of the catalog.
fn Catalog.set_history(edit self, name: Name, take history: History) {
  if history.current is none and history.earlier.is_empty() {
    _ = @histories.swap_remove(name)
  } else {
    @histories[name] = history
  }
}
