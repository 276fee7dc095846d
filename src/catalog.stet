// The catalog says which versions each name has, and which chain holds each one.
import bytes { Bytes }
import ./chain { Chain }

pub type Name = Text
  where not it.is_empty() and not it.chars.any(c => c.is_unsafe_to_print()),
    "can't be empty or have control characters"

pub type VersionNumber = Int where it >= 1

// How many earlier versions each name keeps.
pub type Limit = Int where 0 <= it <= 100

pub data Version { number: VersionNumber, chain: Chain }

// A deleted name has no current version. The earlier ones are listed newest first.
pub type History { pub readonly current: Version?, pub readonly earlier: List<Version> }
  // allow(slow-guard): no build writes more than 100 earlier versions
  claim every i, version in @earlier {
    (if @current is some(current) { current.number > version.number })
      and every newer in 0..i { @earlier[newer].number > version.number }
  }

pub History is Bytes

// `last_number` is kept even when its version is dropped, so that no number is used twice.
pub type Catalog {
  pub readonly histories: Map<Name, History>,
  pub readonly last_number: Size,
  pub readonly limit: Limit,
}
  claim every _, history in @histories { history.is_within(@limit, @last_number) }

pub Catalog is Bytes {
  is_saved = true
  version = 2

  fn upgrade(take old: CatalogV1) -> Catalog {
    var histories = Map<Name, History>()
    for index, entry in old.chains.entry_list().sorted_by(entry => entry.key[..]) {
      current = Version { number: index + 1, chain: entry.value }
      histories[entry.key] = History { current, earlier: [] }
    }

    Catalog { histories, last_number: old.chains.size, limit: 0 }
  }
}

// The catalog of the single-catalog and unversioned formats.
data CatalogV1 { chains: Map<Name, Chain> = Map() }

pub CatalogV1 is Bytes

// Returns all of the versions, newest first.
pub fn History.versions(self) -> List<Version> {
  claim every version: Version { result.has(version) == @has(version) }

  var versions = List<Version>()
  if @current is some(current) { versions.push(current) }
  versions + @earlier
}

fn History.chains(self) -> List<Chain> {
  claim every stored in result {
    any version: Version { @has(version) and version.chain == stored }
  }

  claim every version: Version {
    if @has(version) { result.has(version.chain) }
  }

  @versions().map(version => version.chain)
}

pub spec fn History.has(self, version: Version) -> Bool {
  @current == version or @earlier.has(version)
}

spec fn History.is_within(self, limit: Limit, last_number: Size) -> Bool {
  @earlier.size <= limit
    and (if @current is some(current) { current.number <= last_number })
    and every version in @earlier { version.number <= last_number }
}

pub fn Catalog.new() -> Catalog { Catalog { histories: Map(), last_number: 0, limit: 0 } }

pub spec fn Catalog.has(self, name: Name, version: Version) -> Bool {
  @histories.get(name) is some(history) and history.has(version)
}

pub spec fn Catalog.has_chain(self, stored: Chain) -> Bool {
  opaque
  any name: Name {
    any version: Version { @has(name, version) and version.chain == stored }
  }
}

pub spec fn Catalog.earlier(self, name: Name) -> [Version] {
  if @histories.get(name) is some(history) { history.earlier } else { [] }
}

pub fn Catalog.current(self, name: Name) -> Version? { (try @histories.get(name)).current }

// Returns the name's version with this number, or its current one if no number is given.
pub fn Catalog.find(self, name: Name, number: VersionNumber?) -> Version? {
  claim if result is some(version) { @has(name, version) }
  claim if number is none { result == @current(name) }
  claim every version: Version {
    if number is some(wanted) {
      (result == version) == (@has(name, version) and version.number == wanted)
    }
  }

  wanted = number else return @current(name)
  (try @histories.get(name)).versions().first_where(version => version.number == wanted)
}

// Whether the name has a version, current or earlier, whose chain isn't damaged.
pub fn Catalog.has_sound_version(self, name: Name, damaged: Set<Chain>) -> Bool {
  claim result == any version: Version { @has(name, version) and not damaged.has(version.chain) }

  history = @histories.get(name) else return false
  history.versions().any(version => not damaged.has(version.chain))
}

// Returns every version's chain.
pub fn Catalog.chains(self) -> List<Chain> {
  claim every stored: Chain { result.has(stored) == @has_chain(stored) }

  var chains = List<Chain>()
  for _, history in @histories {
    invariant every stored in chains { @has_chain(stored) }
    invariant every name: Name {
      every version: Version {
        if @has(name, version) and not _rest.has(name) { chains.has(version.chain) }
      }
    }

    chains += history.chains()
  }

  chains
}

// Gives the name a current version, with the next number.
pub fn Catalog.add(edit self, name: Name, chain: Chain) {
  require @current(name) is none
  claim @last_number == old @last_number + 1 and @limit == old @limit
  claim @current(name) is some(added) and added.number == @last_number and added.chain == chain
  claim @earlier(name) == (old self).earlier(name)
  claim every other: Name {
    other == name or @histories.get(other) == (old @histories).get(other)
  }

  @last_number += 1
  edit history = @histories.get_or_insert(name, History { current: none, earlier: [] })
  history.current = Version { number: @last_number, chain }
}

// Makes the name's current version an earlier one, or drops it if its chain is damaged.
pub fn Catalog.retire(edit self, name: Name, damaged: Set<Chain>) {
  claim if (old self).current(name) is some(retired) and damaged.has(retired.chain) {
    @earlier(name) == (old self).earlier(name)
  }

  current = @current(name) else return
  var earlier = copy @histories[name].earlier
  if not damaged.has(current.chain) { earlier.insert(0, current) }
  earlier.truncate(@limit)
  @set_history(name, History { current: none, earlier })
}

// Drops the name's earlier version with this number, or all of them if no number is given.
pub fn Catalog.forget(edit self, name: Name, number: VersionNumber?) {
  var history = copy (@histories.get(name) else return)
  history.earlier.retain(version => number is some(unwanted) and version.number != unwanted)
  @set_history(name, history)
}

// Moves all of one name's versions to another, in place of any that it had.
pub fn Catalog.rename(edit self, from: Name, to: Name) {
  history = @histories.swap_remove(from) else panic("only a name that has versions is renamed")
  @histories[to] = history
}

// Sets the limit, and drops each name's oldest versions beyond it.
pub fn Catalog.keep(edit self, limit: Limit) {
  claim @limit == limit and @last_number == old @last_number
  claim every name: Name {
    @current(name) == (old self).current(name)
      and @earlier(name) == (old self).earlier(name).first_items(limit)
  }

  names = @histories.keys()
  for index, name in names {
    invariant @limit == old @limit and @last_number == old @last_number
    invariant every other: Name {
      if names[..index].has(other) {
        @current(other) == (old self).current(other)
          and @earlier(other) == (old self).earlier(other).first_items(limit)
      } else {
        @histories.get(other) == (old @histories).get(other)
      }
    }

    var history = copy @histories[name]
    history.earlier.truncate(limit)
    @set_history(name, history)
  }

  @limit = limit
}

// A name with no versions is left out of the catalog.
fn Catalog.set_history(edit self, name: Name, take history: History) {
  proved require history.is_within(@limit, @last_number)

  if history.current is none and history.earlier.is_empty() {
    _ = @histories.swap_remove(name)
  } else {
    @histories[name] = history
  }
}
