// The rules for versions: what each kind of change does to the catalog. Nothing here uses the file.
import ./catalog { Catalog, Limit, Name, Version, VersionNumber }
import ./chain { Chain }
import ./outline { Outline }

pub type Change =
  | put(Name, read Outline)
  | delete(Name)
  | rename(from: Name, to: Name)
  | forget(Name, VersionNumber?)
  | keep(Limit)

// Whether `next` has the change, and differs from `previous` in nothing that the change isn't
// about.
pub spec fn is_made(change: Change, previous: Catalog, next: Catalog) -> Bool {
  opaque
  next.limit == (if change is :keep(limit) { limit } else { previous.limit })
    and next.last_number == previous.last_number + (if change is :put(_, _) { 1 } else { 0 })
    and every name: Name {
      match change {
        :put(changed, _) if changed == name => next.current(name) is not none
        :delete(changed) if changed == name => next.current(name) is none
        :rename(from, to) if to == name => next.histories.get(name) == previous.histories.get(from)
        :rename(from, _) if from == name => not next.histories.has(name)
        :forget(changed, _) if changed == name => next.current(name) == previous.current(name)
          and every version in next.earlier(name) { not forgets(change, name, version) }
        :keep(_) => next.current(name) == previous.current(name)
        else => next.histories.get(name) == previous.histories.get(name)
      }
    }
}

// The name that this one's versions have after the change.
pub spec fn name_after(change: Change, name: Name) -> Name {
  if change is :rename(from, to) and from == name { to } else { name }
}

// The name that this one's versions had before the change.
pub spec fn name_before(change: Change, name: Name) -> Name {
  if change is :rename(from, to) and to == name { from } else { name }
}

// Whether each number that had been used still has the same outline and chain, or is gone.
pub spec fn keeps_numbers(change: Change, previous: Catalog, next: Catalog) -> Bool {
  opaque
  every name: Name {
    every version: Version {
      if next.has(name, version) and version.number <= previous.last_number {
        previous.has(name_before(change, name), version)
      }
    }
  }
}

// Whether each of `next`'s versions is one that `previous` had, and is under the name it should be.
pub spec fn adds_no_version(change: Change, previous: Catalog, next: Catalog) -> Bool {
  every name: Name {
    every version: Version {
      if next.has(name, version) {
        previous.has(name_before(change, name), version)
          and name_after(change, name_before(change, name)) == name
      }
    }
  }
}

// Whether the catalogs have the same versions, apart from any with numbers that `next` has added.
pub spec fn has_same_older_versions(previous: Catalog, next: Catalog) -> Bool {
  every name: Name {
    every version: Version {
      version.number > previous.last_number
        or next.has(name, version) == previous.has(name, version)
    }
  }
}

spec fn forgets(change: Change, name: Name, version: Version) -> Bool {
  change is :forget(changed, number)
    and changed == name
    and (number is none or number == version.number)
}

// Whether the version was forgotten, or the name has as many newer earlier ones as it may keep.
// A rename drops just the versions of the name that it takes over. main.stet claims that none of
// those is sound.
pub spec fn may_drop(change: Change, next: Catalog, name: Name, version: Version) -> Bool {
  if change is :rename(_, to) { return name == to }
  forgets(change, name, version)
    or (next.earlier(name).size == next.limit
      and every kept in next.earlier(name) { kept.number > version.number })
}

// Whether each version that isn't damaged is still there, or else is one that the change may drop.
pub spec fn keeps_undamaged(
  change: Change,
  previous: Catalog,
  next: Catalog,
  damaged: Set<Chain>,
) -> Bool {
  opaque
  every name: Name {
    every version: Version {
      if previous.has(name, version) and not damaged.has(version.chain) {
        next.has(name_after(change, name), version) or may_drop(change, next, name, version)
      }
    }
  }
}

// Returns the catalog as the change leaves it, except for any new version.
pub fn remaining_versions(previous: Catalog, change: Change, damaged: Set<Chain>) -> Catalog {
  claim result.last_number == previous.last_number
  claim adds_no_version(change, previous, result)
  claim keeps_undamaged(change, previous, result, damaged)
  claim if change is :put(name, _) {
    is_made(:delete(name), previous, result)
  } else {
    is_made(change, previous, result)
  }

  var catalog = copy previous
  match change {
    :put(name, _) | :delete(name) => catalog.retire(name, damaged)
    :rename(from, to) => catalog.rename(from, to)
    :forget(name, number) => catalog.forget(name, number)
    :keep(limit) => catalog.keep(limit)
  }

  catalog
}
