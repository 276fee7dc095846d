// Works out which pages are in use and which versions are damaged. Neither is saved in the file.
part of store

// While any chain is damaged, every page counts as in use.
data Survey { space: Space, damaged: Set<Chain> }

// Finds the pages in use, and the chains that are damaged, by following every one.
fn Store.survey(self) -> Survey {
  claim never uses files except [files.read]
  claim if succeeds { result.space.page_count() == @page_count }
  claim every file_bytes: List<u8> {
    if succeeds and io.holds(@file.name, file_bytes) { @is_surveyed(file_bytes, result) }
  }

  var chains = @catalog.chains()
  if @root is some(root) { chains.push(root) }
  if @spare is :stored(spare) { chains.push(spare) }

  var space = Space.new(@page_count), damaged = Set<Chain>()
  for index, stored in chains {
    invariant every file_bytes: List<u8> {
      if io.holds(@file.name, file_bytes) {
        every done in 0..index {
          damaged.has(chains[done])
            or (chain.is_sound(file_bytes, @page_count, chains[done])
              and is_marked(space, file_bytes, chains[done]))
        }
      }
    }

    invariant every file_bytes: List<u8> {
      every other: Chain {
        if io.holds(@file.name, file_bytes) and damaged.has(other) {
          not chain.is_sound(file_bytes, @page_count, other)
        }
      }
    }

    invariant every file_bytes: List<u8> {
      if io.holds(@file.name, file_bytes) {
        every number: u32 {
          if space.is_in_use(number) { number < first_chain_page or @reaches(file_bytes, number) }
        }
      }
    }

    invariant every file_bytes: List<u8> {
      if io.holds(@file.name, file_bytes) and @is_sound(file_bytes) { damaged.is_empty() }
    }

    contents = chain.read(@file, @page_count, stored) catch Damage(_) {
      damaged.add(stored)
      continue
    }

    spec earlier = space
    space.mark(contents.pages)
    prove every file_bytes: List<u8> {
      if io.holds(@file.name, file_bytes) { is_marked(space, file_bytes, stored) }
    } by {
      if io.holds(@file.name, file_bytes) {
        chain.reaches_only_its_pages(file_bytes, stored.first, contents.pages)
      }
    }

    prove every file_bytes: List<u8> {
      if io.holds(@file.name, file_bytes) {
        every number in contents.pages { chain.reaches(file_bytes, stored.first, number) }
      }
    } by {
      if io.holds(@file.name, file_bytes) {
        chain.reaches_all_its_pages(file_bytes, stored.first, contents.pages)
      }
    }

    prove every file_bytes: List<u8> {
      every other: Chain {
        if is_marked(earlier, file_bytes, other) { is_marked(space, file_bytes, other) }
      }
    }
  }

  // Any page might be the rest of a damaged chain.
  if not damaged.is_empty() {
    space = Space.full(@page_count, chain.pages_reached(@file, chains))
  }

  Survey { space, damaged }
}

// Whether the survey is true of a file with these bytes. The header and each page that's reached
// are in use. In a sound file every other page is free, whatever it holds and however it was left
// behind.
spec fn Store.is_surveyed(self, file_bytes: [u8], survey: Survey) -> Bool {
  @has_just_this_damage(file_bytes, survey.damaged) and every number: u32 {
    if number < first_chain_page or @reaches(file_bytes, number) {
      survey.space.is_in_use(number)
    } else {
      if @is_sound(file_bytes) { not survey.space.is_in_use(number) }
    }
  }
}

// Whether following the pointers in the file leads to this page from a version, or from a copy of
// the catalog that's being kept.
spec fn Store.reaches(self, file_bytes: [u8], number: u32) -> Bool {
  (@root is some(root) and chain.reaches(file_bytes, root.first, number))
    or (@spare is :stored(spare) and chain.reaches(file_bytes, spare.first, number))
    or any stored: Chain {
      @catalog.has_chain(stored) and chain.reaches(file_bytes, stored.first, number)
    }
}

// Whether all of those chains are sound.
spec fn Store.is_sound(self, file_bytes: [u8]) -> Bool {
  (if @root is some(root) { chain.is_sound(file_bytes, @page_count, root) })
    and (if @spare is :stored(spare) { chain.is_sound(file_bytes, @page_count, spare) })
    and every stored: Chain {
      if @catalog.has_chain(stored) { chain.is_sound(file_bytes, @page_count, stored) }
    }
}

spec fn Store.has_sound_version(self, file_bytes: [u8], name: Name) -> Bool {
  any version: Version {
    @catalog.has(name, version) and chain.is_sound(file_bytes, @page_count, version.chain)
  }
}

spec fn is_marked(space: Space, file_bytes: [u8], stored: Chain) -> Bool {
  opaque
  every number: u32 {
    if chain.reaches(file_bytes, stored.first, number) { space.is_in_use(number) }
  }
}

spec fn Store.has_just_this_damage(self, file_bytes: [u8], damaged: Set<Chain>) -> Bool {
  opaque
  every stored: Chain {
    if @catalog.has_chain(stored) {
      damaged.has(stored) == not chain.is_sound(file_bytes, @page_count, stored)
    }
  }
}
