// Opens a file's header and catalog, and gets around a damaged copy of either.
part of store

fn load(take file: io.File) -> Store {
  claim never uses files except [files.read]

  // What it returns is what the file holds, even if that was cut short.
  claim every file_bytes: List<u8> {
    if succeeds and io.holds(old file.name, file_bytes) {
      result.page_count
          == min(Int(result.copies.current().page_count), file_bytes.size.ceil_div(page.size))
        and if result.root is some(root) {
          (result.copies.current().root == root or result.copies.current().spare == :stored(root))
            and any contents: Contents {
              chain.is_stored(file_bytes, result.page_count, root, contents)
                and bytes.try_decode<Catalog>(contents.payload) == result.catalog
            }
        } else {
          result.copies.current().root is none and result.catalog == Catalog.new()
        }
    }
  }

  // A change discards what lies past the store's pages, so no byte that the header counts is there.
  claim every file_bytes: List<u8> {
    if succeeds and io.holds(old file.name, file_bytes) {
      offset_of(result.page_count)
        >= min(offset_of(result.copies.current().page_count), file_bytes.size)
    }
  }

  // It never refuses a sound header and one sound copy of the catalog, even after a cut.
  claim every file_bytes: List<u8> {
    every current: Header {
      every catalog: Catalog {
        if io.holds(old file.name, file_bytes)
            and header.is_current(file_bytes, current)
            and offset_of(first_chain_page) <= file_bytes.size
            and has_catalog(file_bytes, current, catalog) {
          fails io.Error
            or (succeeds and result.copies.current() == current and result.catalog == catalog)
        }
      }
    }
  }

  // It counts on no spare that's damaged, and gives up neither of two separate, sound copies.
  claim every file_bytes: List<u8> {
    if succeeds and io.holds(old file.name, file_bytes) and result.spare is :stored(spare) {
      chain.is_sound(file_bytes, result.page_count, spare)
    }
  }

  claim every file_bytes: List<u8> {
    every catalog: Catalog {
      if succeeds
          and io.holds(old file.name, file_bytes)
          and offset_of(result.copies.current().page_count) <= file_bytes.size
          and has_two_copies(file_bytes, result.copies.current(), catalog) {
        result.root == result.copies.current().root
          and result.spare == result.copies.current().spare
      }
    }
  }

  copies = header.read(file) else fail Damaged.header
  current = copies.current()

  // A file that was cut short may have fewer pages than its header says. One that's only partly
  // there still counts, since it may be an outline's.
  size = file.size()
  if size < offset_of(first_chain_page) { fail Damaged.header }
  page_count = u32(min(Int(current.page_count), size.ceil_div(page.size)))

  header_root = current.root else return Store {
    file,
    copies,
    page_count,
    root: none,
    spare: :absent,
    catalog: Catalog.new(),
  }

  (root, spare, contents) = read_catalog(file, page_count, header_root, current.spare)
  catalog = bytes.try_decode<Catalog>(contents.payload) else fail Damaged.catalog(:wrong_contents)

  Store { file, copies, page_count, root, spare, catalog }
}

// Returns the root and the spare as damage has left them, and what the root holds.
fn read_catalog(
  file: io.File,
  page_count: u32,
  root: Chain,
  spare: Spare,
) -> (Chain, Spare, Contents) {
  contents = chain.read(file, page_count, root) catch Damage(damage) {
    :stored(spare_chain) = spare else fail Damaged.catalog(damage)
    rescued = chain.read(file, page_count, spare_chain) catch Damage(_) {
      fail Damaged.catalog(damage)
    }

    return (spare_chain, :lost, rescued)
  }

  :stored(spare_chain) = spare else return (root, spare, contents)
  spare_contents = chain.read(file, page_count, spare_chain) catch Damage(_) {
    return (root, :lost, contents)
  }

  // The copies hold the same bytes, so no checksum shows that one has strayed into the other.
  have_merged = spare_contents.pages.last() == contents.pages.last()
  (root, if have_merged { :lost } else { spare }, contents)
}

// Whether this header leads to this catalog in what's left of the file, by its root or, if
// that's damaged, by its spare.
spec fn has_catalog(file_bytes: [u8], current: Header, catalog: Catalog) -> Bool {
  pages_left = u32(min(Int(current.page_count), file_bytes.size.ceil_div(page.size)))
  current.root is some(root)
    and if chain.is_sound(file_bytes, pages_left, root) {
      holds_catalog(file_bytes, pages_left, root, catalog)
    } else {
      current.spare is :stored(spare) and holds_catalog(file_bytes, pages_left, spare, catalog)
    }
}

spec fn holds_catalog(file_bytes: [u8], page_count: u32, stored: Chain, catalog: Catalog) -> Bool {
  any contents: Contents {
    chain.is_stored(file_bytes, page_count, stored, contents)
      and bytes.spells(contents.payload, catalog)
  }
}

// Whether this header leads to two sound copies of this catalog that have no page in common.
spec fn has_two_copies(file_bytes: [u8], current: Header, catalog: Catalog) -> Bool {
  opaque
  current.root is some(root) and current.spare is :stored(spare) and any in_root: Contents {
    any in_spare: Contents {
      chain.is_stored(file_bytes, current.page_count, root, in_root)
        and chain.is_stored(file_bytes, current.page_count, spare, in_spare)
        and bytes.spells(in_root.payload, catalog)
        and in_spare.payload == in_root.payload
        and every number in in_root.pages { not in_spare.pages.has(number) }
    }
  }
}
