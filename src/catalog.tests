// The catalog just as single-catalog and unversioned builds declare it.
data UnversionedCatalog { chains: Map<Name, Chain> = Map() }

UnversionedCatalog is Bytes { is_saved = true }

test "an unversioned catalog's outlines are numbered from 1, in order of name" (
  original: UnversionedCatalog,
) {
  catalog = bytes.try_decode<Catalog>(bytes.encode(original)) else panic("it can be read")
  expect catalog.limit == 0 and catalog.last_number == original.chains.size
  expect catalog.histories.size == original.chains.size
  for index, name in original.chains.keys().sorted() {
    current = Version { number: index + 1, chain: original.chains[name] }
    expect catalog.histories[name] == History { current, earlier: [] }
  }
}

test "an unversioned build can't read a new catalog, and so can't rewrite it" (catalog: Catalog) {
  expect bytes.try_decode<UnversionedCatalog>(bytes.encode(each(catalog, Catalog.new()))) is none
}
