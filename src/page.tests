fn sample() -> List<u8> { encode(5, Page { next: 0x0102, payload: [7, 8, 9] }) }

test "the layout, worked by hand" {
  expect sample()[4..15] == [2, 1, 0, 0, 3, 0, 0, 0, 7, 8, 9]
  expect sample()[15..] == List.filled(4081, u8(0))
}

test "an empty page and a full one read back" {
  page = Page { next: 9, payload: List.filled(each(0, capacity), u8(0xff)) }
  expect decode(3, encode(3, page)) == page
}

test "a change to any byte is noticed" {
  for at in 0..size {
    var raw = sample()
    raw[at] ^= u8(1) << (at % 8)
    expect decode(5, raw) is none
  }
}

test "a page that's misplaced, cut short or blank is refused" {
  expect decode(6, sample()) is none
  expect decode(5, sample()[..size - 1]) is none
  expect decode(5, List.filled(size, u8(0))) is none
}

test "a payload that's larger than the page is refused, even with a good checksum" {
  var raw = sample()
  raw.store_le32(payload_size_offset, capacity + 1)
  raw.store_le32(0, checksum(5, raw[4..]))
  expect decode(5, raw) is none
}
