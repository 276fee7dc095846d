// The layout of one page. Numbers are little-endian.
//
//   4 bytes   CRC-32C of the page's number and the rest of the page
//   4 bytes   the number of the next page in the chain, or 0 in the last one (but see header.stet)
//   4 bytes   the size of the payload
//   the rest  the payload, padded with zeros
import crc

must not panic

pub const size = 4096
pub const next_offset = 4
const payload_size_offset = 8
const payload_offset = 12
pub const capacity = size - payload_offset

// Page 0 holds a header, so no chain can continue there.
pub const end_of_chain: u32 = 0

pub data Page { next: u32, payload: List<u8> } where payload.size <= capacity

// Returns the bytes to write at the page with this number.
pub fn encode(number: u32, page: Page) -> List<u8> {
  claim result.size == size
  claim decode(number, result) == page

  var body = List<u8>()
  body.put_le32(page.next)
  body.put_le32(u32(page.payload.size))
  body.extend(page.payload)
  body.grow_by(capacity - page.payload.size, 0)

  var raw = List<u8>()
  raw.put_le32(checksum(number, body))
  raw + body
}

// Returns none if the bytes aren't a page that was written at this number.
pub fn decode(number: u32, raw: [u8]) -> Page? {
  if raw.size != size or raw.load_le32(0) != checksum(number, raw[next_offset..]) { return none }
  payload_size = Int(raw.load_le32(payload_size_offset))
  if payload_size > capacity { return none }

  Page {
    next: raw.load_le32(next_offset),
    payload: copy raw[payload_offset..payload_offset + payload_size],
  }
}

// The number is included so that a sound page in the wrong place counts as damage.
fn checksum(number: u32, body: [u8]) -> u32 { crc.crc32c(crc.crc32c(0, number.le_bytes()), body) }
