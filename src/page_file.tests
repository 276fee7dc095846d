// Makes a page corrupt, for the tests of the header and the store. It writes past the page's three
// fields, so that only the checksum shows it.
pub fn scratch_page(path: Path, number: u32) {
  file = io.open_to_write(path, create: false)
  file.write_at(offset_of(number) + 20, "scratch")
  file.sync()
}
