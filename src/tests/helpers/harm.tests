// Damages the file named shop.
import server/scenarios { run_command, write_file }
import /src/outline
import /src/page
import ./commands { expect_refusal, pages_in_shop, shop_bytes }
import ./shops { with_arch_after_catalog }

pub type PageOffset = Int where 0 <= it < page.size

// The three that change a page's pointer keep its checksum right.
pub type Harm =
  | flipped(PageOffset)
  | filled(u8)
  | loops  // points to itself
  | points_to(number: u8)
  | leaves(distance: u8)   // points this far past the end of the file
  | cut(left: PageOffset)  // takes all the pages that follow too

// Any byte would spoil a page's checksum. This one is past the page's three fields, so a flipped
// bit there leaves its pointer as it was.
pub const payload_byte = 30

pub fn harm_page(number: Int, harm: Harm) {
  start = number * page.size
  match harm {
    :flipped(at) => flip_bit(start + at)
    :filled(byte) => overwrite_page(number, List.filled(page.size, byte))
    :loops => redirect(number, number)
    :points_to(next) => redirect(number, next)
    :leaves(distance) => redirect(number, pages_in_shop() + distance)
    :cut(left) => cut_shop_to(start + left)
  }
}

pub fn corrupt_page(number: Int) { harm_page(number, :flipped(payload_byte)) }

pub fn flip_bit(at: Int) {
  var file_bytes = shop_bytes()
  file_bytes[at] ^= 1
  write_file("shop", file_bytes)
}

pub fn cut_shop_to(size: Int) { write_file("shop", shop_bytes()[..size]) }

// Gives one page the bytes that it had in an earlier copy of the file.
pub fn put_back(number: Int, earlier: [u8]) {
  overwrite_page(number, bytes_of_page(earlier, number))
}

// Corrupts a sound version of one page, and returns that page. A restored version has the same
// bytes as its source, so this tries each page that has them.
pub fn damage_version(name: Str, number: Int) -> Int {
  (sound, fetch) = (shop_bytes(), "fetch shop {name} --version {number}")
  payload = outline.parse(run_command(fetch).stdout).encode()
  for candidate in 0..pages_in_shop() {
    if not bytes_of_page(sound, candidate).contains(payload) { continue }
    corrupt_page(candidate)
    if run_command(fetch).exit_code == 3 { return candidate }
    write_file("shop", sound)
  }

  panic("a sound version is on some page")
}

// Harms one of arch's pages in the file that `with_arch_after_catalog` makes.
pub fn with_damaged_arch(number: Int, harm: Harm, scene: fn()) {
  with_arch_after_catalog(() => {
    harm_page(number, harm)
    expect_refusal("fetch shop arch", 3)
    scene()
  })
}

// Where in the file the zeros that end this page begin.
pub fn start_of_zeros(number: Int) -> Int {
  file_bytes = copy shop_bytes()[..(number + 1) * page.size]
  1 + (file_bytes.find_last_where(byte => byte != 0) else panic("a header isn't blank"))
}

fn bytes_of_page(file_bytes: [u8], number: Int) -> [u8] {
  file_bytes[number * page.size..(number + 1) * page.size]
}

pub fn decode_page(number: Int) -> page.Page {
  page.decode(u32(number), bytes_of_page(shop_bytes(), number)) else panic("the page is sound")
}

fn overwrite_page(number: Int, raw: [u8]) {
  var file_bytes = shop_bytes()
  file_bytes[number * page.size..(number + 1) * page.size].copy_from(raw)
  write_file("shop", file_bytes)
}

fn redirect(number: Int, next: Int) {
  redirected = page.Page { ..decode_page(number), next: u32(next) }
  overwrite_page(number, page.encode(u32(number), redirected))
}
