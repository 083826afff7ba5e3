// A file of checksummed pages. Changed pages stay in memory until the journal writes them.
import crc
import io
import ./sums

pub const page_size = 4096
pub const usable_size = page_size - 4  // The checksum comes last.

// A state's id is 32 bits and counts units of four bytes, so it reaches 16 GiB.
pub const max_pages = 1 << 22
const default_cache_pages = 1 << 16

// Page 0 is the header. It starts with these and ends with checksums, and the pager's user has the
// rest.
const magic = "WRDGRPH2"
const first_format_magic = "WRDGRPH1"  // That format has no sum pages.
const page_count_at = 8
const revision_at = 12
pub const user_header_at = 20

pub data Damaged { problem: Text }
pub data TooLarge {}

// `bytes` is empty while the page isn't in memory.
type Page { bytes: List<u8> = [], is_changed: Bool = false }

pub type Pager {
  file: io.File?,
  pub readonly saved_page_count: Size,
  has_sums: Bool = true,
  pages: List<Page>,
  loaded: Deque<Size> = Deque(),  // pages that were read from the file, oldest first
  cache_pages: Size = default_cache_pages,
}

fn blank_page() -> Page {
  Page { bytes: List.filled(page_size, u8(0)), is_changed: true }
}

// The sum starts from the page's number, so that a page in the wrong place is caught too.
fn checksum(number: Size, bytes: [u8]) -> u32 { crc.crc32c(u32(number), bytes[..usable_size]) }

pub fn is_intact(number: Size, bytes: [u8]) -> Bool {
  bytes.size == page_size and bytes.load_le32(usable_size) == checksum(number, bytes)
}

// Returns what the file has for this page, without checking it.
pub fn read_page(file: io.File, number: Size) -> List<u8> {
  file.read_exact(number * page_size, page_size)
    else fail Damaged { problem: "page {number} is missing" }
}

// Such a file can be read, but it has to be cleared before it's committed.
pub fn is_first_format(header: [u8]) -> Bool { header.starts_with(first_format_magic) }

// Returns a pager that has just a header, and no file yet.
pub fn Pager.new() -> Pager {
  var header = blank_page()
  header.bytes[..magic.size].copy_from(magic)
  Pager { file: none, saved_page_count: 0, pages: [header] }
}

// Keeps the header in memory, and at most `cache_pages` other unchanged pages.
pub fn Pager.open(take file: io.File, cache_pages: Size = default_cache_pages) -> Pager {
  header = read_page(file, 0)
  has_sums = not is_first_format(header)
  if has_sums and not header.starts_with(magic) {
    fail Damaged { problem: "it isn't a word graph file" }
  }

  if not is_intact(0, header) { fail Damaged { problem: "page 0 fails its checksum" } }

  count = Int(header.load_le32(page_count_at))
  if count > max_pages or file.size() != count * page_size {
    fail Damaged { problem: "its size isn't the {count} pages that its header gives" }
  }

  var pages = List.filled(count, Page {})
  pages[0].bytes = header
  var pager = Pager { file, saved_page_count: count, has_sums, pages, cache_pages }

  // Every commit changes one of these, so they show whether the header itself is out of date.
  for number in 1..count by sums.region_size { pager.load(number) }
  pager
}

pub fn Pager.page_count(self) -> Size { @pages.size }

pub fn Pager.is_sum_page(self, number: Size) -> Bool { @has_sums and sums.is_sum_page(number) }

pub fn Pager.is_changed(self) -> Bool { @pages.any(page => page.is_changed) }

fn Pager.load(edit self, number: Size) {
  if number >= @pages.size { fail Damaged { problem: "a link leads past the last page" } }
  if @pages[number].bytes.is_empty() { @fetch(number) }
}

fn Pager.fetch(edit self, number: Size) {
  bytes = read_page(@file else panic("without a file, every page is in memory"), number)
  if not is_intact(number, bytes) { fail Damaged { problem: "page {number} fails its checksum" } }
  if @has_sums { @check_is_current(number, bytes.load_le32(usable_size)) }

  if @loaded.size >= @cache_pages and @loaded.pop_front() is some(oldest) {
    if not @pages[oldest].is_changed { @pages[oldest] = Page {} }
  }

  @pages[number].bytes = bytes
  @loaded.push_back(number)
}

fn Pager.check_is_current(edit self, number: Size, sum: u32) {
  place = sums.place_of(number)
  @load(place.page)
  if @pages[place.page].bytes.load_le32(place.offset) != sum {
    fail Damaged { problem: "page {number} is from another commit than page {place.page}" }
  }
}

// Calls `f` with the bytes from this address to the end of its page, which are at least `size`.
pub fn Pager.view<T: Owned>(edit self, address: Size, size: Size, f: fn([u8]) -> T) -> T {
  (number, offset) = (address / page_size, address % page_size)
  @load(number)
  if offset + size > usable_size { fail Damaged { problem: "a record runs off page {number}" } }
  f(@pages[number].bytes[offset..usable_size])
}

pub fn Pager.write(edit self, address: Size, bytes: [u8]) {
  @view(address, bytes.size, _ => {})  // This loads the page, and checks that the bytes fit.
  offset = address % page_size
  edit page = @pages[address / page_size]
  page.bytes[offset..offset + bytes.size].copy_from(bytes)
  page.is_changed = true
}

pub fn Pager.get32(edit self, address: Size) -> u32 {
  @view(address, 4, bytes => bytes.load_le32(0))
}

pub fn Pager.set32(edit self, address: Size, value: u32) { @write(address, value.le_bytes()) }

pub fn Pager.get64(edit self, address: Size) -> u64 {
  @view(address, 8, bytes => bytes.load_le64(0))
}

pub fn Pager.set64(edit self, address: Size, value: u64) { @write(address, value.le_bytes()) }

// Adds a page of zeros, and returns its number.
pub fn Pager.add_page(edit self) -> Size {
  claim if succeeds { not sums.is_sum_page(result) }

  if @pages.size >= max_pages { fail TooLarge {} }
  if sums.is_sum_page(@pages.size) { @pages.push(blank_page()) }
  @pages.push(blank_page())
  @pages.size - 1
}

// Drops every page but the header, and zeroes the user's part of that. The file then has the
// current format.
pub fn Pager.clear(edit self) {
  @write(0, magic)
  @has_sums = true
  @write(user_header_at, [0; usable_size - user_header_at])
  @pages.truncate(1)
  @loaded = Deque()
}

// Brings the header and the checksums up to date, and returns the changed pages' numbers in order.
// The header is always among them, and its revision tells it from that of any earlier commit.
pub fn Pager.seal(edit self) -> List<Size> {
  require @has_sums

  @set32(page_count_at, u32(@pages.size))
  @set64(revision_at, @get64(revision_at) +% 1)

  // Recording a page's checksum changes an earlier page, so this goes from the end back.
  var changed = List<Size>()
  for number in reverse 0..@pages.size {
    if not @pages[number].is_changed { continue }
    sum = checksum(number, @pages[number].bytes)
    @pages[number].bytes.store_le32(usable_size, sum)
    changed.push(number)
    if number > 0 {
      place = sums.place_of(number)
      @set32(place.page * page_size + place.offset, sum)
    }
  }

  changed.reverse()
  changed
}

// Returns a whole page that `seal` has listed.
pub fn Pager.sealed_page(self, number: Size) -> [u8] {
  require number < @pages.size and @pages[number].is_changed

  @pages[number].bytes
}

// Returns all the bytes of the file for a pager from `new`.
pub fn Pager.into_bytes(take self) -> List<u8> {
  require @saved_page_count == 0

  var bytes = List<u8>()
  for number in @seal() { bytes.extend(@sealed_page(number)) }
  bytes
}
