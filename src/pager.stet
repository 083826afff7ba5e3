// A file of checksummed pages. Changed pages stay in memory until the journal writes them.
import crc
import io
import ./chains { Chains }
import ./heap { Heap }
import ./memory { cells_of, has_bytes, overwritten, same_outside }
import ./state { State }
import ./stored { Picture }
import ./sums

pub const page_size = 4096
pub const cells_per_page = page_size / 4
pub const usable_size = page_size - 4  // The checksum comes last.

// A state's id is 32 bits and counts units of four bytes, so it reaches 16 GiB.
pub const max_pages = 1 << 22
const default_cache_pages = 1 << 16

// Page 0 is the header. It starts with these and ends with checksums, and the pager's user has the
// rest.
const magic = "WRDGRPH2"
const first_format_magic = "WRDGRPH1"  // That format has no sum pages.
const page_count_at = 8
const revision_at = 12
pub const user_header_at = 20

pub data Damaged { problem: Text }
pub data TooLarge {}

// `bytes` is empty while the page isn't in memory.
type Page { bytes: List<u8> = [], is_changed: Bool = false }

pub type Pager {
  file: io.File?,
  pub readonly saved_page_count: Size,
  has_sums: Bool = true,
  pages: List<Page>,
  loaded: Deque<Size> = Deque(),  // pages that were read from the file, oldest first
  cache_pages: Size = default_cache_pages,
  // For proofs: what the file held, and what it holds with this pager's changes.
  saved: ProofOnly<List<u8>>,
  current: ProofOnly<List<u8>>,
  // Every page that has been read from the file was as `saved` has it.
  pub readonly is_faithful: ProofOnly<Bool> = proof_only(true),
  // For proofs: what the pager's users have stored in the cells.
  pub heap: ProofOnly<Heap> = proof_only(Heap.empty()),
  pub chains: ProofOnly<Chains> = proof_only(Chains.empty()),
  pub picture: ProofOnly<Picture> = proof_only(Picture.empty()),
}
  claim 0 < @pages.size <= max_pages and @current.size == @pages.size * page_size
  claim every page in @pages {
    page.bytes.size == page_size or (page.bytes.is_empty() and not page.is_changed)
  }

  claim @file is not none or @is_faithful

  // The cache is never stale, and never drops a change.
  claim if @is_faithful {
    every number, page in @pages {
      (page.bytes.is_empty() or page.bytes == page_of(@current, number))
        and (page.is_changed or page_of(@current, number) == page_of(@saved, number))
    }
  }

// For proofs: what a file holds when it's opened. A run can't know this, and doesn't depend on it,
// so it passes the defaults. What's proved for every Image is true of the run, with the right one.
pub data Image {
  bytes: ProofOnly<List<u8>> = proof_only([]),
  heap: ProofOnly<Heap> = proof_only(Heap.empty()),
  chains: ProofOnly<Chains> = proof_only(Chains.empty()),
  picture: ProofOnly<Picture> = proof_only(Picture.empty()),
}

spec fn page_of(bytes: [u8], number: Int) -> [u8] {
  start = number * page_size
  if 0 <= start <= bytes.size - page_size { bytes[start..start + page_size] } else { [] }
}

// Only the cache differs.
spec fn Pager.has_same_pages(self, earlier: Pager) -> Bool {
  @current == earlier.current
    and @follows(earlier)
    and @pages.size == earlier.pages.size
    and every number, page in @pages {
      page.is_changed == earlier.pages[number].is_changed
        and (not page.is_changed or page.bytes == earlier.pages[number].bytes)
    }
}

pub spec fn Pager.states(self) -> [State] { @picture.states }

pub spec fn Pager.cells(self) -> [u32] { cells_of(@current) }

// A pager that has read a wrong page never becomes faithful again.
pub spec fn Pager.follows(self, earlier: Pager) -> Bool { earlier.is_faithful or not @is_faithful }

fn blank_page() -> Page {
  Page { bytes: List.filled(page_size, u8(0)), is_changed: true }
}

// The sum starts from the page's number, so that a page in the wrong place is caught too.
fn checksum(number: Size, bytes: [u8]) -> u32 { crc.crc32c(u32(number), bytes[..usable_size]) }

pub fn is_intact(number: Size, bytes: [u8]) -> Bool {
  bytes.size == page_size and bytes.load_le32(usable_size) == checksum(number, bytes)
}

// Returns what the file has for this page, without checking it.
pub fn read_page(file: io.File, number: Size) -> List<u8> {
  file.read_exact(number * page_size, page_size)
    else fail Damaged { problem: "page {number} is missing" }
}

// Such a file can be read, but it has to be cleared before it's committed.
pub fn is_first_format(header: [u8]) -> Bool { header.starts_with(first_format_magic) }

// There's only a header, and the user's part of it is zeros.
pub spec fn is_blank(cells: [u32]) -> Bool {
  cells.size == page_size / 4
    and every cell in user_header_at / 4..usable_size / 4 { cells[cell] == 0 }
}

// Returns a pager that has just a header, and no file yet.
pub fn Pager.new() -> Pager {
  claim result.is_faithful and is_blank(result.cells())

  var header = blank_page()
  header.bytes[..magic.size].copy_from(magic)
  current: ProofOnly<List<u8>> = proof_only(header.bytes)

  Pager { file: none, saved_page_count: 0, pages: [header], saved: current, current }
}

// Keeps the header in memory, and at most `cache_pages` other unchanged pages.
pub fn Pager.open(
  take file: io.File,
  cache_pages: Size = default_cache_pages,
  image: Image = Image {},
) -> Pager {
  claim if succeeds and result.is_faithful { result.cells() == cells_of(image.bytes) }
  claim if succeeds { Pager.check_header returned _ }

  header = read_page(file, 0)
  has_sums = not is_first_format(header)
  if has_sums and not header.starts_with(magic) {
    fail Damaged { problem: "it isn't a word graph file" }
  }

  if not is_intact(0, header) { fail Damaged { problem: "page 0 fails its checksum" } }

  count = Int(header.load_le32(page_count_at))
  if not 0 < count <= max_pages or file.size() != count * page_size {
    fail Damaged { problem: "its size isn't the {count} pages that its header gives" }
  }

  spec is_right_size = image.bytes.size == count * page_size
  saved: ProofOnly<List<u8>> =
    proof_only(if is_right_size { image.bytes } else { repeated_byte(0, count * page_size) })
  is_faithful: ProofOnly<Bool> = proof_only(is_right_size and header == page_of(image.bytes, 0))
  var pages = List.filled(count, Page {})
  pages[0].bytes = header
  var pager = Pager {
    file,
    saved_page_count: count,
    has_sums,
    pages,
    cache_pages,
    saved,
    current: saved,
    is_faithful,
    heap: image.heap,
    chains: image.chains,
    picture: image.picture,
  }

  pager.check_header()
  pager
}

// Every commit changes the first sum page of some region, so those show if the header is out of
// date.
fn Pager.check_header(edit self) {
  spec region_count = (old @pages.size - 1).ceil_div(sums.region_size)
  claim @has_same_pages(old self)
  claim if succeeds {
    every region in 0..region_count { Pager.load(number: 1 + region * sums.region_size) returned _ }
  }

  for region in 0..(@pages.size - 1).ceil_div(sums.region_size) {
    @load(1 + region * sums.region_size)
  }
}

pub fn Pager.page_count(self) -> Size { @pages.size }

pub fn Pager.is_sum_page(self, number: Size) -> Bool { @has_sums and sums.is_sum_page(number) }

pub fn Pager.is_changed(self) -> Bool {
  claim if @is_faithful and not result {
    every number in 0..@pages.size { page_of(@current, number) == page_of(@saved, number) }
  }

  @pages.any(page => page.is_changed)
}

fn Pager.load(edit self, number: Size) {
  claim @has_same_pages(old self)
  claim if succeeds { number < @pages.size and not @pages[number].bytes.is_empty() }

  if number >= @pages.size { fail Damaged { problem: "a link leads past the last page" } }
  if @pages[number].bytes.is_empty() { @fetch(number) }
}

fn Pager.fetch(edit self, number: Size) {
  require number < @pages.size and not @pages[number].is_changed
  claim @has_same_pages(old self)

  // A page is taken from the file only if it has the checksum that's recorded for it.
  claim if succeeds { is_intact(number, @pages[number].bytes) }
  claim if succeeds and @has_sums {
    any Pager.check_is_current(_, checked, sum) returned _ {
      checked == number and sum == checksum(number, @pages[number].bytes)
    }
  }

  bytes = read_page(@file else panic("without a file, every page is in memory"), number)
  if not is_intact(number, bytes) { fail Damaged { problem: "page {number} fails its checksum" } }
  if @has_sums { @check_is_current(number, bytes.load_le32(usable_size)) }

  if @loaded.size >= @cache_pages and @loaded.pop_front() is some(oldest) {
    if not @pages[oldest].is_changed { @pages[oldest] = Page {} }
  }

  @is_faithful = proof_only(@is_faithful and bytes == page_of(@saved, number))
  @pages[number] = Page { bytes }
  @loaded.push_back(number)
}

// Returns none if the page that records it isn't in memory.
spec fn Pager.recorded_sum(self, number: Int) -> u32? {
  if not 0 < number < @pages.size { return none }
  place = sums.place_of(number)
  @pages[place.page].bytes.le32(place.offset)
}

fn Pager.check_is_current(edit self, number: Size, sum: u32) {
  require 0 < number < @pages.size
  claim @has_same_pages(old self)
  claim if succeeds { @recorded_sum(number) == sum }

  place = sums.place_of(number)
  @load(place.page)
  if @pages[place.page].bytes.load_le32(place.offset) != sum {
    fail Damaged { problem: "page {number} is from another commit than page {place.page}" }
  }
}

// What `view` shows at this address.
pub spec fn Pager.bytes_from(self, address: Int) -> [u8] {
  page = page_of(@current, address / page_size)
  if address >= 0 and address % page_size <= usable_size and not page.is_empty() {
    page[address % page_size..usable_size]
  } else {
    []
  }
}

pub proof fn Pager.reads_its_bytes(self, address: Int, bytes: [u8]) {
  require 0 <= address < 4 * @cells().size, address % page_size + bytes.size <= usable_size
  require has_bytes(@cells(), address, bytes)
  claim @bytes_from(address).starts_with(bytes)
}

// Calls `f` with the bytes from this address to the end of its page, which are at least `size`.
pub fn Pager.view<T: Owned>(edit self, address: Size, size: Size, f: fn([u8]) -> T) -> T {
  (number, offset) = (address / page_size, address % page_size)
  @load(number)
  if offset + size > usable_size { fail Damaged { problem: "a record runs off page {number}" } }
  f(@pages[number].bytes[offset..usable_size])
}

pub fn Pager.write(edit self, address: Size, bytes: [u8]) {
  claim @follows(old self)
  claim if succeeds {
    address % page_size + bytes.size <= usable_size
      and address + bytes.size <= old @current.size
      and @current == overwritten(old @current, address, bytes)
  }

  claim if succeeds {
    has_bytes(@cells(), address, bytes)
      and same_outside((old self).cells(), @cells(), address / 4, (address + bytes.size + 3) / 4)
  }

  @view(address, bytes.size, _ => {})  // This loads the page, and checks that the bytes fit.
  @store(address / page_size, address % page_size, bytes)
}

// The page has to be in memory.
fn Pager.store(edit self, number: Size, offset: Size, bytes: [u8]) {
  require number < @pages.size and offset + bytes.size <= @pages[number].bytes.size
  require not @pages[number].bytes.is_empty()
  claim @current == overwritten(old @current, number * page_size + offset, bytes)

  edit page = @pages[number]
  page.bytes[offset..offset + bytes.size].copy_from(bytes)
  page.is_changed = true
  @current = proof_only(overwritten(@current, number * page_size + offset, bytes))
}

pub fn Pager.get32(edit self, address: Size) -> u32 {
  claim @cells() == (old self).cells() and @follows(old self)
  claim if succeeds and @is_faithful and address % 4 == 0 {
    address / 4 < @cells().size and result == @cells()[address / 4]
  }

  @view(address, 4, bytes => bytes.load_le32(0))
}

pub fn Pager.set32(edit self, address: Size, value: u32) {
  claim @follows(old self)
  claim if succeeds and address % 4 == 0 {
    address / 4 < @cells().size and @cells() == (old self).cells().with_item_at(address / 4, value)
  }

  @write(address, value.le_bytes())
}

pub fn Pager.get64(edit self, address: Size) -> u64 {
  claim @cells() == (old self).cells() and @follows(old self)
  claim if succeeds and @is_faithful and address % 4 == 0 {
    result == memory.pair_at(@cells(), address / 4)
  }

  @view(address, 8, bytes => bytes.load_le64(0))
}

pub fn Pager.set64(edit self, address: Size, value: u64) {
  claim @follows(old self)
  claim if succeeds and address % 4 == 0 {
    memory.pair_at(@cells(), address / 4) == value
      and same_outside((old self).cells(), @cells(), address / 4, address / 4 + 2)
  }

  @write(address, value.le_bytes())
}

// Adds a page of zeros, and returns its number.
pub fn Pager.add_page(edit self) -> Size {
  spec before = (old self).cells()
  claim @follows(old self)
  claim fails == (old @pages.size * page_size >= 16 << 30)  // Only a file of 16 GiB is full.
  claim if succeeds { not sums.is_sum_page(result) and result < max_pages }
  claim if succeeds {
    before.size <= result * cells_per_page
      and @cells().size == (result + 1) * cells_per_page
      and every cell, value in @cells() { value == memory.cell_at(before, cell) }
  }

  if @pages.size >= max_pages { fail TooLarge {} }
  if sums.is_sum_page(@pages.size) { @pages.push(blank_page()) }
  @pages.push(blank_page())
  spec added = repeated_byte(0, @pages.size * page_size - @current.size)
  @current = proof_only(@current + added)
  @pages.size - 1
}

// Drops every page but the header, and zeroes the user's part of that. The file then has the
// current format.
pub fn Pager.clear(edit self) {
  claim @follows(old self)
  claim if succeeds { is_blank(@cells()) }

  @write(0, magic)
  @has_sums = true
  @write(user_header_at, [0; usable_size - user_header_at])
  @pages.truncate(1)
  @current = proof_only(@current[..page_size])

  @loaded = Deque()
}

// Brings the header and the checksums up to date, and returns the changed pages' numbers in order.
// The header is always among them, and its revision tells it from that of any earlier commit.
pub fn Pager.seal(edit self) -> List<Size> {
  require @has_sums

  // Each changed page is listed, and its checksum is recorded in a page that's listed too.
  claim if succeeds {
    every number, page in @pages { result.has(number) == page.is_changed and @is_sealed(number) }
  }

  @set32(page_count_at, u32(@pages.size))
  @set64(revision_at, @get64(revision_at) +% 1)

  // Recording a page's checksum changes an earlier page, so this goes from the end back.
  var changed = List<Size>()
  for number in reverse 0..@pages.size {
    invariant @pages.size == old @pages.size
    invariant every later in number..@pages.size { @is_sealed(later) }
    invariant every other in 0..@pages.size {
      changed.has(other) == (other >= number and @pages[other].is_changed)
    }

    if not @pages[number].is_changed { continue }
    spec before = self
    sum = checksum(number, @pages[number].bytes)
    @store(number, usable_size, sum.le_bytes())
    changed.push(number)
    if number > 0 {
      place = sums.place_of(number)
      @load(place.page)
      @store(place.page, place.offset, sum.le_bytes())
    }

    prove @is_sealed(number)
    prove every later in number + 1..@pages.size { @is_sealed(later) } by {
      prove before.is_sealed(later)
      if number > 0 { sums.places_are_apart(number, later) }
    }
  }

  changed.reverse()
  changed
}

spec fn Pager.is_sealed(self, number: Int) -> Bool {
  require 0 <= number < @pages.size

  page = @pages[number]
  if not page.is_changed { return true }
  is_intact(number, page.bytes)
    and (number == 0
      or (@pages[sums.place_of(number).page].is_changed
        and @recorded_sum(number) == checksum(number, page.bytes)))
}

// Returns a whole page that `seal` has listed.
pub fn Pager.sealed_page(self, number: Size) -> [u8] {
  require number < @pages.size and @pages[number].is_changed

  @pages[number].bytes
}

// Returns all the bytes of the file for a pager from `new`.
pub fn Pager.into_bytes(take self) -> List<u8> {
  require @saved_page_count == 0

  var bytes = List<u8>()
  for number in @seal() { bytes.extend(@sealed_page(number)) }
  bytes
}
