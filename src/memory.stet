// How proofs see the file: as a list of cells, each of four bytes. Every count and link is one
// cell.

pub spec fn cells_of(bytes: [u8]) -> [u32] {
  opaque

  claim result.size == bytes.size / 4

  range_list(0, bytes.size / 4).map(cell => bytes.load_le32(4 * cell))
}

// This is 0 outside the file.
pub spec fn cell_at(cells: [u32], cell: Int) -> u32 { cells.get(cell) else 0 }

// Returns the 64-bit number that starts at this cell.
pub spec fn pair_at(cells: [u32], cell: Int) -> Int {
  Int(cell_at(cells, cell)) + (Int(cell_at(cells, cell + 1)) << 32)
}

pub spec fn byte_at(cells: [u32], address: Int) -> Int {
  opaque
  value = Int(cell_at(cells, address / 4))
  match address % 4 {
    0 => value % 0x100
    1 => value / 0x100 % 0x100
    2 => value / 0x1_0000 % 0x100
    else => value / 0x100_0000
  }
}

pub spec fn has_bytes(cells: [u32], address: Int, bytes: [u8]) -> Bool {
  opaque
  every i in 0..bytes.size { byte_at(cells, address + i) == bytes[i] }
}

// The two differ only in the cells from `start` up to `end`.
pub spec fn same_outside(before: [u32], after: [u32], start: Int, end: Int) -> Bool {
  before.size == after.size
    and every cell in 0..before.size { start <= cell < end or after[cell] == before[cell] }
}

pub spec fn overwritten(bytes: [u8], address: Int, part: [u8]) -> [u8] {
  require 0 <= address <= bytes.size - part.size

  bytes[..address] + part + bytes[address + part.size..]
}

pub proof fn cell_is_four_bytes(bytes: [u8], cell: Int) {
  require 0 <= cell < bytes.size / 4
  claim cells_of(bytes)[cell] == bytes.load_le32(4 * cell)
}

proof fn byte_is_in_its_cell(bytes: [u8], address: Int) {
  require bytes.size % 4 == 0, 0 <= address < bytes.size
  claim byte_at(cells_of(bytes), address) == bytes[address]

  cell_is_four_bytes(bytes, address / 4)
  unfold byte_at(cells_of(bytes), address)
  cases address % 4
}

pub proof fn cells_have_their_bytes(bytes: [u8], start: Int, end: Int) {
  require bytes.size % 4 == 0, 0 <= start <= end <= bytes.size
  claim has_bytes(cells_of(bytes), start, bytes[start..end])

  prove every i in 0..end - start { byte_at(cells_of(bytes), start + i) == bytes[start + i] } by {
    byte_is_in_its_cell(bytes, start + i)
  }
}

pub proof fn overwriting_cells(bytes: [u8], address: Int, part: [u8]) {
  require bytes.size % 4 == 0, 0 <= address <= bytes.size - part.size

  spec after = cells_of(overwritten(bytes, address, part))
  claim same_outside(cells_of(bytes), after, address / 4, (address + part.size + 3) / 4)
  claim has_bytes(after, address, part)

  written = overwritten(bytes, address, part)
  cells_have_their_bytes(written, address, address + part.size)
  prove written[address..address + part.size] == part
  prove every cell in 0..bytes.size / 4 {
    address / 4 <= cell < (address + part.size + 3) / 4 or after[cell] == cells_of(bytes)[cell]
  } by {
    cell_is_four_bytes(bytes, cell)
    cell_is_four_bytes(written, cell)
  }
}

pub proof fn adding_zeros(bytes: [u8], count: Int) {
  require bytes.size % 4 == 0, count >= 0

  spec longer = bytes + repeated_byte(0, count)
  claim every cell, value in cells_of(longer) { value == cell_at(cells_of(bytes), cell) } by {
    cell_is_four_bytes(longer, cell)
    if cell < bytes.size / 4 { cell_is_four_bytes(bytes, cell) }
  }
}

pub proof fn bytes_are_unique(cells: [u32], address: Int, a: [u8], b: [u8]) {
  require has_bytes(cells, address, a), has_bytes(cells, address, b), a.size == b.size
  claim a == b
}

pub proof fn bytes_stay(before: [u32], after: [u32], address: Int, bytes: [u8]) {
  require address >= 0, has_bytes(before, address, bytes)
  require every cell in address / 4..(address + bytes.size + 3) / 4 {
    cell_at(after, cell) == cell_at(before, cell)
  }

  claim has_bytes(after, address, bytes)

  prove every i in 0..bytes.size { byte_at(after, address + i) == bytes[i] } by {
    prove byte_at(before, address + i) == bytes[i]
    prove cell_at(after, (address + i) / 4) == cell_at(before, (address + i) / 4)
    unfold byte_at(after, address + i)
    unfold byte_at(before, address + i)
  }
}
