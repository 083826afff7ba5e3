// How proofs see the file: as a list of cells, each of four bytes. Every count and link is one
// cell.

pub spec fn cells_of(bytes: [u8]) -> [u32] {
  opaque

  claim result.size == bytes.size / 4

  range_list(0, bytes.size / 4).map(cell => bytes.load_le32(4 * cell))
}

// This is 0 outside the file.
pub spec fn cell_at(cells: [u32], cell: Int) -> u32 { cells.get(cell) else 0 }

// Returns the 64-bit number that starts at this cell.
pub spec fn pair_at(cells: [u32], cell: Int) -> Int {
  Int(cell_at(cells, cell)) + (Int(cell_at(cells, cell + 1)) << 32)
}

pub spec fn byte_at(cells: [u32], address: Int) -> Int {
  opaque
  value = Int(cell_at(cells, address / 4))
  match address % 4 {
    0 => value % 0x100
    1 => value / 0x100 % 0x100
    2 => value / 0x1_0000 % 0x100
    else => value / 0x100_0000
  }
}

pub spec fn has_bytes(cells: [u32], address: Int, bytes: [u8]) -> Bool {
  opaque
  every i in 0..bytes.size { byte_at(cells, address + i) == bytes[i] }
}

// The two differ only in the cells from `start` up to `end`.
pub spec fn same_outside(before: [u32], after: [u32], start: Int, end: Int) -> Bool {
  before.size == after.size
    and every cell in 0..before.size { start <= cell < end or after[cell] == before[cell] }
}

pub spec fn overwritten(bytes: [u8], address: Int, part: [u8]) -> [u8] {
  require 0 <= address <= bytes.size - part.size

  bytes[..address] + part + bytes[address + part.size..]
}
