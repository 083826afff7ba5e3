// Says where each page's checksum is recorded. A page that's out of date still matches the checksum
// at its own end, so an earlier page has the one that it should have, and so on up to the header.
//
// The pages after the header are in groups of 512, and the groups in regions of 512. A group's
// first page is a sum page, which has the checksums of the rest. A region's first sum page also has
// those of the region's other sum pages, and the header has its own.
import ./pager { max_pages, usable_size }

const group_size = 512
pub const region_size = group_size * group_size

// The regions' checksums are at the end of the header.
pub const header_sums_at = usable_size - 4 * (max_pages / region_size)

pub data Place { page: Size, offset: Size }

pub fn is_sum_page(number: Size) -> Bool { number % group_size == 1 }

pub fn place_of(number: Size) -> Place {
  require 0 < number < max_pages

  // A checksum never overwrites what the pager's user has stored, and each chain ends at the
  // header.
  claim result.page < number and result.offset + 4 <= usable_size
  claim is_sum_page(result.page) or (result.page == 0 and result.offset >= header_sums_at)

  in_group = (number - 1) % group_size
  if in_group > 0 {
    return Place { page: number - in_group, offset: 4 * in_group }
  }

  group = (number - 1) % region_size / group_size
  if group > 0 {
    return Place { page: number - group * group_size, offset: 4 * (group_size - 1 + group) }
  }

  Place { page: 0, offset: header_sums_at + 4 * ((number - 1) / region_size) }
}

// One page's checksum never overwrites another's.
pub proof fn places_are_apart(a: Size, b: Size) {
  require 0 < a < b < max_pages
  claim place_of(a).page != place_of(b).page or (place_of(a).offset - place_of(b).offset).abs() >= 4
}

expect place_of(1) == Place { page: 0, offset: header_sums_at }
expect place_of(512) == Place { page: 1, offset: 4 * 511 }
expect place_of(513) == Place { page: 1, offset: 4 * 512 }
expect place_of(region_size + 1) == Place { page: 0, offset: header_sums_at + 4 }
expect place_of(region_size + 513) == Place { page: region_size + 1, offset: 4 * 512 }
