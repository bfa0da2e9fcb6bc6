// The bytes that a heap is saved as. README.md lists their parts.
//
// A bitmap here is a slice of bytes with a bit for each granule, lowest bit first. It's read a byte
// at a time, since it needn't be a whole number of words.

import crc
import ./layout { Count, Granule }

const magic = "HBH1"
const header_size = 20
const checksum_size = 4

// The bytes in each bitmap.
pub fn bitmap_size(granules: Count) -> Count { granules.ceil_div(8) }

// The saved form of a region, whose blocks are where the two bitmaps say.
pub fn write(region: [u8], granule: Granule, occupied: [u8], starts: [u8]) -> List<u8> {
  contents_size = occupied.sum(byte => byte.count_ones()) * granule
  var saved = List<u8>()
  saved.reserve_exact(header_size + occupied.size + starts.size + contents_size + checksum_size)

  saved.extend(magic)
  saved.put_le64(u64(region.size))
  saved.put_le64(u64(granule))
  saved.extend(occupied)
  saved.extend(starts)
  pack(edit saved, region, granule, occupied)
  saved.put_le32(crc.crc32(0, saved))
  saved
}

// Appends the bytes of the region's occupied granules.
fn pack(edit saved: List<u8>, region: [u8], granule: Granule, occupied: [u8]) {
  var from = 0
  while next_run(occupied, from) is some((start, end)) {
    saved.extend(region[start * granule..end * granule])
    from = end
  }
}

// The first run of set bits from `from` on, as its first bit and the one after its last.
fn next_run(map: [u8], from: Size) -> (Size, Size)? {
  start = first_set(map.size, from, at => map[at])
  if start == 8 * map.size { return none }
  (start, first_set(map.size, start + 1, at => ~map[at]))
}

// The first set bit from `from` on, in a bitmap of `size` bytes, or `8 * size` if there's none.
inline fn first_set(size: Count, from: Size, byte_at: fn(Int) -> u8) -> Size {
  var wanted = u8(0xff) <<% (from % 8)
  for at in from / 8..size {
    found = byte_at(at) & wanted
    if found != 0 { return 8 * at + found.trailing_zeros() }
    wanted = 0xff
  }

  8 * size
}
