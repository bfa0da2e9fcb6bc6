// The bytes that a heap is saved as. README.md lists their parts.
//
// A bitmap here is a slice of bytes with a bit for each granule, lowest bit first. It's read a byte
// at a time, since it needn't be a whole number of words.

import crc
import ./layout { Count, Granule }

const magic = "HBH1"
const header_size = 20
const checksum_size = 4

// What a saved form says about a heap. The parts needn't agree with each other.
pub data Parts { granule: Granule, occupied: [u8], starts: [u8], contents: [u8] }

// The bytes in each bitmap.
pub fn bitmap_size(granules: Count) -> Count { granules.ceil_div(8) }

// The saved form of a region, whose blocks are where the two bitmaps say.
pub fn write(region: [u8], granule: Granule, occupied: [u8], starts: [u8]) -> List<u8> {
  contents_size = occupied.sum(byte => byte.count_ones()) * granule
  var saved = List<u8>()
  saved.reserve_exact(header_size + occupied.size + starts.size + contents_size + checksum_size)

  saved.extend(magic)
  saved.put_le64(u64(region.size))
  saved.put_le64(u64(granule))
  saved.extend(occupied)
  saved.extend(starts)
  pack(edit saved, region, granule, occupied)
  saved.put_le32(crc.crc32(0, saved))
  saved
}

// Whether these bytes have a header, and the right first four bytes and checksum.
pub fn is_intact(saved: [u8]) -> Bool {
  end = saved.size - checksum_size
  end >= header_size
    and saved.starts_with(magic)
    and saved.load_le32(end) == crc.crc32(0, saved[..end])
}

pub fn has_region_size(saved: [u8], size: Count) -> Bool { saved.le64(4) == u64(size) }

// Divides a saved form up, unless its granule doesn't fit in the region or a bitmap is cut short.
pub fn parts(saved: [u8], region_size: Count) -> Parts? {
  granule = try Granule.of(try saved.le64(12))
  if granule > region_size { return none }
  size = bitmap_size(region_size / granule)
  body = try saved.slice(header_size, saved.size - checksum_size)
  if body.size < 2 * size { return none }
  Parts {
    granule,
    occupied: body[..size],
    starts: body[size..2 * size],
    contents: body[2 * size..],
  }
}

// The first granule from `from` on that has a bit set in either bitmap.
pub fn Parts.next_marked(self, from: Size) -> Size? {
  marked = first_set(@occupied.size, from, at => @occupied[at] | @starts[at])
  if marked < 8 * @occupied.size { marked } else { none }
}

// The granule after the last one of the block that begins at `start`, if one does.
pub fn Parts.block_end(self, start: Size) -> Size? {
  if not (get(@occupied, start) and get(@starts, start)) { return none }
  first_set(@occupied.size, start + 1, at => ~@occupied[at] | @starts[at])
}

// Copies the contents into the region's occupied granules. Returns whether they filled just those.
pub fn Parts.unpack(self, edit region: [u8]) -> Bool {
  var from = 0, used = 0
  while next_run(@occupied, from) is some((start, end)) {
    size = (end - start) * @granule
    bytes = @contents.slice(used, used + size) else return false
    region[start * @granule..end * @granule].copy_from(bytes)
    used += size
    from = end
  }

  used == @contents.size
}

// Appends the bytes of the region's occupied granules.
fn pack(edit saved: List<u8>, region: [u8], granule: Granule, occupied: [u8]) {
  var from = 0
  while next_run(occupied, from) is some((start, end)) {
    saved.extend(region[start * granule..end * granule])
    from = end
  }
}

inline fn get(map: [u8], bit: Size) -> Bool { ((map[bit / 8] >> (bit % 8)) & 1) == 1 }

// The first run of set bits from `from` on, as its first bit and the one after its last.
fn next_run(map: [u8], from: Size) -> (Size, Size)? {
  start = first_set(map.size, from, at => map[at])
  if start == 8 * map.size { return none }
  (start, first_set(map.size, start + 1, at => ~map[at]))
}

// The first set bit from `from` on, in a bitmap of `size` bytes, or `8 * size` if there's none.
inline fn first_set(size: Count, from: Size, byte_at: fn(Int) -> u8) -> Size {
  var wanted = u8(0xff) <<% (from % 8)
  for at in from / 8..size {
    found = byte_at(at) & wanted
    if found != 0 { return 8 * at + found.trailing_zeros() }
    wanted = 0xff
  }

  8 * size
}
