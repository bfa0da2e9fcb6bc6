// The bytes that a heap is saved as. README.md lists their parts.
//
// A bitmap here is a slice of bytes with a bit for each granule, lowest bit first. It's read a byte
// at a time, since it needn't be a whole number of words.

part proofs/saved_form

import crc
import ./layout { Count, Granule, first_usable_in }

const magic = "HBH1"
const header_size = 20
const checksum_size = 4

// What a saved form says about a heap. The parts needn't agree with each other.
pub data Parts { granule: Granule, occupied: [u8], starts: [u8], contents: [u8] }

// The bytes in each bitmap.
pub fn bitmap_size(granules: Count) -> Count { granules.ceil_div(8) }

// The saved form of a region, whose blocks are where the two bitmaps say.
pub fn write(region: [u8], granule: Granule, occupied: [u8], starts: [u8]) -> List<u8> {
  spec granules = region.size / granule
  proved require occupied.size == (granules + 7) / 8, starts.size == occupied.size
  proved require granules >= 1, is_clear_from(occupied, granules)
  claim is_framed(result, region.size, granule)
  claim occupied_in(result, granules) == occupied and starts_in(result, granules) == starts
  claim contents_in(result, granules) == packed(region, granule, occupied, region.size)

  contents_size = occupied.sum(byte => byte.count_ones()) * granule
  var saved = List<u8>()
  saved.reserve_exact(header_size + occupied.size + starts.size + contents_size + checksum_size)

  saved.extend(magic)
  saved.put_le64(u64(region.size))
  saved.put_le64(u64(granule))
  saved.extend(occupied)
  saved.extend(starts)
  pack(edit saved, region, granule, occupied)
  saved.put_le32(crc.crc32(0, saved))
  saved
}

// Whether these bytes have a header, and the right first four bytes and checksum.
pub fn is_intact(saved: [u8]) -> Bool {
  claim result == is_sealed(saved)

  end = saved.size - checksum_size
  end >= header_size
    and saved.starts_with(magic)
    and saved.load_le32(end) == crc.crc32(0, saved[..end])
}

pub fn has_region_size(saved: [u8], size: Count) -> Bool { saved.le64(4) == u64(size) }

// Divides a saved form up, unless its granule doesn't fit in the region or a bitmap is cut short.
pub fn parts(saved: [u8], region_size: Count) -> Parts? {
  proved require is_sealed(saved), saved.load_le64(4) == region_size
  claim (result is not none) == is_framed(saved, region_size, saved.load_le64(12))
  claim if result is some(found) {
    granules = region_size / found.granule
    found.granule == saved.load_le64(12)
      and found.occupied == occupied_in(saved, granules)
      and found.starts == starts_in(saved, granules)
      and found.contents == contents_in(saved, granules)
  }

  granule = try Granule.of(try saved.le64(12))
  if granule > region_size { return none }
  size = bitmap_size(region_size / granule)
  body = try saved.slice(header_size, saved.size - checksum_size)
  if body.size < 2 * size { return none }
  Parts {
    granule,
    occupied: body[..size],
    starts: body[size..2 * size],
    contents: body[2 * size..],
  }
}

// The first granule from `from` on that has a bit set in either bitmap.
pub fn Parts.next_marked(self, from: Size) -> Size? {
  proved require @starts.size == @occupied.size
  claim if result is some(found) {
    from <= found < 8 * @occupied.size and (is_set(@occupied, found) or is_set(@starts, found))
  }

  claim every granule: Size {
    if granule >= from and (is_set(@occupied, granule) or is_set(@starts, granule)) {
      result is some(found) and found <= granule
    }
  }

  marked = first_set(@occupied.size, from, at => either(@occupied[at], @starts[at]))
  if marked < 8 * @occupied.size { marked } else { none }
}

// The granule after the last one of the block that begins at `start`, if one does.
pub fn Parts.block_end(self, start: Size) -> Size? {
  proved require @starts.size == @occupied.size, start < 8 * @occupied.size
  claim (result is not none) == (is_set(@occupied, start) and is_set(@starts, start))
  claim if result is some(end) {
    start < end <= 8 * @occupied.size
      and (not is_set(@occupied, end) or is_set(@starts, end))
      and (every granule in start + 1..end {
        is_set(@occupied, granule) and not is_set(@starts, granule)
      })
  }

  if not (get(@occupied, start) and get(@starts, start)) { return none }
  first_set(@occupied.size, start + 1, at => either(inverse(@occupied[at]), @starts[at]))
}

// Copies the contents into the region's occupied granules. Returns whether they filled just those.
pub fn Parts.unpack(self, edit region: [u8]) -> Bool {
  proved require is_clear_from(@occupied, region.size / @granule)
  claim result == (@contents.size == packed_size(@granule, @occupied, region.size))
  claim if result {
    @contents == packed(region, @granule, @occupied, region.size)
  }

  claim every offset in 0..region.size {
    is_kept(@granule, @occupied, offset) or region[offset] == (old region)[offset]
  }

  var from = 0, used = 0
  while next_run(@occupied, from) is some((start, end)) {
    invariant @contents[..used] == packed(region, @granule, @occupied, from * @granule)

    spec before = region
    proof found_run(region, @granule, @occupied, from, start, end)

    size = (end - start) * @granule
    bytes = @contents.slice(used, used + size) else return false
    region[start * @granule..end * @granule].copy_from(bytes)
    proof {
      packs_alike(before, region, @granule, @occupied, from * @granule)
      found_run(region, @granule, @occupied, from, start, end)
    }

    used += size
    from = end
  }

  proof found_no_run(region, @granule, @occupied, from)
  used == @contents.size
}

// Appends the bytes of the region's occupied granules.
fn pack(edit saved: List<u8>, region: [u8], granule: Granule, occupied: [u8]) {
  proved require is_clear_from(occupied, region.size / granule)
  claim saved == old saved + packed(region, granule, occupied, region.size)

  var from = 0
  while next_run(occupied, from) is some((start, end)) {
    invariant saved == old saved + packed(region, granule, occupied, from * granule)

    proof found_run(region, granule, occupied, from, start, end)
    saved.extend(region[start * granule..end * granule])
    from = end
  }

  proof found_no_run(region, granule, occupied, from)
}

inline fn get(map: [u8], bit: Size) -> Bool {
  claim result == is_set(map, bit)

  ((map[bit / 8] >> (bit % 8)) & 1) == 1
}

// The first run of set bits from `from` on, as its first bit and the one after its last.
fn next_run(map: [u8], from: Size) -> (Size, Size)? {
  claim if result is some((start, end)) {
    is_next_run(map, from, start, end)
  } else {
    is_clear_from(map, from)
  }

  start = first_set(map.size, from, at => map[at])
  if start == 8 * map.size { return none }
  (start, first_set(map.size, start + 1, at => inverse(map[at])))
}

// The first set bit from `from` on, in a bitmap of `size` bytes, or `8 * size` if there's none.
inline fn first_set(size: Count, from: Size, byte_at: fn(Int) -> u8) -> Size {
  claim result == 8 * size or (from <= result < 8 * size and has(byte_at(result / 8), result % 8))
  claim every bit in from..result { not has(byte_at(bit / 8), bit % 8) }

  var wanted = u8(0xff) <<% (from % 8)
  for at in from / 8..size {
    invariant wanted == u8(0xff) <<% max(from - 8 * at, 0)

    found = byte_at(at) & wanted
    proof lowest_from(byte_at(at), max(from - 8 * at, 0))
    if found != 0 { return 8 * at + found.trailing_zeros() }
    wanted = 0xff
  }

  8 * size
}

inline fn either(a: u8, b: u8) -> u8 {
  claim every bit in 0..8 { has(result, bit) == (has(a, bit) or has(b, bit)) } by bits

  a | b
}

inline fn inverse(byte: u8) -> u8 {
  claim every bit in 0..8 { has(result, bit) == not has(byte, bit) } by bits

  ~byte
}

// The claims on saved forms are written in terms of these definitions, which are never compiled.
// They take their numbers from README.md, and not from the code above.

pub spec fn has(byte: u8, bit: Int) -> Bool {
  opaque
  0 <= bit < 8 and ((byte >> bit) & 1) == 1
}

pub spec fn is_set(map: [u8], bit: Int) -> Bool {
  0 <= bit < 8 * map.size and has(map[bit / 8], bit % 8)
}

pub spec fn is_clear_from(map: [u8], from: Int) -> Bool {
  every bit: Size { bit < from or not is_set(map, bit) }
}

spec fn is_next_run(map: [u8], from: Int, start: Int, end: Int) -> Bool {
  from <= start < end <= 8 * map.size
    and (every bit in from..end { is_set(map, bit) == (bit >= start) })
}

// Whether there are 24 bytes or more, and the first four and the checksum are right.
pub spec fn is_sealed(saved: [u8]) -> Bool {
  saved.size >= 24
    and saved[..4] == "HBH1".bytes
    and saved.load_le32(saved.size - 4) == crc.crc32_of(0, saved[..saved.size - 4])
}

// Whether it also has these two sizes, and is long enough for their bitmaps.
pub spec fn is_framed(saved: [u8], region_size: Int, granule: Int) -> Bool {
  is_sealed(saved)
    and saved.load_le64(4) == region_size
    and saved.load_le64(12) == granule
    and 1 <= granule <= region_size
    and saved.size >= 24 + 2 * ((region_size / granule + 7) / 8)
}

// Whether two bitmaps describe blocks that are all in the granules `first..end`.
pub spec fn marks_blocks(occupied: [u8], starts: [u8], first: Int, end: Int) -> Bool {
  every granule: Size {
    if is_set(occupied, granule) {
      first <= granule < end and (is_set(starts, granule) or is_set(occupied, granule - 1))
    } else {
      not is_set(starts, granule)
    }
  }
}

// Whether nothing is wrong with a form, for a region of this size.
pub spec fn is_well_formed(saved: [u8], region_size: Int) -> Bool {
  granule = Granule.of(saved.le64(12) else 0) else return false
  granules = region_size / granule
  first = first_usable_in(region_size, granule)
  occupied = occupied_in(saved, granules)
  is_framed(saved, region_size, granule)
    and first < granules
    and marks_blocks(occupied, starts_in(saved, granules), first, granules)
    and contents_in(saved, granules).size == packed_size(granule, occupied, region_size)
}

pub spec fn occupied_in(saved: [u8], granules: Int) -> [u8] {
  cut(saved, 20, 20 + (granules + 7) / 8)
}

pub spec fn starts_in(saved: [u8], granules: Int) -> [u8] {
  cut(saved, 20 + (granules + 7) / 8, 20 + 2 * ((granules + 7) / 8))
}

pub spec fn contents_in(saved: [u8], granules: Int) -> [u8] {
  cut(saved, 20 + 2 * ((granules + 7) / 8), saved.size - 4)
}

spec fn cut(saved: [u8], start: Int, end: Int) -> [u8] {
  if 0 <= start <= end <= saved.size { saved[start..end] } else { [] }
}

// Whether the byte at `offset` is in an occupied granule.
pub spec fn is_kept(granule: Granule, occupied: [u8], offset: Int) -> Bool {
  opaque
  is_set(occupied, offset / granule)
}

// Those of the region's first `end` bytes that are kept, in order.
pub spec fn packed(region: [u8], granule: Granule, occupied: [u8], end: Int) -> [u8] {
  opaque

  decreases end
  claim end > region.size or result.size == packed_size(granule, occupied, end)

  if end <= 0 or end > region.size { return [] }
  before = packed(region, granule, occupied, end - 1)
  if is_kept(granule, occupied, end - 1) { before + [region[end - 1]] } else { before }
}

pub spec fn packed_size(granule: Granule, occupied: [u8], end: Int) -> Int {
  opaque

  decreases end
  claim result >= 0

  if end <= 0 { return 0 }
  packed_size(granule, occupied, end - 1) + if is_kept(granule, occupied, end - 1) { 1 } else { 0 }
}
