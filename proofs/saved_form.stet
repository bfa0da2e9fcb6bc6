// Why copying a run of granules at a time packs the same bytes as taking them one by one.

part of saved_form

proof fn lowest_from(byte: u8, first: Int) {
  spec found = byte & (u8(0xff) <<% first)

  require 0 <= first < 8

  claim (found == 0) == (found.trailing_zeros() == 8) by bits
  claim found == 0
    or (found.trailing_zeros() >= first and has(byte, found.trailing_zeros())) by bits
  claim every bit in 0..8 {
    bit < first or bit >= found.trailing_zeros() or not has(byte, bit)
  } by bits
}

// The bytes `start..end` are all kept, or none of them is.
proof fn packs_stretch(
  region: [u8],
  granule: Granule,
  occupied: [u8],
  start: Int,
  end: Int,
  kept: Bool,
) {
  require 0 <= start <= end <= region.size
  require every offset in start..end { is_kept(granule, occupied, offset) == kept }
  decreases end
  claim packed(region, granule, occupied, end)
    == packed(region, granule, occupied, start) + if kept { region[start..end] } else { [] }

  if start < end {
    packs_stretch(region, granule, occupied, start, end - 1, kept)
  }
}

proof fn found_run(
  region: [u8],
  granule: Granule,
  occupied: [u8],
  from: Size,
  start: Size,
  end: Size,
) {
  require region.size <= 1 << 48, occupied.size <= 1 << 48
  require is_clear_from(occupied, region.size / granule), is_next_run(occupied, from, start, end)
  claim end <= region.size / granule
  claim from * granule <= start * granule < end * granule <= region.size
  claim every offset in start * granule..end * granule { is_kept(granule, occupied, offset) }
  claim packed(region, granule, occupied, end * granule)
    == packed(region, granule, occupied, from * granule) + region[start * granule..end * granule]

  prove is_set(occupied, end - 1)

  // The gap's bytes are skipped, and the run's are kept.
  prove every offset in from * granule..end * granule {
    is_kept(granule, occupied, offset) == (offset >= start * granule)
  } by {
    prove from <= offset / granule < end
    prove (offset / granule >= start) == (offset >= start * granule)
  }

  packs_stretch(region, granule, occupied, from * granule, start * granule, false)
  packs_stretch(region, granule, occupied, start * granule, end * granule, true)
}

proof fn found_no_run(region: [u8], granule: Granule, occupied: [u8], from: Size) {
  require region.size <= 1 << 48, from <= region.size / granule, is_clear_from(occupied, from)
  claim from * granule <= region.size
  claim packed(region, granule, occupied, region.size)
    == packed(region, granule, occupied, from * granule)

  // The bytes that are left are in clear granules.
  prove every offset in from * granule..region.size { not is_kept(granule, occupied, offset) } by {
    prove from <= offset / granule
  }

  packs_stretch(region, granule, occupied, from * granule, region.size, false)
}

// Two regions pack alike just when they agree on each byte that's kept.
pub proof fn packs_alike(a: [u8], b: [u8], granule: Granule, occupied: [u8], end: Int) {
  require 0 <= end <= a.size, end <= b.size
  decreases end
  claim (packed(a, granule, occupied, end) == packed(b, granule, occupied, end))
    == (every offset in 0..end {
      not is_kept(granule, occupied, offset) or a[offset] == b[offset]
    })

  if end > 0 { packs_alike(a, b, granule, occupied, end - 1) }
}

pub proof fn same_bits(a: [u8], b: [u8]) {
  require a.size == b.size, every bit: Size { is_set(a, bit) == is_set(b, bit) }
  require a.size <= 1 << 48
  claim a == b

  prove every at in 0..a.size { a[at] == b[at] } by {
    prove every bit in 0..8 { has(a[at], bit) == has(b[at], bit) } by {
      prove is_set(a, 8 * at + bit) == is_set(b, 8 * at + bit)
    }
  }
}

// A form has nothing but its parts.
pub proof fn same_parts(a: [u8], b: [u8], region_size: Count, granule: Granule) {
  spec granules = region_size / granule

  require is_framed(a, region_size, granule), is_framed(b, region_size, granule)
  require occupied_in(a, granules) == occupied_in(b, granules)
  require starts_in(a, granules) == starts_in(b, granules)
  require contents_in(a, granules) == contents_in(b, granules)

  claim a == b
}
