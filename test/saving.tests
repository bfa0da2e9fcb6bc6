// Saves and opens heaps whose bytes are known.

import bitmapheap { BitmapHeap }
import ./helpers { dirty_region }
import ./plain { with_checksum }
import ./sample { blocks_of, from_hex, sample_heap }

fn sample_form() -> List<u8> {
  from_hex("""
    48 42 48 31  f3 00 00 00 00 00 00 00  04 00 00 00 00 00 00 00
    00 00 00 00 00 9c 00 00  00 00 00 00 00 94 00 00
    41 42 43 44 45 46 47 48  49 4a 4b 4c  57 58 59 5a  2d 3d 17 7b
    """)
}

test "a heap saves its blocks and their bytes, and not its free space" {
  expect sample_heap().save() == sample_form()
}

test "a heap whose blocks have been freed saves as a new one does" {
  var heap = sample_heap()
  for offset in [168, 176, 188] { heap.free(offset) }
  empty = concat([sample_form()[..20], List.filled(16, u8(0)), from_hex("9b 2a 1d 7f")])
  expect heap.save() == empty
  expect BitmapHeap(List.filled(243, u8(0)), granule: 4).save() == empty
}

fn opened(saved: [u8], region_size: Size = 243) -> BitmapHeap {
  BitmapHeap.open(saved, dirty_region(region_size))
}

// The sample's form with some bytes replaced, more around its contents, and the right checksum.
fn altered(changes: [(Int, u8)], before: Str = "", after: Str = "") -> List<u8> {
  var form = sample_form()
  for (at, byte) in changes { form[at] = byte }
  with_checksum(concat([form[..36], before, form[36..52], after]))
}

fn with_number(at: Int, number: u64) -> List<u8> {
  altered(List.filled_by(8, i => (at + i, number.le_bytes()[i])))
}

test "an opened heap has the saved blocks, and answers as the saved one does" {
  var heap = if each(true, false) { opened(sample_form()) } else { sample_heap() }
  expect blocks_of(heap) == [(168, "ABCDEFGH"), (176, "IJKL"), (188, "WXYZ")]
  expect heap.capacity() == 72 and heap.free_bytes() == 56 and heap.longest_free() == 48
  expect heap.save() == sample_form()
  expect heap.free(172) fails :not_a_block
  expect heap.extend(168, 9) fails :no_room
  expect heap.allocate(12) == 192
  expect heap.allocate(8) == 180
  expect heap.allocate(1, alignment: 16) == 208
}

test "a region of another size is refused, unless the form's checksum is wrong" {
  expect opened(sample_form(), each(0, 242, 244)) fails :wrong_size
  expect opened(with_number(4, u64.max_value())) fails :wrong_size
  expect opened(sample_form()[..55], each(243, 244)) fails :damaged
}

test "a wrong start or length comes before the region's size, and any other damage after it" {
  expect opened(altered([(3, '2')]), 244) fails :damaged
  expect opened(with_checksum(sample_form()[..19]), 244) fails :damaged
  expect opened(with_checksum(sample_form()[..20]), 244) fails :wrong_size
  expect opened(with_number(12, 0), 244) fails :wrong_size
}

test "a form that's cut short is damaged, even if its checksum is corrected" {
  for size in 0..56 { expect opened(sample_form()[..size]) fails :damaged }
  for size in 0..52 {
    expect opened(with_checksum(sample_form()[..size])) fails :damaged
  }
}

test "a form with any one bit flipped is damaged" {
  for bit in 0..8 * 56 {
    var form = sample_form()
    form[bit / 8] ^= u8(1) << (bit % 8)
    expect opened(form) fails :damaged
  }
}

test "a form whose bitmaps or contents no heap could have is damaged" {
  expect opened(altered([(33, 0xb4)])) fails :damaged  // A start is on a free granule.
  expect opened(altered([(33, 0x14)])) fails :damaged  // 188 is occupied, and in no block.
  expect opened(altered([(25, 0x9e), (33, 0x96)], before: "1234")) fails :damaged  // In the front.
  expect opened(altered([(27, 0x10), (35, 0x10)], after: "1234")) fails :damaged  // Past the end.
  expect opened(altered([(27, 0x18), (35, 0x08)], after: "12345678")) fails :damaged  // Across it.
  expect opened(altered([], after: "1")) fails :damaged
}

test "a form with a granule that a new heap would refuse is damaged" {
  expect opened(with_number(12, each(0, 244, 1 << 48, 1 << 63, u64.max_value()))) fails :damaged

  // These have empty bitmaps of the right size, but no room after the front.
  granule: u64 = each(122, 243)
  expect opened(with_checksum(concat([with_number(12, granule)[..20], [0, 0]]))) fails :damaged
  expect opened(with_checksum(with_number(4, 0)[..20]), 0) fails :damaged
}

test "a changed form opens if some heap would have saved it" {
  expect blocks_of(opened(altered([(33, 0x84)]))) == [(168, "ABCDEFGHIJKL"), (188, "WXYZ")]
  expect blocks_of(opened(altered([(27, 0x08), (35, 0x08)], after: "1234")))
    == [(168, "ABCDEFGH"), (176, "IJKL"), (188, "WXYZ"), (236, "1234")]
}
