// Times the small-object heap of a long-running program, with granules of 16 bytes. The arguments
// are the region's size in MiB and the millions of calls to make once it's 85% full.
import bitmapheap { BitmapHeap }
import random { Rng }

const granule = 16
const percent_full = 85
const newest = 1000
const buffer_count = 4
const largest_buffer = 1 << 20

data Block { offset: Int, size: Int }

type Program {
  heap: BitmapHeap,
  rng: Rng = random.new(1),
  live: List<Block> = [],
  buffers: List<Block> = [],
  dropped: Int = 0,
  // A hash of the heap's answers, which shows whether two builds made the same choices.
  answers: u64 = 0,
}

fn Program.note(edit self, answer: Int) { @answers = @answers *% 31 +% u64(answer) }

fn Program.write(edit self, offset: Int, from: Int) {
  edit bytes = @heap.bytes(offset) else panic("the block isn't live")
  bytes[from..].fill(0x5a)
}

fn Program.allocate(edit self) {
  size = match @rng.below(100) {
    0 => @rng.between(513, 8192)
    1..=19 => @rng.between(65, 512)
    else => @rng.between(8, 64)
  }

  alignment = if @rng.below(10) == 0 { 32 << @rng.below(3) } else { 1 }
  offset = @heap.allocate(size, alignment) catch :no_room {
    @dropped += 1
    return
  }

  @write(offset, 0)
  @live.push(Block { offset, size })
  @note(offset)
}

// The place in `live` of one of the newest blocks three times in four, and otherwise of any.
fn Program.pick(edit self) -> Int {
  among = if @rng.below(4) == 0 { @live.size } else { min(@live.size, newest) }
  @live.size - 1 - @rng.below(among)
}

fn Program.free(edit self) {
  place = @pick()
  @heap.free(@live.swap_remove(place).offset)
}

fn Program.resize_or_measure(edit self) {
  place = @pick()
  edit block = @live[place]
  match @rng.below(3) {
    0 => {
      block.size = @rng.between(block.size.ceil_div(2), block.size)
      @heap.shrink(block.offset, block.size)
    }
    1 => {
      size = block.size + @rng.between(1, 64)
      @heap.extend(block.offset, size) catch :no_room {
        @dropped += 1
        return
      }

      block.size = size
    }
    else => @note(@heap.size_of(block.offset) else panic("the block isn't live"))
  }
}

// A buffer that can't grow where it is moves, and one that's full starts again. Its contents
// aren't copied, since that would time the copy and not the heap.
fn Program.grow_buffer(edit self) {
  which = @rng.below(buffer_count)
  buffer = @buffers[which]
  size = buffer.size + @rng.between(16, 256)
  if size > @largest_buffer() {
    @heap.shrink(buffer.offset, granule)
    @buffers[which].size = granule
    return
  }

  var offset = buffer.offset
  @heap.extend(offset, size) catch :no_room {
    offset = @heap.allocate(size) catch :no_room {
      @dropped += 1
      return
    }

    @heap.free(buffer.offset)
  }

  @write(offset, buffer.size)
  @buffers[which] = Block { offset, size }
  @note(offset)
}

// In a small region, buffers of the full size would leave room for nothing else.
fn Program.largest_buffer(self) -> Int { min(largest_buffer, @heap.capacity() / 32) }

// Returns the nanoseconds that `work` takes for each of the calls that it says it made.
fn time_per_call<E>(work: fn() -> Int fails E) -> Text fails E {
  start = Clock.monotonic()
  calls = work()
  (F64((Clock.monotonic() - start).micros()) * 1000.0 / F64(calls)).to_fixed(1)
}

fn run(region_size: Size, calls: Int) {
  var program = Program { heap: BitmapHeap(List.filled(region_size, u8(1)), granule) }
  spare = program.heap.capacity() * (100 - percent_full) / 100
  for _ in 0..buffer_count {
    program.buffers.push(Block { offset: program.heap.allocate(granule), size: granule })
  }

  fill = time_per_call(() => {
    while program.heap.free_bytes() > spare { program.allocate() }
    program.live.size
  })

  steady = time_per_call(() => {
    for _ in 0..calls {
      match program.rng.below(200) {
        0 => program.grow_buffer()
        1..=20 => program.resize_or_measure()
        else => if program.heap.free_bytes() > spare { program.allocate() } else { program.free() }
      }
    }

    calls
  })

  drain = time_per_call(() => {
    for block in program.live { program.heap.free(block.offset) }
    for block in program.buffers { program.heap.free(block.offset) }
    program.live.size + buffer_count
  })

  if program.heap.longest_free() != program.heap.capacity() { panic("some memory is lost") }
  Log.line("ns for each call: {fill} to fill, {steady} when full, {drain} to drain")
  Console.print("{program.live.size} blocks, {program.dropped} dropped, hash {program.answers}")
}

fn main() -> u8 {
  [first, second] = Env.args() else return usage()
  mib = first.to_int() else return usage()
  millions = second.to_int() else return usage()
  if not (1 <= mib <= 1 << 20 and 1 <= millions <= 1 << 20) { return usage() }

  run(mib << 20, millions * 1_000_000)
  0
}

fn usage() -> u8 {
  Log.line("give the region's size in MiB, and then the millions of calls, each from 1 to 2^20")
  2
}
