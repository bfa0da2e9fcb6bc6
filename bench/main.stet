// Times a heap with granules of 16 bytes. The argument is the region's size in KiB.
import bitmapheap { BitmapHeap, Refusal }
import random

const granule = 16
const churn_rounds = 500_000

data Shape { size: Int, alignment: Int }

// A workload's requests are drawn beforehand, so that the random numbers aren't timed.
const shape_count = 1 << 16

fn shapes(sizes: [Int], alignments: [Int]) -> List<Shape> {
  var rng = random.new(1)
  List.filled_by(shape_count, _ => Shape {
    size: sizes[rng.below(sizes.size)],
    alignment: alignments[rng.below(alignments.size)],
  })
}

fn allocate_nth(edit heap: BitmapHeap, requests: [Shape], number: Int) -> Size {
  shape = requests[number % shape_count]
  heap.allocate(shape.size, shape.alignment)
}

// Returns the nanoseconds that `work` takes for each of the calls that it says it made.
fn time_per_call(work: fn() -> Int fails Refusal) -> Text {
  start = Clock.monotonic()
  calls = work()
  (F64((Clock.monotonic() - start).micros()) * 1000.0 / F64(calls)).to_fixed(0).pad_start(8)
}

// Fills half of a heap, replaces blocks at random, and then frees them all.
fn run(name: Str, region_size: Size, requests: [Shape]) {
  var heap = BitmapHeap(List.filled(region_size, u8(1)), granule)
  var live = List.filled(region_size / granule, 0), count = 0, rng = random.new(2)

  fill = time_per_call(() => {
    while count == 0 or live[count - 1] < region_size / 2 {
      live[count] = allocate_nth(edit heap, requests, count)
      count += 1
    }

    count
  })

  victims = List.filled_by(churn_rounds, _ => rng.below(count))
  churn = time_per_call(() => {
    for round, victim in victims {
      heap.free(live[victim])
      live[victim] = allocate_nth(edit heap, requests, round)
    }

    2 * churn_rounds
  })

  drain = time_per_call(() => {
    for offset in live[..count] { heap.free(offset) }
    count
  })

  // The sum of the offsets shows whether two builds made the same choices.
  if heap.free_bytes() != heap.capacity() { panic("the heap has lost some memory") }
  Console.print("{name.pad_end(28)}{fill}{churn}{drain}   {live.sum()}")
}

fn main() -> u8 {
  [argument] = Env.args() else return usage()
  kib = argument.to_int() else return usage()
  if not (256 <= kib <= 1 << 30) { return usage() }

  tiny = List.filled_by(128, i => i + 1)
  Console.print("{"ns for each call".pad_end(28)}    fill   churn   drain   sum of offsets")
  run("16 B", kib * 1024, shapes([16], [1]))
  run("1 to 128 B", kib * 1024, shapes(tiny, [1]))
  run("1 to 4096 B", kib * 1024, shapes(List.filled_by(4096, i => i + 1), [1]))
  run("16 B, aligned to 64", kib * 1024, shapes([16], [64]))
  run("48 or 80 B, aligned to 32", kib * 1024, shapes([48, 80], [32]))
  run("1 to 128 B, aligned to 1-128", kib * 1024, shapes(tiny, [1, 32, 64, 128]))
  0
}

fn usage() -> u8 {
  Log.line("give the region's size in KiB, from 256 to 2^30")
  2
}
