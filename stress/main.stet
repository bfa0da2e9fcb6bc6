// The tests on heaps of 32 MiB to 1 GiB, which are too slow unless they're optimized. The argument
// names the one to run. With none, this lists them for test/stress.sh.
import ./crowded
import ./loops
import ./resizes
import ./saves
import ./tall

// Each may have this much of the processor's time, which is at least five times what it needs.
table Run                    | seconds: Int {
  search_crowded_heap        | 8
  compare_tall_trees         | 60
  slide_down_and_up          | 8
  resize_in_small_steps      | 8
  save_every_other_block     | 8
  save_tiny_blocks           | 60
  save_far_apart_blocks      | 8
  extend_one_buffer          | 8
  resize_one_buffer          | 8
  extend_seven_buffers       | 8
  empty_full_heap            | 8
  empty_opened_heap          | 8
  ask_in_new_heap            | 8
  ask_in_used_heap           | 8
  ask_across_free_space      | 8
  ask_across_drawn_stretches | 8
}

fn main() {
  [name] = Env.args() else {
    for run in Run.all { Console.print("{run.name} {run.seconds}") }
    return
  }

  match Run.from_name(name) else panic("there's no such run") {
    :search_crowded_heap => crowded.search()
    :compare_tall_trees => tall.compare_trees()
    :slide_down_and_up => resizes.slide_down_and_up()
    :resize_in_small_steps => resizes.small_steps()
    :save_every_other_block => saves.every_other_block()
    :save_tiny_blocks => saves.tiny_blocks()
    :save_far_apart_blocks => saves.far_apart_blocks()
    :extend_one_buffer => loops.one_buffer(by_resizing: false)
    :resize_one_buffer => loops.one_buffer(by_resizing: true)
    :extend_seven_buffers => loops.seven_buffers()
    :empty_full_heap => loops.empty_full_heap()
    :empty_opened_heap => loops.empty_opened_heap()
    :ask_in_new_heap => loops.ask_past_last_block(was_used: false)
    :ask_in_used_heap => loops.ask_past_last_block(was_used: true)
    :ask_across_free_space => loops.ask_across_free_space()
    :ask_across_drawn_stretches => loops.ask_across_drawn_stretches()
  }
}
