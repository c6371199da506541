import cores
import random
import system { FakeStdout }

fn print_numbers(batches: Size, seed: u64) {
  with Batches = Dealer(batches) {
    cores.each(3, core => {
      var runner = Runner(16, max_looks: 2), rng = random.new(seed +% u64(core))
      while runner.next_batch() is some(batch) {
        runner.text.add("{batch}")
        _ = tasks.sleep(Duration.from_ms(rng.below(4) * rng.below(9)))
        if rng.chance(0.5) { runner.print_ready() }
        runner.text.add(" ")
      }
    })
  }
}

test "three cores with uneven work print every batch once, in order" (seed: u64, batches: u8)
    with Stdout, Console = FakeStdout.new() {
  print_numbers(batches % 20, seed)
  expect Stdout.out.utf8_lossy() == List.filled_by(batches % 20, batch => "{batch} ").join("")
}

test "a write that fails stops every core" (seed: u64) with Stdout, Console = FakeStdout.new() {
  Stdout.write_unbuffered.answer_next(:failed(:full))
  expect print_numbers(20, seed) fails io.Error { reason: :full, .. }
  expect Stdout.write_unbuffered.calls.size == 1
}
