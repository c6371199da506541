// Lets several cores take batches of work, and print them in order.
//
// Each core prints its own batches. Having another core print them took half as long again, since
// the text then has to move between caches, and back when its buffer is reused.
import io
import tasks
import ./buffer { Buffer }

const turn_changed = tasks.Notify.new()

pub locked port Turns = Counts { take_batch, is_turn_of, end_turn }

pub type Counts { batches: Size, taken: Size = 0, printed: Size = 0 }

pub fn Counts.new(batches: Size) -> Counts { Counts { batches } }

pub fn Counts.take_batch(edit self) -> Size? {
  if @taken == @batches { return none }
  @taken += 1
  @taken - 1
}

pub fn Counts.is_turn_of(self, batch: Size) -> Bool { @printed == batch }

pub fn Counts.end_turn(edit self) {
  @printed += 1
  turn_changed.wake_all()
}

// One core's part in the relay.
pub type Runner {
  pub text: Buffer = Buffer(),
  batch: Size? = none,                        // the one that `text` is for
  finished: Deque<(Size, Buffer)> = Deque(),  // waiting for their turns
  spare: List<Buffer> = [],
}

// A core can finish this many batches before it has to wait for the first one's turn.
const max_finished = 2

// A turn usually comes sooner than a sleeping core would wake, so it looks this many times first.
const looks_before_sleeping = 5000

pub fn Runner.new() -> Runner { Runner {} }

// Ends the batch whose output is in `text`, and starts another. Returns none once there are no more
// and this core's have all been printed.
pub fn Runner.next_batch(edit self) -> Size? {
  if @batch is some(batch) { @finished.push_back((batch, replace(edit @text, Buffer()))) }

  @print_ready()
  if @finished.size >= max_finished and not @print_next() { return none }

  @text = @spare.pop() else Buffer()
  @batch = Turns.take_batch()
  if @batch is none {
    while @print_next() {}
  }

  @batch
}

// Prints any batch whose turn has come. The other cores may be waiting, so call this often.
pub fn Runner.print_ready(edit self) {
  while @finished.first() is some((batch, _)) and Turns.is_turn_of(batch) { @print_first() }
}

// Waits for a turn and prints. Returns false if there's nothing to print, or another core failed.
fn Runner.print_next(edit self) -> Bool {
  (batch, _) = @finished.first() else return false
  var looks = 0
  while looks < looks_before_sleeping and not Turns.is_turn_of(batch) { looks += 1 }
  if not turn_changed.wait_until(forever, () => Turns.is_turn_of(batch)) { return false }

  @print_first()
  true
}

fn Runner.print_first(edit self) {
  var text = (@finished.pop_front() else panic("a batch is finished")).1
  io.write_stdout(text.bytes())
  Turns.end_turn()
  text.clear()
  @spare.push(text)
}
