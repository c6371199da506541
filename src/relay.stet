// Lets several cores take batches of work, and print them in order.
//
// Each core prints its own batches. Handing them to another core is slower, since the text then has
// to move between caches, and back when its buffer is reused.
import io
import serving
import tasks
import ./buffer { Buffer }

const turn_changed = tasks.Notify.new()

// How many batches have been printed. Cores that wait keep looking at it, so it can't have a lock.
const printed = serving.Counters.new(1).id(0)

fn is_turn_of(batch: Size) -> Bool { ProcessCounters.count(printed) == batch }

fn end_turn() {
  if not ProcessCounters.take(printed, 1, Int.max_value()) { panic("the counter has no limit") }
  ProcessCounters.keep(printed, 1)
  turn_changed.wake_all()
}

pub locked port Batches = Dealer { next }

pub type Dealer { batches: Size, taken: Size = 0 }

pub fn Dealer.new(batches: Size) -> Dealer { Dealer { batches } }

pub fn Dealer.next(edit self) -> Size? {
  if @taken == @batches { return none }
  @taken += 1
  @taken - 1
}

// One core's part in the relay.
pub type Runner {
  batch_bytes: Size,
  max_looks: Size,
  pub text: Buffer = Buffer(),
  batch: Size? = none,                        // the one that `text` is for
  finished: Deque<(Size, Buffer)> = Deque(),  // waiting for their turns
  spare: List<Buffer> = [],
}

// A core can finish this many batches before it has to wait for the first one's turn.
const max_finished = 2

// A turn usually comes sooner than a sleeping core would wake, so a core first looks for it
// `max_looks` times, which by default takes about a millisecond.
pub fn Runner.new(batch_bytes: Size, max_looks: Size = 300_000) -> Runner {
  Runner { batch_bytes, max_looks }
}

// Ends the batch whose output is in `text`, and starts another. Returns none once there are no more
// and this core's have all been printed.
pub fn Runner.next_batch(edit self) -> Size? {
  if @batch is some(batch) { @finished.push_back((batch, replace(edit @text, Buffer()))) }

  @print_ready()
  if @finished.size >= max_finished and not @print_next() { return none }

  @text = @spare.pop() else Buffer(@batch_bytes)
  @batch = Batches.next()
  if @batch is none {
    while @print_next() {}
  }

  @batch
}

// Prints any batch whose turn has come. The other cores may be waiting, so call this often.
pub fn Runner.print_ready(edit self) {
  while @finished.first() is some((batch, _)) and is_turn_of(batch) { @print_first() }
}

// Waits for a turn and prints. Returns false if there's nothing to print, or another core failed.
fn Runner.print_next(edit self) -> Bool {
  (batch, _) = @finished.first() else return false
  var looks = 0
  while looks < @max_looks and not is_turn_of(batch) { looks += 1 }
  if not turn_changed.wait_until(forever, () => is_turn_of(batch)) { return false }

  @print_first()
  true
}

fn Runner.print_first(edit self) {
  var text = (@finished.pop_front() else panic("a batch is finished")).1
  io.write_stdout(text.bytes())
  end_turn()
  text.clear()
  @spare.push(text)
}
