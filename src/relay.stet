// Prints pages in order while later ones are still being made, with a few buffers that go round.
//
// No core waits for its turn to print. It leaves its page on the desk and starts another, and
// whichever core finishes the page that's due prints that one and any that follow.
import cores
import io
import tasks
import ./output { Output }

// A core can get this many pages ahead of the others before it has to wait for a buffer.
const spare_buffers = 2

const buffer_freed = tasks.Notify.new()

type Job = fill(page: Size, Output) | stop

type Pile {
  page_count: Size,
  free: List<Output>,
  finished: Map<Size, Output> = Map(),
  next_to_fill: Size = 0,
  next_to_print: Size = 0,
}

locked port Desk = Pile { next_job, hand_in, hand_back }

// Returns none if every buffer is in use.
fn Pile.next_job(edit self) -> Job? {
  if @next_to_fill == @page_count { return :stop }

  buffer = try @free.pop()
  @next_to_fill += 1
  :fill(@next_to_fill - 1, buffer)
}

// This and `hand_back` return the page that the caller has to print now, if there is one.
fn Pile.hand_in(edit self, page: Size, take filled: Output) -> Output? {
  @finished[page] = filled
  @finished.swap_remove(@next_to_print)
}

fn Pile.hand_back(edit self, take printed: Output) -> Output? {
  @free.push(printed)
  buffer_freed.wake_all()
  @next_to_print += 1
  @finished.swap_remove(@next_to_print)
}

// Prints what `fill` writes for each page. Each core has its own state, which `start` makes.
pub fn print<S, E: Copy>(
  page_count: Size,
  start: concurrent fn() -> S,
  fill: concurrent fn(edit S, Size, edit Output) fails E,
) {
  core_count = min(cores.count(), page_count)
  with Desk = Pile { page_count, free: List.filled(core_count + spare_buffers, Output.new()) } {
    cores.each(core_count, _ => {
      var state = start()
      each_page((page, edit out) => fill(edit state, page, edit out))
    })
  }
}

// Has `fill` write each of the pages that fall to this core.
fn each_page<E>(fill: fn(Size, edit Output) fails E) {
  while buffer_freed.wait_for_item(() => Desk.next_job()) is :ok(:fill(page, free)) {
    var out = free
    out.clear()
    fill(page, edit out)
    var due = Desk.hand_in(page, out)
    while due.take() is some(next) {
      io.write_stdout(next.written())
      due = Desk.hand_back(next)
    }
  }
}
