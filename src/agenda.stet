// Keeps a time for each part of a long list, and finds the earliest without a look at them all.
import ./facts { Uptime, end_of_time }

// This is about the square root of the most parts that a list can have.
const block_size = 45

// `blocks` has the earliest of each run of `block_size` times.
pub type Agenda { pub readonly times: List<Uptime> = [], blocks: List<Uptime> = [] }
  claim @blocks.size == @times.size.ceil_div(block_size)
  claim every block in 0..@blocks.size { is_earliest_in(@blocks[block], @times, block) }

spec fn is_earliest_in(time: Uptime, times: [Uptime], block: Int) -> Bool {
  (every at in 0..times.size { at / block_size != block or time <= times[at] })
    and any at in 0..times.size { at / block_size == block and time == times[at] }
}

fn earliest_in(times: [Uptime], block: Size) -> Uptime {
  proved require block * block_size < times.size
  claim is_earliest_in(result, times, block)

  start = block * block_size
  var earliest = times[start]
  for at in start..min(start + block_size, times.size) { earliest = min(earliest, times[at]) }
  earliest
}

pub fn Agenda.new(take times: List<Uptime>) -> Agenda {
  claim result.times == times

  blocks = List.filled_by(times.size.ceil_div(block_size), block => earliest_in(times, block))
  Agenda { times, blocks }
}

pub fn Agenda.set(edit self, at: Size, time: Uptime) {
  require at < @times.size
  claim @times.size == old @times.size and @times[at] == time
  claim every other in 0..@times.size { other == at or @times[other] == (old @times)[other] }

  @times[at] = time
  @blocks[at / block_size] = earliest_in(@times, at / block_size)
}

pub fn Agenda.earliest(self) -> Uptime {
  claim every time in @times { result <= time }
  claim result == end_of_time or @times.has(result)

  prove every at in 0..@times.size { @blocks[at / block_size] <= @times[at] }
  @blocks.min() else end_of_time
}

// The positions whose time has come, in order.
pub fn Agenda.due_by(self, now: Uptime) -> List<Size> {
  claim lists_due(result, @times, now, @times.size)

  var due = List<Size>()
  for block, earliest in @blocks {
    invariant lists_due(due, @times, now, min(block * block_size, @times.size))

    if earliest > now { continue }
    for at in block * block_size..min((block + 1) * block_size, @times.size) {
      if @times[at] <= now { due.push(at) }
    }
  }

  due
}

// The positions are all below `end`, include each one there whose time has come, and have none
// twice.
pub spec fn lists_due(found: [Size], times: [Uptime], now: Uptime, end: Int) -> Bool {
  (every at in 0..end { times[at] > now or found.has(at) }) and every later in 0..found.size {
    found[later] < end and every earlier in 0..later { found[earlier] < found[later] }
  }
}
