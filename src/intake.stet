// Puts the updates that have been read on the board, many in one change.
//
// A change copies each watch that it touches, and wakes its waiter. That can cost hundreds of times
// what an update does, so a burst has to share it, whether it comes from one client or from many.
import tasks
import ./board { Receipt }
import ./facts { Uptime, end_of_time }
import ./pacing
import ./protocol { Refusal, Update }

// How long a change goes on taking updates. Nothing else runs meanwhile, so this has to be well
// short of what counts as downtime.
const max_turn = 40ms

// A burst is over when no update has come for this long.
const lull = 1ms
const max_gathering = 100ms

// A refusal ends a batch, so the receipts are for the updates ahead of it.
pub data Outcome { receipts: List<Receipt> = [], refusal: Refusal? = none }

type BatchId = Int

// The updates that one client sent together. Those before `next` have been dealt with.
data Batch { id: BatchId = 0, updates: Frozen<List<Update>>, next: Size = 0 }

fn Batch.is_finished(self) -> Bool { @next >= @updates.size }

pub type Batches {
  unfinished: Map<BatchId, Batch> = Map(),
  outcomes: Map<BatchId, Outcome> = Map(),
  latest_id: BatchId = 0,
  last_turn: Duration = 0s,  // how long it took
}

pub shared port Intake = Batches {
  add,
  latest,
  is_costly,
  set_last_turn,
  starting_at,
  next_sent,
  record,
  outcome,
  remove,
}

pub fn new() -> Batches { Batches {} }

pub fn Batches.add(edit self, take updates: List<Update>) -> BatchId {
  @latest_id += 1
  @unfinished[@latest_id] = Batch { id: @latest_id, updates: Frozen.of(updates) }
  @outcomes[@latest_id] = Outcome {}
  @latest_id
}

pub fn Batches.latest(self) -> BatchId { @latest_id }

pub fn Batches.is_costly(self) -> Bool { @last_turn >= lull }

pub fn Batches.set_last_turn(edit self, took: Duration) { @last_turn = took }

// This batch and the later ones that are unfinished, in order.
pub fn Batches.starting_at(self, first: BatchId) -> List<Batch> {
  @unfinished.values().filter(batch => batch.id >= first).sorted_by(batch => batch.id)
}

// When the batch's next update was sent, or none if it's finished.
pub fn Batches.next_sent(self, id: BatchId) -> Uptime? {
  batch = try @unfinished.get(id)
  batch.updates[batch.next].sent()
}

pub fn Batches.record(edit self, id: BatchId, take more: Outcome) {
  edit batch = @unfinished.get(id) else return
  edit outcome = @outcomes.get(id) else return
  batch.next += more.receipts.size
  outcome.receipts += more.receipts
  outcome.refusal = more.refusal
  if batch.is_finished() or outcome.refusal is not none { @unfinished.swap_remove(id) }
}

// This is none until the batch is finished.
pub fn Batches.outcome(self, id: BatchId) -> Outcome? {
  if @unfinished.has(id) { none } else { @outcomes.get(id) }
}

pub fn Batches.remove(edit self, id: BatchId) {
  @unfinished.swap_remove(id)
  @outcomes.swap_remove(id)
}

// However its client's task ends, a batch is forgotten.
unique type Ticket { id: BatchId } cleanup Intake.remove(id)

// Applies a client's updates in order. They've left its socket, so this finishes even if the task
// is canceled. Each client's turn starts with its own batch, so a long one can't hold up the
// others.
pub fn apply(take updates: List<Update>) -> Outcome {
  if updates.is_empty() { return Outcome {} }
  ticket = Ticket { id: Intake.add(updates) }
  loop {
    gather(ticket.id)
    if Intake.next_sent(ticket.id) is some(sent) { board.wait_until(sent) }
    if Intake.outcome(ticket.id) is some(outcome) { return outcome }
    batches = Intake.starting_at(ticket.id)
    apply_some(batches, sent_by(batches, board.read(state => state.now)))
  }
}

// Applies all that was sent by `until`, in the order of sending, for a board that has fallen
// behind.
pub fn replay(until: Uptime) {
  loop {
    batches = Intake.starting_at(0)
    places = sent_by(batches, until).sorted_by(place => place.sent)
    if places.is_empty() { return }
    apply_some(batches, places)
    pacing.let_others_run()  // so that the batches that are finished get their replies
  }
}

// Stands for the next update of one of several batches. So that a batch keeps its order, `sent` is
// the latest SENT in it so far.
data Place { batch: Size, sent: Uptime }

// Each batch's updates in turn, up to the first that was sent after `until`.
fn sent_by(batches: [Batch], until: Uptime) -> List<Place> {
  var places = List<Place>()
  for index, batch in batches {
    var sent = batch.updates[batch.next].sent()
    for update in batch.updates[batch.next..] {
      sent = max(sent, update.sent())
      if sent > until { break }
      places.push(Place { batch: index, sent })
    }
  }

  places
}

fn apply_some(batches: [Batch], places: [Place]) {
  began = Clock.monotonic()
  for index, outcome in take_turn(batches, places) { Intake.record(batches[index].id, outcome) }
  Intake.set_last_turn(Clock.monotonic() - began)
}

// Lets other clients add their batches, or apply this one. The listener lets in only a few clients
// between two turns. So if those are costly, this waits a while for a lull.
fn gather(id: BatchId) {
  if not Intake.is_costly() {
    pacing.let_others_run()
    return
  }

  began = Clock.monotonic()
  var latest = Intake.latest()
  while tasks.sleep(lull) is :woke and Intake.latest() > latest and Intake.outcome(id) is none {
    if Clock.monotonic() - began >= max_gathering { return }
    latest = Intake.latest()
  }
}

// Applies each update that there's room for, before any other task runs.
pub fn apply_at_once(take updates: List<Update>) {
  var batch = Batch { updates: Frozen.of(updates) }
  while not batch.is_finished() {
    outcome = take_turn([batch], sent_by([batch], end_of_time))[0]
    batch.next += outcome.receipts.size + if outcome.refusal is none { 0 } else { 1 }
  }
}

// Returns an outcome for each batch. It always deals with at least the first of `places`.
fn take_turn(batches: [Batch], places: [Place]) -> List<Outcome> {
  board.change((state, tx) => {
    var outcomes = List.filled(batches.size, Outcome {}), began: MonotonicTime? = none
    for place in places {
      batch = batches[place.batch]
      edit outcome = outcomes[place.batch]
      if outcome.refusal is not none { continue }
      state.move_to(edit tx, place.sent)
      update = batch.updates[batch.next + outcome.receipts.size]
      receipt = state.apply(edit tx, update) catch refusal {
        outcome.refusal = refusal
        continue
      }

      outcome.receipts.push(receipt)

      // The first update pays for the copies, which mustn't leave the turn no time to share them.
      now = Clock.monotonic()
      if now - (began else now) >= max_turn { break }
      began = began else now
    }

    outcomes
  })
}
