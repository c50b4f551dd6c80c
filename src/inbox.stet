// Finds out when the daemon has read all that was sent to it. Until then, bad news may be sitting
// in a socket, or in a connection that the kernel has queued and the daemon hasn't accepted yet.
//
// This is done in *rounds*. Each connection's task answers a round once it has applied every update
// that had arrived when the round began.
import error
import net { ConnId, ConnKey }
import tasks
import ./facts { Uptime, uptime }
import ./pacing { Stopwatch }

// A round cuts off the clients that hold it up for this long, which is longer than any waits for
// the disk.
const confirming_patience = 6s
const confirming_tick = 100ms

// Guards have to hear of downtime within 3 s. So the socket is tried this often, even while a round
// is held up, and a try fails early if the daemon accepts nobody at all meanwhile.
pub const probe_interval = 5 * confirming_tick
const accepting_patience = 2s

// An expiry has to stop a step within half a second, so catching up can't wait long for what's
// stuck.
const catching_up_patience = 100ms
const catching_up_tick = 25ms

// A report that took longer than this to get in wouldn't be believed.
const marker_timeout = 5s

pub const round_began = tasks.Notify.new()
const round_answered = tasks.Notify.new()
const client_cut_off = tasks.Notify.new()

pub type Round = Int

pub type Activity =
  | reading  // Its task may hold input that it hasn't applied.
  | queued(read_until: Uptime)  // All that it wrote by then is in the intake, or applied.
  | replying  // Its task has applied all that it read, so anything more is in the socket.
  | silent  // It can't report: it's a waiter, or it has hung up and all its input is applied.

data Client {
  socket: ConnId,
  activity: Activity = :reading,
  answered: Round = 0,
  is_cut_off: Bool = false,  // It held up a round for too long, so its task has to end.
}

pub type Clients {
  by_key: Map<ConnKey, Client> = Map(),
  latest_round: Round = 0,
  accepted: Int = 0,
}

pub shared port Inbox = Clients {
  add,
  accepted_count,
  remove,
  round,
  begin_round,
  set_activity,
  answer,
  cut_off,
  find,
  possible_reporters,
}

pub fn new() -> Clients { Clients {} }

pub fn Clients.add(edit self, socket: ConnId) {
  @by_key[socket.key()] = Client { socket }
  @accepted += 1
}

pub fn Clients.accepted_count(self) -> Int { @accepted }

pub fn Clients.remove(edit self, socket: ConnId) {
  @by_key.swap_remove(socket.key())
  round_answered.wake_all()
}

pub fn Clients.round(self) -> Round { @latest_round }

pub fn Clients.begin_round(edit self) -> Round {
  @latest_round += 1
  round_began.wake_all()
  @latest_round
}

pub fn Clients.set_activity(edit self, socket: ConnId, activity: Activity) {
  edit client = @by_key.get(socket.key()) else return
  client.activity = activity
  round_answered.wake_all()
}

// `round` has to have been read before the task last emptied its socket.
pub fn Clients.answer(edit self, socket: ConnId, round: Round) {
  claim @find(socket) is some(client) and client.answered == round and not client.is_cut_off

  @by_key[socket.key()] = Client { socket, activity: :replying, answered: round }
  round_answered.wake_all()
}

pub fn Clients.cut_off(edit self, socket: ConnId) {
  edit client = @by_key.get(socket.key()) else return
  client.is_cut_off = true
  client_cut_off.wake_all()
}

pub fn Clients.find(self, socket: ConnId) -> Client? { @by_key.get(socket.key()) }

pub fn Clients.possible_reporters(self) -> List<ConnId> {
  @by_key.filter_map((_, client) => if client.activity is :silent { none } else { client.socket })
}

// A client counts from here, since its task may not start until after those of later ones.
pub fn accept(listening: net.Conn) -> Net.accept {
  accepted = Net.accept(listening)
  if accepted is :ok(socket) { Inbox.add(socket.id()) }
  accepted
}

// However its connection's task ends, a client is forgotten.
pub unique type Visit { pub readonly socket: ConnId } cleanup Inbox.remove(socket)

pub fn Visit.new(socket: ConnId) -> Visit { Visit { socket } }

pub fn is_asked(socket: ConnId) -> Bool {
  Inbox.find(socket) is some(client) and client.answered < Inbox.round()
}

pub fn wait_until_cut_off(socket: ConnId) {
  _ = client_cut_off.wait_until(forever, () => Inbox.find(socket)?.is_cut_off else false)
}

// Returns once every update that had been sent before this call is on the board, or has made its
// facts unknown. The result is when the call began.
pub fn confirm_heard(own_socket: Path) -> Uptime {
  // A later time would vouch for news that came during the round.
  claim before uptime() { accept_queued never called }
  claim if succeeds { last uptime returned time and result == time }
  claim before Inbox.begin_round() { accept_queued returned _ }

  began = uptime()
  accept_queued(own_socket)
  round = Inbox.begin_round()
  var waited = Stopwatch(confirming_tick)
  for socket in Inbox.possible_reporters() {
    while not waited.wait_for(round_answered, () => is_heard(socket, round)) {
      if tasks.is_canceled() { fail error.other("the daemon is stopping") }
      if waited.elapsed > confirming_patience { Inbox.cut_off(socket) }
      if waited.elapsed % probe_interval == 0s { accept_queued(own_socket) }
    }
  }

  began
}

// Has each client's task read its socket, and doesn't wait for that to be applied. Returns a moment
// by which all that was written has been read, except from clients that are stuck.
pub fn read_to_catch_up(own_socket: Path) -> Uptime {
  var until = uptime()
  round = Inbox.begin_round()

  // If the socket doesn't work, that's downtime, which `confirm_heard`'s caller finds for itself.
  tasks.cancel_when(() => accept_queued(own_socket) catch _ {}, return_when_accepts_stop)
  var waited = Stopwatch(catching_up_tick)
  for socket in Inbox.possible_reporters() {
    while waited.elapsed < catching_up_patience {
      if waited.wait_for(round_answered, () => is_read(socket, round)) { break }
    }
  }

  // A task that's waiting for the intake can't read what has come since.
  for socket in Inbox.possible_reporters() {
    if Inbox.find(socket)?.activity is some(:queued(read_until))
        and read_until < until
        and Net.peek(socket) is not :quiet {
      until = read_until
    }
  }

  until
}

fn is_read(socket: ConnId, round: Round) -> Bool {
  is_heard(socket, round) or Inbox.find(socket)?.activity is some(:queued(_))
}

fn return_when_accepts_stop() {
  var accepted = Inbox.accepted_count(), waited = Stopwatch(catching_up_tick)
  while waited.elapsed < catching_up_patience and waited.sleep() {
    if Inbox.accepted_count() > accepted { waited.reset() }
    accepted = Inbox.accepted_count()
  }
}

// The kernel queues connections in order. So once a new one has been accepted and closed, all the
// earlier ones have been accepted. This fails if a new reporter wouldn't get through either.
pub fn accept_queued(own_socket: Path) {
  accepted_before = Inbox.accepted_count()
  var reply = List<u8>()
  outcome = tasks.cancel_when(
    () => tasks.limit_waits(marker_timeout, () => {
      marker = net.connect_at(own_socket)
      Net.shutdown(marker)
      Net.read(marker, edit reply, 1)
    }),
    () => return_if_deserted(accepted_before),
  )

  if outcome is :ok(_) { fail error.other("it has too many clients") }
  if outcome is not :closed { fail error.other("its socket didn't answer") }
  if Inbox.accepted_count() == accepted_before {
    fail error.other("another program has taken its socket")
  }
}

// Returns after 2 s if no more clients have been accepted, and otherwise when it's canceled.
fn return_if_deserted(accepted_before: Int) {
  var waited = Stopwatch(confirming_tick)
  while waited.elapsed < accepting_patience {
    if not waited.sleep() { return }
  }

  if Inbox.accepted_count() > accepted_before { _ = tasks.sleep(forever) }
}

fn is_heard(socket: ConnId, round: Round) -> Bool {
  client = Inbox.find(socket) else return true
  client.answered >= round or not Net.is_open(socket) or match client.activity {
    :reading | :queued(_) => false
    :replying => Net.peek(socket) is :quiet
    :silent => true
  }
}

// A client that the listener turns away never gets a task, so nothing else would forget it.
pub fn keep_tidying() {
  while tasks.sleep(1s) is :woke {
    for socket in Inbox.possible_reporters() {
      if not Net.is_open(socket) { Inbox.remove(socket) }
    }
  }
}
