// Serves the socket: reads each request, applies it to the board, and replies.
import net
import serving
import tasks
import server/config
import server/listener { Connection }
import server/saved_state
import ./board { Fate, GuardStatus, Receipt, ReceiptKind, Shared, WaitStatus, Version, WaiterId }
import ./conditions { Condition }
import ./facts { Uptime, end_of_time, uptime }
import ./inbox { Inbox }
import ./intake { Intake }
import ./pacing
import ./parser
import ./protocol { GuardRequest, Query, Refusal, Reply, Request, Update }
import ./roster { Entry }
import ./storage { database }
import ./watch { Blocker }

// A line for new clients would let in one waiter a millisecond, and releases would wait for them
// all.
const options = listener.Options {
  files_per_connection: 0,
  shutdown_timeout: 4s,
  queues_new_callers: false,
}

const save_timeout = 5s
const hang_up_interval = 100ms
const retry_delay = 250ms

// This is about five times what Linux lets a socket hold by default, so a batch has all that had
// arrived when it began, even if its client never stops sending.
const max_batch_size = 1 << 20

// A listing is sent in pieces of about this size, and other clients are served between them.
const listing_piece_size = 32 << 10

// Runs until SIGTERM or SIGINT.
pub fn serve(socket: Path, data: Path) {
  with saved_state.Store = database.open_in(data),
      Shared = board.new(),
      Inbox = inbox.new(),
      Intake = intake.new() {
    storage.restore()
    database.upkeep().run(() => {
      _serving = serving.begin()
      listening = net.listen_at(socket)
      Console.line("ready")
      listener.serve_on(
        listening,
        options,
        () => inbox.accept(listening),
        handle_connection,
        send_goodbye,
        background: () => tasks.all(
          board.keep_time,
          board.keep_sweeping,
          storage.keep_saving,
          inbox.keep_tidying,
          () => keep_confirming(socket),
          () => keep_catching_up(socket),
        ),
      )
    })
  }
}

// Whenever the board falls behind the clock, gives it what was sent meanwhile, until it's canceled.
fn keep_catching_up(socket: Path) {
  // The board may be behind again at once, and then that wait neither yields nor notices a cancel.
  while pacing.let_others_run() and board.wait_until_behind() {
    until = inbox.read_to_catch_up(socket)
    intake.replay(until)
    board.change((state, tx) => state.mark_caught_up(edit tx, until))
  }
}

// Whenever a waiter's condition is met, makes sure that no bad news is still unread, so that it can
// be released. In between, checks that news can still get in. Runs until it's canceled.
fn keep_confirming(socket: Path) {
  claim before board.Board.mark_heard(_, _, until) {
    last inbox.confirm_heard returned began and until == began
  }

  while not tasks.is_canceled() {
    {
      if board.wait_for_unconfirmed(inbox.probe_interval) {
        heard_until = inbox.confirm_heard(socket)
        board.change((state, tx) => state.mark_heard(edit tx, heard_until))
      } else {
        inbox.accept_queued(socket)
      }
    } catch e {
      if tasks.is_canceled() or listener.is_stopping() { return }
      Log.line("holds: reports can't reach the daemon, so it counts as down: {e}")
      wait_out_downtime(socket)
    }
  }
}

fn wait_out_downtime(socket: Path) {
  board.begin_downtime()
  while tasks.sleep(retry_delay) is :woke {
    inbox.accept_queued(socket) catch _ { continue }
    Log.line("holds: reports can reach the daemon, so holding periods start again")
    return board.end_downtime()
  }
}

fn handle_connection(edit connection: Connection) {
  visit = inbox.Visit(connection.socket)
  tasks.cancel_when(
    () => answer_requests(edit connection),
    () => inbox.wait_until_cut_off(visit.socket),
  ) catch e {
    if e is not :too_long { salvage_unread_updates(connection) }
    fail e
  }
}

// A report that's left on a broken connection may be bad news. It may also be old, or be meant to
// follow a wait, so all that it can do is make its fact unknown. That's all that a withdrawal does.
fn salvage_unread_updates(connection: Connection) {
  var unread = copy connection.buffered()
  limit = unread.size + max_batch_size
  while Net.read_some(connection.socket, edit unread, limit - unread.size) is :ok(1..) {}
  end = unread.find_last('\n') else return
  var updates = List<Update>()
  for line in unread[..end].split('\n') {
    request = parse_request(line) catch Refusal(_) { continue }
    match request {
      :update(:report(name, value, _, sent)) => updates.push(:report(name, value, 0s, sent))
      :update(:withdrawal(prefix, sent)) => updates.push(:withdrawal(prefix, sent))
      :query(_) => {}
    }
  }

  intake.apply_at_once(updates)
}

fn answer_requests(edit connection: Connection) {
  socket = connection.socket
  loop {
    connection.mark_idle()
    Inbox.set_activity(socket, :reading)
    first = connection.read_line_or(
      protocol.max_request_size,
      inbox.round_began,
      () => inbox.is_asked(socket),
    )

    // A refusal closes the connection, since the client may be speaking some other protocol.
    answer_batch(edit connection, first) catch Refusal { reason } {
      return connection.send(Reply.refused(reason).line())
    }
  }
}

// Answers the updates that have arrived, and then any one query. The updates all take effect before
// any is waited for, so bad news doesn't sit in line while an earlier one is saved.
fn answer_batch(edit connection: Connection, first: List<u8>?) {
  round = Inbox.round()

  // If the last batch left much in the buffer, this one may not empty the socket.
  has_room = connection.buffered_size() < max_batch_size / 2
  began = uptime()
  problem = buffer_input(edit connection)
  read_until = if problem is some(:closed) { end_of_time } else { began }
  var receipts = List<Receipt>()
  query = take_updates(edit connection, first, read_until, edit receipts) catch e {
    answer_updates(edit connection, receipts)
    fail e
  }

  if problem is some(:aborted) { fail listener.EndReason.aborted }
  if has_room and problem is none | some(:closed) and not has_request(connection) {
    Inbox.answer(connection.socket, round)
  }

  answer_updates(edit connection, receipts)
  match query else return {
    :wait(condition) => { _released = wait(edit connection, parser.parse(condition)) }
    :facts => list_facts(edit connection)
    :after(condition) => {
      awaited = parser.parse(condition)
      guarded = parser.parse(read_guard(edit connection))
      guard(edit connection, [awaited, guarded])
    }
    :guard(condition) => guard(edit connection, [parser.parse(condition)])
  }
}

// Returns what kept it from reading, such as the end of the input, or an earlier reply that
// couldn't be sent.
fn buffer_input(edit connection: Connection) -> listener.EndReason? {
  while connection.buffered_size() < max_batch_size and Net.peek(connection.socket) is not :quiet {
    // What came before the end of the input still counts, and the next read finds the end again.
    connection.fill_buffer() catch e { return e }
  }

  none
}

// Applies the updates that are ahead of the first query or refusal, and returns that query.
fn take_updates(
  edit connection: Connection,
  take first: List<u8>?,
  read_until: Uptime,
  edit receipts: List<Receipt>,
) -> Query? {
  var updates = List<Update>()
  query = read_updates(edit connection, first, edit updates) catch e {
    apply_updates(connection.socket, updates, read_until, edit receipts)
    fail e
  }

  apply_updates(connection.socket, updates, read_until, edit receipts)
  query
}

fn read_updates(
  edit connection: Connection,
  take first: List<u8>?,
  edit updates: List<Update>,
) -> Query? {
  var line = first else try next_request(edit connection)
  loop {
    match parse_request(line) {
      :update(update) => updates.push(update)
      :query(query) => return query
    }

    line = try next_request(edit connection)
  }
}

fn parse_request(line: [u8]) -> Request {
  request = Request.parse(line)
  if request is :update(update) and update.sent() > uptime() {
    kind = if update is :withdrawal(_, _) { "withdrawal" } else { "report" }
    fail Refusal { reason: "the {kind}'s time of sending is in the future" }
  }

  request
}

fn apply_updates(
  socket: net.ConnId,
  take updates: List<Update>,
  read_until: Uptime,
  edit receipts: List<Receipt>,
) {
  last_sent = updates.map(update => update.sent()).max() else return
  Inbox.set_activity(socket, :queued(max(read_until, last_sent)))
  outcome = intake.apply(updates)
  Inbox.set_activity(socket, :reading)
  receipts += outcome.receipts
  if outcome.refusal is some(refusal) { fail refusal }
}

fn next_request(edit connection: Connection) -> List<u8>? {
  if has_request(connection) { connection.read_line(protocol.max_request_size) } else { none }
}

fn has_request(connection: Connection) -> Bool { connection.buffered().has('\n') }

fn answer_updates(edit connection: Connection, receipts: [Receipt]) {
  // What's sent is a reply to each update, by the version that the board says is on disk.
  claim before Connection.send(_, bytes) {
    last board.wait_until_saved returned on_disk and bytes == replies_to(receipts, on_disk).bytes
  }

  latest = receipts.last() else return
  connection.flush()
  var saved = board.wait_until_saved(latest.version, 0s)
  for _ in 0..save_timeout / hang_up_interval {
    if saved >= latest.version { break }
    notice_hang_up(edit connection)
    saved = board.wait_until_saved(latest.version, hang_up_interval)
  }

  connection.send(replies_to(receipts, saved))
  connection.mark_idle()
}

// A round can't tell the end of a client's input from more of it, and would wait for its replies.
fn notice_hang_up(edit connection: Connection) {
  if has_request(connection) or Net.peek(connection.socket) is :quiet { return }
  Inbox.set_activity(connection.socket, :reading)
  connection.fill_buffer() catch e {
    if e is :aborted { fail e }
    if e is :closed { Inbox.set_activity(connection.socket, :silent) }
  }
}

fn replies_to(receipts: [Receipt], saved: Version) -> Text {
  var replies = ""
  for receipt in receipts { replies.add(reply_to(receipt, saved).line()) }
  replies
}

fn reply_to(receipt: Receipt, saved: Version) -> Reply {
  spec is_safe = receipt.fate is :accepted and receipt.version <= saved
  claim (result is :failed(_)) == (not is_safe)
  claim (result is :ok) == (is_safe and receipt.kind is :report)

  if failure(receipt.kind, receipt.fate, receipt.version <= saved) is some(reason) {
    return :failed(reason)
  }

  match receipt.kind {
    :report => :ok
    :withdrawal(count) => :withdrew(count)
  }
}

fn failure(kind: ReceiptKind, fate: Fate, is_saved: Bool) -> Str? {
  match (kind, fate) {
    (_, :accepted) if is_saved => none
    (:report, :accepted) => "the report is in effect, but hasn't been saved"
    (:report, :too_late) => "the report arrived too late, so the fact is now unknown"
    (:report, :unordered) => "the report's order couldn't be told, so the fact is now unknown"
    (:withdrawal(_), :accepted) => "the withdrawal is in effect, but hasn't been saved"
    (:withdrawal(_), :too_late) =>
      "the withdrawal arrived too late, so even newer facts under its prefix are now unknown"
    (:withdrawal(_), :unordered) => panic("a withdrawal has no value to disagree with")
  }
}

// However its connection ends, a waiter is taken off the board.
unique type Registration { id: WaiterId } cleanup leave(id)

fn leave(id: WaiterId) { board.change((state, _) => state.leave(id)) }

fn wait(edit connection: Connection, condition: Condition, is_guard: Bool = false) -> Registration {
  // The only release that's sent is one that the board has just decided on.
  claim before Reply.line(reply) {
    if reply is :released(sent) {
      last ask_status returned (decision, decided_at)
        and decision is :released
        and sent == decided_at
    }
  }

  board.wait_until(uptime())
  if not has_room_for_waiter() { fail listener.EndReason.full }
  waiter = Registration { id: board.change((state, _) => state.join(condition)) }
  Inbox.set_activity(connection.socket, :silent)
  news = board.news_for(waiter.id)
  var told = List<Blocker>()
  loop {
    (status, now) = ask_status(waiter.id, is_guard)
    match status {
      :released => {
        connection.send(Reply.released(now).line())
        return waiter
      }
      :unconfirmed(next_change) =>
        _ = connection.wait_for(news, time_until(next_change), () => has_news(waiter.id))
      :waiting(blockers, next_change) => {
        if blockers != told {
          connection.send(protocol.waiting_reply(blockers, now).line())
        }

        told = blockers
        connection.mark_idle()  // so that a shutdown doesn't wait for this client
        woken_by =
          connection.wait_for_input_or(news, time_until(next_change), () => has_news(waiter.id))
        if woken_by is :input { fail Refusal { reason: "nothing can be sent during a wait" } }
      }
    }

    // A large condition is costly to look at, and that mustn't slow a board that's catching up.
    board.wait_until(uptime())
  }
}

// Waiters stay until they're released, so they mustn't take the room that reports need.
fn has_room_for_waiter() -> Bool {
  max_waiters = options.effective_max_connections() / 4 * 3
  config.has_memory_for_growth() and board.read(state => state.waiter_count()) < max_waiters
}

// A guard begins in the change that releases it, so that no lapse can come in between.
fn ask_status(id: WaiterId, is_guard: Bool) -> (WaitStatus, Uptime) {
  board.change((state, tx) => {
    status = state.status(edit tx, id)
    if is_guard and status is :released { state.start_guard(id) }
    (status, state.now)
  })
}

fn has_news(id: WaiterId, ended: Uptime? = none) -> Bool {
  board.read(state => state.has_news(id, ended))
}

fn time_until(moment: Uptime) -> Duration { moment - uptime() }

fn read_guard(edit connection: Connection) -> Text {
  Inbox.set_activity(connection.socket, :silent)
  :query(:guard(condition)) = Request.parse(connection.read_line(protocol.max_request_size))
    else fail Refusal { reason: "`after` has to be followed by `guard CONDITION`" }
  condition
}

// Waits for all of these conditions at once, and then guards the last, until it lapses or has held
// for as long as the client needed.
fn guard(edit connection: Connection, take conditions: List<Condition>) {
  // It says `held` only when the board has just decided so.
  claim before Reply.line(reply) { reply is not :held or last ask_guard_status returned :held }

  waiter = wait(edit connection, :at_least(conditions.size, conditions), is_guard: true)
  news = board.news_for(waiter.id)
  var ended: Uptime? = none
  loop {
    request = next_guard_request(edit connection)
    if request is some(:done) and ended is none { ended = uptime() }
    if ended is some(end) { board.wait_until(end) }
    next_change = match ask_guard_status(waiter.id, ended) {
      :holding(at) => at
      :held => return connection.send(Reply.held.line())
      :lapsed(lapse) => return connection.send(protocol.lapse_reply(lapse).line())
    }

    if request is some(:ping) { connection.send(Reply.pong.line()) }
    connection.mark_idle()
    _ = connection.wait_for_more_input_or(
      news,
      time_until(next_change),
      () => has_news(waiter.id, ended),
    )
    if next_change <= uptime() { board.wait_until(next_change) }
  }
}

fn next_guard_request(edit connection: Connection) -> GuardRequest? {
  // A stream of news could otherwise end every wait before it had read anything.
  _ = buffer_input(edit connection)
  line = next_request(edit connection) else {
    if connection.buffered_size() > protocol.max_request_size { fail listener.EndReason.too_long }
    return none
  }

  GuardRequest.parse(line)
}

fn ask_guard_status(id: WaiterId, ended: Uptime?) -> GuardStatus {
  board.change((state, tx) => state.guard_status(edit tx, id, ended))
}

fn list_facts(edit connection: Connection) {
  board.wait_until(uptime())
  (roster, now) = board.change((state, _) => (state.roster(), state.now))
  var lines = ""
  for page in roster.pages.value {
    for Entry { name, report } in page.value {
      if not report.is_current(now) { continue }
      protocol.add_fact(edit lines, name.value, report.value, report.expires - now)
      if lines.size >= listing_piece_size {
        notice_hang_up(edit connection)
        connection.send(lines)
        lines.clear()
        pacing.let_others_run()
      }
    }
  }

  connection.send(lines + Reply.ok.line())
}

fn send_goodbye(socket: net.Conn, reason: listener.EndReason) {
  Inbox.remove(socket.id())
  goodbye: Reply = match reason {
    :full => :failed("the daemon has too many clients")
    :too_long => :refused(protocol.too_long)
    :draining | :idle | :stopped(_) | :closed | :aborted => return
  }

  _ = Net.write(socket, goodbye.line())
}
