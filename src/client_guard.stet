// A client's side of a guard.
part of client

// A frozen daemon has to be noticed within 3 s, and a busy one may take 2 s to answer. It's the
// client that asks, so that nothing piles up in its socket if it's frozen itself.
const ping_interval = 250ms
const ping_timeout = 2250ms

// A guard that the daemon has released, and goes on watching until this is dropped.
pub type GuardCall { call: Call }

// A lapse holds the line to print.
pub type GuardOutcome = held | lapsed(Text)

// Waits as `wait` does, for the condition and any other guard at once. The release is only returned
// if no word of a lapse has followed it.
pub fn wait_and_guard(
  socket: Path,
  condition: Str,
  other_guard: Text?,
  timeout: Duration,
) -> GuardCall? {
  requests = guard_requests(condition, other_guard)
  keep_trying(
    timeout,
    line => messages.print_and_pace("{line}"),
    () => {
      var call = Call.start(socket, requests)
      sent = call.wait_for_release(line => messages.print_and_pace(line))
      call.send(:ping)
      if call.reply_within(ping_timeout) is not some(:pong) or call.reply_within(1ms) is not none {
        fail error.other("the release didn't last")
      }

      if tasks.is_canceled() { fail error.other("the release couldn't be confirmed") }
      check_release(sent)
      GuardCall { call }
    },
  )
}

// A mistake is reported at once, even if the daemon is down.
fn guard_requests(condition: Str, other_guard: Text?) -> List<Request> {
  _ = parser.parse(condition)
  requests: List<Request> = if other_guard is some(guard) {
    _ = parser.parse(guard)
    [:query(:after(condition)), :query(:guard(guard))]
  } else {
    [:query(:guard(condition))]
  }

  if requests.any(request => request.line().trim().size > protocol.max_request_size) {
    fail Refusal { reason: protocol.too_long }
  }

  requests
}

// Returns the line to print for a lapse, or none if it's canceled first.
pub fn GuardCall.wait_for_lapse(edit self) -> Text? { lapse_line(try @last_word()) }

// Says that the step has ended, and asks whether the guard held until then. Returns none if it's
// canceled first.
pub fn GuardCall.finish(take self) -> GuardOutcome? {
  claim if result is some(:held) { last GuardCall.last_word returned some(:held) }

  var guard = take self
  guard.call.send(:done)
  reply = try guard.last_word()
  if reply is :held { :held } else { :lapsed(lapse_line(reply)) }
}

// A daemon that says anything else can't be relied on.
fn lapse_line(last_word: Reply) -> Text {
  if last_word is :lapsed(_) { return last_word.printed() }
  protocol.lapse_reply(:daemon_down).printed()
}

// Returns the first reply that isn't `pong`, or none if it's canceled first. A daemon that has gone
// or is silent can't say that it's down, so this says it instead.
fn GuardCall.last_word(edit self) -> Reply? {
  while not tasks.is_canceled() {
    reply = @call.poll() catch _ {
      if tasks.is_canceled() { return none }
      protocol.lapse_reply(:daemon_down)
    }

    if reply is not :pong { return reply }
  }

  none
}

fn Call.poll(edit self) -> Reply {
  if @reply_within(ping_interval) is some(reply) { return reply }
  if not tasks.is_canceled() { @send(:ping) }
  @reply_within(ping_timeout) else fail error.other("the daemon is silent")
}

// If this fails, so will a read, but only after any word of a lapse that's already on its way.
fn Call.send(self, request: GuardRequest) { _ = Net.write_some(@connection, request.line()) }

// If this program was frozen, its time may have run out with a reply unread. That reply counts.
fn Call.reply_within(edit self, timeout: Duration) -> Reply? {
  loop {
    reply: Reply? = tasks.limit_waits(timeout, () => {
      @next_reply() catch e {
        if tasks.is_canceled() { return none }
        fail e
      }
    })

    if reply is not none or tasks.is_canceled() or Net.peek(@connection) is :quiet { return reply }
  }
}
