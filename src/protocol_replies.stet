// What the daemon says, as it writes that and as the commands read it.
part of protocol

// The commands only print the texts, so those aren't taken apart.
pub type Reply =
  | ok
  | withdrew(count: Int)
  | fact(description: Text)
  | waiting(blockers: Text)
  | released(sent: Uptime)
  | pong
  | held
  | lapsed(reason: Text)
  | failed(reason: Text)
  | refused(reason: Text)
  | unrecognized(line: Text)

pub fn Reply.line(self) -> Text {
  claim if self is :ok { result == "ok\n" }
  claim if self is :failed(_) { result != "ok\n" }

  match self {
    :ok => "ok\n"
    :withdrew(count) => "withdrew {count}\n"
    :fact(description) => "fact {description}\n"
    :waiting(blockers) => "waiting {blockers}\n"
    :released(sent) => "released {sent}\n"
    :pong => "pong\n"
    :held => "held\n"
    :lapsed(reason) => "lapsed {reason}\n"
    :failed(reason) => "failed {reason}\n"
    :refused(reason) => "refused {reason}\n"
    :unrecognized(line) => "{line}\n"
  }
}

// The line without its line break, for a command to print.
pub fn Reply.printed(self) -> Text { @line().trim_suffix("\n") }

pub fn Reply.parse(line: Str) -> Reply {
  claim (result is :held) == (line == "held")

  match line {
    "ok" => :ok
    "pong" => :pong
    "held" => :held
    else => parse_with_details(line) else :unrecognized(line)
  }
}

fn parse_with_details(line: Str) -> Reply? {
  (word, some(rest)) = line.cut(' ') else return none
  match word {
    "withdrew" => :withdrew(try rest.to_int())
    "fact" => :fact(rest)
    "waiting" => :waiting(rest)
    "released" => :released(try time.parse_duration(rest))
    "lapsed" => :lapsed(rest)
    "failed" => :failed(rest)
    "refused" => :refused(rest)
    else => none
  }
}

// A listing would take a third longer if each of its lines went through a Reply.
pub fn add_fact(edit listing: Text, name: Str, value: Bool, left: Duration) {
  listing.add("fact {name} {value} {time_left(left)}\n")
}

pub fn waiting_reply(blockers: [Blocker], now: Uptime) -> Reply {
  :waiting(describe_blockers(blockers, now))
}

pub fn lapse_reply(lapse: Lapse) -> Reply {
  match lapse {
    :blocked(blockers, at) => :lapsed(describe_blockers(blockers, at))
    :late_report => :lapsed("late report")
    :daemon_down => :lapsed("daemon down")
  }
}

fn describe_blockers(blockers: [Blocker], now: Uptime) -> Text {
  var text = ""
  for Blocker { name, reason } in blockers {
    if not text.is_empty() { text.push(' ') }
    match reason {
      :unknown => text.add("{name}=unknown")
      :reported(value) => text.add("{name}={value}")
      :holding(until) => text.add("{name}=holding:{time_left(until - now)}")
    }
  }

  text
}

// Rounds up, so that some time never reads as none.
fn time_left(left: Duration) -> Text { time.format_duration(left.round_up(1s)) }
