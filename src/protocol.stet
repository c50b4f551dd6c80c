// The lines that pass over the socket. README.md describes them.
import time
import ./facts { Uptime }
import ./watch { Blocker }

pub const max_request_size = 64 << 10

pub type Request =
  | report(name: Text, value: Bool, lifetime: Duration)
  | wait(condition: Text)
  | facts

// Why a request can't be carried out, in words for the person who made it.
pub data Refusal { reason: Text }

pub fn check_name(name: Str) {
  if not facts.is_name(name) {
    fail Refusal {
      reason: "a fact's name has 1 to {facts.max_name_size} letters, digits or _-./:, "
        + "doesn't begin with -, and isn't all, any, at or not",
    }
  }
}

pub fn Request.parse(line: [u8]) -> Request {
  text = line.utf8() else fail Refusal { reason: "a request has to be UTF-8" }
  match text.words().list() {
    ["report", name, value, lifetime] => {
      check_name(name)
      :report(name, parse_value(value), parse_lifetime(lifetime))
    }
    ["wait", ..] => :wait(text.trim().trim_prefix("wait").trim())
    ["facts"] => :facts
    else => fail Refusal {
      reason: "expected `report NAME true|false LIFETIME`, `wait CONDITION` or `facts`",
    }
  }
}

pub fn parse_value(word: Str) -> Bool {
  match word {
    "true" => true
    "false" => false
    else => fail Refusal { reason: "a fact is either true or false" }
  }
}

fn parse_lifetime(word: Str) -> Duration {
  if time.parse_duration(word) is some(lifetime) and lifetime >= 0s { return lifetime }
  fail Refusal { reason: "a lifetime is 0s or more, such as 90s or 1h30m" }
}

pub fn Request.line(self) -> Text {
  match self {
    :report(name, value, lifetime) => "report {name} {value} {time.format_duration(lifetime)}\n"
    :wait(condition) => "wait {condition.words().list().join(" ")}\n"
    :facts => "facts\n"
  }
}

pub fn waiting_line(blockers: [Blocker], now: Uptime) -> Text {
  var line = "waiting"
  for Blocker { name, reason } in blockers {
    line.add(match reason {
      :unknown => " {name}=unknown"
      :reported(value) => " {name}={value}"
      :holding(until) => " {name}=holding:{time_left(until - now)}"
    })
  }

  line + "\n"
}

// Rounds up, so that some time never reads as none.
pub fn time_left(left: Duration) -> Text { time.format_duration(left.round_up(1s)) }
