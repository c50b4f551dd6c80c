// The lines that pass over the socket, which PROTOCOL.md describes. This file has the requests.
part protocol_replies

import time
import ./facts { Uptime }
import ./watch { Blocker, Lapse }

pub const max_request_size = 64 << 10
pub const too_long = "the request is too long"

// A message can sit in the socket for any length of time, if its reader is stopped. So a report and
// a release each say when they were sent, and one that's older than this isn't believed.
const max_delay = 5s

pub fn is_stale(sent: Uptime, now: Uptime) -> Bool { now - sent > max_delay }

pub type Request = update(Update) | query(Query)

// A request that changes the facts. Both kinds take the same path to the board, so they keep their
// order, and are read before any release.
pub type Update =
  | report(name: Text, value: Bool, lifetime: Duration, sent: Uptime)
  | withdrawal(prefix: Text, sent: Uptime)

pub fn Update.sent(self) -> Uptime {
  match self {
    :report(_, _, _, sent) | :withdrawal(_, sent) => sent
  }
}

pub type Query =
  | wait(condition: Text)
  | facts
  | after(condition: Text)  // The guard on the next line has to wait for this too.
  | guard(condition: Text)

// Why a request can't be carried out, in words for the person who made it.
pub data Refusal { reason: Text }

pub fn check_name(name: Str) {
  if not facts.is_name(name) {
    fail Refusal {
      reason: "a fact's name has 1 to {facts.max_name_size} letters, digits or _-./:, "
        + "doesn't begin with -, and isn't all, any, at or not",
    }
  }
}

pub fn check_prefix(prefix: Str) {
  if not (facts.is_name(prefix) and prefix.ends_with("/")) {
    fail Refusal { reason: "a prefix has to be a valid name that ends in /, such as sat1/" }
  }
}

const sent_help =
  "the machine's uptime when it's sent, from CLOCK_BOOTTIME or /proc/uptime, such as 5021.37s"

pub fn Request.parse(line: [u8]) -> Request {
  text = line.utf8() else fail Refusal { reason: "a request has to be UTF-8" }
  match text.words().list() {
    ["report", _, _, _] => fail Refusal {
      reason: "a report needs SENT after its lifetime: {sent_help}",
    }
    ["report", name, value, lifetime, sent] =>
      :update(parse_report(name, value, lifetime, parse_uptime(sent)))
    ["withdraw", _] => fail Refusal {
      reason: "a withdrawal needs SENT after its prefix: {sent_help}",
    }
    ["withdraw", prefix, sent] => {
      check_prefix(prefix)
      :update(:withdrawal(prefix, parse_uptime(sent)))
    }
    ["wait", ..] => :query(:wait(text.trim().trim_prefix("wait").trim()))
    ["facts"] => :query(:facts)
    ["after", ..] => :query(:after(text.trim().trim_prefix("after").trim()))
    ["guard", ..] => :query(:guard(text.trim().trim_prefix("guard").trim()))
    else => fail Refusal {
      reason: "expected `report NAME true|false LIFETIME SENT`, `withdraw PREFIX SENT`, "
        + "`wait CONDITION`, `guard CONDITION` or `facts`",
    }
  }
}

fn parse_report(name: Str, value: Str, lifetime: Str, sent: Uptime) -> Update {
  check_name(name)
  :report(name, parse_value(value), parse_lifetime(lifetime), sent)
}

fn parse_uptime(word: Str) -> Uptime {
  time.parse_duration(word)
    else fail Refusal { reason: "a time of sending is the machine's uptime, such as 5021.37s" }
}

pub fn parse_value(word: Str) -> Bool {
  match word {
    "true" => true
    "false" => false
    else => fail Refusal { reason: "a fact is either true or false" }
  }
}

fn parse_lifetime(word: Str) -> Duration {
  if time.parse_duration(word) is some(lifetime) and lifetime >= 0s { return lifetime }
  fail Refusal { reason: "a lifetime is 0s or more, such as 90s or 1h30m" }
}

pub fn Request.line(self) -> Text {
  match self {
    :update(:report(name, value, lifetime, sent)) =>
      "report {name} {value} {time.format_duration(lifetime)} {sent}\n"
    :update(:withdrawal(prefix, sent)) => "withdraw {prefix} {sent}\n"
    :query(:wait(condition)) => "wait {on_one_line(condition)}\n"
    :query(:facts) => "facts\n"
    :query(:after(condition)) => "after {on_one_line(condition)}\n"
    :query(:guard(condition)) => "guard {on_one_line(condition)}\n"
  }
}

fn on_one_line(condition: Str) -> Text { condition.words().list().join(" ") }

// These are all that a client can send once its guard has been released.
pub type GuardRequest = ping | done

pub fn GuardRequest.parse(line: [u8]) -> GuardRequest {
  GuardRequest.from_name(line.utf8_lossy().trim())
    else fail Refusal { reason: "only `ping` and `done` can be sent during a guard" }
}

pub fn GuardRequest.line(self) -> Text { "{@name}\n" }
