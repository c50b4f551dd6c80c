// What the daemon knows about one fact, and the clock that it's timed by.
import unix { Process }

// A moment, as the time since the machine started. Setting the date doesn't move this clock, and it
// runs on while the machine is asleep, so neither can keep a report alive past its expiry.
pub type Uptime = Duration

// No moment is later than this, since a Duration goes no higher.
pub const end_of_time: Uptime = (1 << 60) * 1us

pub fn uptime() -> Uptime { Process.read_clock(:since_boot) / 1000 * 1us }

pub const max_name_size = 200

pub const name_bytes =
  ascii_set_where(byte => byte is 'a'..='z' | 'A'..='Z' | '0'..='9' | '_' | '-' | '.' | '/' | ':')

// A fact can't be named by a word that begins a condition.
pub fn is_name(word: Str) -> Bool {
  1 <= word.size <= max_name_size
    and word.bytes.all(byte => name_bytes.has(byte))
    and not word.starts_with("-")
    and word is not "all" | "any" | "at" | "not"
}

// The latest report of a fact. From `expires` on, the fact is unknown.
pub data Report { value: Bool, expires: Uptime }

pub fn Report.is_current(self, now: Uptime) -> Bool { now < @expires }

// This is `end_of_time` once it has expired.
pub fn Report.next_expiry(self, now: Uptime) -> Uptime {
  if @is_current(now) { @expires } else { end_of_time }
}
