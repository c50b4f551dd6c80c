// Finds a process's descendants in /proc. Any of them may end meanwhile, and one that has ended
// can't be told from one that the system hides. So what can't be read is left out.
import io

// With `start_time`, `pid` still names one process after the ID has been reused.
pub data ProcessInfo {
  pid: Int,
  name: Text,
  parent: Int,
  group: Int,
  threads: Int,
  start_time: Int,
}

// Processes that keep starting others would otherwise keep a search going forever.
const max_passes = 4

pub fn info(pid: Int) -> ProcessInfo? { parse_stat(try read_entry("/proc/{pid}/stat")) }

// A name may have any bytes, even spaces and parentheses.
fn parse_stat(line: [u8]) -> ProcessInfo? {
  (pid, some(rest)) = line.cut('(') else return none
  (name, some(numbers)) = rest.cut_last(')') else return none
  fields = numbers.words().list()
  ProcessInfo {
    pid: try pid.trim().to_int(),
    name: name.utf8_lossy(),
    parent: try fields.get(1)?.to_int(),
    group: try fields.get(2)?.to_int(),
    threads: try fields.get(17)?.to_int(),
    start_time: try fields.get(19)?.to_int(),
  }
}

// Each word ends with a NUL.
pub fn command_line(pid: Int) -> List<u8>? { read_entry("/proc/{pid}/cmdline") }

fn read_entry(path: Path) -> List<u8>? {
  io.read(path) catch _ { return none }
}

// Lists each descendant once, after its parent, but none of those below one that `is_boundary`.
// That's asked after its children are read, so the answer is about the program that started them.
pub fn ProcessInfo.descendants(self, is_boundary: fn(ProcessInfo) -> Bool) -> List<ProcessInfo> {
  // A pass can miss a process whose parent or sibling ends during it.
  var found = Map<Int, ProcessInfo>()
  for _ in 0..max_passes {
    count = found.size
    var pending = @children()
    while pending.pop() is some(pid) {
      process = info(pid) else continue
      children = process.children()
      if not children.is_empty() and not is_boundary(process) { pending.append(children) }
      found[pid] = process
    }

    if found.size == count { break }
  }

  found.values()
}

// Each thread has children of its own.
fn ProcessInfo.children(self) -> List<Int> {
  @thread_ids().flat_map(thread => {
    listed = read_entry("/proc/{@pid}/task/{thread}/children") else []
    listed.words().filter_map(word => word.to_int())
  })
}

fn ProcessInfo.thread_ids(self) -> List<Text> {
  if @threads == 1 { return ["{@pid}"] }
  io.list_names("/proc/{@pid}/task") catch _ { List<Text>() }
}
