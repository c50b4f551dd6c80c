fn stat_line(name: [u8]) -> List<u8> {
  concat(["12 (", name, ") S 7 9 3 0 -1 4227084 80 75 0 0 0 0 0 0 20 0 2 0 5021 0 0\n"])
}

fn expected(name: [u8]) -> ProcessInfo {
  ProcessInfo {
    pid: 12,
    name: name.utf8_lossy(),
    parent: 7,
    group: 9,
    threads: 2,
    start_time: 5021,
  }
}

test "a process can't hide behind its name" (name: List<u8>) {
  odd_name = concat([name, each("", ") S 1 1 (", "\n")])
  expect parse_stat(stat_line(odd_name)) == expected(odd_name)
}

expect parse_stat("") is none
