// The ways that a command can end.
pub table Exit | code: u8 {
  done         | 0
  timed_out    | 1
  refused      | 2
  failed       | 3
  lapsed       | 4
  step_failed  | 5
  interrupted  | 130
  terminated   | 143
}
