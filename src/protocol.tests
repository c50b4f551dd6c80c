test "a report reads back exactly as it was written" (
  value: Bool,
  lifetime: Duration,
  sent: Uptime,
) {
  request: Request = :update(:report("sat-1/battery", value, lifetime.abs(), sent))
  expect Request.parse(request.line()) == request
}

test "a release reads back exactly as it was written" (sent: Uptime) {
  expect Reply.parse(Reply.released(sent).printed()) == :released(sent)
}

test "every reply reads back as it was written" (reply: Reply) {
  expect reply is :unrecognized(_) or Reply.parse(reply.printed()) == reply
}

test "time that's left is rounded up" {
  expect time_left(1us) == "1s" and time_left(60s) == "1m0s"
  expect time_left(forever).ends_with("s")
}
