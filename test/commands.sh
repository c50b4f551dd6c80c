#!/bin/sh
# Runs the built program with a real socket, real clocks and real signals.
set -e
export HOLDS_SOCKET=holds.sock
daemon= waiter=
trap 'kill -KILL $daemon $waiter 2> /dev/null || true' EXIT

fail() {
  echo "$1"
  exit 1
}

# Waits up to 20 s for a file to have some text.
await() {
  for _ in $(seq 400); do
    if grep -qF -- "$2" "$1"; then return; fi
    sleep 0.05
  done
  fail "expected '$2' in $1, but got: $(cat "$1")"
}

start_daemon() {
  : > daemon.out
  (umask 007 && exec "$PROGRAM" serve --data data > daemon.out 2>> daemon.log) &
  daemon=$!
  await daemon.out ready
}

start_waiter() {
  : > waiter.out
  "$PROGRAM" wait --timeout 60s "$1" > waiter.out 2> waiter.log &
  waiter=$!
}

uptime_cs() { cut -d ' ' -f 1 /proc/uptime | tr -d .; }

# Expects the waiter to be released, and no sooner than $2 seconds after the uptime $1.
expect_release() {
  wait $waiter || fail "the waiter wasn't released: $(cat waiter.out waiter.log)"
  waiter=
  [ $(($(uptime_cs) - $1)) -ge $(($2 * 100)) ] || fail "the waiter was released early"
}

start_daemon
[ "$(stat -c %a holds.sock)" = 770 ] || fail "the socket's mode doesn't follow the umask"

# A waiter is told what's in the way, and is released once it has all held.
start_waiter 'all(battery, not fault) held for 1s'
await waiter.out 'waiting battery=unknown fault=unknown'
"$PROGRAM" report battery true 1h
await waiter.out 'waiting fault=unknown'
since=$(uptime_cs)
"$PROGRAM" report fault false 1h
expect_release "$since" 1

# An expired fact doesn't satisfy `not`.
"$PROGRAM" report rain false 100ms
sleep 0.2
code=0
"$PROGRAM" wait --timeout 300ms 'not rain' > /dev/null 2>&1 || code=$?
[ $code = 1 ] || fail "expected a timeout, but got exit code $code"

# A daemon that was stopped starts the holding period again.
start_waiter 'battery held for 3s'
await waiter.out holding
kill -STOP $daemon
sleep 1.5
since=$(uptime_cs)
kill -CONT $daemon
expect_release "$since" 3

# So does one that was killed, and it still knows the facts.
start_waiter 'all(battery, not fault) held for 3s'
await waiter.out holding
kill -KILL $daemon
wait $daemon 2> /dev/null || true
sleep 1
since=$(uptime_cs)
start_daemon
expect_release "$since" 3

kill -TERM $daemon
wait $daemon || fail "the daemon didn't stop cleanly: $(cat daemon.log)"
daemon=
