#!/bin/bash
# Fills the built server's plan with the bids that are slowest to price, on a chart of 100 ports.
# It extends them, kills the server, and checks that every bid outlasts a report, and can still be
# awarded, made late and released. It also fills the listener with callers.
source "$(dirname "$0")/helpers.bash"

# The costs and the capacity are the largest that are allowed.
ports=100 prefix=P free_at=2100-01-01T00:00:00Z daily_cost=1000000
figures='"capacity_tonnes": 1000000, "empty_knots": 13, "laden_knots": 11.5,
  "load_tonnes_per_day": 90000, "discharge_tonnes_per_day": 60000'

# Reads the rest of a reply, and exits with an error unless $1 of its lines match the pattern $2.
expect_in_plan() {
  found=$(sed '/^END$/q' <&"$connection" | grep -c "$2" || true)
  [ "$found" = "$1" ] || die "expected $1 lines with $2, and got $found"
}

start_and_connect() {
  start_server || die "this machine's memory was refused"
  connect
}

# Prints the terms, with the loading dates $1, of the cargo numbered $2.
cargo() {
  kinds=(grain coal ore)
  echo "${kinds[$2 % 3]} 1000000 P$(($2 % 100)) P$((($2 + 37) % 100)) $1 2100-01-02T00:00:00Z"
}

any_day='2100-01-01 9000-01-01'
last_day='9899-12-31 9899-12-31'

write_ship '100 + from * to * 7919 % 9000'
start_and_connect
announce 1 198 cargo "$any_day"
announce 199 199 cargo "$last_day"

# This one fits nowhere, but at most places that only shows at the end of the plan.
expect_reply "ANNOUNCE c200 $(cargo "$last_day" 200)" 'DECLINE cargo=c200 reason=no_room'
announce 200 200 cargo "$any_day"
expect_reply "ANNOUNCE c201 $(cargo "$any_day" 201)" 'DECLINE cargo=c201 reason=plan_full'

for n in $(seq 200); do
  expect_reply "EXTEND $n 2100-01-04T00:00:00Z" "OK $n extended"
  expect_in_plan "$n" '^OPEN.* expires=2100-01-04T'
done
expect_reply 'EXTEND 1 9999-12-31T23:59:59Z' 'REFUSED 1 no_room'
expect_in_plan 200 '^OPEN'

stop_server
start_and_connect
expect_reply 'REPORT none P5 ore 2100-01-03T00:00:00Z' 'OK report'
expect_in_plan 200 '^OPEN.* expires=2100-01-04T'
for n in $(seq 200); do
  number=$((n * 77 % 200 + 1))
  expect_reply "AWARD $number" "OK $number awarded"
  expect_in_plan "$n" '^PROMISED'
done

# This is the last second that a report can name.
expect_reply 'REPORT none P5 ore 9999-12-31T23:59:59Z' 'OK report'
expect_in_plan 200 '^PROMISED.* missed='

# With few files to spare, the listener fills up. It tells a newcomer so, and serves the others.
stop_server
ulimit -n 128
start_and_connect
for _ in $(seq 100); do
  exec {caller}<> "/dev/tcp/127.0.0.1/$PORT"
  echo "AUTH $token" >&"$caller"
  read -r -t 30 reply <&"$caller" || reply='no reply'
  [ "$reply" = 'OK desk' ] || break
done
[ "$reply" = 'ERR busy' ] || die "a full listener gave $reply"
expect_reply 'AWARD 1' 'OK 1 awarded'
expect_in_plan 200 '^PROMISED.* missed='

for n in $(seq 200); do
  expect_reply "RELEASE $n" "OK $n released"
  expect_in_plan $((200 - n)) '^PROMISED'
done

kill "$pid"
wait "$pid" || die "the server didn't exit cleanly on SIGTERM"
