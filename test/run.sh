#!/bin/bash
# Fills the built server's plan with the bids that are slowest to price, on a chart of 100 ports.
# It extends them, kills the server, and checks that every bid outlasts a report, and can still be
# awarded, made late and released. It also fills the listener with callers.
# The test runner sets PROGRAM and PORT.
set -e
trap 'kill "$pid" 2> /dev/null || true' EXIT

token=0123456789abcdef0123456789abcdef

write_ship() {
  hours='{"grain": 72, "coal": 24, "ore": 36}'
  echo '{"start": {"port": "P0", "free_at": "2100-01-01T00:00:00Z"},
    "costs_per_day": {"waiting": 1000000, "cleaning": 1000000, "sailing_empty": 1000000,
      "sailing_laden": 1000000, "in_port": 1000000},
    "ship": {"capacity_tonnes": 1000000, "empty_knots": 13, "laden_knots": 11.5,
      "load_tonnes_per_day": 90000, "discharge_tonnes_per_day": 60000,'
  echo "\"cleaning_hours\": {\"grain\": $hours, \"coal\": $hours, \"ore\": $hours}, \"miles\": {"
  for ((from = 1; from < 100; from++)); do
    row=
    for ((to = 0; to < from; to++)); do row+=",\"P$to\": $((100 + from * to * 7919 % 9000))"; done
    ((from == 1)) || echo ,
    echo "\"P$from\": {${row#,}}"
  done
  echo '}}}'
}

# Sends the request $1, and exits with an error unless the reply's first line matches the pattern $2.
expect_reply() {
  printf '%s\n' "$1" >&3
  read -r -t 30 reply <&3 || reply='no reply'
  [[ $reply == $2 ]] || { echo "$1 gave $reply"; exit 1; }
}

# Reads the rest of a reply, and exits with an error unless $1 of its lines match the pattern $2.
expect_lines() {
  found=$(sed '/^END$/q' <&3 | grep -c "$2" || true)
  [ "$found" = "$1" ] || { echo "expected $1 lines with $2, and got $found"; exit 1; }
}

start_server() {
  TOKENS="desk:$token" "$PROGRAM" --listen "127.0.0.1:$PORT" --ship ship.json &
  pid=$!
  for _ in $(seq 300); do
    (exec 3<> "/dev/tcp/127.0.0.1/$PORT") 2> /dev/null && break
    sleep 0.1
  done
  exec 3<> "/dev/tcp/127.0.0.1/$PORT"
  expect_reply "AUTH $token" 'OK desk'
}

# Announces the cargo numbered $1, with the loading dates $2, and expects the reply $3.
announce() {
  kinds=(grain coal ore)
  ports="P$(($1 % 100)) P$((($1 + 37) % 100))"
  expect_reply "ANNOUNCE c$1 ${kinds[$1 % 3]} 1000000 $ports $2 2100-01-02T00:00:00Z" "$3"
}

write_ship > ship.json
start_server
for n in $(seq 198); do announce "$n" '2100-01-01 9000-01-01' "BID $n *"; done
announce 199 '9899-12-31 9899-12-31' 'BID 199 *'

# This one fits nowhere, but at most places that only shows at the end of the plan.
announce 200 '9899-12-31 9899-12-31' 'DECLINE cargo=c200 reason=no_room'
announce 200 '2100-01-01 9000-01-01' 'BID 200 *'
announce 201 '2100-01-01 9000-01-01' 'DECLINE cargo=c201 reason=plan_full'

for n in $(seq 200); do
  expect_reply "EXTEND $n 2100-01-04T00:00:00Z" "OK $n extended"
  expect_lines "$n" '^OPEN.* expires=2100-01-04T'
done
expect_reply 'EXTEND 1 9999-12-31T23:59:59Z' 'REFUSED 1 no_room'
expect_lines 200 '^OPEN'

kill -9 "$pid"
wait "$pid" 2> /dev/null || true
start_server
expect_reply 'REPORT none P5 ore 2100-01-03T00:00:00Z' 'OK report'
expect_lines 200 '^OPEN.* expires=2100-01-04T'
for n in $(seq 200); do
  number=$((n * 77 % 200 + 1))
  expect_reply "AWARD $number" "OK $number awarded"
  expect_lines "$n" '^PROMISED'
done

# This is the last second that a report can name.
expect_reply 'REPORT none P5 ore 9999-12-31T23:59:59Z' 'OK report'
expect_lines 200 '^PROMISED.* missed='

# With few files to spare, the listener fills up. It tells a newcomer so, and serves the others.
kill -9 "$pid"
wait "$pid" 2> /dev/null || true
ulimit -n 128
start_server
for _ in $(seq 100); do
  exec {caller}<> "/dev/tcp/127.0.0.1/$PORT"
  echo "AUTH $token" >&"$caller"
  read -r -t 30 reply <&"$caller" || reply='no reply'
  [ "$reply" = 'OK desk' ] || break
done
[ "$reply" = 'ERR busy' ] || { echo "a full listener gave $reply"; exit 1; }
expect_reply 'AWARD 1' 'OK 1 awarded'
expect_lines 200 '^PROMISED.* missed='

for n in $(seq 200); do
  expect_reply "RELEASE $n" "OK $n released"
  expect_lines $((200 - n)) '^PROMISED'
done

kill "$pid"
wait "$pid" || { echo "the server didn't exit cleanly on SIGTERM"; exit 1; }
