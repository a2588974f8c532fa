#!/bin/bash
# Finds about the least memory that the built server accepts for a chart, and checks that every bid
# that it then makes can be awarded, and that it takes extensions, reports and releases.
# The test runner sets PROGRAM and PORT.
set -e
trap 'kill "$pid" 2> /dev/null || true' EXIT

token=0123456789abcdef0123456789abcdef

die() { echo "$ports ports in $megabytes MB: $1"; tail -n 20 log; exit 1; }

# Lists $1 miles between every two of $ports ports, whose names are $prefix and a number.
write_ship() {
  awk -v miles="$1" -v ports="$ports" -v prefix="$prefix" 'BEGIN {
    hours = "{\"grain\": 72, \"coal\": 24, \"ore\": 36}"
    print "{\"start\": {\"port\": \"" prefix "0\", \"free_at\": \"2020-01-01T00:00:00Z\"},"
    print "\"costs_per_day\": {\"waiting\": 1, \"cleaning\": 1, \"sailing_empty\": 1,"
    print "\"sailing_laden\": 1, \"in_port\": 1},"
    print "\"ship\": {\"capacity_tonnes\": 75000, \"empty_knots\": 13, \"laden_knots\": 12,"
    print "\"load_tonnes_per_day\": 25000, \"discharge_tonnes_per_day\": 20000,"
    print "\"cleaning_hours\": {\"grain\": " hours ", \"coal\": " hours ", \"ore\": " hours "},"
    printf "\"miles\": {"
    for (from = 1; from < ports; from++) {
      printf "%s\"%s%d\": {", (from > 1 ? "," : ""), prefix, from
      for (to = 0; to < from; to++) printf "%s\"%s%d\": %d", (to > 0 ? "," : ""), prefix, to, miles
      print "}"
    }
    print "}}}"
  }' > ship.json
}

# Returns false if the server refuses a limit of $megabytes as too small.
start_server() {
  : > log
  STET_MEMORY="${megabytes}M" TOKENS="desk:$token" \
    "$PROGRAM" --listen "127.0.0.1:$PORT" --ship ship.json >> log 2>&1 &
  pid=$!
  for _ in $(seq 3000); do
    grep -q '^listening on' log && return 0
    if ! kill -0 "$pid" 2> /dev/null; then
      wait "$pid" && code=0 || code=$?
      [ "$code" = 2 ] && grep -q 'raise STET_MEMORY' log && return 1
      die "the server exited with $code"
    fi
    sleep 0.01
  done
  die "the server didn't start"
}

stop_server() {
  kill -9 "$pid"
  wait "$pid" 2> /dev/null || true
}

# Exits with an error unless the next line on the connection $1 matches the pattern $2.
expect_line() {
  read -r -t 30 reply <&"$1" || reply='no reply'
  [[ $reply == $2 ]] || die "expected $2, and got $reply"
}

# Signs in on a new connection, and leaves its number in $connection.
connect() {
  exec {connection}<> "/dev/tcp/127.0.0.1/$PORT"
  echo "AUTH $token" >&"$connection"
  expect_line "$connection" 'OK desk'
}

# Gets the bids numbered $1 to $2.
announce() {
  connect
  for n in $(seq "$1" "$2"); do
    terms="coal 60000 ${prefix}1 ${prefix}2 2100-02-01 2200-01-01 2100-01-01T00:00:00Z"
    echo "ANNOUNCE c$n $terms" >&"$connection"
    expect_line "$connection" "BID $n *"
  done
  exec {connection}>&-
}

# Sends the request $3 for each number from $1 to $2, all at once, each from a caller of its own.
# It expects the reply $4. In both, @ stands for the number.
send_at_once() {
  for n in $(seq "$1" "$2"); do
    connect
    callers[n]=$connection
  done
  for n in $(seq "$1" "$2"); do echo "${3/@/$n}" >&"${callers[n]}"; done
  for n in $(seq "$1" "$2"); do
    connection=${callers[n]}
    expect_line "$connection" "${4/@/$n}"
    exec {connection}>&-
  done
}

# The memory that the server asks for is meant for ten callers at a time (README.md).
award() {
  for first in $(seq "$1" 10 "$2"); do
    send_at_once "$first" $((first + 9)) 'AWARD @' 'OK @ awarded'
  done
}

# Tries a chart of $1 ports, whose names begin with $2, and a plan of $3 bids.
try_chart() {
  ports=$1 prefix=$2 megabytes=16
  rm -rf data
  write_ship 900
  until start_server; do megabytes=$((megabytes * 11 / 10)); done

  # README.md says how much is enough.
  enough=$((32 + ports * (ports - 1) / 2 * 2500 / 1048576))
  ((megabytes * 10 / 11 < enough)) || die "$enough MB should have been accepted"

  announce 1 "$3"
  send_at_once 1 10 'EXTEND @ 2100-01-15T00:00:00Z' 'OK @ extended'
  send_at_once 10 19 "REPORT none ${prefix}3 ore 2100-02-01T00:00:@Z" 'OK report'
  award 1 $(($3 / 2))
  send_at_once 1 10 'RELEASE @' 'OK @ released'

  # A restart with new figures holds both charts for a time.
  stop_server
  write_ship 800
  start_server || die "the limit was refused on a restart"
  award $(($3 / 2 + 1)) "$3"
  stop_server
}

long_name=$(printf 'P%.0s' $(seq 60))
try_chart 6 Port_ 200
try_chart 100 Port_ 200
try_chart 150 "$long_name" 40
try_chart 300 Port_ 40
try_chart 600 Port_ 20
