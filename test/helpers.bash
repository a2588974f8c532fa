# What the scripts about memory share. The test runner sets PROGRAM and PORT.
set -e
trap 'kill "$pid" 2> /dev/null || true' EXIT

token=0123456789abcdef0123456789abcdef

die() { echo "$ports ports in $memory: $1"; tail -n 20 log; exit 1; }

# Lists $1 miles between every two of $ports ports, whose names are $prefix and a number.
write_ship() {
  awk -v miles="$1" -v ports="$ports" -v prefix="$prefix" 'BEGIN {
    hours = "{\"grain\": 72, \"coal\": 24, \"ore\": 36}"
    print "{\"start\": {\"port\": \"" prefix "0\", \"free_at\": \"2020-01-01T00:00:00Z\"},"
    print "\"costs_per_day\": {\"waiting\": 1, \"cleaning\": 1, \"sailing_empty\": 1,"
    print "\"sailing_laden\": 1, \"in_port\": 1},"
    print "\"ship\": {\"capacity_tonnes\": 75000, \"empty_knots\": 13, \"laden_knots\": 12,"
    print "\"load_tonnes_per_day\": 25000, \"discharge_tonnes_per_day\": 20000,"
    print "\"cleaning_hours\": {\"grain\": " hours ", \"coal\": " hours ", \"ore\": " hours "},"
    printf "\"miles\": {"
    for (from = 1; from < ports; from++) {
      printf "%s\"%s%d\": {", (from > 1 ? "," : ""), prefix, from
      for (to = 0; to < from; to++) printf "%s\"%s%d\": %d", (to > 0 ? "," : ""), prefix, to, miles
      print "}"
    }
    print "}}}"
  }' > ship.json
}

# Returns false if the server refuses a limit of $memory as too small.
start_server() {
  : > log
  STET_MEMORY=$memory TOKENS="desk:$token" \
    "$PROGRAM" --listen "127.0.0.1:$PORT" --ship ship.json >> log 2>&1 &
  pid=$!
  for _ in $(seq 3000); do
    grep -q '^listening on' log && return 0
    if ! kill -0 "$pid" 2> /dev/null; then
      wait "$pid" && code=0 || code=$?
      [ "$code" = 2 ] && grep -q 'raise STET_MEMORY' log && return 1
      die "the server exited with $code"
    fi
    sleep 0.01
  done
  die "the server didn't start"
}

stop_server() {
  kill -9 "$pid"
  wait "$pid" 2> /dev/null || true
}

# Exits with an error unless the next line on the connection $1 matches the pattern $2.
expect_line() {
  read -r -t 30 reply <&"$1" || reply='no reply'
  [[ $reply == $2 ]] || die "expected $2, and got $reply"
}

# Signs in on a new connection, and leaves its number in $connection.
connect() {
  exec {connection}<> "/dev/tcp/127.0.0.1/$PORT"
  echo "AUTH $token" >&"$connection"
  expect_line "$connection" 'OK desk'
}

# Gets the bids numbered $1 to $2.
announce() {
  connect
  for n in $(seq "$1" "$2"); do
    terms="coal 60000 ${prefix}1 ${prefix}2 2100-02-01 2200-01-01 2100-01-01T00:00:00Z"
    echo "ANNOUNCE c$n $terms" >&"$connection"
    expect_line "$connection" "BID $n *"
  done
  exec {connection}>&-
}

# Sends the request $3 for each number from $1 to $2, all at once, each from a caller of its own.
# It expects the reply $4. In both, @ stands for the number.
send_at_once() {
  for n in $(seq "$1" "$2"); do
    connect
    callers[n]=$connection
  done
  for n in $(seq "$1" "$2"); do echo "${3/@/$n}" >&"${callers[n]}"; done
  for n in $(seq "$1" "$2"); do
    connection=${callers[n]}
    expect_line "$connection" "${4/@/$n}"
    exec {connection}>&-
  done
}

# The memory that the server asks for is meant for ten callers at a time (README.md).
award() {
  for first in $(seq "$1" 10 "$2"); do
    send_at_once "$first" $((first + 9)) 'AWARD @' 'OK @ awarded'
  done
}

# Wins and discharges the cargoes numbered $1 to $2, from the port $3 to $4, without waiting for
# each reply. The awk expression $5 is the id and the group of the cargo n.
deliver() {
  connect
  awk -v first="$1" -v last="$2" -v from="$3" -v to="$4" 'BEGIN {
    for (n = first; n <= last; n++) {
      id = '"$5"'
      print "ANNOUNCE", id, "coal 1", from, to, "2026-01-01 2095-01-01 2089-01-01T00:00:00Z", id
      print "AWARD", n
      print "REPORT", n, from, "coal 2026-01-01T00:00:00Z"
    }
    print "BYE"
  }' >&"$connection" &
  reports=$(grep -c '^OK report' <&"$connection" || true)
  exec {connection}>&-
  ((reports == $2 - $1 + 1)) || die "only $reports cargoes were delivered"
}
