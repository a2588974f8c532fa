# What the scripts in test/ and slow/ share. The test runner sets PROGRAM and PORT.
set -e
trap 'kill "$pid" 2> /dev/null || true' EXIT

token=0123456789abcdef0123456789abcdef

# A script sets $ports and $prefix for its chart, and may change these.
memory=
free_at=2020-01-01T00:00:00Z
daily_cost=1
figures='"capacity_tonnes": 75000, "empty_knots": 13, "laden_knots": 12,
  "load_tonnes_per_day": 25000, "discharge_tonnes_per_day": 20000'

die() { echo "$ports ports${memory:+ in $memory}: $1"; tail -n 20 log; exit 1; }

# Lists the miles between every two of $ports ports, whose names are $prefix and a number. $1 is an
# awk expression for the miles, which can use those numbers as `from` and `to`.
chart() {
  awk -v ports="$ports" -v prefix="$prefix" 'BEGIN {
    for (from = 1; from < ports; from++) {
      printf "%s\"%s%d\": {", (from > 1 ? "," : ""), prefix, from
      for (to = 0; to < from; to++) printf "%s\"%s%d\": %d", (to > 0 ? "," : ""), prefix, to, '"$1"'
      print "}"
    }
  }'
}

# Writes ship.json, with the miles $1 as for `chart`.
write_ship() {
  hours='{"grain": 72, "coal": 24, "ore": 36}'
  cat > ship.json <<END
{
  "start": {"port": "${prefix}0", "free_at": "$free_at"},
  "costs_per_day": {"waiting": $daily_cost, "cleaning": $daily_cost, "in_port": $daily_cost,
    "sailing_empty": $daily_cost, "sailing_laden": $daily_cost},
  "ship": {
    $figures,
    "cleaning_hours": {"grain": $hours, "coal": $hours, "ore": $hours},
    "miles": {$(chart "$1")}
  }
}
END
}

# Returns false if the server refuses a limit of $memory as too small.
start_server() {
  : > log
  env ${memory:+"STET_MEMORY=$memory"} TOKENS="desk:$token" \
    "$PROGRAM" --listen "127.0.0.1:$PORT" --ship ship.json >> log 2>&1 &
  pid=$!
  for _ in $(seq 3000); do
    grep -q '^listening on' log && return 0
    if ! kill -0 "$pid" 2> /dev/null; then
      wait "$pid" && code=0 || code=$?
      [ "$code" = 2 ] && grep -q 'raise STET_MEMORY' log && return 1
      die "the server exited with $code"
    fi
    sleep 0.01
  done
  die "the server didn't start"
}

stop_server() {
  kill -9 "$pid"
  wait "$pid" 2> /dev/null || true
}

# Exits with an error unless the next line on the connection $1 matches the pattern $2.
expect_line() {
  read -r -t 30 reply <&"$1" || reply='no reply'
  [[ $reply == $2 ]] || die "expected $2, and got $reply"
}

# Sends the request $1 on $connection, and expects the reply's first line to match the pattern $2.
expect_reply() {
  echo "$1" >&"$connection"
  expect_line "$connection" "$2"
}

# Signs in on a new connection, and leaves its number in $connection.
connect() {
  exec {connection}<> "/dev/tcp/127.0.0.1/$PORT"
  expect_reply "AUTH $token" 'OK desk'
}

# Announces the cargoes numbered $1 to $2 on $connection, and expects a bid for each. The command
# after those prints a cargo's terms, given its number.
announce() {
  for n in $(seq "$1" "$2"); do expect_reply "ANNOUNCE c$n $("${@:3}" "$n")" "BID $n *"; done
}

coal() { echo "coal 60000 ${prefix}1 ${prefix}2 2100-02-01 2200-01-01 2100-01-01T00:00:00Z"; }

# Gets the bids numbered $1 to $2, on a connection of its own.
get_bids() {
  connect
  announce "$1" "$2" coal
  exec {connection}>&-
}

# Sends the request $3 for each number from $1 to $2, all at once, each from a caller of its own.
# It expects the reply $4. In both, @ stands for the number.
send_at_once() {
  for n in $(seq "$1" "$2"); do
    connect
    callers[n]=$connection
  done
  for n in $(seq "$1" "$2"); do echo "${3/@/$n}" >&"${callers[n]}"; done
  for n in $(seq "$1" "$2"); do
    connection=${callers[n]}
    expect_line "$connection" "${4/@/$n}"
    exec {connection}>&-
  done
}

# The memory that the server asks for is meant for ten callers at a time (README.md).
award() {
  for first in $(seq "$1" 10 "$2"); do
    send_at_once "$first" $((first + 9)) 'AWARD @' 'OK @ awarded'
  done
}

# Wins and discharges the cargoes numbered $1 to $2, from the port $3 to $4, without waiting for
# each reply. The awk expression $5 is the id and the group of the cargo n.
deliver() {
  connect
  awk -v first="$1" -v last="$2" -v from="$3" -v to="$4" 'BEGIN {
    for (n = first; n <= last; n++) {
      id = '"$5"'
      print "ANNOUNCE", id, "coal 1", from, to, "2026-01-01 2095-01-01 2089-01-01T00:00:00Z", id
      print "AWARD", n
      print "REPORT", n, from, "coal 2026-01-01T00:00:00Z"
    }
    print "BYE"
  }' >&"$connection" &
  reports=$(grep -c '^OK report' <&"$connection" || true)
  exec {connection}>&-
  ((reports == $2 - $1 + 1)) || die "only $reports cargoes were delivered"
}
