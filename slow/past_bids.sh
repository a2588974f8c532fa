#!/bin/bash
# Fills memory with past awards that have the longest names. For charts of several sizes, it checks
# that the built server takes its awards in any memory that it starts or bids in, and that it starts
# in that memory again. Run it in an empty folder, with PROGRAM and PORT set.
source "$(dirname "$0")/../test/helpers.bash"

prefix=$(printf 'P%.0s' $(seq 60))
past=50000

restore() { rm -rf data && cp -r "$1" data; }

restart() {
  stop_server
  start_server || die "the limit was refused on a restart"
}

# Starts the server on a copy of the folder $1, in about the least memory that it accepts. What's in
# use varies a little from one start to the next, so the search ends by creeping up.
start_in_least_memory() {
  low=16000 high=400000
  while ((high - low > 32)); do
    memory=$(((low + high) / 2))K
    restore "$1"
    if start_server; then
      high=${memory%K}
      stop_server
    else
      low=${memory%K}
    fi
  done

  restore "$1"
  memory=${low}K
  until start_server; do memory=$((${memory%K} + 16))K; done
}

# Has a chart of $1 ports and $2 open bids, and leaves the data in the folder `bids`.
make_bids() {
  ports=$1 last=$((past + $2)) memory=4G
  restore history
  write_ship 900
  start_server
  get_bids $((past + 1)) "$last"
  stop_server
  rm -rf bids && mv data bids
}

try_least_memory() {
  start_in_least_memory bids
  least=${memory%K}

  # README.md says how much is enough.
  enough=$((32 * 1024 + ports * (ports - 1) / 2 * 2500 / 1024 + past * 12 / 10))
  ((least < enough)) || die "$enough KB should have been accepted"

  for number in $(seq $((past + 1)) "$last"); do
    send_at_once "$number" "$number" 'AWARD @' 'OK @ awarded'
    ((number != past + 10)) || write_ship 800
    ((number % 5 != 0 || number > past + 20)) || restart
  done
  stop_server

  restore bids
  memory=${enough}K
  start_server || die "that should have been enough"
  award $((past + 1)) "$last"
  stop_server
}

# With a little more memory, it wins cargoes until it won't bid. It has to take each award, and then
# those for the bids that were open all along.
try_filling_memory() {
  restore bids
  write_ship 900
  memory=$((least * 107 / 100))K
  start_server || die "more memory was refused"

  connect
  terms="coal 1 ${prefix}1 ${prefix}2 2026-01-01 2095-01-01 2089-01-01T00:00:00Z"
  for ((number = last + 1; ; number++)); do
    printf -v id %064d "$number"
    expect_reply "ANNOUNCE $id $terms $id" "@(BID $number *|ERR down)"
    [ "$reply" != 'ERR down' ] || break

    printf 'AWARD %d\nREPORT %d %s coal 2026-01-01T00:00:00Z\n' "$number" "$number" "${prefix}1" \
      >&"$connection"
    for status in "OK $number awarded" 'OK report'; do
      expect_line "$connection" "$status"
      while [ "$reply" != END ]; do expect_line "$connection" '!(no reply)'; done
    done
  done
  exec {connection}>&-
  ((number > last + 1)) || die "it made no bid"

  for number in $(seq $((past + 1)) "$last"); do
    send_at_once "$number" "$number" 'AWARD @' 'OK @ awarded'
    ((number != past + 10)) || restart
  done
  stop_server
}

ports=6 memory=4G
write_ship 900
start_server
deliver 1 "$past" "${prefix}1" "${prefix}2" 'sprintf("%08d%056d", n * 48271 % 99999989, n)'
stop_server
mv data history

for sizes in '6 200' '100 200' '200 20'; do
  make_bids $sizes
  try_least_memory
done

for ports in 6 100; do
  make_bids "$ports" 20
  try_least_memory
  try_filling_memory
done
