#!/bin/bash
# Finds about the least memory that the built server accepts for a chart, and checks that every bid
# that it then makes can be awarded, and that it takes extensions, reports and releases.
source "$(dirname "$0")/helpers.bash"

# Tries a chart of $1 ports, whose names begin with $2, and a plan of $3 bids.
try_chart() {
  ports=$1 prefix=$2 megabytes=16 memory=16M
  rm -rf data
  write_ship 900
  until start_server; do
    megabytes=$((megabytes * 11 / 10))
    memory=${megabytes}M
  done

  # README.md says how much is enough.
  enough=$((32 + ports * (ports - 1) / 2 * 2500 / 1048576))
  ((megabytes * 10 / 11 < enough)) || die "$enough MB should have been accepted"

  get_bids 1 "$3"
  send_at_once 1 10 'EXTEND @ 2100-01-15T00:00:00Z' 'OK @ extended'
  send_at_once 10 19 "REPORT none ${prefix}3 ore 2100-02-01T00:00:@Z" 'OK report'
  award 1 $(($3 / 2))
  send_at_once 1 10 'RELEASE @' 'OK @ released'

  # A restart with new figures holds both charts for a time.
  stop_server
  write_ship 800
  start_server || die "the limit was refused on a restart"
  award $(($3 / 2 + 1)) "$3"
  stop_server
}

long_name=$(printf 'P%.0s' $(seq 60))
try_chart 6 Port_ 200
try_chart 100 Port_ 200
try_chart 150 "$long_name" 40
try_chart 300 Port_ 40
try_chart 600 Port_ 20
