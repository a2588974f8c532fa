#!/bin/bash
# Restarts the built server with 150,000 past awards, which take a few minutes to make. Run it in an
# empty folder, with PROGRAM and PORT set.
project=$(dirname "$0")/..
source "$project/test/helpers.bash"

ports=6 memory=4G
sed 's/2035-03-01T/2026-01-01T/' "$project/ship.json" > ship.json
start_server
deliver 1 150000 Norfolk Santos 'sprintf("%036d", n)'

id=$(printf %036d 150001)
terms='coal 1 Norfolk Santos 2026-01-01 2095-01-01 2089-01-01T00:00:00Z'
send_at_once 150001 150001 "ANNOUNCE $id $terms $id" 'BID @ *'
stop_server

# It may refuse this, but if it starts, it has to take the award.
memory=32M
if start_server; then
  send_at_once 150001 150001 'AWARD @' 'OK @ awarded'
  stop_server
fi

# README.md says how much is enough.
memory=$((32 * 1024 + 150000 * 12 / 10))K
start_server || die "that should have been enough"
send_at_once 150001 150001 'AWARD @' 'OK @ awarded'
stop_server
