#!/bin/sh
# Runs the built program, $PROGRAM, in an empty folder, on the real clock and with real processes.
set -eu
export TZ=CST6CDT,M3.2.0,M11.1.0

dock() { "$PROGRAM" "$@"; }

dock --help | grep -q usage
dock init --floor 60 > log
dock lane I35 Laredo=3h Dallas=10h > log
dock trailer T1 --positions 26 --kg 20000 > log
dock arrive A 6x500 --shipper Acme --to Dallas --due +30h > log
dock announce B 20x400 --shipper Vidrio --to Laredo --eta +2h --due +48h > log
dock clear A B > log
dock plan > plan
grep -q '^HOLD T1 on lane I35: 6 of 26' plan

# Twenty clerks enter a pallet each at the same time, and none is lost.
for _ in $(seq 20); do dock arrive B 1x400 > /dev/null & done
wait
dock plan > plan
grep -q '^SEND NOW T1 on lane I35: 26 of 26' plan
dock depart T1 > log
grep -q '^Floor: 0 of 60' log

code=0
dock depart T1 2> log || code=$?
[ $code = 1 ]
