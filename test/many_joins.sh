#!/bin/sh
# One pallet takes the only large trailer and then moves off it, so 200 small loads become one.
set -eu
export TZ=UTC

dock() { timeout 60 "$PROGRAM" --at 2027-01-08T08:00 "$@"; }

dock init --floor 6000 > log
dock lane NORTH Laredo=3h > log
dock lane GULF Houston=8h > log
dock trailer LARGE --positions 5000 --kg 1000000 > log
for trailer in $(seq 201); do dock trailer "T$trailer" --positions 25 --kg 9000 > log; done
dock arrive A 1x100 --shipper Acme --to Laredo --due +3h > log
dock arrive B 5000x100 --shipper Acme --to Houston --due +48h > log
dock clear A B > log
dock plan > plan
[ "$(grep -cE '^(SEND NOW|HOLD) ' plan)" = 2 ]
grep -q '^SEND NOW LARGE on lane GULF: 5000 of 5000 ' plan
