#!/bin/sh
# Plans for a dock far larger than a real one, where packing is hard: 600 shipments with about 5,000
# pallets of mixed weights, on 12 lanes, and 120 trailers of many sizes, which are too few.
set -eu
export TZ=UTC

dock() { "$PROGRAM" --at 2027-01-08T08:00 "$@"; }

seed=1
# Sets `drawn` to a number below $1, the same on every run.
draw() {
  seed=$(((seed * 1103515245 + 12345) % 2147483648))
  drawn=$((seed / 65536 % $1))
}

dock init --floor 6000 > log
for lane in $(seq 0 11); do dock lane "L$lane" "NEAR$lane=3h" "FAR$lane=9h" > log; done
for trailer in $(seq 120); do
  draw 5; positions=$((10 + 5 * drawn))
  draw 300; dock trailer "T$trailer" --positions $positions --kg $((positions * (550 + drawn))) > log
done

for shipment in $(seq 600); do
  draw 8; pallets="$((1 + drawn))x"; draw 900; pallets="$pallets$((200 + drawn))"
  draw 8; pallets="$pallets $((1 + drawn))x"; draw 900; pallets="$pallets$((200 + drawn))"
  draw 2; stop=NEAR; if [ $drawn = 0 ]; then stop=FAR; fi
  draw 12; details="--shipper MAKER$drawn --to $stop$drawn"
  draw 96; details="$details --due +$((8 + drawn))h"
  draw 2; if [ $drawn = 0 ]; then details="$details --indivisible"; fi
  draw 6
  if [ $drawn = 0 ]; then
    dock announce "S$shipment" $pallets $details --eta +3h > log
  else
    dock arrive "S$shipment" $pallets $details > log
  fi
done
dock clear $(seq -f 'S%g' 600) > log

timeout 60 "$PROGRAM" --at 2027-01-08T08:00 plan > plan
[ "$(grep -cE '^(SEND NOW|HOLD) ' plan)" = 120 ]
if sed -n '/^Cleared, but needs/,/^$/p' plan | grep -E 'URGENT|LATE'; then
  echo "there was room for all the urgent freight"
  exit 1
fi

# With hours, and a holiday on Monday, every trailer waits from Sunday until its crossing opens.
cp dock.json hours.json
dock --file hours.json hours Mon-Fri=06:00-20:00 Sat=08:00-13:00 > log
dock --file hours.json holiday 2027-01-11 > log
for lane in $(seq 0 11); do dock --file hours.json hours --lane "L$lane" Mon-Fri=08:00-16:00 > log; done
timeout 60 "$PROGRAM" --file hours.json --at 2027-01-10T10:00 plan > sunday
[ "$(grep -c '^SEND AT Tue 12 Jan 08:00 ' sunday)" = 120 ]

# Open time is counted up to the last year that can be typed, through every change of the clocks.
sed 's/"due": "2027/"due": "2999/' hours.json > far.json
TZ=CST6CDT,M3.2.0,M11.1.0 timeout 60 "$PROGRAM" --file far.json --at 2027-01-10T10:00 plan > far
[ "$(grep -cE '^(SEND AT Tue 12 Jan 08:00|HOLD) ' far)" = 120 ]
grep -q ' 2999 ' far

# With trailers to spare and a least load of 100%, no load is sent for want of more freight.
cp dock.json thin.json
dock --file thin.json set --least-load 100 > log
for trailer in $(seq 121 240); do dock --file thin.json trailer "T$trailer" --positions 30 --kg 20000 > log; done
timeout 60 "$PROGRAM" --file thin.json --at 2027-01-08T08:00 plan > thin
grep -q "It's under the least load of 100%" thin
if grep -E '^Cleared, but needs|Nothing more that would fit|What may still come' thin; then
  echo "every load should be full, pressed or held"
  exit 1
fi

# One pallet takes the only large trailer and then moves off it, so 200 small loads become one.
dock --file join.json init --floor 6000 > log
dock --file join.json lane NORTH Laredo=3h > log
dock --file join.json lane GULF Houston=8h > log
dock --file join.json trailer LARGE --positions 5000 --kg 1000000 > log
for trailer in $(seq 201); do dock --file join.json trailer "T$trailer" --positions 25 --kg 9000 > log; done
dock --file join.json arrive A 1x100 --shipper Acme --to Laredo --due +3h > log
dock --file join.json arrive B 5000x100 --shipper Acme --to Houston --due +48h > log
dock --file join.json clear A B > log
timeout 60 "$PROGRAM" --file join.json --at 2027-01-08T08:00 plan > joined
[ "$(grep -cE '^(SEND NOW|HOLD) ' joined)" = 2 ]
grep -q '^SEND NOW LARGE on lane GULF: 5000 of 5000 ' joined

# Each departure applies the loading rules again, and the floor goes down by just what was listed.
before=$(dock floor | awk 'NR == 1 { print $2 }')
sent=$(awk '/^SEND NOW/ { total += $7 } END { print total }' plan)
for trailer in $(awk '/^SEND NOW/ { print $3 }' plan); do dock depart "$trailer" > log; done
grep -q "^Floor: $((before - sent)) of" log
