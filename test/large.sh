#!/bin/sh
# Makes five checks on a dock far larger than a real one, where packing is hard. Each check starts
# from its own copy of that dock, so none depends on another.
set -eu
export TZ=UTC

dock() { timeout 60 "$PROGRAM" --at 2027-01-08T08:00 "$@"; }

seed=1
# Sets `drawn` to a number below $1, the same on every run.
draw() {
  seed=$(((seed * 1103515245 + 12345) % 2147483648))
  drawn=$((seed / 65536 % $1))
}

# 600 shipments with about 5,000 pallets of mixed weights, on 12 lanes, and 120 trailers of many
# sizes, which are too few.
enter_large_dock() {
  dock init --floor 6000 > log
  for lane in $(seq 0 11); do dock lane "L$lane" "NEAR$lane=3h" "FAR$lane=9h" > log; done
  for trailer in $(seq 120); do
    draw 5; positions=$((10 + 5 * drawn))
    draw 300; dock trailer "T$trailer" --positions $positions --kg $((positions * (550 + drawn))) > log
  done

  for shipment in $(seq 600); do
    draw 8; pallets="$((1 + drawn))x"; draw 900; pallets="$pallets$((200 + drawn))"
    draw 8; pallets="$pallets $((1 + drawn))x"; draw 900; pallets="$pallets$((200 + drawn))"
    draw 2; stop=NEAR; if [ $drawn = 0 ]; then stop=FAR; fi
    draw 12; details="--shipper MAKER$drawn --to $stop$drawn"
    draw 96; details="$details --due +$((8 + drawn))h"
    draw 2; if [ $drawn = 0 ]; then details="$details --indivisible"; fi
    draw 6
    if [ $drawn = 0 ]; then
      dock announce "S$shipment" $pallets $details --eta +3h > log
    else
      dock arrive "S$shipment" $pallets $details > log
    fi
  done
  dock clear $(seq -f 'S%g' 600) > log
}

# Monday is a holiday.
enter_hours() {
  dock hours Mon-Fri=06:00-20:00 Sat=08:00-13:00 > log
  dock holiday 2027-01-11 > log
  for lane in $(seq 0 11); do dock hours --lane "L$lane" Mon-Fri=08:00-16:00 > log; done
}

# Every trailer gets a load, and no urgent or late freight is left without one.
check_packing() {
  dock plan > plan
  [ "$(grep -cE '^(SEND NOW|HOLD) ' plan)" = 120 ]
  if sed -n '/^Cleared, but needs/,/^$/p' plan | grep -E 'URGENT|LATE'; then
    echo "there was room for all the urgent freight"
    exit 1
  fi
}

# Each departure applies the loading rules again, and the floor goes down by just what was listed.
check_departures() {
  dock plan > plan
  before=$(dock floor | awk 'NR == 1 { print $2 }')
  sent=$(awk '/^SEND NOW/ { total += $7 } END { print total }' plan)
  for trailer in $(awk '/^SEND NOW/ { print $3 }' plan); do dock depart "$trailer" > log; done
  grep -q "^Floor: $((before - sent)) of" log
}

# Every trailer waits from Sunday until its crossing opens.
check_hours() {
  enter_hours
  dock --at 2027-01-10T10:00 plan > plan
  [ "$(grep -c '^SEND AT Tue 12 Jan 08:00 ' plan)" = 120 ]
}

# Open time is counted up to the last year that can be typed, through every change of the clocks.
check_far_deadlines() {
  enter_hours
  sed 's/"due": "2027/"due": "2999/' dock.json > far.json
  (TZ=CST6CDT,M3.2.0,M11.1.0; dock --file far.json --at 2027-01-10T10:00 plan > plan)
  [ "$(grep -cE '^(SEND AT Tue 12 Jan 08:00|HOLD) ' plan)" = 120 ]
  grep -q ' 2999 ' plan
}

# With trailers to spare and a least load of 100%, no load is sent for want of more freight.
check_least_load() {
  dock set --least-load 100 > log
  for trailer in $(seq 121 240); do dock trailer "T$trailer" --positions 30 --kg 20000 > log; done
  dock plan > plan
  grep -q "It's under the least load of 100%" plan
  if grep -E '^Cleared, but needs|Nothing more that would fit|What may still come' plan; then
    echo "every load should be full, pressed or held"
    exit 1
  fi
}

enter_large_dock
mv dock.json large.json
for check in packing departures hours far_deadlines least_load; do
  echo "checking $check"
  cp large.json dock.json
  "check_$check"
done
