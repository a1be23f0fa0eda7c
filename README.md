# Send the Trailer or Wait

`dock` remembers the freight waiting on a border dock, and says which partly filled trailers should
leave now and which should wait for more. It learns how reliably each shipper's announced freight
turns up, and weighs a fuller trailer against deadlines and floor space.

Build it with `stet build -o tmp/dock`, and put `tmp/dock` on your PATH. It keeps everything in
`dock.json` in the current folder, or in the file that `--file` names.

## A day on the dock

Set up once. A lane lists its stops in unloading order, each with the time from the dock to that
stop, border included.

```sh
dock init --floor 120
dock lane I35 Laredo=3h Austin=7h Dallas=10h
dock lane Gulf Houston=8h
```

The dock and the crossings are taken to be always open until you give their hours. A plan then only
sends a trailer while both are open, with `SEND AT` and its first chance if that isn't now, and counts
only the dock's open time toward loading and waiting. The rest of this example leaves these out.

```sh
dock hours Mon-Fri=06:00-20:00 Sat=08:00-13:00
dock hours --lane Gulf Mon-Fri=08:00-16:00
dock holiday 2027-02-01
```

Then enter things as they happen. `10x500` is ten pallets of 500 kg each. A time is
`2027-01-09T06:00`, `14:00` for today, or `+6h`. `--at` is only for entering something after the
fact, and is here so that the example always gives the same plan.

```sh
dock trailer T1 --positions 26 --kg 20000
dock trailer T2 --positions 26 --kg 20000
dock --at 2027-01-08T07:00 arrive A 10x500 --shipper Acme --to Dallas --due 2027-01-09T06:00
dock --at 2027-01-08T07:00 arrive B 2x900 2x300 --shipper Acme --to Laredo --due +48h
dock --at 2027-01-08T07:00 arrive C 9x700 --shipper Motores --to Houston --due 16:30 --indivisible
dock --at 2027-01-08T07:30 announce D 12x400 --shipper Vidrio --to Austin --eta 10:00 --due +48h
dock --at 2027-01-08T07:45 clear A B C
dock --at 2027-01-08T08:00 plan
```

```text
Plan for Fri 8 Jan 08:00
Floor: 23 of 120 positions in use.

SEND NOW T1 on lane GULF: 9 of 26 positions, 6,300 of 20,000 kg
  C has no time to wait.
  Unload  Stop     Shipment  Pallets     kg  Numbers  Due
       1  HOUSTON  C               9  6,300  1-9      Fri 8 Jan 16:30

HOLD T2 on lane I35: 14 of 26 positions, 7,400 of 20,000 kg
  Latest departure Fri 8 Jan 20:00, or A will be late.
  Plan again by Fri 8 Jan 14:00. Waiting should add about 7.9 pallets:
    12 pallets of D, 64% likely
  Unload  Stop    Shipment  Pallets     kg  Numbers  Due
       1  LAREDO  B               4  2,400  1-4      Sun 10 Jan 07:00
       2  DALLAS  A              10  5,000  1-10     Sat 9 Jan 06:00
```

Row 1 is unloaded first, so it's loaded last. A shipment's pallets are numbered as they arrive, and
an `arrive` that lists none numbers the rest in their announced order. A held trailer's pallets stay
on the floor until it goes. Under "Can't be loaded yet", a plan also lists freight that's stuck,
overdue, or urgent and still to come, and warns if it leaves no trailer for what's urgent there.

Two loads on a lane are made one if they fit together on the trailer of either, or on one that the plan
would leave empty. Beyond that, a plan needn't use the fewest trailers.

```sh
dock depart T1
dock --at 2027-01-08T10:20 arrive D
dock --at 2027-01-08T10:40 clear D
dock --at 2027-01-08T10:40 plan
dock depart T2 A B D:1-10
```

`depart T1` records the list that the latest plan printed for T1. If a trailer took something else,
name it, as for T2.

A load may also wait for its lane's *usual traffic*, which nobody has announced yet. That adds at most
the whole pallets that the load has room for. This goes by the traffic's average weight, so a load may
be sent although a lighter pallet would have fit, or held for one that turns out too heavy.

If a shipper misses a time and you enter a later one with `amend`, the plan estimates that the new time
already allows for that much of their usual lateness. It takes the move, from the first time missed to
the latest given, off each of their past delays, down to zero, and counts from the new time. What's
assumed of a stranger isn't shortened. This is only an estimate of that shipment's chances, and the
shipper's record and `shippers` don't change.

A load is usually sent if too little more is expected. After `dock set --least-load 50`, one that uses
under half of its trailer's positions, and under half of its weight too, is *thin*. It's held even with
nothing expected, as long as its deadlines, urgent freight and the room on the floor allow:

```text
HOLD T1 on lane I35: 4 of 26 positions, 2,000 of 20,000 kg
  Latest departure Sat 9 Jan 20:10, or A will be late.
  Plan again by Sat 9 Jan 19:30. It's under the least load of 50%.
```

`depart` still accepts a thin load.

| To | Run |
|-|-|
| see the inventory, the shippers' records, or the lanes, trailers and hours | `floor`, `shippers`, `setup` |
| say that announced pallets aren't coming | `cancel D`, and if that leaves an indivisible shipment short, `clear D` once it has new papers |
| change a time | `amend D --eta 15:00 --due +30h` |
| withdraw a clearance | `block D` |
| correct a mistake | `undo` for the latest entry, `remove D` for a shipment |
| drop a trailer that's no longer available | `release T1` |
| lift hours, or take a holiday off | `hours always`, `hours --lane Gulf always`, `holiday 2027-02-01 --remove` |
| change a setting | `set --floor 150 --loading 45m --trailer-notice 12h --least-load 50` |

Each command has a `--help`. The exit code is 1 for a refused entry, 2 for a wrong command line, 3 if
the file can't be read or saved, and 4 if the work was done but the reply couldn't be printed.
NOTES.md says how waiting is weighed.

## What's proved

Freight is *ready* if it's on the floor with cleared paperwork, and an indivisible shipment only once
all of it is here. It's *urgent* if it can still be on time, but has to leave before another trailer
could be got and loaded.

For every plan:
- It loads only ready freight, and an indivisible shipment only whole.
- No trailer is over its positions or its weight, and each gets at most one load, for one lane.
- No two loads on a lane would fit together on either one's trailer, or on an empty one. This is
  checked on every plan, and loads are joined until it's so. That the joining ends is only tested.
- Every ready pallet is on a trailer or among those that need one, and they add up.
- Ready freight goes without a trailer only if none could take it, even after dropping all that is
  less pressing. Moving other freight between trailers might still make room for it. Urgent freight
  is the most pressing, then late freight, then the rest, each by when it has to leave.
- Ready freight's time to leave is the last minute at which it can leave and still arrive when due.
- A load that's sent goes at its first chance to leave. A held load's latest departure is after now,
  at a time when it can leave, and gets all of the load to its stops when it's due.
- Loaded freight that isn't counted as late arrives on time if it leaves when the plan says.
- "Plan again by" is after now, while the dock is open, and leaves enough open time to load before the
  latest departure.
- No trailer is held while ready freight that it could carry is urgent or late, and has no trailer.
  This doesn't cover freight that's still to come or to clear.
- A load that's held for the least load is thin on the trailer that it's held on. So none is while the
  least load is 0, and no full trailer ever is.
- The reason given for sending a thin load is never that too little is coming, unless the load was
  moved to a smaller trailer than the one that it would wait on.
- A load's pallets are sorted by their stops' order on the lane. The lane, that order and the travel
  time are the ones that the dock has for the shipment's stop.

These make a plan safe to follow, but not the cheapest. It isn't proved that a load is held when it
should be, even a thin one, or that the reason given for sending it is true. A plan may use more
trailers than it has to, or larger ones.

The proofs take as given which minutes are open, and how much open time lies between two times. Working
those out from the spans, the holidays and the time zone is only tested. With no hours or holidays,
it's proved that a trailer can leave at any time, and that all time is open time.

For every entry but `undo`, which puts back the dock as it was:
- Only `clear` clears paperwork. `block` withdraws a clearance, whether or not the freight has come,
  and so do an arrival of more pallets than were still expected, and a `cancel` that leaves part of
  an indivisible shipment. Nothing else changes it.
- An entry that makes an indivisible shipment smaller never leaves it cleared.
- Only `arrive` adds pallets. Where their weights are given, it adds just those. Where none are, it
  adds all that were still to come, in order, and no entry takes those out of their announced order.
  Which announced pallet an earlier one stood for is only tested.
- No two pallets of a shipment ever have the same number, even after some have left.
- Only `depart` and `remove` take pallets off the floor, and `remove` takes just one shipment's.
- A departure takes just the named pallets. Each was on the floor with cleared paperwork, together
  they fit the trailer, and they leave no part of an indivisible shipment behind. The trailer is
  then gone.
- Only `amend` changes a due time, and it sets it whether that's earlier or later. Nothing changes a
  shipment's stop, or whether it's indivisible.

No command writes the file more than once, or in any way but an all-or-nothing update.

The proofs start from the entry as it was read and the dock as it was loaded, and they stop at the
plan before it's printed and the dock before it's saved. They cover the entries that are accepted,
and don't say which ones are. No entry can give two shipments, two trailers or two lanes one name,
or leave a lane no minute of the week in common with the dock. A file that has such a fault, or in
which a shipment's pallet numbers clash, is refused as it's read.

## What's only tested

- Reading entries, accepting or refusing them, and that each command passes on the ids, times and
  pallet numbers that were typed. Also the settings, the lanes, the hours, the holidays, the
  trailers, `undo`, the saved load lists, and all that's printed, such as "LATE by". Generated shifts
  make every kind of entry, on the program and on a plain model of the dock. After each, they compare
  the inventory, each pallet's weight and the setup, and check a printed plan against the rules.
- Which minutes are open, and counting open time. On generated hours and holidays, around changes of
  the clocks in three time zones, both match a model that goes a minute at a time.
- That a file from before there were hours opens, and that with none entered, times go by the clock.
- That a file from before the least load opens, and that one of 0 changes no answer.
- That a thin load takes the longest wait unless another is worth it, that crowding sends it only when
  the floor leaves it no wait, and that it's judged on the trailer that it would wait on. In generated
  shifts, the wait matches the model's, and planning again when told to makes no held load late.
- Rearranging loads so that more can go. On generated docks, it matches a search of every
  arrangement for six indivisible shipments, and takes all of the freight that can fill two trailers,
  or twelve if the freight is light. The search is cut off, so it can leave freight that some
  arrangement would take, most often when many trailers of different sizes are nearly full.
- Which trailer a joined load gets, and that it's sent or held like any other.
- That `undo` takes back just the latest accepted entry, even one that changed nothing.
- That a plan names every urgent shipment that's on the floor or expected, and all that it says under
  "Can't be loaded yet".
- That "Plan again by" leaves time to load the lane's freight that isn't ready yet.
- That each trailer on a lane expects its usual traffic less what earlier holds count on, that this adds
  no more than the whole pallets that fit, and that a hold for freight lists some.
- The chances, also after a missed time is moved, the rate per open hour, and whether a wait is worth
  it. The weights are judgment, and not fitted to a real dock.
- Saving: that a refused entry changes nothing, kills, power cuts, a failing disk, and two commands
  at once.
- Size: a dock with 600 shipments and 120 trailers, which is planned in under a second, with or
  without hours or a least load.
